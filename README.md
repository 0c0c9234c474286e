# Repeated Query Spotter
A TCP server for the application that's slow though none of its queries is. The application reports each database statement. The server removes the literal values, finds the shapes that one request ran again and again, and ranks those patterns by total time, each with the query that probably drives it.

## Running it

    stet build
    tmp/main --listen 127.0.0.1:7433 --dialect postgres

| Option | |
|-|-|
| `--listen HOST:PORT` | There's no sign-in or encryption, and reports hold literals on their way in, so use this machine or a private network. |
| `--dialect postgres` or `mysql` | It has to match the database, with its default quoting. In Postgres `"ann"` is a name, and names are shown. |
| `--data DIR` | Where the patterns are saved. The default is `data`. |
| `--quiet-for 30s` | A request with no report for this long has ended. Make it longer than your slowest statement, and than the slowest reply to `END`. |

Then report a request, and read the ranking, here from bash:

    exec 3<>/dev/tcp/127.0.0.1/7433
    cat >&3 <<'END_OF_REPORTS'
    QUERY req-1 900 3 "SELECT * FROM posts WHERE topic = 'cats'"
    QUERY req-1 400 1 "SELECT * FROM users WHERE id = 17"
    QUERY req-1 350 1 "SELECT * FROM users WHERE id = 4"
    QUERY req-1 500 1 "select * from users where id=99"
    END req-1
    TOP
    END_OF_REPORTS
    head -n 10 <&3

After the replies to the reports, that prints:

    OK 4
    #1 loop total_ms=1.250 requests=1 runs=3 driver_rows=3
      query   select * from users where id = ?
      driver  select * from posts where topic = ?
      slowest req-1 ms=1.250 runs=3

## The protocol
A command is one line, with single spaces between its parts. You can send many without waiting, but have to read the replies.

| Command | Reply |
|-|-|
| `QUERY request microseconds rows [at=SITE] "text"` | `OK`. The text is a JSON string, and one with a lone surrogate such as `\udcff` gets `ERR bad_text`. Report a request's statements in the order that they ran, on any connections. |
| `END request` | `OK n`, once the request's n patterns are on disk. It's optional, and `OK 0` if the request isn't open. |
| `TOP [count [skip]] [at=SITE]` | `OK n` and n more lines, which list `count` patterns (10 by default, 100 at most) after the first `skip`. With a site, it lists, numbers and skips only the patterns whose repeated query is there. |
| `SITES [count [skip]]` | The same, but it lists sites. |
| `CLEAR` | `OK`, once all the saved patterns are forgotten. A space after it makes no difference, so take care that a script's `CLEAR $filter` has a filter. |
| `CLEAR at=SITE` | `OK n`, once that site's n patterns are forgotten, on disk too. |

A request identifier is 1 to 128 visible ASCII characters, and no two running requests may share one. Readers see it, so put nothing private in it.

A site says where the application ran the statement, as in `at=post.erb:4`. It's 1 to 200 visible ASCII characters, compared exactly, and readers see it too.

A refusal is `ERR name: explanation`, on one line, and src/refusal.stet lists them. A report that there's no memory for gets `ERR full`, and the connection goes on. A line that isn't a command also closes the connection.

## Unreadable statements
A report whose statement can't be read changes nothing, and is told why and how the statement begins:

    ERR unreadable: unclosed quote; begins "select * from "

| Reason | |
|-|-|
| `empty` | It has only blanks, comments and `;`. This reply ends after the reason. |
| `unclosed quote` | A string or a quoted name isn't closed. The fault is where it opens. |
| `unclosed comment` | The same, for a comment. |
| `stray character` | Outside quotes and comments, it has a backslash, an ASCII control character that isn't a blank, an invisible character (below), or in Postgres a backtick. |
| `differs by version` | In MySQL, it has `$$`, `$a$`, `/*M!`, or a comment mark that's refused inside a `/*! … */`. |
| `rows after copy` | Something follows a `copy … from stdin;`. The fault is just after the `;`. |

The invisible characters are Unicode's spaces and line breaks beyond ASCII, such as the no-break space, and U+200B, U+200E, U+200F, U+2060 and U+FEFF. Any other character beyond ASCII is part of a name, even one that can't be seen, such as a soft hyphen. So a number that touches one is shown, and one before `copy` lets its rows be shown.

Of several faults, the first from the left is named. The beginning is a JSON string that's safe to print on a terminal. It has at most 60 characters, with their capitals and spacing, and nothing from the fault on.

Since you may log it, values are shown as `?` and comments are dropped. It stops at the first string, because in an unreadable statement the words after one may be the inside of another. So `SELECT 1 FROM t WHERE a = 'x' AND b = 'y` begins `"SELECT ? FROM t WHERE a = "`. NOTES.md has the few other places where it stops. Names are shown, as in a shape, so a Postgres server may show a MySQL statement's `"ann"`.

## Reading the ranking
A pattern takes at least three runs of one query in one request. A query is a shape at one site, and having no site counts as one more site. Each `query`, `driver` and `outer` line is followed by an `at` line, if it has a site. A `?` stands for one or more values.

| Kind | Meaning |
|-|-|
| `loop` | The number of runs follows the rows of an earlier result, the `driver`. It's equal, or off by up to a quarter (rounded up), or two or three times as many. |
| `nested` | A loop whose driver itself ran for each row of the `outer` query. |
| `repeat` | No result's size fits. Its `driver`, if it has one, is a guess: the latest earlier result with at least as many rows as there were runs. |

The runs between one result of a driver and its next are a round, and are compared with the rows of that result, or of the last few together. A driver may also run again in the middle of its loop, as in a tree walk, or when a pool of connections makes rounds overlap. So from a driver's first result on, the count is also equal if the runs total exactly the rows of all its results, and never get ahead of the rows returned so far.

Two loops may also share a lookup, as when one partial shows an avatar for each comment and then for each like. If every result of two queries is followed by exactly one run for each of its rows, before the next result of either, then each drives the runs that follow its own results.

For both of these rules, a driver whose rounds already fit all of those runs with equal counts keeps them. A loop always needs three runs, a driver that's another query, and a result of two rows or more.

These loops are still missed, and are listed as repeats or blamed on another query:
- A tree walk, overlapping rounds or a shared lookup in which even one run is skipped, cached or extra, or each row has several. Both rules need exact counts.
- Three or more inner loops that share a lookup, or two whose rounds overlap. That includes a tree whose top level is fetched at another site than its replies.
- A loop over one result of a query that runs again before the loop begins, if the later result's rows aren't looped over too.
- A loop with four or more runs for each row, with several for each row of which some are cached, over the rows of two different queries together, or with under half of the runs that follow its driver.
- A loop with two runs for each row, if a neighbor in its body returns one row each time but once returns two. That neighbor is blamed.
- A second loop of one lookup that skips a row, if the first loop's driver fits their runs together.

A loop inside an outer loop of only two rounds is a `loop`, and not `nested`.

`total_ms`, `runs` and `driver_rows` are totals over the `requests` that had the pattern, and `slowest` is the one that spent longest in it. The time is that of the repeated query alone.

A loop whose runs come from several sites is judged at each apart. So if the two branches of an `if` each run a shape for half of the rows, you get two repeats and no loop, and a branch with under three runs isn't listed at all.

Rows that are pasted after a `copy … from stdin` with no `;` are read as its options, so their words are shown. Don't report them.

.NET's `@name` is a placeholder, so a MySQL variable is shown as `?` too, though `@@version` isn't. In Postgres `<@` is always an operator, even just before a name, so `id<@p0` is shown as `id <@ p0`, and has a shape for each name. Write `id < @p0`.

## Ranking sites
`SITES` lists each site that has saved patterns, costliest first:

    #1 post.erb:4 total_ms=19.000 runs=19 patterns=3
      query   select * from users where id = ?
      driver  select * from posts
      at      posts.rb:9

The totals add up the patterns that `TOP at=post.erb:4` lists. `query` is the shape whose patterns there cost the most together. `driver` comes from that shape's `loop` or `nested` pattern there with the most runs, so a shape with only repeats has none. Patterns with no site are left out.

After a fix, send `CLEAR at=post.erb:4`. Patterns that have the site only as their driver's or outer's stay, and so do open requests. The site is listed again, counted from nothing, if a request that ends later has a pattern there.

## What's proved, and what's tested
Each proof is about one step of the work, in the files named here. The code that passes values from one step to the next is only tested.

**Literals and shapes** (src/tokens.stet, src/shapes.stet)
- Proved, in both dialects: two statements that differ only in their strings, numbers, `?` or `$1` placeholders, blanks and comments get the same shape, or are both refused. So a shape tells nothing of those. The proof leaves out some rarer forms, such as nested comments, which are listed at the top of src/grammar.stet.
- Proved: a bracketed list of one or more plain values is shortened to the same thing at any length. So are the rows of an insert, if each has one value and they aren't inside other brackets.
- Proved: parsing any line ends, and never panics. How long it takes is only tested.
- A statement is only kept as its shape, and the compiler ensures that only the module src/shapes.stet makes one.
- Only tested: the rarer forms, statements that are cut off, signs, `null`, `true`, casts, intervals, arrays, named placeholders, savepoint names, other lists and rows, refusing invisible characters and the rows after a `copy`, and that different statements get different shapes. The tests make random statements in both dialects, and search the replies, the files and the log for their literals.

**Refusals** (src/faults.stet, src/unreadable.stet, src/talk.stet)
- Proved: a refusal is exactly one line, with no ASCII control character in it, whatever the statement holds. A beginning has at most 60 characters before it's escaped.
- Only tested: which reason is named, what a beginning shows, and that it has no literal and nothing from the fault on. That it's valid JSON, and that Unicode's other control characters are escaped, is only tested too.

**Requests** (src/requests.stet, src/trace.stet)
- Proved: a statement that's accepted is added to its own request, and no other request changes. An identifier that's used again, after `END` or the quiet time, starts with nothing.
- Proved: ending a request passes on just its own statements to be examined, and forgets them. The search for quiet requests ends each of them once, and leaves the others as they were. None of this can panic.
- Only tested: working out the quiet time from the clock and the option, and saving open requests at a shutdown or when memory is short.

**Findings** (src/findings.stet, src/loops.stet, src/totals.stet). A finding is a loop or a repeat in one request.
- Proved: each finding has at least three runs of one query, all made by that request. No run is in two findings, and at most two of a query's runs are in none. A request has at most one finding for each pattern.
- Proved: a driver is a different query, which ran in that request before all of the finding's runs. A repeat's driver had a result with at least a row for each run.
- Proved: a loop's runs fit its driver's rows, as "Reading the ranking" says. Either each round fits, or the runs total exactly the rows of all the driver's results and never get ahead of them. That total is then its `driver_rows`.
- Proved: if a query ran once and returned three rows or more, and another then ran just that many times in all, those runs are reported as one loop, with that number as its `driver_rows`. The driver that's named may be another query whose rows fit.
- Proved: a nested loop's driver did run in a loop, which the `outer` query drove.
- Proved, for equal and close counts alike: a loop is nested if its driver's latest result before any of its runs had rows, and came from a loop that's reported. An outer loop of two rounds is too short to be reported.
- Only tested: finding any other loop, including those that meet the rules for totals and shared lookups, that each of two drivers gets its own runs, choosing among drivers and outer loops that fit, and which results count toward another loop's `driver_rows`. Some loops are listed as repeats or blamed on the wrong query, and "Reading the ranking" has the known cases. The driver is inferred from counts, so it can also be wrong when counts match by chance.
- That examining a request ends, and doesn't panic, is only tested too.

**Saved patterns** (src/patterns.stet, src/sites.stet, src/collector.stet, src/talk.stet). These proofs take the store's word for what its tables and indexes do.
- Proved: recording a finding adds exactly its time, runs and rows to one pattern, and keeps the slowest request. A new pattern has the finding's sites. No other pattern changes, except that when 10,000 are kept, a new one replaces one with the lowest standing (NOTES.md). That this keeps the costly ones, also after a site is cleared, is only tested.
- Proved, and checked at each save: no pattern's time, runs or requests go down, and a pattern is only removed along with all the others at its site. This leaves out any change that ends with no patterns, or with the full 10,000.
- Proved: `TOP` lists only saved patterns, and with a site, only those at that site. `SITES` lists only sites that have saved patterns, each at most once on a page. A site's time, runs and number of patterns are exactly those of its patterns.
- Proved, of both rankings: each page is in order, costliest first, and the first page leaves out nothing that cost more than an entry on it.
- Proved: clearing a site removes all of its patterns, returns their number, and leaves every other pattern exactly as it was.
- Proved: `CLEAR`, with or without a site, only succeeds after the store has said that a change is saved. The step that saves a request's patterns makes at most one change, and only says that it saved any after the store has said so. That each change holds the right thing, and that `END` replies with that step's answer, is only tested.
- Only tested: that each finding is recorded, that a run never goes to another pattern or site, that the pages together list each pattern and site once, a site's `query` and `driver`, the order of ties, the text of the listings, opening data from before there were sites, and surviving crashes and disk faults.

The largest inputs, a full memory, and that each report gets a reply when memory is short, are tested on the built server. NOTES.md has the limits.
