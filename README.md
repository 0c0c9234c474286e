# Repeated Query Spotter
This server is for an application that feels slow though none of its database queries is. The usual cause is a loop: the application fetches a list of posts, and then runs one more query for each post, to look up its author.

Your application reports each statement that it runs, over TCP. The server removes the literal values, finds the queries that one request ran again and again, and ranks them by total time. With each, it names the query whose rows were probably being looped over, so you know what to fix.

## Trying it
Build the server and start it:

    stet build
    tmp/main --listen 127.0.0.1:7433 --dialect postgres

In another terminal, use bash to report one request, end it, and ask for the ranking. Each `QUERY` line gives the request's identifier, the microseconds that the statement took, the rows that it returned, and its text.

    exec 3<>/dev/tcp/127.0.0.1/7433
    cat >&3 <<'END_OF_REPORTS'
    QUERY req-1 900 3 "SELECT * FROM posts WHERE topic = 'cats'"
    QUERY req-1 400 1 "SELECT * FROM users WHERE id = 17"
    QUERY req-1 350 1 "SELECT * FROM users WHERE id = 4"
    QUERY req-1 500 1 "select * from users where id=99"
    END req-1
    TOP
    END_OF_REPORTS
    head -n 10 <&3

That prints:

    OK
    OK
    OK
    OK
    OK 1
    OK 4
    #1 loop total_ms=1.250 requests=1 runs=3 driver_rows=3
      query   select * from users where id = ?
      driver  select * from posts where topic = ?
      slowest req-1 ms=1.250 runs=3

The request looked up a user three times, once for each of the three posts. Those lookups are a loop, and the query for the posts is its driver.

## Reading the ranking
A statement's *shape* is its text without its values, its spacing and the lengths of its value lists. In a shape, `?` stands for one or more values. A report may also name its *site*, which is where the application ran the statement, as in `at=post.erb:4`. A *query* is a shape at one site, and having no site counts as one more site.

When one request runs a query at least three times, that's a *pattern*, of one of these kinds:

| Kind | Meaning |
|-|-|
| `loop` | The number of runs follows the rows of an earlier result, the `driver`. It's equal, or off by up to a quarter (rounded up), or two or three times as many. |
| `nested` | It's a loop whose driver itself ran for each row of the `outer` query. |
| `repeat` | No result's size was found to fit. Its `driver`, if it has one, is a guess: the latest earlier result with at least as many rows as there were runs. |

`total_ms`, `runs` and `driver_rows` are totals over the `requests` that had the pattern, and `slowest` is the request that spent longest in it. The time is that of the repeated query alone. Each `query`, `driver` and `outer` line is followed by an `at` line, if it has a site.

### How a loop is recognized
A loop always needs three runs, a driver that's another query, and a result of two rows or more. It's found in one of three ways:
- **By rounds.** The runs between one result of a driver and its next are a round. They're compared with the rows of that result, or of the last few together.
- **By totals.** A driver may run again in the middle of its loop, as in a tree walk, or when a pool of connections makes rounds overlap. So from a driver's first result on, the count is also equal if the runs total exactly the rows of all its results, and never get ahead of the rows returned so far.
- **As a pair.** Two loops may share a lookup, as when one partial shows an avatar for each comment and then for each like. If every result of two queries is followed by exactly one run for each of its rows, before the next result of either, then each drives the runs that follow its own results.

NOTES.md says which driver is chosen when several fit.

### Ranking sites
`SITES` lists each site that has saved patterns, costliest first:

    #1 post.erb:4 total_ms=19.000 runs=19 patterns=3
      query   select * from users where id = ?
      driver  select * from posts
      at      posts.rb:9

The totals add up the patterns that `TOP at=post.erb:4` lists. `query` is the shape whose patterns there cost the most together. `driver` comes from that shape's `loop` or `nested` pattern there with the most runs, so a shape with only repeats has none. Patterns with no site are left out.

After a fix, send `CLEAR at=post.erb:4`. Patterns that have the site only as their driver's or outer's stay, and so do open requests. If a request that ends later has a pattern there, the site is listed again, counted from nothing.

## Running the server

| Option | Meaning |
|-|-|
| `--listen HOST:PORT` | Clients connect here. There's no sign-in or encryption, so anyone who can connect may use every command, and reports hold literals on their way in. Use this machine or a private network. |
| `--dialect postgres` or `mysql` | This has to match the database, with its default quoting. It has no default, since a wrong guess could show a literal. |
| `--data DIR` | The patterns are saved here. The default is `data`. |
| `--quiet-for 30s` | A request with no report for this long has ended. It may be from `1s` to `24h`. Make it longer than your slowest statement, and than the slowest reply to `END`. |

To limit the server's memory, set `STET_MEMORY`, as in `STET_MEMORY=512M`. The exit code is 2 for a missing or bad option, 3 if another server is using the data, 4 if the data is damaged, and 1 for any other failure.

## The protocol
A command is one line, with single spaces between its parts. You can send many without waiting, but you have to read the replies.

| Command | Reply |
|-|-|
| `QUERY request microseconds rows [at=SITE] "text"` | The reply is `OK`. Report a request's statements in the order that they ran, on any connections. |
| `END request` | The reply is `OK n`, once the request's n patterns are on disk, or `OK 0` if the request isn't open. Without an `END`, a request ends after the quiet time. |
| `TOP [count [skip]] [at=SITE]` | The reply is `OK n` and n more lines, which list `count` patterns (10 by default, 100 at most) after the first `skip`. With a site, it lists, numbers and skips only the patterns whose repeated query is there. |
| `SITES [count [skip]]` | The reply is like that to `TOP`, but it lists sites. |
| `CLEAR` | The reply is `OK`, once all the saved patterns are forgotten. A space after it makes no difference, so take care that a script's `CLEAR $filter` has a filter. |
| `CLEAR at=SITE` | The reply is `OK n`, once that site's n patterns are forgotten, on disk too. |

The text is a JSON string in UTF-8. A lone surrogate such as `\udcff` is accepted, and is read as U+FFFD, but a byte that isn't UTF-8 gets `ERR bad_text`.

A request identifier is 1 to 128 visible ASCII characters. No two running requests may share one, even if they come from different applications. A site is 1 to 200 visible ASCII characters, and is compared exactly. Both are saved and shown to readers, so put nothing private in them.

### Refusals
A refusal is `ERR name: explanation`, on one line, and src/refusal.stet lists them. The connection goes on, unless the line wasn't a command.

A report whose statement can't be read changes nothing, and is told why and how the statement begins:

    ERR unreadable: unclosed quote; begins "select * from "

| Reason | Meaning |
|-|-|
| `empty` | It has only blanks, comments and `;`. This reply ends after the reason. |
| `unclosed quote` | A string or a quoted name isn't closed. The fault is where it opens. |
| `unclosed comment` | A comment isn't closed. The fault is where it opens. |
| `stray character` | Outside quotes and comments, it has a backslash, an ASCII control character that isn't a blank, an invisible character, or in Postgres a backtick. |
| `differs by version` | In MySQL, it has `$$` or `$a$` outside quotes, a comment that opens with MariaDB's `/*M!`, or a comment mark that's refused inside a `/*! … */`. |
| `rows after copy` | Something other than blanks and comments follows a `copy … from stdin;`. The fault is just after the `;`. |

The invisible characters are Unicode's spaces and line breaks beyond ASCII, such as the no-break space, and U+200B, U+200E, U+200F, U+2060 and U+FEFF.

Of several faults, the first from the left is named. The beginning is a JSON string that's safe to print on a terminal. It has at most 60 characters, with their capitals and spacing, and nothing from the fault on.

Since you may log a beginning, it shows values as `?` and drops comments. It stops at the first string, because in an unreadable statement the words after one may be the inside of another. So `SELECT 1 FROM t WHERE a = 'x' AND b = 'y` begins `"SELECT ? FROM t WHERE a = "`. NOTES.md has the few other places where it stops.

## Limits

### Loops that are missed
A driver is inferred from counts alone, so an unrelated result of about the right size can be blamed, most often for a loop that skips most of its rows. These loops are listed as repeats, often with no driver, or are blamed on another query:
- A tree walk, overlapping rounds or a shared lookup is missed if even one run is skipped, cached or extra, or if each row has several runs. Totals and pairs need exact counts.
- Three or more inner loops that share a lookup are missed, and so are two whose rounds overlap. That includes a tree whose top level is fetched at another site than its replies.
- A query that drives itself at one site, as in a recursive tree walk, is a repeat.
- A loop over one result is missed if its driver runs again before the loop begins, and the later result's rows aren't looped over too.
- A loop is missed if it has four or more runs for each row, or several for each row of which some are cached, or under half of the runs that follow its driver. So is one over the rows of two different queries together.
- A loop with two runs for each row is blamed on a neighbor in its body, if that neighbor returns one row each time but once returns two.
- A second loop of one lookup that skips a row is counted with the first, if the first loop's driver fits their runs together.
- A loop whose runs come from several sites is judged at each apart. So if the two branches of an `if` each run a shape for half of the rows, you get two repeats, and a branch with under three runs isn't listed at all.

A loop inside an outer loop of only two rounds is a `loop`, and not `nested`.

### Values that can still be shown
Names are shown, in shapes and in beginnings. So a value is shown if it's taken for a name:
- In Postgres `"ann"` is a name, so a Postgres server shows a MySQL statement's strings in double quotes.
- Rows that are pasted after a `copy … from stdin` with no `;` are read as its options, so their words are shown. Don't report them.
- Apart from the invisible characters above, any character beyond ASCII is part of a name, even one that can't be seen, such as a soft hyphen. So a number that touches one is shown, and one before `copy` lets its rows be shown.
- A generated name is a name, unless it's a savepoint's. So `tenant_7.orders` is shown, and each such name makes another query.
- A saved pattern keeps its text. So a value that an earlier build let through stays until you clear it.

### Placeholders
.NET's `@name` is a placeholder, so a MySQL variable is shown as `?` too, though `@@version` isn't. In Postgres `<@` is always an operator, even just before a name, so `id<@p0` is shown as `id <@ p0`, and has a shape for each name. Write `id < @p0` instead. NOTES.md has the rarer forms that stay in a shape.

### Sizes
- A line may have 1 MiB, a duration may be a day, and a row count may be 10^12.
- A request may have 100,000 statements of 1,000 queries. Reports beyond that are refused, and the rest are still examined. A query may have eight drivers in one request, and its other runs are a repeat.
- Up to 200,000 requests may be open at once.
- A shape of over 4,096 bytes is shown with a hash in place of its middle.
- 10,000 patterns are kept, for all sites together. After that, a new one replaces a cheap one. A pattern with over a 10,000th of all the time since a plain `CLEAR` is always listed, and its total is short by no more than that.

### Memory, time and failures
- A report that there's no memory for gets `ERR full`, even if it's unreadable. Reading a statement can take 250 times its size, and the log may say that a task was stopped.
- Saved patterns count toward the memory too. If they fill it, every report is refused until a `CLEAR`, even after a restart.
- Each connection holds up to about 80 KB. So 500 busy ones don't fit in 24M, and some are then reset with no reply.
- A connection's later lines wait while `END` examines and saves, which takes seconds for the largest requests or on a slow disk. If that outlasts the quiet time, another request on that connection is cut in two, and its loop may be missed.
- Open requests are only in memory. A shutdown ends and saves them, however long that takes, and a crash loses them.
- If a request's patterns can't be saved, they're dropped and not tried again, so that none is counted twice. That happens if the disk is full, or if they need more memory than is left, and an `END` then gets `ERR not_saved`.
- If open requests fill the memory, their patterns may not all fit either. Then the quiet time or a shutdown drops many, only the log says so, and the exit code is still 0.
- If a data file has been cut short, the server either refuses it as damaged, or opens what's left and logs that.

## What's proved, and what's only tested
`stet prove` checks the proofs, which hold for every input, and `stet test --scripts` runs the tests. Each proof is about one step of the work, in the files named here. The code that passes values from one step to the next is only tested.

### Literals and shapes
These are proved, in src/tokens.stet, src/shapes.stet and src/lists.stet:
- In both dialects, two statements that differ only in their strings, numbers, `?` or `$1` placeholders, blanks and comments get the same shape, or are both refused. So a shape tells nothing of those. The proof leaves out some rarer forms, such as nested comments, which are listed at the top of src/grammar.stet.
- A bracketed list of one or more plain values is shortened to the same thing at any length. So are the rows of an insert, if each has one value and they aren't inside other brackets.
- Parsing any line ends, and never panics.

A statement is only kept as its shape, and the compiler ensures that only the module src/shapes.stet makes one.

The rarer forms are only tested. So are statements that are cut off, signs, `null`, `true`, casts, intervals, arrays, named placeholders, savepoint names, other lists and rows, and the refusal of invisible characters and of rows after a `copy`. It's also only tested that different statements get different shapes, and how long parsing takes. The tests make random statements in both dialects, and search the replies, the files and the log for their literals.

### Refusals
It's proved, in src/talk.stet and src/unreadable.stet, that a refusal is exactly one line with no ASCII control character in it, whatever the statement holds. It's also proved that a beginning has at most 60 characters before it's escaped.

It's only tested which reason is named, what a beginning shows, and that it has no literal and nothing from the fault on. The same goes for its being valid JSON, with Unicode's other control characters escaped.

### Requests
These are proved, in src/requests.stet and src/trace.stet:
- A statement that's accepted is added to its own request, and no other request changes. An identifier that's used again, after `END` or the quiet time, starts with nothing.
- Ending a request passes on just its own statements to be examined, and forgets them. The search for quiet requests ends each of them once, and leaves the others as they were. None of this can panic.

Working out the quiet time from the clock and the option is only tested, and so is saving open requests at a shutdown or when memory is short.

### Loops and repeats
A finding is a loop or a repeat in one request. These are proved, in src/findings.stet:
- Each finding has at least three runs of one query, all made by that request. No run is in two findings, and at most two of a query's runs are in none. A request has at most one finding for each pattern.
- A driver is a different query, which ran in that request before all of the finding's runs. A repeat's driver had a result with at least a row for each run.
- A loop's runs fit its driver's rows. Either each round fits, or the runs total exactly the rows of all the driver's results and never get ahead of them. That total is then its `driver_rows`.
- If a query ran once and returned three rows or more, and another then ran just that many times in all, those runs are reported as one loop, with that number as its `driver_rows`. The driver that's named may be another query whose rows fit.
- A nested loop's driver did run in a loop, which the `outer` query drove.
- For equal and close counts alike, a loop is nested if its driver's latest result before any of its runs had rows, and came from a loop that's reported.

Finding any other loop is only tested, including loops by totals and pairs, and that each driver of a pair gets its own runs. So are choosing among the drivers and outer loops that fit, and which results count toward another loop's `driver_rows`. That examining a request ends, and doesn't panic, is only tested too.

### Saved patterns
These are proved, in src/patterns.stet, src/sites.stet, src/collector.stet and src/talk.stet. The proofs take the store's word for what its tables and indexes do.
- Recording a finding adds exactly its time, runs and rows to one pattern, and keeps the slowest request. A new pattern has the finding's sites. No other pattern changes, except that when 10,000 are kept, a new one replaces one with the lowest standing (see NOTES.md).
- No pattern's time, runs or requests go down, and a pattern is only removed along with all the others at its site. This is also checked at each save. It leaves out any change that ends with no patterns, or with the full 10,000.
- `TOP` lists only saved patterns, and with a site, only those at that site. `SITES` lists only sites that have saved patterns, each at most once on a page. A site's time, runs and number of patterns are exactly those of its patterns.
- In both rankings, each page is in order, costliest first, and the first page leaves out nothing that cost more than an entry on it.
- Clearing a site removes all of its patterns, returns their number, and leaves every other pattern exactly as it was.
- `CLEAR`, with or without a site, only succeeds after the store has said that a change is saved. The step that saves a request's patterns makes at most one change, and only says that it saved any after the store has said so.

It's only tested that each change holds the right thing, that `END` replies with that step's answer, that each finding is recorded, and that a run never goes to another pattern or site. It's only tested that a full table keeps the costly patterns, also after a site is cleared, and that the pages together list each pattern and site once. A site's `query` and `driver`, the order of ties, the text of the listings, opening data from earlier builds, and surviving crashes and disk faults are only tested too.

### Memory and the largest inputs
The largest inputs, a full memory, and that each report gets a reply when memory is short are only tested, by the scripts in test/, which run the built server.
