# Notes

## Open questions about the spec
None.

## Rules that must always hold
1. No literal value from my statements is ever stored, logged or shown to a reader.
2. Statements that differ only in literals, savepoint names, placeholder names, spacing or the length of a list of values or placeholders share one shape.
3. Repetition across separate requests is never reported as a loop.
4. If my request runs a query at one site for every row of another, I'm told, and I'm told which query drove it. If that driver ran in a loop, I'm told so, whether the counts are equal or only close.
5. No statement's time is counted twice, and the pattern that cost the most time comes first.
6. A pattern that the server has confirmed is still there after a crash.
7. A site's totals are exactly those of its saved patterns, and never include a run from another site.
8. Clearing one site changes no other site's patterns, and what it confirmed holds after a crash.
9. A refusal is exactly one line, whatever the statement holds.
10. Runs that meet README.md's rule for totals or for shared lookups are reported as loops, with drivers that fit them, and no run is counted twice.
11. Every report within the line limit gets one reply, however short memory is.

## Other rules
**Shapes**
- The server is told which dialect it reads, and has no default, since a wrong guess could show a literal.
- Comments and a final `;` are dropped, and bare words are put in lower case. Names are kept, even ones with digits after their first letter, such as `events_2027`. Other than a savepoint's, a generated name is a name, so `tenant_7.orders` is shown, and counts toward a request's 1,000 shapes.
- MySQL's unquoted `2027_orders` is read as a number and a word, so it's shown as `? orders`, and shares a shape with `2026_orders`. `?id1` is read as a placeholder and a word, and is shown as `? id1`.
- Signed numbers, `true`, `false`, `null` (except after `is` or `is not`), `default` in a list, and placeholders (`?`, `$1`, `:id`, `@id`, `%s`, `%(id)s`) are values. So is an `array[…]` of values, a value with `::` casts, one with a MySQL character set (`_binary x'ff'`), and one after `date`, `time`, `timestamp` or `timestamptz`, or in Postgres after `interval`. Any other type before a value (`uuid '…'`), `cast(… as …)`, MySQL's `interval 1 day`, and the unit in Postgres's `interval '1' day` stay in the shape, so those differ from `null`.
- A signed value after `interval` is one too, so in Postgres a column of that name is lost from `interval + 1`, which is shown as `?`. It's kept in `t.interval + 1`.
- A saved pattern keeps the text of its shape. So one that was saved with `interval ?`, or with a value after an invisible character, stays until it's cleared.
- A savepoint's name, bare or quoted, is a value. That's the name in a statement that begins `savepoint`, `release [savepoint]` or `rollback [work | transaction] to [savepoint]`, also after a `;`. If nothing follows the word `savepoint` in the last two, it's the name, as it is to Postgres.
- A sign, or the `:`, `@` or `%` of a placeholder, is part of a value after a symbol or a common keyword. After any other word, or a closing bracket, it's taken for an operator, and stays in the shape.
- Postgres's `?` operator is read as a value, so a named placeholder after it keeps its name, and `prefs ? :k1` and `prefs ? :k2` differ. psycopg's `%b`, and MySQL's `_binary` before a placeholder, stay in the shape too.
- Spacing makes no difference, so Postgres's `@ a` (an absolute value) and `b ^@ a` are read as having the placeholder `@a`, and are shown as `?` and `b ^ ?`.
- Any bracketed list loses the values that repeat their neighbor, so `round(1.5, 2)` is `round(?)`. A bracketed item that repeats the one before it is dropped too, so `select a, (b), (b)` is `select a, (b)`.
- Chains of `or`, `when` and `union all` aren't value lists, so they have a shape for each length.
- A statement with an unclosed quote or comment, or with a backslash outside quotes, is refused, since its literals can't be told from its words. So is one with a backtick, in Postgres. In MySQL, so is one that its versions read differently: with `$$` or `$a$` outside quotes, with `/*` or `*/` inside a `/*!80000 … */`, or with a comment that opens with MariaDB's `/*M!`.
- In either dialect, a report is refused if anything but blanks and comments follows the `;` that ends a `copy … from stdin`, or `from stdout`, which Postgres takes for the same. Rows that are pasted after one with no `;` are read as its options, so their words are shown.
- A shape of over 4,096 bytes is shown with a hash in place of its middle. Control characters in a name are shown as `\u000a`.

**Unreadable statements**
- A `/*!` is an unclosed comment, ahead of any fault inside it, unless a `*/` comes at or after that fault. In a `/*!80000 … */`, the fault is the first `/*` or `*/` that's refused.
- The tag of a dollar quote, and the inside of MySQL's `/*! … */`, count as outside quotes and comments, so an invisible character there is refused.
- A quote opens at its prefix, as in `E'`, and a doubled quote doesn't open another.
- Anything but a comment after a `copy … from stdin;` is `rows after copy`, even if it's unreadable itself. A comment there that's refused keeps its own reason.
- In a beginning, a comment is dropped with the blanks after it, and leaves a space if its neighbors would touch. The 60 characters are Unicode code points, counted after values and comments are hidden, and before escaping.
- A beginning also stops where a name or a word may really hold values:
  - at a quoted name that seems wrongly paired, since it has `'` or `\"` in it, or touches the word or number after it
  - at the first line break after a `copy … from stdin` that has no `;` yet
  - in Postgres, at the first `"` if the fault is a backtick, even one in a comment, since that's a string to MySQL
  - in MySQL, at a `#` comment straight after a token, since that's an operator to Postgres

**Sites**
- A site is compared exactly. It isn't a literal, so it's saved and shown.
- In the rules below for patterns, drivers, nesting and a request's limits, a shape means a shape at one site. Having no site counts as one more site, and it's the site of the patterns that were saved before there were any.
- A site runs from `at=` to the end of the line, or in a report to the ` "` that opens the text. So one with a space in it gets `ERR bad_site`. A line with several faults is refused for the first.
- In `SITES`, a tie goes to the first in byte order: of the site, of the shape, or of the driver's shape and then its site, with no site first.
- `CLEAR at=SITE` leaves open requests, and patterns that have the site only as their driver's or outer's. A request that's saved afterward counts in full, even its runs from before.

**Patterns**
- Runs needn't be next to each other, and any statement can be a driver or be repeated, including a write or a `commit`.
- A loop needs a driver of another shape, and a result of two rows or more, or three if the counts aren't equal. A query that drives itself at one site, as in a recursive tree walk, is a repeat.
- A driver is inferred from counts alone, so an unrelated result of about the right size can be blamed for a loop that skips most of its rows. A loop is only a `repeat`, often with no driver, if it has four or more runs for each row, or under half of the runs that follow its driver.
- If more runs follow a loop than its rows allow, the loop still counts as a close fit, provided that it has a run for each row and over half of the runs, and that the request then moves on. The sign of that is its first new shape since the loop's second run, or more statements than came between any two of the loop's runs.
- An equal count beats a close one, and then the driver that explains more runs wins, and then the later one.
- README.md's two rules for totals and shared lookups come before that, and are tried again on the runs that each loop leaves. If some driver's rounds have equal counts for all of the same runs, the choice is made as above, among the drivers that would take them all.
- If several queries meet those rules, the match that explains more runs wins, then a pair, and then the later one. If only one query of a pair can make a loop, it still gets just its own runs, but any other match comes first.
- A shape has one pattern for each driver and kind. A loop is listed as nested once any of its `driver_rows`, in any request, came from a result that was in a loop. If several outer loops qualify in a request, the first is named, and results that are large enough to make a loop come before the rest.

**Requests**
- A request is over at its `END`, or once it has been quiet for the quiet time.
- One identifier is one request on every connection, so applications that share a server have to keep their identifiers apart. An identifier isn't a literal, and a pattern shows that of its slowest request.
- Anyone who can connect may use every command.
- The quiet time runs while a connection waits. Its later lines wait while `END` examines and saves, which takes seconds for the largest requests or on a slow disk. If that outlasts the quiet time, another request on that connection is cut in two, and its loop may be missed.
- A report that comes after its request's quiet time begins a new request. If the old one hasn't been saved yet, the report's `OK` waits for that.

**Limits**
- A line has up to 1 MiB, a duration up to a day, and a row count up to 10^12.
- A request has up to 100,000 statements of 1,000 shapes. Reports beyond that are refused, and the rest are still examined. A shape has up to eight drivers in one request, and its other runs are a repeat.
- Up to 200,000 requests are open at once. Reports are also refused when memory is short, and requests that have ended are then saved one at a time.
- Reading a statement can take 250 times its size. If there isn't room for it, it gets `ERR full`, even if it's unreadable, and the log may say that a task was stopped. When memory is short, lines of over 16 KiB are refused first, and wait for each other and for requests that are being saved. One that isn't a report then gets `ERR unknown`.
- Saved patterns count toward the memory too. If they fill it, every report is refused until a `CLEAR`, even after a restart.
- Rule 11 needs room for the connections themselves, which hold up to about 80 KB each. So 500 busy ones don't fit in 24M, and some are reset.
- 10,000 patterns are kept, for all sites together. After that, a new one replaces the one with the lowest standing, even one of the same request. A pattern's standing is its time, plus the standing of the one that it replaced. So one with over a 10,000th of all the time since a plain `CLEAR` is always listed, and its total is short by no more than that.
- That still holds for the other sites after one is cleared. If the table was full, a pattern that takes a freed place starts from the lowest standing that the table had then, since it may have been replaced before.

**Failures**
- Open requests are only in memory. A shutdown ends and saves them, however long that takes, and a crash loses them.
- If a request's patterns can't be saved, they're dropped and not tried again, so that none is counted twice. That happens if the disk is full, or if one request's patterns need more memory than is left. An `END` then gets `ERR not_saved`, and its connection goes on. If open requests fill the memory, their patterns may not all fit either. Then the quiet time or a shutdown drops many, only the log says so, and the exit code is still 0.
