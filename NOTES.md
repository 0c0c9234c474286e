# Notes

## Open questions about the spec
None.

## Rules that must always hold
1. No literal value from my statements is ever stored, logged or shown to a reader.
2. Statements that differ only in literals, savepoint names, placeholder names, spacing or the length of a list of values or placeholders share one shape.
3. Repetition across separate requests is never reported as a loop.
4. If my request runs a query for every row of another, I'm told that it's a loop, and which query drove it. That includes all runs that meet README.md's rule for totals or for pairs, which get drivers that fit them. If the driver ran in a loop, I'm told so, whether the counts are equal or only close.
5. No run or its time is counted twice, and the pattern that cost the most time comes first.
6. What the server has confirmed, whether a saved pattern or a cleared site, still holds after a crash.
7. A site's totals are exactly those of its saved patterns, and never include a run from another site.
8. Clearing one site changes no other site's patterns.
9. A refusal is exactly one line, whatever the statement holds.
10. Every report within the line limit gets one reply, however short memory is, provided that the connections themselves fit.

## Other rules
These are the rules that neither SPEC.md nor README.md gives. As in README.md, a query is a shape at one site.

**Shapes**
- Comments and a final `;` are dropped, and bare words are put in lower case. A name keeps any digits after its first letter, as in `events_2027`. Control characters in a name are shown as `\u000a`.
- MySQL's unquoted `2027_orders` is read as a number and a word, so it's shown as `? orders`, and shares a shape with `2026_orders`. `?id1` is read as a placeholder and a word, and is shown as `? id1`.
- Signed numbers, `true`, `false`, `null` (except after `is` or `is not`), `default` in a list, and placeholders (`?`, `$1`, `:id`, `@id`, `%s`, `%(id)s`) are values. So is an `array[…]` of values, a value with `::` casts, one with a MySQL character set (`_binary x'ff'`), and one after `date`, `time`, `timestamp` or `timestamptz`. Any other type before a value (`uuid '…'`) and `cast(… as …)` stay in the shape, so those differ from `null`.
- In Postgres, `interval` and a value after it are one value, even with a sign. So a column of that name is lost from `interval + 1`, which is shown as `?`, though it's kept in `t.interval + 1`. The unit in `interval '1' day` stays in the shape, and so do both words of MySQL's `interval 1 day`.
- A savepoint's name, bare or quoted, is a value. That's the name in a statement that begins `savepoint`, `release [savepoint]` or `rollback [work | transaction] to [savepoint]`, also after a `;`. If nothing follows the word `savepoint` in the last two, it's the name, as it is to Postgres.
- A sign, or the `:`, `@` or `%` of a placeholder, is part of a value after a symbol or a common keyword. After any other word, or a closing bracket, it's taken for an operator, and stays in the shape.
- Postgres's `?` operator is read as a value, so a named placeholder after it keeps its name, and `prefs ? :k1` and `prefs ? :k2` differ. MySQL's `_binary` before a placeholder stays in the shape too. So does psycopg's `%b`, so a list of those has a shape for each length.
- Spacing makes no difference, so Postgres's `@ a` (an absolute value) and `b ^@ a` are read as having the placeholder `@a`, and are shown as `?` and `b ^ ?`.
- Any bracketed list loses the values that repeat their neighbor, so `round(1.5, 2)` is `round(?)`. A bracketed item that repeats the one before it is dropped too, so `select a, (b), (b)` is `select a, (b)`.
- Chains of `or`, `when` and `union all` aren't value lists, so they have a shape for each length.

**Unreadable statements**
- In MySQL, `/*` and `*/` are refused inside a `/*!80000 … */`, and the fault is the first of them. A `/*!` is an unclosed comment, ahead of any fault inside it, unless a `*/` comes at or after that fault.
- The tag of a dollar quote, and the inside of MySQL's `/*! … */`, count as outside quotes and comments, so an invisible character there is refused.
- A quote opens at its prefix, as in `E'`, and a doubled quote doesn't open another.
- `rows after copy` applies in either dialect, and also to `from stdout`, which Postgres takes for `from stdin`. It's the reason even if the rows are unreadable themselves, but a comment there that's refused keeps its own reason.
- In a beginning, a comment is dropped with the blanks after it, and leaves a space if its neighbors would touch. Casts and arrays aren't folded as in a shape, so `-7::int` is shown as `?::int`. The 60 characters are Unicode code points, counted after values and comments are hidden, and before escaping.
- A beginning also stops where a name or a word may really hold values:
  - at a quoted name that seems wrongly paired, since it has `'` or `\"` in it, or touches the word or number after it
  - at the first line break after a `copy … from stdin` that has no `;` yet
  - in Postgres, at the first `"` if the fault is a backtick, even one in a comment, since that's a string to MySQL
  - in MySQL, at a `#` comment straight after a token, since that's an operator to Postgres

**Sites**
- Patterns that were saved before there were sites have none.
- A site runs from `at=` to the end of the line, or in a report to the ` "` that opens the text. So one with a space in it gets `ERR bad_site`. A line with several faults is refused for the first.
- In `SITES`, a tie goes to the first in byte order: of the site, of the shape, or of the driver's shape and then its site, with no site first.
- A request that's saved after `CLEAR at=SITE` counts in full, even its runs from before.

**Patterns**
- Runs needn't be next to each other, and any statement can be a driver or be repeated, including a write or a `commit`.
- If the counts aren't equal, a loop needs a result of three rows or more.
- If more runs follow a loop than its rows allow, the loop still counts as a close fit, provided that it has a run for each row and over half of the runs, and that the request then moves on. The sign of that is its first new query since the loop's second run, or more statements than came between any two of the loop's runs.
- A query's driver is chosen in this order, and the choice is made again on the runs that each loop leaves:
  1. A match by totals or as a pair comes first. Of several, the one that explains more runs wins, then a pair, and then the later one. If only one query of a pair can make a loop, it still gets just its own runs, but any other match comes before that pair.
  2. If some driver's rounds have equal counts for all of that match's runs, the match is dropped. The choice is then made by rounds, among the drivers that would take all of those runs.
  3. By rounds, an equal count beats a close one, then the driver that explains more runs wins, and then the later one.
- A query has one pattern for each driver and kind. A loop is listed as nested once any of its `driver_rows`, in any request, came from a result that was in a loop. If several outer loops qualify in a request, the first is named, and results that are large enough to make a loop come before the rest.
- In a full table, a new pattern replaces the one with the lowest standing, even one of the same request. A pattern's standing is its time, plus the standing of the one that it replaced.
- If a site is cleared from a full table, a pattern that takes a freed place starts from the lowest standing that the table had then, since it may have been replaced before. That keeps README.md's promise about a 10,000th of the time for the other sites.

**Requests and memory**
- A report that comes after its request's quiet time begins a new request. If the old one hasn't been saved yet, the report's `OK` waits for that.
- When memory is short, requests that have ended are saved one at a time. Lines of over 16 KiB are refused first, and wait for each other and for requests that are being saved. One that isn't a report then gets `ERR unknown`.
