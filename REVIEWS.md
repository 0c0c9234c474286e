# Reviews

## 2027-01-07, of commit 13591ed
Everything here was seen on the built server. Three bugs were found, all in naming a loop's driver.

### Bugs, worst first
Each input is one request on an empty server, followed by `END` and `TOP at=comment.erb:2`. Every report takes 1,000 microseconds, and both dialects give the same answers.

| Name | Statement | Site | Rows |
|-|-|-|-|
| USER | `select * from users where id = 7` | `comment.erb:2` | 1 |
| REPLIES(n) | `select * from comments where parent_id = 7` | `comment.rb:5` | n |
| COMMENTS(n) | `select * from comments where post_id = 7` | `post.erb:7` | n |
| POSTS(n) | `select * from posts` | `posts.rb:9` | n |
| TAGS(n) | `select * from tags` | `tags.rb:1` | n |

In all three, USER runs at one site exactly once for each row that's looped over, so rule 4 of NOTES.md says that its driver is named. None is a case that NOTES.md leaves as a repeat: four or more runs for each row, under half of the runs that follow the driver, or a query that drives itself.

**1. A lookup for each row of a tree walk has no driver, or the wrong one.** A page shows threaded comments, each with its author.
- Input: REPLIES(3), and then three times over: USER, REPLIES(3), USER, REPLIES(0), USER, REPLIES(0), USER, REPLIES(0).
- Right: USER is a loop driven by REPLIES, with `runs=12 driver_rows=12`. REPLIES drives itself, so it's a repeat, but USER is another query.
- Got: `#1 repeat total_ms=12.000 requests=1 runs=12`, with no driver, in `SITES` too. If the request begins with an unrelated TAGS(50), the driver that's named is `select * from tags`, with `driver_rows=50`.

**2. A nested loop has no driver and no outer query if its rounds overlap.** An application that fetches for all of its posts at once, over a pool of connections, runs its statements in this order.
- Input: POSTS(3), COMMENTS(4), COMMENTS(4), USER, COMMENTS(4), and USER 11 times.
- Right: `nested` with `runs=12 driver_rows=12`, COMMENTS as its driver and POSTS as its outer query. That's the answer if the one early USER comes after the third COMMENTS.
- Got: `#1 repeat total_ms=12.000 requests=1 runs=12`, with no driver.

**3. A loop is lost if its driver runs again before the loop begins.** One helper fetches two lists, and the page loops over the first.
- Input: POSTS(20), POSTS(8), TAGS(50), and USER 20 times.
- Right: a `loop` driven by POSTS, with `runs=20 driver_rows=20`, as it is without POSTS(8). README.md also says that a `repeat` means that no result's size fits, and here one is equal.
- Got: `#1 repeat total_ms=20.000 requests=1 runs=20 driver_rows=50`, driven by `select * from tags`. Without TAGS(50), the guess is POSTS, but it's still a repeat, so `SITES` shows no driver.

### For the owner to decide
These follow README.md and NOTES.md, but could hurt a user.
- **Two runs for each row are often blamed on a neighbor in the loop.** Take POSTS(100), and then TAGS(1), USER, USER for each post. USER is a loop driven by POSTS. But if just one of those TAGS returns 2 rows, all 200 runs are `nested`, and driven by TAGS. With 20 posts that had 0 to 4 tags each, TAGS was blamed for some or all of the runs in 217 of 300 random requests. Should one equal round beat a driver that fits every run?
- **A loop inside a loop of two isn't nested.** POSTS(2), and twice COMMENTS(50) and USER 50 times, is a plain `loop` with no `outer`, since two runs make no pattern. Rule 4 has no such exception.
- **Some plain loops get no driver at all.** After POSTS(10), USER 19 times (twice for each row, with one cached) is a repeat with none, and so is USER 40 times. So are two lists, of 5 and 7 rows, that are both fetched before USER runs 12 times.
- **A beginning may show too little to recognize.** `select 'a' as kind, id from users where b = 'cut` begins `"select "`, which is the open question in NOTES.md. In Postgres, ``/* {"a":1} */ select * from `u` `` begins `""`, since the `"` in its comment stops it.
- **A report with a lone surrogate is refused.** `"select '\udcff'"` gets `ERR bad_text`, with no beginning. Python's `json.dumps` writes that for bytes that were decoded with `surrogateescape`, and the statement is then missing from its request.
- **`CLEAR` and a space forgets everything,** so a script's `CLEAR $filter` does if the variable is empty. `CLEAR at=` is refused.

The owner has already settled these, and they behave as documented. `copy users (id, password) from stdin` with rows and no `;` shows the rows' words. A Postgres server shows MySQL's `"hunter2"`, in a shape and in a beginning. With `--quiet-for 1s`, a slow `END` cut another request on its connection in two, and that request's loop was lost without warning.

### Tried, with no bug found
- About 45 groups of statements that differ in values, lists, rows, arrays, casts, placeholders and spacing, in the two dialects.
- 100,000 random statements in each dialect, cut off or spoiled. No beginning showed a literal or a comment, or had over 60 characters.
- 3,000 random programs of loops in loops, with a site for each query and one run for each row. All 7,165 patterns named the true driver.
- Eight clients at once, killed under load, and restarted through a link: every confirmed request was there, once. Also a shutdown with an open request, an identifier reused after the quiet time, and a second server on the same data, which exits with 3.
- Damaged data. A changed byte in the journal, or its removal, exits with 4. One that's cut short opens with what's left, and logs that.
- HTTP sent to the port, a `CLEAR` cut off before its line break, CR LF, and the largest page numbers.
- Lines of up to 1 MiB built to be slow (each under 1 s), requests of 100,000 statements (6 s at worst), and paging through a full table of 10,000 sites.

A full disk and a full memory weren't tried.

## 2027-01-07, second review, of commit 45937c0
This looked where the first didn't. Everything was seen on the built server, and three more bugs were found. The code hasn't changed, so the three above are still open.

### Bugs, worst first
**1. If two inner loops share a lookup, one is blamed for the other's runs, or neither is named.** For each post, a page shows an avatar for each comment and then for each like, from one partial. POSTS and COMMENTS are as above, LIKES(n) is `select * from likes where post_id = 7` at `post.erb:9`, and USER is at `avatar.erb:1`. Each input is one request, followed by `END` and `TOP at=avatar.erb:1`.
- Input: POSTS(10), and then ten times over: COMMENTS(2), USER, USER, LIKES(2), USER, USER.
- Right: two `nested` patterns, one for each driver, with `runs=20 driver_rows=20`. USER runs exactly once for each row of each, so rule 4 says that both are named. They are, with 5 comments and 3 likes for each post.
- Got, in both dialects: only `#1 nested total_ms=38.000 requests=1 runs=38 driver_rows=20`, driven by LIKES. COMMENTS isn't named.
- With three posts, of which the last has one like, it's `#1 repeat total_ms=11.000 requests=1 runs=11` with no driver, though COMMENTS drove over half of the runs.
- In 1,000 random requests of ten posts, with 0 to 4 comments and likes each, 19 gave each driver its own runs, and 61 left a driver out altogether.

**2. When memory is short, a long report resets its connection instead of being refused.**
- Input: start an empty server with `STET_MEMORY=64M`. On one connection, send POSTS(3), then `insert into t values (1,2,3,4),(1,2,3,4),…` with 100,000 rows (a line of 1,000,037 bytes), then USER three times, and `END`.
- Right: `OK` or `ERR full` for the insert, and then the loop is saved. The line is within the limit, NOTES.md says that reports are refused when memory is short, and README.md only closes a connection for a line that isn't a command.
- Got: one `OK`, and then a reset with no reply. The later lines weren't run, so the loop was lost. The log has `task stopped: Memory`. The server and its other clients went on.
- It happens under larger limits too. With 128M full of open requests, an insert of 100 KB gets `ERR full`, and one of 300 KB gets the reset. With 512M full, the one of 1 MB does. On an empty server with 128M, six clients that kept sending it were reset 109 times out of 110.

**3. A placeholder's name stays in the shape after Postgres's `?` operator,** which tests for a key in `jsonb`.
- Input: POSTS(3), then `select * from users where prefs ? :k1`, the same with `:k2` and with `:k3`, and `END`. It's the same with `%(k1)s` or `@k1`.
- Right: `OK 1`, a loop, as with `prefs -> :k1` or `prefs ? $1`. Rule 2 says that placeholder names make no difference, and NOTES.md takes these for values after a symbol.
- Got: `OK 0`. Each has its own shape, such as `select * from users where prefs ? : k1`.

### For the owner to decide
- **A full memory can drop thousands of small requests whose reports all got `OK`.** NOTES.md allows a drop if one request's patterns need more memory than is left, but each of these needs only about 10 KB. With `STET_MEMORY=128M`, I opened requests until `ERR full`. Each had a driver of 3.4 KB with 3 rows, three runs each of three shapes of its own, and three slow `commit`s to count it by. A shutdown saved 13,110 of 16,664, and exited with 0. The quiet time lost about as many, and only the log says so. With an `END` after each, all were saved under the same limit.
- **Saved patterns alone can fill the memory, and then every report is refused until a `CLEAR`,** even after a restart. With 64M and shapes of 3.4 KB, that came at 4,725 patterns, so the cheapest were never replaced.
- **A second loop that skips a row can vanish into the first.** POSTS(10), USER 10 times, LIKES(11), USER 10 times, is one loop of 20 runs driven by POSTS. With LIKES(10), both are named. It follows "the driver that explains more runs wins".
- **A byte order mark before a `copy` lets its rows through.** `"\ufeffcopy users from stdin;\nann\thunter2"`, run three times, is saved and shown with `ann hunter2`. Postgres wouldn't run it, but an application that read it from a file could still report it.
- **Some drivers' placeholders aren't values.** psycopg's `in (%b, %b)` has a shape for each length, so a loop of those is missed. In MySQL, `_binary %s` and `_binary ?` stay in the shape, though `_binary 'a'` doesn't.

### Tried, with no bug found
- Failing writes, made with a limit on file size, and the data folder removed while in use. `END` got `ERR not_saved`. Once the limit was lifted, saving went on, and the totals matched the confirmed requests after a restart. A real full disk wasn't tried.
- A full memory, with long reports arriving while requests were ended or went quiet. The server stayed up, and saved every request whose patterns it already had. `TOP 100`, `SITES` and `CLEAR at=` worked while it was full.
- 21,000 different patterns against a plain count, with sites cleared and the server killed between rounds. Each total kept NOTES.md's bound, the pages listed each pattern once, and `SITES` added up.
- A shutdown with 200,000 open requests (10 s, all saved), and 900 connections ending 450 requests at once (each counted once).
- The largest requests with other row counts (13 s at worst). Five at once didn't hold up another client.
- 1,000 random requests with up to eight loops of one lookup, one after another. All named the true drivers.
- About 190 more statements, with odd placeholders, rows, dollar quotes, escapes and forms of `copy`, and a data folder with other files in it.
