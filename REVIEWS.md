# Reviews

## 2027-01-07, of commit 13591ed
Everything here was seen on the built server. Three bugs were found, all in naming a loop's driver.

### Bugs, worst first
Each input is one request on an empty server, followed by `END` and `TOP at=comment.erb:2`. Every report takes 1,000 microseconds, and both dialects give the same answers.

| Name | Statement | Site | Rows |
|-|-|-|-|
| USER | `select * from users where id = 7` | `comment.erb:2` | 1 |
| REPLIES(n) | `select * from comments where parent_id = 7` | `comment.rb:5` | n |
| COMMENTS(n) | `select * from comments where post_id = 7` | `post.erb:7` | n |
| POSTS(n) | `select * from posts` | `posts.rb:9` | n |
| TAGS(n) | `select * from tags` | `tags.rb:1` | n |

In all three, USER runs at one site exactly once for each row that's looped over, so rule 4 of NOTES.md says that its driver is named. None is a case that NOTES.md leaves as a repeat: four or more runs for each row, under half of the runs that follow the driver, or a query that drives itself.

**1. A lookup for each row of a tree walk has no driver, or the wrong one.** A page shows threaded comments, each with its author.
- Input: REPLIES(3), and then three times over: USER, REPLIES(3), USER, REPLIES(0), USER, REPLIES(0), USER, REPLIES(0).
- Right: USER is a loop driven by REPLIES, with `runs=12 driver_rows=12`. REPLIES drives itself, so it's a repeat, but USER is another query.
- Got: `#1 repeat total_ms=12.000 requests=1 runs=12`, with no driver, in `SITES` too. If the request begins with an unrelated TAGS(50), the driver that's named is `select * from tags`, with `driver_rows=50`.

**2. A nested loop has no driver and no outer query if its rounds overlap.** An application that fetches for all of its posts at once, over a pool of connections, runs its statements in this order.
- Input: POSTS(3), COMMENTS(4), COMMENTS(4), USER, COMMENTS(4), and USER 11 times.
- Right: `nested` with `runs=12 driver_rows=12`, COMMENTS as its driver and POSTS as its outer query. That's the answer if the one early USER comes after the third COMMENTS.
- Got: `#1 repeat total_ms=12.000 requests=1 runs=12`, with no driver.

**3. A loop is lost if its driver runs again before the loop begins.** One helper fetches two lists, and the page loops over the first.
- Input: POSTS(20), POSTS(8), TAGS(50), and USER 20 times.
- Right: a `loop` driven by POSTS, with `runs=20 driver_rows=20`, as it is without POSTS(8). README.md also says that a `repeat` means that no result's size fits, and here one is equal.
- Got: `#1 repeat total_ms=20.000 requests=1 runs=20 driver_rows=50`, driven by `select * from tags`. Without TAGS(50), the guess is POSTS, but it's still a repeat, so `SITES` shows no driver.

### For the owner to decide
These follow README.md and NOTES.md, but could hurt a user.
- **Two runs for each row are often blamed on a neighbor in the loop.** Take POSTS(100), and then TAGS(1), USER, USER for each post. USER is a loop driven by POSTS. But if just one of those TAGS returns 2 rows, all 200 runs are `nested`, and driven by TAGS. With 20 posts that had 0 to 4 tags each, TAGS was blamed for some or all of the runs in 217 of 300 random requests. Should one equal round beat a driver that fits every run?
- **A loop inside a loop of two isn't nested.** POSTS(2), and twice COMMENTS(50) and USER 50 times, is a plain `loop` with no `outer`, since two runs make no pattern. Rule 4 has no such exception.
- **Some plain loops get no driver at all.** After POSTS(10), USER 19 times (twice for each row, with one cached) is a repeat with none, and so is USER 40 times. So are two lists, of 5 and 7 rows, that are both fetched before USER runs 12 times.
- **A beginning may show too little to recognize.** `select 'a' as kind, id from users where b = 'cut` begins `"select "`, which is the open question in NOTES.md. In Postgres, ``/* {"a":1} */ select * from `u` `` begins `""`, since the `"` in its comment stops it.
- **A report with a lone surrogate is refused.** `"select '\udcff'"` gets `ERR bad_text`, with no beginning. Python's `json.dumps` writes that for bytes that were decoded with `surrogateescape`, and the statement is then missing from its request.
- **`CLEAR` and a space forgets everything,** so a script's `CLEAR $filter` does if the variable is empty. `CLEAR at=` is refused.

The owner has already settled these, and they behave as documented. `copy users (id, password) from stdin` with rows and no `;` shows the rows' words. A Postgres server shows MySQL's `"hunter2"`, in a shape and in a beginning. With `--quiet-for 1s`, a slow `END` cut another request on its connection in two, and that request's loop was lost without warning.

### Tried, with no bug found
- About 45 groups of statements that differ in values, lists, rows, arrays, casts, placeholders and spacing, in the two dialects.
- 100,000 random statements in each dialect, cut off or spoiled. No beginning showed a literal or a comment, or had over 60 characters.
- 3,000 random programs of loops in loops, with a site for each query and one run for each row. All 7,165 patterns named the true driver.
- Eight clients at once, killed under load, and restarted through a link: every confirmed request was there, once. Also a shutdown with an open request, an identifier reused after the quiet time, and a second server on the same data, which exits with 3.
- Damaged data. A changed byte in the journal, or its removal, exits with 4. One that's cut short opens with what's left, and logs that.
- HTTP sent to the port, a `CLEAR` cut off before its line break, CR LF, and the largest page numbers.
- Lines of up to 1 MiB built to be slow (each under 1 s), requests of 100,000 statements (6 s at worst), and paging through a full table of 10,000 sites.

A full disk and a full memory weren't tried.
