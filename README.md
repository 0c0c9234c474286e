# Repeated Query Spotter
A TCP server for the application that's slow though none of its queries is. The application reports each database statement. The server removes the literal values, finds the shapes that one request ran again and again, and ranks those patterns by total time, each with the query that probably drives it.

## Running it

    stet build
    tmp/main --listen 127.0.0.1:7433 --dialect postgres

| Option | |
|-|-|
| `--listen HOST:PORT` | There's no sign-in or encryption, and reports hold literals on their way in, so use this machine or a private network. |
| `--dialect postgres` or `mysql` | It has to match the database, with its default quoting. In Postgres `"ann"` is a name, and names are shown. |
| `--data DIR` | Where the patterns are saved. The default is `data`. |
| `--quiet-for 30s` | A request with no report for this long has ended. Make it longer than your slowest statement. |

Then report a request, and read the ranking, here from bash:

    exec 3<>/dev/tcp/127.0.0.1/7433
    cat >&3 <<'END_OF_REPORTS'
    QUERY req-1 900 3 "SELECT * FROM posts WHERE topic = 'cats'"
    QUERY req-1 400 1 "SELECT * FROM users WHERE id = 17"
    QUERY req-1 350 1 "SELECT * FROM users WHERE id = 4"
    QUERY req-1 500 1 "select * from users where id=99"
    END req-1
    TOP
    END_OF_REPORTS
    head -n 10 <&3

After the replies to the reports, that prints:

    OK 4
    #1 loop total_ms=1.250 requests=1 runs=3 driver_rows=3
      query   select * from users where id = ?
      driver  select * from posts where topic = ?
      slowest req-1 ms=1.250 runs=3

## The protocol
A command is one line, with single spaces between its parts. You can send many without waiting, but have to read the replies.

| Command | Reply |
|-|-|
| `QUERY request microseconds rows "text"` | `OK`. The text is a JSON string. Report a request's statements in the order that they ran, on any connections. |
| `END request` | `OK n`, once the request's n patterns are on disk. It's optional, and `OK 0` if the request isn't open. |
| `TOP [count [skip]]` | `OK n` and n more lines, which list `count` patterns (10 by default, 100 at most) after the first `skip`. |
| `CLEAR` | `OK`, once all the saved patterns are forgotten, as you may want after a fix. |

A request identifier is 1 to 128 visible ASCII characters, and no two running requests may share one. Readers see it, so put nothing private in it.

A refusal is `ERR name: explanation`, and src/refusal.stet lists them. A line that isn't a command also closes the connection.

## Reading the ranking
A pattern takes at least three runs of one shape in one request. A `?` stands for one or more values.

| Kind | Meaning |
|-|-|
| `loop` | The number of runs follows the rows of an earlier result, the `driver`. It's equal, or off by up to a quarter (rounded up), or two or three times as many. |
| `nested` | A loop whose driver itself ran for each row of the `outer` query. |
| `repeat` | No result's size fits. Its `driver`, if it has one, is a guess: the latest earlier result with at least as many rows as there were runs. |

`total_ms`, `runs` and `driver_rows` are totals over the `requests` that had the pattern, and `slowest` is the one that spent longest in it. The time is that of the repeated query alone.

## What's proved, and what's tested
Proved, of the functions that keep open requests and examine one that has ended:
- A statement is added to its own request, and leaves every other request as it was. Ending a request hands over just its statements and forgets them, so an identifier that's used again starts with nothing. None of this can panic.
- Each finding has at least three runs, all of which that request made of that shape.
- Every shape that a request ran three times or more gets a finding.
- A request's findings never add up to more time than its statements took.

The rest is only tested:
- Removing literals, and giving one shape to statements that differ in values, spacing or list length. The tests generate values in both dialects, and search the replies, the files and the log for literals. The compiler does ensure that only src/shapes.stet makes a shape, which is the only form in which a statement is kept.
- Telling a loop from a repeat, choosing its driver, and putting no run in two findings. The driver is an inference from counts, and can be wrong when counts match by chance.
- Parsing commands and passing them to those functions, the saved totals, the ranking, and surviving crashes and disk faults.
- The largest inputs, on the built server. NOTES.md has the limits.
