// These tests run the real main on a simulated network, disk and clock.
import json
import runtime
import tasks
import server/scenarios {
  checkpoint, kill, power_loss, send_sigterm, set_disk_fault, start, wait, write_bytes,
}
import ./old_data
import ./samples { Filling, Outline }

with scenarios

fn with_server(scenario: fn()) { with_server_for(:postgres, scenario) }

fn with_server_for(dialect: Dialect, scenario: fn()) {
  scenarios.run(main, settings: ["--listen", "127.0.0.1:8090", "--dialect", dialect.name], scenario)
}

fn with_server_on(folder: old_data.Folder, scenario: fn()) {
  settings: List<Str> = ["--listen", "127.0.0.1:8090", "--dialect", "postgres"]
  files = folder.map(file => (file.0[..], file.1[..]))
  scenarios.run(main, settings: settings, files: files, scenario)
}

// Sends text on the named connection, which stays open, and returns what arrives within a second.
fn send(connection: Str, text: Str) -> Text {
  write_bytes(connection, text, 1s).bytes().utf8_lossy()
}

// The line that reports one run of a statement.
fn report(
  text: Str,
  request: Str = "r",
  at: Str? = none,
  rows: Int = 1,
  micros: Int = 1_000,
) -> Text {
  site = if at is some(name) { "at={name} " } else { "" }
  "QUERY {request} {micros} {rows} {site}{json.quote(text)}\n"
}

const find_user = "select * from users where id = "
const select_user = "select * from users where id = 7"
const select_posts = "select * from posts"
const select_comments = "select * from comments where post_id = 7"
const select_tags = "select * from tags"

// None of the literals is in the `replies`, a file or the log. The same searches have to find
// `saved`, a part of a pattern's shape, which shows that they would find a literal.
fn expect_hidden(
  literals: [Str],
  since: scenarios.Checkpoint,
  replies: Str = "",
  saved: Str? = none,
) {
  if saved is some(text) {
    expect replies.contains(text) and scenarios.count_writes_containing(text) > 0
  }

  for literal in literals {
    expect not replies.contains(literal)
    expect scenarios.count_writes_containing(literal) == 0
    expect not since.was_logged(literal)
  }
}

test "a shape that one request runs three times is a pattern, once" {
  with_server(() => {
    for id in 0..3 { expect send("app-{id}", report("{find_user}{id}")) == "OK\n" }

    expect send("app-0", "END r\nEND r\n") == "OK 1\nOK 0\n"
  })
}

test "separate requests make no pattern, even if they overlap or reuse an identifier" {
  with_server(() => {
    simulate(only: [], () => {
      _ = tasks.map_index(3, client => {
        for id in 0..2 {
          expect send("app-{client}", report("{find_user}{id}", "r{client}").repeat(2))
            == "OK\nOK\n"
          expect send("app-{client}", "END r{client}\n") == "OK 0\n"
        }
      })
    })

    expect send("reader", "TOP\n") == "OK 0\n"
  })
}

// Reports a request that looks up three users, and doesn't end it.
fn report_lookups(connection: Str, request: Str, micros: Int) {
  for id in 0..3 {
    expect send(connection, report("{find_user}{id}", request, micros: micros)) == "OK\n"
  }
}

fn headlines() -> Text {
  send("reader", "TOP\n").lines().filter(line => line.starts_with("#")).join("\n")
}

test "patterns are added up over requests, ranked by time, and kept through a power failure" {
  with_server(() => {
    report_lookups("app", "a", 1_000)
    report_lookups("app", "b", 2_500)
    _ = send("app", report("commit", "b", micros: 2_000).repeat(4))
    expect send("app", "END a\nEND b\n") == "OK 1\nOK 2\n"

    power_loss()
    start([])
    expect send("reader", "TOP\n") == """
      OK 6
      #1 repeat total_ms=10.500 requests=2 runs=6
        query   select * from users where id = ?
        slowest b ms=7.500 runs=3
      #2 repeat total_ms=8.000 requests=1 runs=4
        query   commit
        slowest b ms=8.000 runs=4

      """
    expect send("reader", "TOP 1 1\n").starts_with("OK 3\n#2 repeat total_ms=8.000 ")
    expect send("reader", "CLEAR\nTOP\n") == "OK\nOK 0\n"
  })
}

test "a loop is listed with its driver, which only counts in its own request" {
  with_server(() => {
    _ = send("app", report("select * from posts limit 3", "a", rows: 3, micros: 900))
    for request in ["b", "a"] {
      report_lookups("app", request, if request == "a" { 200 } else { 100 })
    }

    expect send("app", "END a\nEND b\n") == "OK 1\nOK 1\n"
    expect send("reader", "TOP\n") == """
      OK 7
      #1 loop total_ms=0.600 requests=1 runs=3 driver_rows=3
        query   select * from users where id = ?
        driver  select * from posts limit ?
        slowest a ms=0.600 runs=3
      #2 repeat total_ms=0.300 requests=1 runs=3
        query   select * from users where id = ?
        slowest b ms=0.300 runs=3

      """
  })
}

test "a nested loop is listed with both of its drivers" {
  with_server(() => {
    var lines = report("select * from teams", rows: 3)
    for team in 0..3 {
      lines += report("select * from members where team = {team}", rows: 2, micros: 10)
      for id in 0..2 { lines += report("{find_user}{id}", micros: 20) }
    }

    expect send("app", lines + "END r\n").ends_with("OK 2\n")
    expect send("reader", "TOP 1\n") == """
      OK 5
      #1 nested total_ms=0.120 requests=1 runs=6 driver_rows=6
        query   select * from users where id = ?
        driver  select * from members where team = ?
        outer   select * from teams
        slowest r ms=0.120 runs=6

      """
  })
}

test "when clients end the same requests at once, each request is counted once" {
  with_server(() => {
    for request in ["a", "b"] { report_lookups("app", request, 1_000) }
    replies = simulate(only: [], () => tasks.map_index(4, client => {
      send("app-{client}", if client < 2 { "END a\n" } else { "END b\n" })
    }))

    expect replies.sorted() == ["OK 0\n", "OK 0\n", "OK 1\n", "OK 1\n"]
    expect headlines() == "#1 repeat total_ms=6.000 requests=2 runs=6"
  })
}

test "a request ends by itself once it has been quiet for 30 seconds" {
  with_server(() => {
    for _ in 0..2 {
      report_lookups("app", "a", 1_000)
      wait(28s)
      expect headlines() == ""
    }

    wait(4s)
    expect headlines() == "#1 repeat total_ms=6.000 requests=1 runs=6"
    expect send("app", "END a\n") == "OK 0\n"
  })
}

test "an identifier that's reused after the quiet time is a new request, even if saves are slow" {
  with_server(() => {
    report_lookups("app", "first", 1_000)
    wait(2s)
    expect send("app", report("commit", "a").repeat(2)) == "OK\nOK\n"
    report_lookups("app", "b", 2_000)

    // The sweep is still saving the first request when the others go quiet.
    set_disk_fault(:slow(6s))
    wait(31s)
    early = send("app", report("commit", "a") + report("{find_user}9", "b"))
    set_disk_fault(:ok)
    wait(10s)

    expect early + send("app", "END a\nEND b\n") == "OK\nOK\nOK 0\nOK 0\n"
    expect headlines() == "#1 repeat total_ms=9.000 requests=2 runs=6"
  })
}

test "a shutdown saves the requests that were open" {
  with_server(() => {
    for request in ["a", "b"] { report_lookups("app", request, 1_000) }
    send_sigterm()
    start([])
    expect headlines() == "#1 repeat total_ms=6.000 requests=2 runs=6"
  })
}

test "a shutdown waits for quiet requests that are being saved" {
  with_server(() => {
    report_lookups("app", "a", 1_000)
    wait(29s)
    set_disk_fault(:slow(3s))
    wait(2s)
    send_sigterm()
    set_disk_fault(:ok)
    start([])
    expect headlines() == "#1 repeat total_ms=3.000 requests=1 runs=3"
  })
}

test "a shutdown waits for requests that END is saving" {
  with_server(() => {
    for request in ["a", "b", "c"] { report_lookups("app", request, 1_000) }
    set_disk_fault(:slow(6s))
    expect send("app", "END a\nEND b\n") == "" and send("other", "END c\n") == ""
    send_sigterm()
    set_disk_fault(:ok)
    start([])
    expect headlines() == "#1 repeat total_ms=9.000 requests=3 runs=9"
  })
}

test "a full disk is reported, and later requests are saved" {
  with_server(() => {
    for request in ["a", "b"] { report_lookups("app", request, 1_000) }
    set_disk_fault(:full)
    expect send("app", "END a\n").starts_with("ERR not_saved: ")
    set_disk_fault(:ok)
    expect send("app", "END b\n") == "OK 1\n"
    expect headlines() == "#1 repeat total_ms=3.000 requests=1 runs=3"
  })
}

test "whatever fails, a confirmed request is kept, and a retry doesn't count it twice" {
  with_server(() => {
    report_lookups("app", "a", 1_000)
    reply = simulate(() => send("app", "END a\n"))
    _ = send("retry", "END a\n")
    listed = headlines()
    expect listed == "#1 repeat total_ms=3.000 requests=1 runs=3"
      or (listed == "" and reply != "OK 1\n")
  })
}

type Request = a | b
type Step = report(Request) | end(Request) | go_quiet | clear | lose_power | restart
type Steps = List<Step> where it.size <= 12

// What the server should hold, if each report is two runs of one shape that take 1 ms each.
type Model { open: [Int; 2] = [0, 0], requests: Int = 0, runs: Int = 0 }

// Returns the number of patterns that the request had.
fn Model.end(edit self, request: Request) -> Int {
  runs = replace(edit @open[Int(request)], 0)
  if runs < 3 { return 0 }
  @requests += 1
  @runs += runs
  1
}

test "the totals agree with a plain count, through ends, clears, crashes and restarts" (
  steps: Steps,
) {
  with_server(() => {
    var model = Model {}
    for number, step in steps {
      app = "app-{number}"
      match step {
        :report(request) => {
          expect send(app, report("commit", request.name).repeat(2)) == "OK\nOK\n"
          model.open[Int(request)] += 2
        }
        :end(request) => expect send(app, "END {request.name}\n") == "OK {model.end(request)}\n"
        :go_quiet => wait(32s)
        :clear => {
          expect send(app, "CLEAR\n") == "OK\n"
          model = Model { open: model.open }
        }
        :lose_power => {
          power_loss()
          model.open = [0, 0]
        }
        :restart => send_sigterm()
      }

      if step is :go_quiet | :restart {
        for request in Request.all { _ = model.end(request) }
      }

      if step is :lose_power | :restart { start([]) }
      listing = send("reader-{number}", "TOP\n")
      totals = "total_ms={model.runs}.000 requests={model.requests} runs={model.runs}"
      expect if model.requests == 0 {
        listing == "OK 0\n"
      } else {
        listing.starts_with("OK 3\n#1 repeat {totals}\n")
      }
    }
  })
}

test "no literal is in a reply, a file or the log, even from a report that's refused" {
  with_server(() => {
    since = checkpoint()
    var lines = report("table cards /* owner: hunter2 */", rows: 3)
    for _ in 0..3 {
      lines += report("select E'it\\'s hunter2', $$hunter2$$ from pins where pin = 86753090")
    }

    lines += report("select 'it\\'s hunter2'") + "QUERY r 1 1 select 'hunter2'\n"
    replies = send("app", lines + "END r\nTOP\nhunter2\n")
    send_sigterm()
    expect_hidden(["hunter2", "86753090"], since, replies, saved: "from pins")
  })
}

test "in either dialect, no drawn literal is in a reply, a file or the log" (
  outlines: (Outline, Outline),
  fillings: (Filling, Filling, Filling),
  dialect: Dialect,
) {
  with_server_for(dialect, () => {
    since = checkpoint()
    driver = "/* hunter2 */ explain " + samples.write(outlines.0, fillings.0, dialect)
    texts = [fillings.0, fillings.1, fillings.2].map(
      filling => samples.write(outlines.1, filling, dialect)
    )

    // One request is ended by END and the other by a shutdown. Bad lines follow.
    var lines = ""
    for request in ["ended", "open"] {
      lines += report(driver, request, rows: 3) + texts.map(text => report(text, request)).join("")
    }

    lines += "END ended\n" + report(texts[0] + " 'hunter2") + report(texts[0], micros: -1)
    lines += "QUERY r 1 1 hunter2\nEND hunter2 8675309\nTOP hunter2\nhunter2\n"
    var replies = send("app", lines)
    expect replies.starts_with("OK\n".repeat(8) + "OK 1\n") and replies.count("ERR ") == 6

    send_sigterm()
    start([])
    replies += send("reader", "TOP\n")
    expect replies.contains("OK 4\n#1 loop total_ms=6.000 requests=2 runs=6 driver_rows=6\n")
    expect_hidden(samples.secrets.map(secret => secret[..]), since, replies, saved: "explain")
  })
}

test "the options choose the dialect and the quiet time" {
  settings: List<Str> = ["--listen", "127.0.0.1:8090", "--dialect", "mysql", "--quiet-for", "2s"]
  scenarios.run(main, settings: settings, () => {
    for name in ["ann", "bo", "cy"] {
      expect send("app", report("select `id` from t where name = \"{name}\"")) == "OK\n"
    }

    wait(4s)
    expect send("reader", "TOP\n").contains("  query   select `id` from t where name = ?\n")
  })
}

test "the quiet time is exactly the one in the options" {
  settings: List<Str> = ["--listen", "127.0.0.1:8090", "--dialect", "mysql", "--quiet-for", "1m"]
  scenarios.run(main, settings: settings, () => {
    // A send takes 100 ms, so the third pause ends a request of three runs, and leaves two.
    for pause in [59_700ms, 59_700ms, 60s, 59_700ms, 60s] {
      expect send("app", report("commit")) == "OK\n"
      wait(pause)
    }

    wait(2s)
    expect headlines() == "#1 repeat total_ms=3.000 requests=1 runs=3"
  })
}

test "a long line is read in the server's dialect too" {
  with_server_for(:mysql, () => {
    lines = report("select \"{"hunter2".repeat(3_000)}\"").repeat(3)
    expect send("app", lines + "END r\nTOP\n").contains("  query   select ?\n")
  })
}

test "a bad report is refused, and the next one is taken" {
  with_server(() => {
    expect send("app", report("select 1", micros: -1) + report("select 1"))
      == "ERR bad_duration: a duration is a whole number of microseconds, up to a day\nOK\n"
  })
}

test "a line that's too long is skipped" {
  with_server(() => {
    lines = report("x".repeat(1 << 20)) + report("select 1")
    expect send("app", lines) == "ERR too_long: a line may have 1 MiB\nOK\n"
  })
}

// A report whose line has exactly this many bytes, without its ending.
fn report_of_size(size: Int) -> Text {
  start = `QUERY r 1 1 "select '`
  "{start}{"x".repeat(size - start.size - 2)}'\""
}

test "a long line is read whole, wherever its ending falls among its pieces" {
  with_server(() => {
    ending = each("\n", "\r\n")
    for size in [16_383, 16_384, 16_385, 32_767, 32_768, 32_769, 1 << 20] {
      expect send("app", "{report_of_size(size)}{ending}") == "OK\n"
    }

    expect send("app", "{report_of_size((1 << 20) + 1)}{ending}END r\n")
      == "ERR too_long: a line may have 1 MiB\nOK 1\n"
  })
}

test "with no room, a long report is refused, and any other long line closes its connection" {
  with_server(() => {
    report_lookups("app", "a", 1_000)
    runtime.simulate_memory_shortage(true)
    expect send("app", "{report_of_size(40_000)}\n{report_of_size((1 << 20) + 1)}\nTOP\n")
      == "ERR full: the server has no room\nERR too_long: a line may have 1 MiB\nOK 0\n"

    reply = write_bytes("stranger", "{"x".repeat(40_000)}\nEND a\n", 1s)
    expect reply.bytes() == "ERR unknown: there's no such command\n" and reply.is_closed()

    runtime.simulate_memory_shortage(false)
    expect send("app", "{report_of_size(40_000)}\nEND a\n") == "OK\nOK 1\n"
  })
}

test "a line that isn't a command closes the connection, and the lines after it aren't run" {
  with_server(() => {
    reply = write_bytes("stranger", "HELLO\n" + report("select 1"), 1s)
    expect reply.bytes() == "ERR unknown: there's no such command\n"
    expect reply.is_closed()
  })
}

test "a shutdown doesn't wait for an idle client" {
  with_server(() => {
    expect send("app", report("select 1")) == "OK\n"
    since = checkpoint()
    send_sigterm()
    expect since.exit_codes() == [0]
    expect checkpoint().at - since.at < 1000
  })
}

// ## Whole requests

test "a savepoint for each row is a loop, and leaves room for the job's later loops" {
  with_server(() => {
    var lines = report("select * from posts", rows: 600)
    for id in 1..=600 {
      lines += report("SAVEPOINT \"s1_x{id}\"", rows: 0)
      lines += report("update posts set a=1 where id={id}")
      lines += report("RELEASE SAVEPOINT \"s1_x{id}\"", rows: 0)
    }

    lines += report("select * from orders", rows: 500) + report("{find_user}7").repeat(500)
    replies = send("app", lines)
    expect replies.count("ERR") == 0 and replies == "OK\n".repeat(2_302)
    expect send("app", "END r\n") == "OK 4\n"

    costliest = send("reader", "TOP 3\n")
    for shape in ["savepoint ?", "release savepoint ?", "update posts set a = ? where id = ?"] {
      expect costliest.contains("""
        loop total_ms=600.000 requests=1 runs=600 driver_rows=600
          query   {shape}
          driver  select * from posts

        """)
    }

    expect send("reader", "TOP 1 3\n") == """
      OK 4
      #4 loop total_ms=500.000 requests=1 runs=500 driver_rows=500
        query   select * from users where id = ?
        driver  select * from orders
        slowest r ms=500.000 runs=500

      """
  })
}

test "lists of .NET's placeholders are one loop, whatever their lengths" {
  with_server_for(each(Dialect.all), () => {
    lookups = ["@ids1", "@ids1, @ids2", "@ids1,@ids2,@ids3"].map(
      list => report("select * from tags where id in ({list})")
    )

    lines = report("select * from posts", rows: 6) + lookups.join("").repeat(2)
    expect send("app", lines + "END r\n") == "OK\n".repeat(7) + "OK 1\n"
    expect send("reader", "TOP\n") == """
      OK 4
      #1 loop total_ms=6.000 requests=1 runs=6 driver_rows=6
        query   select * from tags where id in (?)
        driver  select * from posts
        slowest r ms=6.000 runs=6

      """
  })
}

test "rows that are pasted after a copy are refused, and aren't in a reply, a file or the log" {
  with_server(() => {
    since = checkpoint()
    for (command, rows) in [
      ("copy users (id, password) from stdin;", "\n1\thunter2\n"),
      ("COPY users FROM STDIN WITH (FORMAT csv);", "\n1,hunter2"),
    ] {
      expect send("app", report(command + rows).repeat(3))
        == "ERR unreadable: rows after copy; begins \"{command}\"\n".repeat(3)
    }

    expect send("app", "END r\nTOP\n") == "OK 0\nOK 0\n"
    replies = send("app", report("copy users from stdin; -- load").repeat(3) + "END r\nTOP\n")
    expect replies.contains("  query   copy users from stdin\n")
    send_sigterm()
    expect_hidden(["hunter2"], since, replies, saved: "from stdin")
  })
}

test "MariaDB's comment is refused, and its literal isn't in a reply, a file or the log" {
  with_server_for(:mysql, () => {
    since = checkpoint()
    for text in ["select /*M! 'x*/ hunter2 -- ' */ 1", "select /*M!100100 1 */ 2"] {
      expect send("app", report(text).repeat(3))
        == "ERR unreadable: differs by version; begins \"select \"\n".repeat(3)
    }

    expect send("app", "END r\nTOP\n") == "OK 0\nOK 0\n"
    send_sigterm()
    expect_hidden(["hunter2"], since)
  })
}

test "a loop that runs twice for each row is nested too, if its driver ran in a loop" {
  with_server(() => {
    each_post =
      report("select * from comments where post_id = 1", rows: 4) + report("{find_user}1").repeat(8)
    lines = report("select * from posts", rows: 3) + each_post.repeat(3)
    expect send("app", lines + "END r\n") == "OK\n".repeat(28) + "OK 2\n"
    expect send("reader", "TOP\n") == """
      OK 9
      #1 nested total_ms=24.000 requests=1 runs=24 driver_rows=12
        query   select * from users where id = ?
        driver  select * from comments where post_id = ?
        outer   select * from posts
        slowest r ms=24.000 runs=24
      #2 loop total_ms=3.000 requests=1 runs=3 driver_rows=3
        query   select * from comments where post_id = ?
        driver  select * from posts
        slowest r ms=3.000 runs=3

      """
  })
}

// ## Unreadable statements

// `quoted` is the statement as it stands in a report.
fn check_refusal(quoted: Str, expected: Str) {
  expect send("app", "QUERY r1 1000 1 {quoted}\n") == "ERR unreadable: {expected}\n"
}

test "an unreadable statement is told its reason and its beginning" {
  with_server(() => {
    check_refusal(`"select * from \"use"`, `unclosed quote; begins "select * from "`)
    check_refusal(
      `"SELECT \"users\".\"id\", \"users\".\"email\", \"users\".\"last_seen_at\", \"users\".\"upd"`,
      `unclosed quote; begins "SELECT \"users\".\"id\", \"users\".\"email\", \"users\".\"last_seen_at\""`,
    )
    check_refusal(
      `"select id\n  FROM users /*"`,
      `unclosed comment; begins "select id\n  FROM users "`,
    )
    check_refusal(
      "\"select id from `users` order by \\\"na\"",
      `stray character; begins "select id from "`,
    )
    check_refusal(`"\\d users"`, `stray character; begins ""`)
    check_refusal(
      `"copy users from stdin; select id from users"`,
      `rows after copy; begins "copy users from stdin;"`,
    )
    for quoted in [`""`, `" ; "`, `"/* a */; -- b"`] { check_refusal(quoted, "empty") }
    check_refusal(
      json.quote("select {"é".repeat(70)} \\"),
      "stray character; begins \"select {"é".repeat(53)}\"",
    )
  })
}

test "an invisible character is refused, and what follows isn't in a reply, a file or the log" {
  with_server_for(each(Dialect.all), () => {
    since = checkpoint()
    for (quoted, beginning) in [
      (`"select * from t where id =\u00a04242"`, "select * from t where id ="),
      (`"select * from t limit\u30004242"`, "select * from t limit"),
      (`"\ufeffcopy users from stdin;\nann\thunter2"`, ""),
      (`"select * from t where id =\u200b4242 and 'a"`, "select * from t where id ="),
    ] {
      for _ in 0..3 {
        check_refusal(quoted, "stray character; begins \"{beginning}\"")
      }
    }

    expect send("app", "END r1\nTOP\n") == "OK 0\nOK 0\n"
    send_sigterm()
    expect_hidden(["4242", "hunter2"], since)
  })
}

test "MySQL has its own reasons" {
  with_server_for(:mysql, () => {
    check_refusal("\"select `id` from `use\"", "unclosed quote; begins \"select `id` from \"")
    check_refusal(`"select id /*M! */"`, `differs by version; begins "select id "`)
    check_refusal(`"select id, $$"`, `differs by version; begins "select id, "`)
  })
}

test "a refused report leaves its request and its connection as they were" {
  with_server(() => {
    cut_off = `select * from "use`
    each_post =
      report("{find_user}$1", "r2", at: "post.erb:4") + report(cut_off, "r2", at: "post.erb:4")
    expect send("app", report(select_posts, "r2", at: "post.erb:4", rows: 3) + each_post.repeat(3))
      == "OK\n" + "OK\nERR unreadable: unclosed quote; begins \"select * from \"\n".repeat(3)
    expect send("app", "END r2\n") == "OK 1\n"
    expect headlines() == "#1 loop total_ms=3.000 requests=1 runs=3 driver_rows=3"
    expect send("app", report(cut_off, "r3", at: ""))
      == "ERR bad_site: a site is 1 to 200 visible ASCII characters\n"
  })
}

test "a beginning can't break its line or control a terminal, and its escapes aren't counted" {
  with_server(() => {
    check_refusal(
      json.quote("\"\r\nOK\u{1b}\u{7f}\u{9b}\u{2028}\u{202e}\u{10fe80}😀\\a\" \\"),
      `stray character; begins "\"\r\nOK\u001b\u007f\u009b\u2028\u202e\udbff\ude80😀\\a\" "`,
    )
    check_refusal(
      json.quote("{"\u{86}".repeat(20_000)}'"),
      "unclosed quote; begins \"{`\u0086`.repeat(60)}\"",
    )
  })
}

// ## Sites

// Sends the reports, which all have to be taken, and returns the reply to the request's END.
fn finish(request: Str, reports: Str) -> Text {
  expect send("app", reports) == "OK\n".repeat(reports.count("\n"))
  send("app", "END {request}\n")
}

// A page that looks up its posts' authors and its comments' authors with the same shape.
fn report_page() {
  var lines = report(select_user, "r1", at: "auth.rb:3")
    + report(select_posts, "r1", at: "posts.rb:9", rows: 3)
  for rows in [2, 0, 3] {
    lines += report(select_user, "r1", at: "post.erb:4")
    lines += report(select_comments, "r1", at: "post.erb:7", rows: rows, micros: 2_000)
    lines += report(select_user, "r1", at: "comment.erb:2").repeat(rows)
  }

  expect finish("r1", lines) == "OK 3\n"
}

// The page's entries, without their ranks.
const comments_loop = """
  loop total_ms=6.000 requests=1 runs=3 driver_rows=3
    query   select * from comments where post_id = ?
    at      post.erb:7
    driver  select * from posts
    at      posts.rb:9
    slowest r1 ms=6.000 runs=3

  """

const commenters_loop = """
  nested total_ms=5.000 requests=1 runs=5 driver_rows=5
    query   select * from users where id = ?
    at      comment.erb:2
    driver  select * from comments where post_id = ?
    at      post.erb:7
    outer   select * from posts
    at      posts.rb:9
    slowest r1 ms=5.000 runs=5

  """

const authors_loop = """
  loop total_ms=3.000 requests=1 runs=3 driver_rows=3
    query   select * from users where id = ?
    at      post.erb:4
    driver  select * from posts
    at      posts.rb:9
    slowest r1 ms=3.000 runs=3

  """

test "one shape at two sites is two loops, and each query is listed with its site" {
  with_server(() => {
    report_page()
    expect send("reader", "TOP\n")
      == "OK 20\n#1 {comments_loop}#2 {commenters_loop}#3 {authors_loop}"
  })
}

test "TOP at a site lists just the patterns that repeat there, and numbers them from 1" {
  with_server(() => {
    report_page()
    expect send("reader", "TOP at=posts.rb:9\nTOP at=auth.rb:3\n") == "OK 0\nOK 0\n"
    expect send("reader", "TOP at=comment.erb:2\n") == "OK 8\n#1 {commenters_loop}"
  })
}

// Three requests in which one site's lookups fit the posts, then the tags, and then neither.
fn report_lookups_with_three_causes() {
  for (request, post_rows, tag_rows, runs) in [
    ("r1", 6, 1, 6),
    ("r2", 20, 4, 4),
    ("r3", 20, 30, 9),
  ] {
    lines = report(select_posts, request, at: "posts.rb:9", rows: post_rows)
      + report(select_tags, request, at: "posts.rb:10", rows: tag_rows)
      + report(select_user, request, at: "post.erb:4").repeat(runs)
    expect finish(request, lines) == "OK 1\n"
  }
}

test "a site's patterns can be read in pages" {
  with_server(() => {
    report_lookups_with_three_causes()
    expect send("reader", "TOP\n")
        .lines()
        .filter(line => line.starts_with("#") or line.starts_with("  driver"))
      == [
        "#1 repeat total_ms=9.000 requests=1 runs=9 driver_rows=30",
        "  driver  {select_tags}",
        "#2 loop total_ms=6.000 requests=1 runs=6 driver_rows=6",
        "  driver  {select_posts}",
        "#3 loop total_ms=4.000 requests=1 runs=4 driver_rows=4",
        "  driver  {select_tags}",
      ]

    expect send("reader", "TOP 1 1 at=post.erb:4\n")
      .starts_with("OK 6\n#2 loop total_ms=6.000 requests=1 runs=6 driver_rows=6\n")
  })
}

test "sites are judged apart, one can drive another, and having none is one more" {
  with_server(() => {
    scattered =
      ["a.rb:1", "a.rb:2", "A.rb:1"].map(site => report(select_user, "r1", at: site)).join("")
    expect finish("r1", scattered + report(select_user, "r1").repeat(2)) == "OK 0\n"

    children = report(select_comments, "r2", at: "tree.rb:5", rows: 0).repeat(4)
    expect finish("r2", report(select_comments, "r2", at: "tree.rb:2", rows: 4) + children)
      == "OK 1\n"

    lookups = report(select_user, "r3").repeat(3)
    expect finish("r3", report(select_posts, "r3", at: "posts.rb:9", rows: 3) + lookups) == "OK 1\n"
    expect send("reader", "TOP\n") == """
      OK 11
      #1 loop total_ms=4.000 requests=1 runs=4 driver_rows=4
        query   select * from comments where post_id = ?
        at      tree.rb:5
        driver  select * from comments where post_id = ?
        at      tree.rb:2
        slowest r2 ms=4.000 runs=4
      #2 loop total_ms=3.000 requests=1 runs=3 driver_rows=3
        query   select * from users where id = ?
        driver  select * from posts
        at      posts.rb:9
        slowest r3 ms=3.000 runs=3

      """
    expect send("reader", "SITES\n") == """
      OK 4
      #1 tree.rb:5 total_ms=4.000 runs=4 patterns=1
        query   select * from comments where post_id = ?
        driver  select * from comments where post_id = ?
        at      tree.rb:2

      """
  })
}

test "each site of a shape counts toward a request's 1,000" {
  with_server(() => {
    each_site = List.filled_by(1_000, index => report("select 1", at: "s:{index + 1}"))
    expect send("app", each_site.join("")) == "OK\n".repeat(1_000)
    expect send("app", report("select 1", at: "s:1001") + report("select 1"))
      == "ERR request_full: the request has too many statements or shapes\n".repeat(2)
    expect finish("r", each_site[0].repeat(2)) == "OK 1\n"
  })
}

test "a site adds up its patterns, and names the driver of its longest loop and not a guess" {
  with_server(() => {
    report_lookups_with_three_causes()
    expect send("reader", "SITES\n") == """
      OK 4
      #1 post.erb:4 total_ms=19.000 runs=19 patterns=3
        query   select * from users where id = ?
        driver  select * from posts
        at      posts.rb:9

      """
    expect send("reader", "CLEAR at=post.erb:4\nSITES\nTOP\n") == "OK 3\nOK 0\nOK 0\n"
  })
}

// Two of these sites tie, and so do the three shapes at one of them.
fn report_three_sites() {
  save = report("begin", "r1", at: "save.rb:5", rows: 0)
    + report("update posts set a = 1", "r1", at: "save.rb:5")
    + report("commit", "r1", at: "save.rb:5", rows: 0)
  expect finish("r1", report(select_posts, "r1", rows: 3) + save.repeat(3)) == "OK 3\n"
  expect finish("r2", report(select_user, "r2", at: "menu.rb:8", micros: 3_000).repeat(3))
    == "OK 1\n"
  expect finish("r3", report(select_tags, "r3", at: "tags.rb:1", micros: 2_000).repeat(4))
    == "OK 1\n"
}

const three_sites = """
  OK 7
  #1 menu.rb:8 total_ms=9.000 runs=3 patterns=1
    query   select * from users where id = ?
  #2 save.rb:5 total_ms=9.000 runs=9 patterns=3
    query   begin
    driver  select * from posts
  #3 tags.rb:1 total_ms=8.000 runs=4 patterns=1
    query   select * from tags

  """

test "sites are ranked by time and then by name, and can be read in pages" {
  with_server(() => {
    report_three_sites()
    expect send("reader", "SITES\n") == three_sites
    expect send("reader", "SITES 5 3\n") == "OK 0\n"
    expect send("reader", "SITES 1 2\n") == """
      OK 2
      #3 tags.rb:1 total_ms=8.000 runs=4 patterns=1
        query   select * from tags

      """
  })
}

fn site_headlines(connection: Str = "reader") -> List<Text> {
  send(connection, "SITES\n").lines().filter(line => line.starts_with("#")).map(line => copy line)
}

test "a cleared site is counted again from nothing, and other sites and open requests stay" {
  with_server(() => {
    report_page()
    expect send("app", report(select_comments, "r2", at: "post.erb:7").repeat(3))
      == "OK\n".repeat(3)
    expect send("reader", "CLEAR at=posts.rb:9\nCLEAR at=post.erb:7\n") == "OK 0\nOK 1\n"
    expect send("reader", "TOP\n") == "OK 14\n#1 {commenters_loop}#2 {authors_loop}"
    expect send("app", "END r2\n") == "OK 1\n"

    if each(true, false) { kill() } else { power_loss() }
    start([])
    expect send("later", "TOP at=post.erb:7\n") == """
      OK 4
      #1 repeat total_ms=3.000 requests=1 runs=3
        query   select * from comments where post_id = ?
        at      post.erb:7
        slowest r2 ms=3.000 runs=3

      """
    expect site_headlines("later") == [
      "#1 comment.erb:2 total_ms=5.000 runs=5 patterns=1",
      "#2 post.erb:4 total_ms=3.000 runs=3 patterns=1",
      "#3 post.erb:7 total_ms=3.000 runs=3 patterns=1",
    ]

    expect send("later", "CLEAR\nSITES\n") == "OK\nOK 0\n"
  })
}

test "a bad site or page is refused, changes nothing, and leaves the connection open" {
  with_server(() => {
    report_three_sites()
    bad_reports = ["", "s".repeat(201), "café.rb:1"].map(site => report("select 1", "r4", at: site))
    expect send("app", bad_reports.join("") + "TOP at=\nCLEAR at=\nCLEAR at=menu.rb:8 tags.rb:1\n")
      == "ERR bad_site: a site is 1 to 200 visible ASCII characters\n".repeat(6)
    expect send("app", report("select 1", "r4", at: "s".repeat(200))) == "OK\n"
    expect send("app", "QUERY r4 1 1 \"select 1\" at=a.rb:1\n").starts_with("ERR bad_text: ")
    for line in ["SITES 0", "SITES 101", "SITES at=menu.rb:8", "TOP 0 at=menu.rb:8"] {
      expect send("app", "{line}\n").starts_with("ERR bad_page: ")
    }

    expect send("app", "SITES\n") == three_sites
  })
}

test "whatever fails, a site is cleared whole or not at all, and for good once it's confirmed" {
  with_server(() => {
    report_three_sites()
    before = site_headlines()
    reply = simulate(() => send("app", "CLEAR at=save.rb:5\n"))
    power_loss()
    start([])
    after = site_headlines("later")
    expect after == [before[0], "#2 tags.rb:1 total_ms=8.000 runs=4 patterns=1"]
      or (after == before and not reply.starts_with("OK"))
  })
}

test "a site stays if the disk is too full to clear it" {
  with_server(() => {
    report_three_sites()
    set_disk_fault(:full)
    expect send("app", "CLEAR at=save.rb:5\n").starts_with("ERR not_saved: ")
    set_disk_fault(:ok)
    expect send("app", "SITES\nCLEAR at=save.rb:5\n") == three_sites + "OK 3\n"
  })
}

test "a second CLEAR of a site isn't confirmed while the first is still on its way to the disk" {
  with_server(() => {
    report_three_sites()
    set_disk_fault(:slow(6s))
    expect send("one", "CLEAR at=save.rb:5\n") == "" and send("two", "CLEAR at=save.rb:5\n") == ""
    set_disk_fault(:ok)
    wait(20s)
    expect send("one", "TOP 1 9\n") == "OK 3\nOK 0\n" and send("two", "TOP 1 9\n") == "OK 0\nOK 0\n"
  })
}

test "when clients clear a site as a request ends, each pattern there is cleared once or kept" {
  with_server(() => {
    report_three_sites()
    _ = send(
      "app",
      (report(select_tags, at: "save.rb:5") + report(select_tags, at: "tags.rb:1")).repeat(3),
    )
    replies = simulate(only: [], () => tasks.map_index(3, client => {
      send("app-{client}", if client == 0 { "END r\n" } else { "CLEAR at=save.rb:5\n" })
    }))

    others: List<Text> = [
      "#1 tags.rb:1 total_ms=11.000 runs=7 patterns=1",
      "#2 menu.rb:8 total_ms=9.000 runs=3 patterns=1",
    ]

    expect replies[0] == "OK 2\n"
    match replies[1..].sorted().join("") {
      "OK 0\nOK 3\n" =>
        expect site_headlines() == others + ["#3 save.rb:5 total_ms=3.000 runs=3 patterns=1"]
      "OK 0\nOK 4\n" | "OK 1\nOK 3\n" => expect site_headlines() == others
      else => panic("the clears were miscounted: {replies}")
    }
  })
}

test "a pattern that was saved before there were sites opens, has none, and goes on adding up" {
  with_server_on(old_data.before_sites(), () => {
    expect send("reader", "TOP\nSITES\n") == """
      OK 4
      #1 loop total_ms=1.250 requests=1 runs=3 driver_rows=3
        query   select * from users where id = ?
        driver  select * from posts where topic = ?
        slowest req-1 ms=1.250 runs=3
      OK 0

      """

    lines = report("SELECT * FROM posts WHERE topic = 'cats'", "req-1", rows: 3, micros: 900)
      + [400, 350, 500].map(micros => report(select_user, "req-1", micros: micros)).join("")
    expect finish("req-1", lines) == "OK 1\n"
    expect headlines() == "#1 loop total_ms=2.500 requests=2 runs=6 driver_rows=6"
  })
}

// ## Loops whose driver runs again

// Reports of request `r`, each at a site of its own.
fn users(count: Int) -> Text { report(select_user, at: "avatar.erb:1").repeat(count) }
fn posts(rows: Int) -> Text { report(select_posts, at: "posts.rb:9", rows: rows) }
fn comments(rows: Int) -> Text { report(select_comments, at: "post.erb:7", rows: rows) }
fn tags(rows: Int) -> Text { report(select_tags, at: "tags.rb:1", rows: rows) }

fn likes(rows: Int) -> Text {
  report("select * from likes where post_id = 7", at: "post.erb:9", rows: rows)
}

fn replies_to(rows: Int) -> Text {
  report("select * from comments where parent_id = 7", at: "comment.rb:5", rows: rows)
}

// Sends and ends a request. Returns a line for each pattern of its users, which has the totals and
// then the sites of any driver and outer query.
fn user_patterns(reports: Str) -> List<Text> {
  expect finish("r", reports).starts_with("OK ")
  send("reader", "TOP at=avatar.erb:1\n").split('#').list()[1..].map(entry => {
    lines = entry.lines()
    sites = lines.filter_map(line => line.strip_prefix("  at      "))
    ([lines[0].cut(' ').1 else ""] + sites[1..]).join(" ")
  })
}

test "a lookup for each row of a tree walk is a loop, and the walk is a repeat" {
  with_server_for(each(Dialect.all), () => {
    before = each("", tags(50))
    thread = users(1) + replies_to(3) + (users(1) + replies_to(0)).repeat(3)
    expect user_patterns(before + replies_to(3) + thread.repeat(3))
      == ["loop total_ms=12.000 requests=1 runs=12 driver_rows=12 comment.rb:5"]
    expect send("reader", "TOP at=comment.rb:5\n").contains("#1 repeat total_ms=13.000 ")
    expect send("reader", "SITES 1 1\n") == """
      OK 4
      #2 avatar.erb:1 total_ms=12.000 runs=12 patterns=1
        query   select * from users where id = ?
        driver  select * from comments where parent_id = ?
        at      comment.rb:5

      """
  })
}

test "a nested loop is found when its rounds overlap" {
  with_server_for(each(Dialect.all), () => {
    expect user_patterns(posts(3) + comments(4) + comments(4) + users(1) + comments(4) + users(11))
      == ["nested total_ms=12.000 requests=1 runs=12 driver_rows=12 post.erb:7 posts.rb:9"]
  })
}

test "runs that get ahead of the rows are a repeat, even if the totals match" {
  with_server_for(each(Dialect.all), () => {
    expect user_patterns(comments(2) + users(8) + comments(10) + users(4))
      == ["repeat total_ms=12.000 requests=1 runs=12"]
  })
}

test "a driver that fits every run keeps them, even if a later one's total matches" {
  with_server_for(each(Dialect.all), () => {
    expect user_patterns(posts(4) + (tags(2) + users(1) + tags(0) + users(1)).repeat(2))
      == ["loop total_ms=4.000 requests=1 runs=4 driver_rows=4 posts.rb:9"]
  })
}

// ## Loops that share a lookup

// A post with two comments and this many likes, and a user for each of them.
fn post_with(like_count: Int) -> Text {
  comments(2) + users(2) + likes(like_count) + users(like_count)
}

test "two inner loops that share a lookup each have their own runs" {
  with_server_for(each(Dialect.all), () => {
    expect user_patterns(posts(10) + post_with(2).repeat(10)).sorted() == [
      "nested total_ms=20.000 requests=1 runs=20 driver_rows=20 post.erb:7 posts.rb:9",
      "nested total_ms=20.000 requests=1 runs=20 driver_rows=20 post.erb:9 posts.rb:9",
    ]
  })
}

test "two inner loops that share a lookup are both named, though their totals differ" {
  with_server_for(each(Dialect.all), () => {
    expect user_patterns(posts(3) + post_with(2).repeat(2) + post_with(1)) == [
      "nested total_ms=6.000 requests=1 runs=6 driver_rows=6 post.erb:7 posts.rb:9",
      "nested total_ms=5.000 requests=1 runs=5 driver_rows=5 post.erb:9 posts.rb:9",
    ]
  })
}

fn total_and_pair() -> Text {
  replies_to(3) + users(1) + replies_to(2) + users(4) + post_with(2) + post_with(1)
}

test "one lookup may have a loop by its totals, and then two that take turns" {
  with_server(() => {
    expect user_patterns(total_and_pair()) == [
      "loop total_ms=5.000 requests=1 runs=5 driver_rows=5 comment.rb:5",
      "loop total_ms=4.000 requests=1 runs=4 driver_rows=4 post.erb:7",
      "loop total_ms=3.000 requests=1 runs=3 driver_rows=3 post.erb:9",
    ]
  })
}

test "a loop over one result is only a repeat if its driver runs again before it begins" {
  with_server(() => {
    expect user_patterns(posts(20) + posts(8) + users(20))
      == ["repeat total_ms=20.000 requests=1 runs=20 driver_rows=20 posts.rb:9"]
  })
}

test "a loop inside a loop of two isn't nested" {
  with_server(() => {
    expect user_patterns(posts(2) + (comments(4) + users(4)).repeat(2))
      == ["loop total_ms=8.000 requests=1 runs=8 driver_rows=8 post.erb:7"]
  })
}

test "a nested loop that an earlier build saved keeps its sites, and goes on adding up" {
  with_server_on(old_data.with_sites(), () => {
    expect user_patterns(posts(3) + (comments(2) + users(2)).repeat(3))
      == ["nested total_ms=12.000 requests=2 runs=12 driver_rows=12 post.erb:7 posts.rb:9"]
  })
}

test "a space after CLEAR makes no difference" {
  with_server(() => {
    expect user_patterns(total_and_pair()).size == 3
    expect send("reader", "CLEAR \nTOP\n") == "OK\nOK 0\n"
  })
}

// The shape that's listed for a statement, which is `quoted` as it stands in a report.
fn listed_shape(quoted: Str) -> Text {
  expect finish("r", "QUERY r 1 1 {quoted}\n".repeat(3)) == "OK 1\n"
  listing = send("reader", "TOP\nCLEAR\n")
  listing.lines()[2].strip_prefix("  query   ") else panic("there's no query in {listing}")
}

test "a shape folds casts and arrays, and a beginning doesn't" {
  with_server(() => {
    expect listed_shape(`"select -7::int, array[1, -2], a - -3"`) == "select ?, ?, a - ?"
    check_refusal(
      `"select -7::int, array[1, -2], a - -3 \\"`,
      `stray character; begins "select ?::int, array[?, ?], a - ? "`,
    )
  })
}

test "a sign after interval is part of a value, in a shape and in a beginning" {
  with_server(() => {
    expect listed_shape(`"update plans set interval = interval + 1"`)
      == "update plans set interval = ?"
    expect listed_shape(`"select now() - interval '1' day"`) == "select now() - ? day"
    check_refusal(
      `"select x - interval -1, t.interval - 1, - null \\"`,
      `stray character; begins "select x - ?, t.interval - ?, ? "`,
    )
  })
}

test "a text may have a lone surrogate, but not a byte that isn't UTF-8" {
  with_server(() => {
    expect listed_shape(`"select '\udcff'"`) == "select ?"
    expect write_bytes("app", concat([`QUERY r 1 1 "select '`, [0xff], "'\"\n"]), 1s).bytes()
      == "ERR bad_text: a statement's text is one JSON string\n"
  })
}

test "a bad option exits with 2" {
  scenarios.run(main, autostart: false, () => {
    for options in ["", "--dialect postgres --quiet-for 500ms"] {
      expect scenarios.run_command("--listen 127.0.0.1:8090 {options}").exit_code == 2
    }
  })
}

test "a second server on the same data exits with 3, and the first goes on" {
  with_server(() => {
    report_lookups("app", "a", 1_000)
    expect scenarios.run_command("--listen 127.0.0.1:8091 --dialect postgres").exit_code == 3
    expect send("app", "END a\n") == "OK 1\n"
  })
}
