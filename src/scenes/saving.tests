// What's saved, through shutdowns, crashes, disk faults and upgrades.
import server/scenarios { power_loss, send_sigterm, set_disk_fault, start, wait }
import ./old_data
import ./page { comments, posts, user_patterns, users }
import ./server {
  finish, headlines, report, report_lookups, select_user, send, with_server, with_server_on,
}

with scenarios

test "patterns are added up over requests, ranked by time, and kept through a power failure" {
  with_server(() => {
    report_lookups("app", "a", 1_000)
    report_lookups("app", "b", 2_500)
    _ = send("app", report("commit", "b", micros: 2_000).repeat(4))
    expect send("app", "END a\nEND b\n") == "OK 1\nOK 2\n"

    power_loss()
    start([])
    expect send("reader", "TOP\n") == """
      OK 6
      #1 repeat total_ms=10.500 requests=2 runs=6
        query   select * from users where id = ?
        slowest b ms=7.500 runs=3
      #2 repeat total_ms=8.000 requests=1 runs=4
        query   commit
        slowest b ms=8.000 runs=4

      """
    expect send("reader", "TOP 1 1\n").starts_with("OK 3\n#2 repeat total_ms=8.000 ")
    expect send("reader", "CLEAR\nTOP\n") == "OK\nOK 0\n"
  })
}

type Request = a | b
type Step = report(Request) | end(Request) | go_quiet | clear | lose_power | restart
type Steps = List<Step> where it.size <= 12

// What the server should hold, if each report is two runs of one shape that take 1 ms each.
type Model { open: [Int; 2] = [0, 0], requests: Int = 0, runs: Int = 0 }

// Returns the number of patterns that the request had.
fn Model.end(edit self, request: Request) -> Int {
  runs = replace(edit @open[Int(request)], 0)
  if runs < 3 { return 0 }
  @requests += 1
  @runs += runs
  1
}

test "the totals agree with a plain count, through ends, clears, crashes and restarts" (
  steps: Steps,
) {
  with_server(() => {
    var model = Model {}
    for number, step in steps {
      app = "app-{number}"
      match step {
        :report(request) => {
          expect send(app, report("commit", request.name).repeat(2)) == "OK\nOK\n"
          model.open[Int(request)] += 2
        }
        :end(request) => expect send(app, "END {request.name}\n") == "OK {model.end(request)}\n"
        :go_quiet => wait(32s)
        :clear => {
          expect send(app, "CLEAR\n") == "OK\n"
          model = Model { open: model.open }
        }
        :lose_power => {
          power_loss()
          model.open = [0, 0]
        }
        :restart => send_sigterm()
      }

      if step is :go_quiet | :restart {
        for request in Request.all { _ = model.end(request) }
      }

      if step is :lose_power | :restart { start([]) }
      listing = send("reader-{number}", "TOP\n")
      totals = "total_ms={model.runs}.000 requests={model.requests} runs={model.runs}"
      expect if model.requests == 0 {
        listing == "OK 0\n"
      } else {
        listing.starts_with("OK 3\n#1 repeat {totals}\n")
      }
    }
  })
}

// ## Shutdowns

test "a shutdown saves the requests that were open" {
  with_server(() => {
    for request in ["a", "b"] { report_lookups("app", request, 1_000) }
    send_sigterm()
    start([])
    expect headlines() == "#1 repeat total_ms=6.000 requests=2 runs=6"
  })
}

test "a shutdown waits for quiet requests that are being saved" {
  with_server(() => {
    report_lookups("app", "a", 1_000)
    wait(29s)
    set_disk_fault(:slow(3s))
    wait(2s)
    send_sigterm()
    set_disk_fault(:ok)
    start([])
    expect headlines() == "#1 repeat total_ms=3.000 requests=1 runs=3"
  })
}

test "a shutdown waits for requests that END is saving" {
  with_server(() => {
    for request in ["a", "b", "c"] { report_lookups("app", request, 1_000) }
    set_disk_fault(:slow(6s))
    expect send("app", "END a\nEND b\n") == "" and send("other", "END c\n") == ""
    send_sigterm()
    set_disk_fault(:ok)
    start([])
    expect headlines() == "#1 repeat total_ms=9.000 requests=3 runs=9"
  })
}

// ## Faults

test "a full disk is reported, and later requests are saved" {
  with_server(() => {
    for request in ["a", "b"] { report_lookups("app", request, 1_000) }
    set_disk_fault(:full)
    expect send("app", "END a\n").starts_with("ERR not_saved: ")
    set_disk_fault(:ok)
    expect send("app", "END b\n") == "OK 1\n"
    expect headlines() == "#1 repeat total_ms=3.000 requests=1 runs=3"
  })
}

test "whatever fails, a confirmed request is kept, and a retry doesn't count it twice" {
  with_server(() => {
    report_lookups("app", "a", 1_000)
    reply = simulate(() => send("app", "END a\n"))
    _ = send("retry", "END a\n")
    listed = headlines()
    expect listed == "#1 repeat total_ms=3.000 requests=1 runs=3"
      or (listed == "" and reply != "OK 1\n")
  })
}

// ## Data from earlier builds

test "a pattern that was saved before there were sites opens, has none, and goes on adding up" {
  with_server_on(old_data.before_sites(), () => {
    expect send("reader", "TOP\nSITES\n") == """
      OK 4
      #1 loop total_ms=1.250 requests=1 runs=3 driver_rows=3
        query   select * from users where id = ?
        driver  select * from posts where topic = ?
        slowest req-1 ms=1.250 runs=3
      OK 0

      """

    lines = report("SELECT * FROM posts WHERE topic = 'cats'", "req-1", rows: 3, micros: 900)
      + [400, 350, 500].map(micros => report(select_user, "req-1", micros: micros)).join("")
    expect finish("req-1", lines) == "OK 1\n"
    expect headlines() == "#1 loop total_ms=2.500 requests=2 runs=6 driver_rows=6"
  })
}

test "a nested loop that an earlier build saved keeps its sites, and goes on adding up" {
  with_server_on(old_data.with_sites(), () => {
    expect user_patterns(posts(3) + (comments(2) + users(2)).repeat(3))
      == ["nested total_ms=12.000 requests=2 runs=12 driver_rows=12 post.erb:7 posts.rb:9"]
  })
}
