// When a request begins and ends.
import tasks
import server/scenarios { set_disk_fault, wait }
import ../main
import ./server { find_user, headlines, report, report_lookups, send, with_server }

with scenarios

test "a shape that one request runs three times is a pattern, once" {
  with_server(() => {
    for id in 0..3 { expect send("app-{id}", report("{find_user}{id}")) == "OK\n" }

    expect send("app-0", "END r\nEND r\n") == "OK 1\nOK 0\n"
  })
}

test "separate requests make no pattern, even if they overlap or reuse an identifier" {
  with_server(() => {
    simulate(only: [], () => {
      _ = tasks.map_index(3, client => {
        for id in 0..2 {
          expect send("app-{client}", report("{find_user}{id}", "r{client}").repeat(2))
            == "OK\nOK\n"
          expect send("app-{client}", "END r{client}\n") == "OK 0\n"
        }
      })
    })

    expect send("reader", "TOP\n") == "OK 0\n"
  })
}

test "when clients end the same requests at once, each request is counted once" {
  with_server(() => {
    for request in ["a", "b"] { report_lookups("app", request, 1_000) }
    replies = simulate(only: [], () => tasks.map_index(4, client => {
      send("app-{client}", if client < 2 { "END a\n" } else { "END b\n" })
    }))

    expect replies.sorted() == ["OK 0\n", "OK 0\n", "OK 1\n", "OK 1\n"]
    expect headlines() == "#1 repeat total_ms=6.000 requests=2 runs=6"
  })
}

test "a request ends by itself once it has been quiet for 30 seconds" {
  with_server(() => {
    for _ in 0..2 {
      report_lookups("app", "a", 1_000)
      wait(28s)
      expect headlines() == ""
    }

    wait(4s)
    expect headlines() == "#1 repeat total_ms=6.000 requests=1 runs=6"
    expect send("app", "END a\n") == "OK 0\n"
  })
}

test "an identifier that's reused after the quiet time is a new request, even if saves are slow" {
  with_server(() => {
    report_lookups("app", "first", 1_000)
    wait(2s)
    expect send("app", report("commit", "a").repeat(2)) == "OK\nOK\n"
    report_lookups("app", "b", 2_000)

    // The sweep is still saving the first request when the others go quiet.
    set_disk_fault(:slow(6s))
    wait(31s)
    early = send("app", report("commit", "a") + report("{find_user}9", "b"))
    set_disk_fault(:ok)
    wait(10s)

    expect early + send("app", "END a\nEND b\n") == "OK\nOK\nOK 0\nOK 0\n"
    expect headlines() == "#1 repeat total_ms=9.000 requests=2 runs=6"
  })
}

test "the quiet time is exactly the one in the options" {
  settings: List<Str> = ["--listen", "127.0.0.1:8090", "--dialect", "mysql", "--quiet-for", "1m"]
  scenarios.run(main.main, settings: settings, () => {
    // A send takes 100 ms, so the third pause ends a request of three runs, and leaves two.
    for pause in [59_700ms, 59_700ms, 60s, 59_700ms, 60s] {
      expect send("app", report("commit")) == "OK\n"
      wait(pause)
    }

    wait(2s)
    expect headlines() == "#1 repeat total_ms=3.000 requests=1 runs=3"
  })
}
