// These tests run the real main on a simulated network and clock.
import json
import tasks
import server/scenarios { checkpoint, send_sigterm, write_bytes }

with scenarios

fn with_server(scenario: fn()) {
  scenarios.run(main, settings: ["--listen", "127.0.0.1:8090", "--dialect", "postgres"], scenario)
}

// Sends text on the named connection, which stays open, and returns what arrives within a second.
fn send(connection: Str, text: Str) -> Text {
  write_bytes(connection, text, 1s).bytes().utf8_lossy()
}

fn query(request: Str, micros: Int, rows: Int, text: Str) -> Text {
  "QUERY {request} {micros} {rows} {json.quote(text)}\n"
}

const find_user = "select * from users where id = "

test "a shape that one request runs three times is a pattern, once" {
  with_server(() => {
    for id in 0..3 {
      expect send("app-{id}", query("r", 1, 1, "{find_user}{id}")) == "OK\n"
    }

    expect send("app-0", "END r\nEND r\n") == "OK 1\nOK 0\n"
  })
}

test "separate requests make no pattern, even if they overlap or reuse an identifier" {
  with_server(() => {
    simulate(only: [], () => {
      _ = tasks.map_index(3, client => {
        for id in 0..2 {
          expect send("app-{client}", query("r{client}", 1, 1, "{find_user}{id}").repeat(2))
            == "OK\nOK\n"
          expect send("app-{client}", "END r{client}\n") == "OK 0\n"
        }
      })
    })
  })
}

test "a bad report is refused, and the next one is taken" {
  with_server(() => {
    expect send("app", query("r", -1, 1, "select 1") + query("r", 1, 1, "select 1"))
      == "ERR bad_duration: a duration is a whole number of microseconds, up to a day\nOK\n"
  })
}

test "a line that's too long is skipped" {
  with_server(() => {
    lines = query("r", 1, 1, "x".repeat(1 << 20)) + query("r", 1, 1, "select 1")
    expect send("app", lines) == "ERR too_long: a line may have 1 MiB\nOK\n"
  })
}

test "a line that isn't a command closes the connection, and the lines after it aren't run" {
  with_server(() => {
    reply = write_bytes("stranger", "HELLO\n" + query("r", 1, 1, "select 1"), 1s)
    expect reply.bytes() == "ERR unknown: there's no such command\n"
    expect reply.is_closed()
  })
}

test "a shutdown doesn't wait for an idle client" {
  with_server(() => {
    expect send("app", query("r", 1, 1, "select 1")) == "OK\n"
    since = checkpoint()
    send_sigterm()
    expect since.exit_codes() == [0]
    expect checkpoint().at - since.at < 1000
  })
}
