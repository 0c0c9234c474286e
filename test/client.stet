// Starts the built server and talks to it, for the scripts. Each script starts in an empty folder,
// with the program's path in PROGRAM and a free port in PORT.
import exec
import json
import net
import settings
import server/listener

fn port() -> net.Port { settings.port("PORT") else panic("PORT isn't set") }

pub fn start(memory: Setting? = none, folder: Str = "data", quiet_for: Str = "1h") -> exec.Child {
  program = Env.get("PROGRAM") else panic("PROGRAM isn't set")
  arguments: List<Text> = [
    "--listen",
    "127.0.0.1:{port()}",
    "--dialect",
    "postgres",
    "--data",
    folder,
    "--quiet-for",
    quiet_for,
  ]
  :started(server) = exec.start(exec.any_program(program, arguments), exec.Start {
    output: :pipe,
    error: :inherit,
    settings: if memory is some(value) { [exec.EnvVar { name: "STET_MEMORY", value }] } else { [] },
  }) else panic("the server didn't start")

  if Exec.stream(server, :output)?.next() is none { panic("the server didn't start") }
  server
}

pub fn stop(server: exec.Child) {
  if exec.stop(server, :term, 120s) is not :exited(0) { panic("the server didn't stop cleanly") }
}

pub fn connect() -> net.Conn { net.connect("127.0.0.1", port()) }

pub fn query(request: Str, rows: Int, text: Str, at: Str? = none, micros: Int = 1_000) -> Text {
  site = if at is some(name) { "at={name} " } else { "" }
  "QUERY {request} {micros} {rows} {site}{json.quote(text)}"
}

// The reports of request `big`. It has nine patterns for each of 600 shapes, whose names are long
// and full of quotes, so they take over 80 MB.
pub fn big_request() -> List<Text> {
  name = "\"".repeat(4_200)
  each_shape = List.filled_by(600, index => query("big", 1, "table t{index} {name}"))
  var reports = List.filled(3, each_shape).join([])
  for driver in 0..8 {
    reports.push(query("big", 3, "table driver{driver} {name}"))
    for _ in 0..3 { reports.extend(each_shape) }
  }

  reports
}

pub fn timed<E>(name: Str, check: fn() fails E) {
  started = Clock.monotonic()
  check()
  Console.print("{name}: {Clock.monotonic() - started}")
}

// Sends the commands on a new connection, and returns every line of their replies.
pub fn exchange(commands: [Text]) -> List<Text> {
  socket = connect()
  var connection = listener.wrap_outgoing(socket.id(), 120s), replies = List<Text>()
  for batch in commands.chunks(500) {
    connection.send(batch.join("\n") + "\n")
    for command in batch {
      reply = connection.read_line(1_000).utf8_lossy()
      more = if command.starts_with("TOP") or command.starts_with("SITES") {
        reply[3..].to_int() else panic("bad listing")
      } else {
        0
      }

      replies.push(reply)
      for _ in 0..more { replies.push(connection.read_line(5_000).utf8_lossy()) }
    }
  }

  replies
}

pub fn check_count(replies: [Text], prefix: Str, expected: Int) {
  count = replies.count(reply => reply.starts_with(prefix))
  if count != expected {
    panic("{count} replies began with {prefix}, and not {expected}")
  }
}
