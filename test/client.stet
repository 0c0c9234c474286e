// Starts the built server and talks to it, for the scripts of the largest inputs.
import exec
import json
import net
import server/listener

pub fn start(program: Str, port: net.Port, memory: Setting? = none) -> exec.Child {
  arguments: List<Text> = [
    "--listen",
    "127.0.0.1:{port}",
    "--dialect",
    "postgres",
    "--quiet-for",
    "1h",
  ]
  :started(server) = exec.start(exec.any_program(program, arguments), exec.Start {
    output: :pipe,
    error: :inherit,
    settings: if memory is some(value) { [exec.EnvVar { name: "STET_MEMORY", value }] } else { [] },
  }) else panic("the server didn't start")

  if Exec.stream(server, :output)?.next() is none { panic("the server didn't start") }
  server
}

pub fn stop(server: exec.Child) {
  if exec.stop(server, :term, 120s) is not :exited(0) { panic("the server didn't stop cleanly") }
}

pub fn query(request: Str, rows: Int, text: Str) -> Text {
  "QUERY {request} 1000 {rows} {json.quote(text)}"
}

pub fn timed<E>(name: Str, check: fn() fails E) {
  started = Clock.monotonic()
  check()
  Console.print("{name}: {Clock.monotonic() - started}")
}

// Sends the commands on a new connection, and returns every line of their replies.
pub fn exchange(port: net.Port, commands: [Text]) -> List<Text> {
  socket = net.connect("127.0.0.1", port)
  var connection = listener.wrap_outgoing(socket.id(), 120s), replies = List<Text>()
  for batch in commands.chunks(500) {
    connection.send(batch.join("\n") + "\n")
    for command in batch {
      reply = connection.read_line(1_000).utf8_lossy()
      more = if command.starts_with("TOP") or command.starts_with("SITES") {
        reply[3..].to_int() else panic("bad listing")
      } else {
        0
      }

      replies.push(reply)
      for _ in 0..more { replies.push(connection.read_line(5_000).utf8_lossy()) }
    }
  }

  replies
}

pub fn check_count(replies: [Text], prefix: Str, expected: Int) {
  count = replies.count(reply => reply.starts_with(prefix))
  if count != expected {
    panic("{count} replies began with {prefix}, and not {expected}")
  }
}
