// Fills the built server's memory with open requests, and checks that each one that it took is
// saved when it ends. The program's path is in PROGRAM, and a free port is in PORT.
import exec
import json
import net
import settings
import server/listener

fn main() {
  program = Env.get("PROGRAM") else panic("PROGRAM isn't set")
  port = settings.port("PORT") else panic("PORT isn't set")

  server = start(program, port)
  taken = fill(port)
  stop(server)

  restarted = start(program, port)
  saved = saved_requests(port)
  stop(restarted)
  if saved != taken { panic("{taken} requests were taken, and {saved} were saved") }
}

fn start(program: Str, port: net.Port) -> exec.Child {
  arguments: List<Text> = [
    "--listen",
    "127.0.0.1:{port}",
    "--dialect",
    "postgres",
    "--quiet-for",
    "1h",
  ]
  :started(server) = exec.start(exec.any_program(program, arguments), exec.Start {
    output: :pipe,
    error: :inherit,
    settings: [exec.EnvVar { name: "STET_MEMORY", value: "200M" }],
  }) else panic("the server didn't start")

  if Exec.stream(server, :output)?.next() is none { panic("the server didn't start") }
  server
}

fn stop(server: exec.Child) {
  if exec.stop(server, :term, 120s) is not :exited(0) { panic("the server didn't stop cleanly") }
}

// Sends the commands on a new connection, and returns their replies, which have a line each.
fn exchange(port: net.Port, commands: [Text]) -> List<Text> {
  socket = net.connect("127.0.0.1", port)
  var connection = listener.wrap_outgoing(socket.id(), 120s), replies = List<Text>()
  for batch in commands.chunks(500) {
    connection.send(batch.join("\n") + "\n")
    for _ in batch { replies.push(connection.read_line(100).utf8_lossy()) }
  }

  replies
}

fn query(request: Int, micros: Int, rows: Int, text: Str) -> Text {
  "QUERY r{request} {micros} {rows} {json.quote(text)}"
}

// Reports requests until the server is full, and returns how many it took in whole. Each ends with
// three slow commits, so the costliest pattern counts them.
fn fill(port: net.Port) -> Int {
  padding = "a".repeat(4_000)
  for request in 0..1_000 {
    shapes = List.filled_by(100, index => query(request, 1, 1, "table t{request}_{index}{padding}"))
    commits = List.filled(3, query(request, 1_000_000, 1, "commit"))
    replies = exchange(port, List.filled(3, shapes).join([]) + commits)
    if replies.last_items(3).any(reply => reply != "OK") { return request }
  }

  panic("the server never filled up")
}

fn saved_requests(port: net.Port) -> Int {
  socket = net.connect("127.0.0.1", port)
  var connection = listener.wrap_outgoing(socket.id(), 120s)
  connection.send("TOP 1\n")
  if connection.read_line(100).utf8_lossy() == "OK 0" { return 0 }

  headline = connection.read_line(100).utf8_lossy()
  headline.words().filter_map(word => word.strip_prefix("requests=")?.to_int()).first()
    else panic("bad listing")
}
