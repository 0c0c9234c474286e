// Fills the built server's memory with open requests, and checks that each one that it took is
// saved when it ends. The program's path is in PROGRAM, and a free port is in PORT.
import exec
import json
import net
import settings
import tasks
import server/listener

// More than fit at once. Without a limit, filling might go on as fast as requests go quiet.
const max_requests = 400

// What takes up a request's memory. With `long_drivers`, its findings are far larger than it is.
type Bulk = long_shapes | long_drivers | many_runs
type Ending = shutdown | quiet_time | ends_at_once

fn main() {
  program = Env.get("PROGRAM") else panic("PROGRAM isn't set")
  port = settings.port("PORT") else panic("PORT isn't set")

  var losses = List<Text>()
  for bulk in Bulk.all {
    for ending in Ending.all {
      (taken, saved) = fill_and_end(program, port, bulk, ending)
      if saved != taken { losses.push("{bulk.name} {ending.name}: {saved} of {taken}") }
    }
  }

  if not losses.is_empty() { panic("only some requests were saved: {losses.join(", ")}") }
}

// Returns how many requests the server took, and how many it saved.
fn fill_and_end(program: Str, port: net.Port, bulk: Bulk, ending: Ending) -> (Int, Int) {
  folder = "{bulk.name}-{ending.name}"
  server = start(program, port, folder, if ending is :quiet_time { "2s" } else { "1h" })
  taken = fill(port, bulk)
  match ending {
    :shutdown => {}
    :quiet_time => _ = tasks.sleep(3s)
    :ends_at_once => _ = tasks.map_index(taken, request => {
      _ = exchange(port, ["END r{request}"]) catch _ { return }  // The count shows what was lost.
    })
  }

  stop(server)
  restarted = start(program, port, folder, "1h")
  saved = saved_requests(port)
  stop(restarted)
  (taken, saved)
}

fn start(program: Str, port: net.Port, folder: Str, quiet_for: Str) -> exec.Child {
  arguments: List<Text> = [
    "--listen",
    "127.0.0.1:{port}",
    "--dialect",
    "postgres",
    "--data",
    folder,
    "--quiet-for",
    quiet_for,
  ]
  :started(server) = exec.start(exec.any_program(program, arguments), exec.Start {
    output: :pipe,
    error: :inherit,
    settings: [exec.EnvVar { name: "STET_MEMORY", value: "40M" }],
  }) else panic("the server didn't start")

  if Exec.stream(server, :output)?.next() is none { panic("the server didn't start") }
  server
}

fn stop(server: exec.Child) {
  if exec.stop(server, :term, 120s) is not :exited(0) { panic("the server didn't stop cleanly") }
}

// Sends the commands on a new connection, and returns their replies, which have a line each.
fn exchange(port: net.Port, commands: [Text]) -> List<Text> {
  socket = net.connect("127.0.0.1", port)
  var connection = listener.wrap_outgoing(socket.id(), 120s), replies = List<Text>()
  for batch in commands.chunks(500) {
    connection.send(batch.join("\n") + "\n")
    for _ in batch { replies.push(connection.read_line(100).utf8_lossy()) }
  }

  replies
}

fn query(request: Int, micros: Int, rows: Int, text: Str) -> Text {
  "QUERY r{request} {micros} {rows} {json.quote(text)}"
}

// Reports requests until the server is full, and returns how many it took in whole. Each ends with
// three slow commits, so the costliest pattern counts them.
fn fill(port: net.Port, bulk: Bulk) -> Int {
  for request in 0..max_requests {
    commits = List.filled(3, query(request, 1_000_000, 1, "commit"))
    replies = exchange(port, reports(request, bulk) + commits)
    if replies.last_items(3).any(reply => reply != "OK") { return request }
  }

  max_requests
}

fn reports(request: Int, bulk: Bulk) -> List<Text> {
  padding = "a".repeat(4_000)
  match bulk {
    :long_shapes =>
      List.filled_by(60, index => query(request, 1, 1, "table t{request}_{index / 3}{padding}"))
    :long_drivers => [query(request, 1, 3, "table d{padding}")]
      + List.filled_by(300, index => query(request, 1, 1, "table t{index % 100}"))
      + List.filled_by(20, index => query(request, 1, 1, "table u{index}{padding}"))
    :many_runs => List.filled(4_100, query(request, 1, 1, "begin"))
  }
}

fn saved_requests(port: net.Port) -> Int {
  socket = net.connect("127.0.0.1", port)
  var connection = listener.wrap_outgoing(socket.id(), 120s)
  connection.send("TOP 1\n")
  if connection.read_line(100).utf8_lossy() == "OK 0" { return 0 }

  headline = connection.read_line(100).utf8_lossy()
  headline.words().filter_map(word => word.strip_prefix("requests=")?.to_int()).first()
    else panic("bad listing")
}
