// Sends long reports to the built server when it has little memory. Each has to get one reply, and
// its connection has to go on. The program's path is in PROGRAM, and a free port is in PORT.
import net
import settings
import ./client { exchange, query, start, stop, timed }

const full = "ERR full: the server has no room"

fn main() {
  program = Env.get("PROGRAM") else panic("PROGRAM isn't set")
  port = settings.port("PORT") else panic("PORT isn't set")
  server = start(program, port, "64M")
  timed("a long insert in a loop", () => long_insert(port))
  stop(server)
}

fn insert(rows: Int) -> Text {
  "insert into t values {List.filled(rows, "(1,2,3,4)").join(",")}"
}

fn long_insert(port: net.Port) {
  lookups = List.filled(3, query("r", 1, "select * from users where id = 7"))
  reports = [query("r", 3, "select * from posts"), query("r", 1, insert(100_000))] + lookups
  var replies = exchange(port, reports + ["END r"])
  if replies[1] == full { replies[1] = "OK" }
  if replies.join(", ") != "OK, OK, OK, OK, OK, OK 1" { panic("the replies were {replies}") }
}
