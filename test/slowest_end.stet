// Shuts the built server down during the slowest END. Each of 990 shapes has eight drivers, which
// takes longer to examine than a shutdown gives a client.
import tasks
import ./client { check_count, connect, exchange, query, start, stop }

fn main() {
  each_shape = List.filled_by(990, index => query("slow", 1, "table t{index}"))
  var reports = List.filled(76, each_shape).join([])
  for driver in 0..8 {
    reports.push(query("slow", 3, "table driver{driver}"))
    for _ in 0..3 { reports.extend(each_shape) }
  }

  server = start()
  check_count(exchange(["CLEAR"] + reports), "ERR", 0)
  socket = connect()
  _ = Net.write(socket.id(), "END slow\n")
  _ = tasks.sleep(300ms)
  stop(server)

  restarted = start()

  // Eight loops and a repeat for each shape.
  check_count(exchange(["TOP 100 8900"]), "#", 10)
  stop(restarted)
}
