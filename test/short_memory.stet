// Sends long reports to the built server when it has little memory. Each has to get one reply, and
// its connection has to go on.
import tasks
import ./client { big_request, check_count, exchange, query, start, stop, timed }

const full = "ERR full: the server has no room"
const limits: List<Setting> = ["24M", "64M", "128M"]

fn main() {
  server = start("64M")
  timed("a long insert in a loop", long_insert)
  timed("a long string", long_string)
  stop(server)

  for memory in limits {
    limited = start(memory)
    timed("{memory}, empty", () => every_report(clients: 6))
    timed("{memory}, during a large END", large_end)
    fill()
    timed("{memory}, full", () => every_report(clients: 40))
    stop(limited)
  }
}

fn insert(rows: Int) -> Text {
  "insert into t values {List.filled(rows, "(1,2,3,4)").join(",")}"
}

fn long_insert() {
  lookups = List.filled(3, query("r", 1, "select * from users where id = 7"))
  reports = [query("r", 3, "select * from posts"), query("r", 1, insert(100_000))] + lookups
  var replies = exchange(reports + ["END r"])
  if replies[1] == full { replies[1] = "OK" }
  if replies.join(", ") != "OK, OK, OK, OK, OK, OK 1" { panic("the replies were {replies}") }
}

// This needs little more than its own size, so it mustn't be refused.
fn long_string() {
  check_count(exchange([query("r", 1, "select '{"x".repeat(1_048_000)}'")]), "OK", 1)
}

// Statements of about this size that need the least and the most memory, each with the start of the
// reply that it gets when there's room.
fn statements(size: Int) -> List<(Text, Text)> {
  [
    ("select '{"x".repeat(size)}'", "OK"),
    (insert(size / 10), "OK"),
    ("select {"(".repeat(size)}", "OK"),
    ("{"a,".repeat(size / 2)}'", "ERR unreadable: unclosed quote"),
  ]
}

fn every_report(clients: Int) {
  cases = [10, 16_000, 100_000, 300_000, 1_048_000].flat_map(size => statements(size))
  too_long = query("r", 1, "x".repeat(1 << 20))
  _ = tasks.map_index(clients, client => {
    // The clients start at different places, so that every size runs beside every other.
    first = 7 * client % cases.size
    own = cases[first..] + cases[..first]
    replies = exchange(own.map(case => query("r{client}", 1, case.0)) + [too_long])
    for at, (_, expected) in own {
      if replies[at] != full and not replies[at].starts_with(expected) { panic("{replies[at]}") }
    }

    check_count(replies[own.size..], "ERR too_long", 1)
  })
}

// The request's patterns need more memory than there is. The reports that follow its END, and those
// of other clients, still get their replies.
fn large_end() {
  reports = big_request()
  check_count(exchange(reports), "OK", reports.size)
  _ = tasks.all(
    () => {
      replies = exchange(["END big", query("r", 1, "commit")])
      check_count(replies[..1], "ERR not_saved", 1)
      if replies[1] != "OK" and replies[1] != full { panic("{replies[1]}") }
    },
    () => every_report(clients: 3),
  )
}

// Opens requests until the server is full. They have no patterns, so a shutdown saves nothing.
fn fill() {
  padding = "a".repeat(4_000)
  for request in 0..200 {
    reports = List.filled_by(500, index => query("full{request}", 1, "table t{index}{padding}"))
    if exchange(reports).has(full) { return }
  }

  panic("the server didn't fill")
}
