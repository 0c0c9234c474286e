// Runs the largest inputs that have sites through the built server. It starts in an empty folder,
// with the program's path in PROGRAM and a free port in PORT.
import json
import net
import settings
import ./client { check_count, exchange, start, stop, timed }

fn main() {
  program = Env.get("PROGRAM") else panic("PROGRAM isn't set")
  port = settings.port("PORT") else panic("PORT isn't set")
  server = start(program, port)
  timed("most sites", () => most_sites(port))
  timed("largest site", () => largest_site(port))
  timed("largest save", () => largest_save(port))
  stop(server)
}

// The longest that a site may be.
fn site(number: Int) -> Text { "s{number}:".pad_end(200, '"') }

fn query_at(request: Str, number: Int, rows: Int, text: Str) -> Text {
  "QUERY {request} 1000 {rows} at={site(number)} {json.quote(text)}"
}

// Ten requests make 10,000 patterns, each of which has the report that's given for its number.
fn fill(port: net.Port, report: fn(Int) -> Text) {
  for request in 0..10 {
    reports = List.filled_by(3_000, index => report(request * 1_000 + index / 3))
    check_count(exchange(port, reports + ["END r"]), "OK 1000", 1)
  }
}

fn most_sites(port: net.Port) {
  fill(port, number => query_at("r", number, 1, "commit"))
  check_count(exchange(port, ["SITES 100"]), "#", 100)
  check_count(exchange(port, ["CLEAR at={site(7)}"]), "OK 1", 1)
  check_count(exchange(port, ["SITES 100 9950", "CLEAR"]), "#", 49)
}

// One site has the whole table, and the longest shapes.
fn largest_site(port: net.Port) {
  padding = "a".repeat(5_000)
  fill(port, number => query_at("r", 0, 1, "table t{number}{padding}"))
  replies = exchange(port, ["SITES", "TOP 100 9950 at={site(0)}", "CLEAR at={site(0)}", "TOP"])
  check_count(replies, "#1 {site(0)} total_ms=30000.000 runs=30000 patterns=10000", 1)
  check_count(replies, "  at      {site(0)}", 50)
  check_count(replies, "OK 10000", 1)
  check_count(replies, "OK 0", 1)
}

// One long shape, full of quotes, has eight nested loops and a repeat at each of 991 sites.
fn largest_save(port: net.Port) {
  text = "table t {"\"".repeat(4_200)}"
  each_site = List.filled_by(991, number => query_at("big", number, 1, text))
  var reports = List.filled(3, each_site).join([])
  reports.push(query_at("big", 999, 3, text))
  for driver in 991..999 {
    for rows in [0, 0, 3] { reports.push(query_at("big", driver, rows, text)) }
    for _ in 0..3 { reports.extend(each_site) }
  }

  // Each driver is in a loop too.
  check_count(exchange(port, reports + ["END big"]), "OK {991 * 9 + 8}", 1)
  check_count(exchange(port, ["TOP 100 at={site(0)}"]), "  outer   table t", 8)
  check_count(exchange(port, ["SITES 100"]), "  at      {site(991)}", 100)
}
