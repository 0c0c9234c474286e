// Runs the largest inputs that have sites through the built server.
import ./client { check_count, exchange, query, start, stop, timed }

fn main() {
  server = start()
  timed("most sites", most_sites)
  timed("largest site", largest_site)
  timed("largest save", largest_save)
  stop(server)
}

// The longest that a site may be.
fn site(number: Int) -> Text { "s{number}:".pad_end(200, '"') }

// Ten requests make 10,000 patterns, each of which has the report that's given for its number.
fn fill(report: fn(Int) -> Text) {
  for request in 0..10 {
    reports = List.filled_by(3_000, index => report(request * 1_000 + index / 3))
    check_count(exchange(reports + ["END r"]), "OK 1000", 1)
  }
}

fn most_sites() {
  fill(number => query("r", 1, "commit", at: site(number)))
  check_count(exchange(["SITES 100"]), "#", 100)
  check_count(exchange(["CLEAR at={site(7)}"]), "OK 1", 1)
  check_count(exchange(["SITES 100 9950", "CLEAR"]), "#", 49)
}

// One site has the whole table, and the longest shapes.
fn largest_site() {
  padding = "a".repeat(5_000)
  fill(number => query("r", 1, "table t{number}{padding}", at: site(0)))
  replies = exchange(["SITES", "TOP 100 9950 at={site(0)}", "CLEAR at={site(0)}", "TOP"])
  check_count(replies, "#1 {site(0)} total_ms=30000.000 runs=30000 patterns=10000", 1)
  check_count(replies, "  at      {site(0)}", 50)
  check_count(replies, "OK 10000", 1)
  check_count(replies, "OK 0", 1)
}

// One long shape, full of quotes, has eight nested loops and a repeat at each of 991 sites.
fn largest_save() {
  text = "table t {"\"".repeat(4_200)}"
  each_site = List.filled_by(991, number => query("big", 1, text, at: site(number)))
  var reports = List.filled(3, each_site).join([])
  reports.push(query("big", 3, text, at: site(999)))
  for driver in 991..999 {
    for rows in [0, 0, 3] { reports.push(query("big", rows, text, at: site(driver))) }
    for _ in 0..3 { reports.extend(each_site) }
  }

  // Each driver is in a loop too.
  check_count(exchange(reports + ["END big"]), "OK {991 * 9 + 8}", 1)
  check_count(exchange(["TOP 100 at={site(0)}"]), "  outer   table t", 8)
  check_count(exchange(["SITES 100"]), "  at      {site(991)}", 100)
}
