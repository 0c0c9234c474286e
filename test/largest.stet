// Runs the largest inputs through the built server, on real sockets and a real disk.
import tasks
import ./client { big_request, check_count, exchange, query, start, stop, timed }

fn main() {
  server = start()
  timed("longest statements", longest_statements)
  timed("longest refusals", longest_refusals)
  timed("longest loop", longest_loop)
  timed("most shapes", most_shapes)
  timed("most pairs", most_pairs)
  timed("longest tree walk", longest_walk)
  timed("most patterns", most_patterns)
  timed("largest save", largest_save)
  timed("most open requests", most_open_requests)
  stop(server)
}

// Each line is within a few hundred bytes of 1 MiB.
fn longest_statements() {
  texts: List<Text> = [
    "select 1 where a in ({"1,".repeat(524_000)}1)",
    "insert into t values {"(1),".repeat(262_000)}(1)",
    "select {"(".repeat(524_000)}{")".repeat(524_000)}",
    "select {",(".repeat(349_000)}{")".repeat(349_000)}",
    "select {"a,".repeat(524_000)}a",
    "select {"-+".repeat(524_000)}1",
    "select {"-+".repeat(524_000)}a",
    "select {"/*".repeat(262_000)}{"*/".repeat(262_000)}",
    "select '{"''".repeat(524_000)}'",
    "select 1 where b in ({"@b,".repeat(349_000)}@b)",
    "savepoint a;".repeat(87_000),
    "copy a to b;".repeat(87_000),
    "insert into u values {"(interval -1),".repeat(74_800)}(null)",
  ]

  reports = texts.flat_map(text => List.filled(3, query("long", 1, text)))
  started = Clock.monotonic()
  pasted = query("long", 1, "copy t from stdin;{"a,".repeat(524_000)}")
  replies = exchange(reports + [pasted, "END long", "TOP 100", "CLEAR"])

  // These take about 3 seconds, and over a minute if the time for one grows with its size squared.
  if Clock.monotonic() - started > 40s { panic("the longest statements took too long") }
  check_count(replies, "OK", reports.size + 3)
  check_count(replies, "ERR unreadable", 1)
  check_count(replies, "  query   select ? where a in (?)", 1)
  check_count(replies, "  query   select ? where b in (?)", 1)
  check_count(replies, "  query   savepoint ?; savepoint ?;", 1)
  check_count(replies, "  query   insert into t values (?)", 1)
  check_count(replies, "  query   insert into u values (?)", 1)
  check_count(replies, "#", 12)  // The signed number and the string share a shape.
}

// A refused statement is read three times, and these have about as many tokens as a line can.
fn longest_refusals() {
  cases: List<(Text, Text)> = [
    ("{"a,".repeat(524_000)}'", "unclosed quote; begins \"{"a,".repeat(30)}\""),
    ("{"-+".repeat(524_000)}1 /*", "unclosed comment; begins \"? \""),
    ("{"-+".repeat(524_000)}\\", "stray character; begins \"{"-+".repeat(30)}\""),
    ("{"/**/".repeat(262_000)}a`", "stray character; begins \"a\""),
    ("{";".repeat(1_048_000)}copy t from stdin;1", "rows after copy; begins \"{";".repeat(60)}\""),
    (";".repeat(1_048_000), "empty"),
    ("{"é".repeat(524_000)}\u{a0}7", "stray character; begins \"{"é".repeat(60)}\""),
    ("{"\u{10fe80}".repeat(262_000)}'", "unclosed quote; begins \"{`\udbff\ude80`.repeat(60)}\""),
  ]

  started = Clock.monotonic()
  for (text, expected) in cases {
    check_count(exchange([query("long", 1, text)]), "ERR unreadable: {expected}", 1)
  }

  if Clock.monotonic() - started > 40s { panic("the longest refusals took too long") }
}

fn longest_loop() {
  lookups = List.filled_by(100_000, id => query("loop", 1, "select * from users where id = {id}"))
  replies =
    exchange([query("loop", 99_999, "table posts")] + lookups + ["END loop", "TOP", "CLEAR"])
  check_count(replies, "ERR request_full", 1)
  check_count(replies, "#1 loop total_ms=99999.000 requests=1 runs=99999 driver_rows=99999", 1)
}

// Every shape takes turns with every other, which makes the search for drivers longest.
fn most_shapes() {
  reports = List.filled_by(100_000, index => query("wide", 2, "table t{index % 1_000}"))
  check_count(exchange(reports + ["END wide", "CLEAR"]), "OK 1000", 1)
}

// For each of 333 lookups, any of 333 queries takes turns with any of 333 others.
fn most_pairs() {
  lookups = List.filled_by(333, index => query("pairs", 1, "table t{index}"))
  var reports = List<Text>()
  for round in 0..74 {
    rows = if round == 0 { 2 } else { 1 }
    for side in ["a", "b"] {
      reports.append(List.filled_by(333, index => query("pairs", rows, "table {side}{index}")))
      for _ in 0..rows { reports.extend(lookups) }
    }
  }

  // Each lookup has two loops, and each of the other queries is a repeat.
  check_count(exchange(reports + ["END pairs", "CLEAR"]), "OK 1332", 1)
}

fn longest_walk() {
  leaf: List<Text> = [query("walk", 1, "table users"), query("walk", 0, "table replies")]
  reports = [query("walk", 49_999, "table replies")] + List.filled(49_999, leaf).join([])
  replies = exchange(reports + ["END walk", "TOP", "CLEAR"])
  check_count(replies, "#2 loop total_ms=49999.000 requests=1 runs=49999 driver_rows=49999", 1)
}

// Eleven clients at once find 11,000 patterns of the longest shapes, and 10,000 are kept.
fn most_patterns() {
  padding = "a".repeat(5_000)
  replies = tasks.map_index(11, client => {
    reports =
      List.filled_by(3_000, index => query("r{client}", 1, "table t{client}_{index / 3}{padding}"))
    exchange(reports + ["END r{client}"])
  })

  for each_reply in replies { check_count(each_reply, "OK 1000", 1) }
  check_count(exchange(["TOP 100"]), "#", 100)
  check_count(exchange(["TOP 100 9950", "CLEAR"]), "#", 50)
}

fn largest_save() {
  check_count(exchange(big_request() + ["END big", "CLEAR"]), "OK 5400", 1)
}

// These are still open at the shutdown, and one in ten has a pattern to save then.
fn most_open_requests() {
  repeats = List.filled_by(40_000, index => query("r{index / 2}", 1, "commit"))
  reports = List.filled_by(200_001, index => query("r{index}", 1, "commit"))
  check_count(exchange(repeats + reports), "ERR full", 1)
}
