// Writes the rankings for a developer to read.
import ./patterns { Pattern, RankedSite }
import ./queries { Query }

pub fn write(page: [Pattern], skipped: Size) -> Text {
  var lines = List<Text>()
  for index, pattern in page { lines.append(describe(skipped + index + 1, pattern)) }
  reply_with(lines)
}

pub fn write_sites(page: [RankedSite], skipped: Size) -> Text {
  var lines = List<Text>()
  for index, ranked in page { lines.append(describe_site(skipped + index + 1, ranked)) }
  reply_with(lines)
}

// The first line says how many follow it.
fn reply_with(lines: [Text]) -> Text {
  var reply = "OK {lines.size}\n"
  for line in lines { reply.add("{line}\n") }
  reply
}

fn describe(rank: Int, pattern: Pattern) -> List<Text> {
  kind = if pattern.outer is none { pattern.kind.name } else { "nested" }
  totals = "total_ms={ms(pattern.micros)} requests={pattern.requests} runs={pattern.runs}"
  rows = if pattern.driver is none { "" } else { " driver_rows={pattern.driver_rows}" }
  var lines: List<Text> = ["#{rank} {kind} {totals}{rows}"]
  add_query(edit lines, "query", pattern.query())
  if pattern.driver_query() is some(driver) { add_query(edit lines, "driver", driver) }
  if pattern.outer_query() is some(outer) { add_query(edit lines, "outer", outer) }

  slowest = pattern.slowest
  lines.push("  slowest {slowest.request} ms={ms(slowest.micros)} runs={slowest.runs}")
  lines
}

fn describe_site(rank: Int, ranked: RankedSite) -> List<Text> {
  totals = ranked.totals
  counts = "runs={totals.runs} patterns={totals.patterns}"
  var lines: List<Text> = ["#{rank} {totals.site} total_ms={ms(totals.micros)} {counts}"]
  add_query(edit lines, "query", Query { shape: ranked.shape })  // The headline has its site.
  if ranked.driver is some(driver) { add_query(edit lines, "driver", driver) }
  lines
}

fn add_query(edit lines: List<Text>, role: Str, query: Query) {
  lines.push("  {role.pad_end(7)} {query.shape.text}")
  if query.site is some(name) { lines.push("  at      {name}") }
}

fn ms(micros: i128) -> Text { "{micros / 1000}.{Int(micros % 1000).zero_pad(3)}" }

expect ms(7) == "0.007" and ms(12_340) == "12.340"
