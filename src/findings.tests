import ./query_samples { name_of, query_of }
import ./totals
import ./trace { Statement }

// A script is a word for each statement, such as `a:5` for one of shape `a` that returned five
// rows. Without a count it returned one, and `a*3` is three of those. Each takes 10 microseconds.
// `a@x` is that shape at the site `x`.
fn trace_of(script: Str) -> Trace {
  var trace = Trace.new()
  for word in script.words() {
    (statement, times) = word.cut('*')
    (name, rows) = statement.cut(':')
    query = query_of(name)
    for _ in 0..number(times) {
      trace.add(Statement { query, micros: 10, rows: number(rows) })
    }
  }

  trace
}

fn number(text: Str?) -> Int {
  (text else "1").to_int() else panic("a script has a bad number")
}

fn found(script: Str) -> Text {
  find_all(trace_of(script))
    .map(finding => {
      expect finding.micros() == 10 * finding.runs.size
      var text = "{finding.kind.name} {name_of(finding.query)}*{finding.runs.size}"
      if finding.driver is some(driver) { text.add(" by {name_of(driver.query)}:{driver.rows}") }
      if finding.driver?.outer is some(outer) { text.add(" in {name_of(outer)}") }
      text
    })
    .join(", ")
}

test "three runs of a shape are a repeat, even with others between them" {
  expect found("") == ""
  expect found("a a b b c") == ""
  expect found("a a a") == "repeat a*3"
  expect found("a b a b c a b b") == "repeat a*3, repeat b*4"
}

test "a run for every row is a loop, whatever comes between" {
  expect found("p:5 a*5") == "loop a*5 by p:5"
  expect found("p:5 x:9 y:2 a*2 z a*3") == "loop a*5 by p:5"
  expect found("p:3 a b a b a b") == "loop a*3 by p:3, loop b*3 by p:3"
  expect found("p:3 a*3 b*3") == "loop a*3 by p:3, loop b*3 by p:3"
  expect found("p:3 a:2 b a:2 b a:2 b") == "loop a*3 by p:3, loop b*3 by p:3"
  expect found("p:2 a*2") == ""
}

test "a driver comes before its runs, and has another shape" {
  expect found("a*5 p:5") == "repeat a*5"
  expect found("a:3 a*3") == "repeat a*4"
}

test "a count may be off by a quarter, or be two or three for each row" {
  for runs in [15, 25, 40, 60] { expect found("p:20 a*{runs}") == "loop a*{runs} by p:20" }
  for runs in [26, 41, 80] { expect found("p:20 a*{runs}") == "repeat a*{runs}" }
  expect found("p:2 a*4") == "repeat a*4"
  for runs in [3, 7] { expect found("p:5 a*{runs}") == "loop a*{runs} by p:5" }
  expect found("p:5 a*8") == "repeat a*8"
}

test "a repeat is put down to the latest earlier result that had enough rows" {
  expect found("p:20 a*14") == "repeat a*14 by p:20"
  expect found("p:90 q:80 x:2 a*9 y:70") == "repeat a*9 by q:80"
  expect found("p:90 q:80 p:70 a*9") == "repeat a*9 by p:70"
}

test "an exact count beats a close one, and a tie goes to the later result" {
  expect found("p:8 q:9 a*8") == "loop a*8 by p:8"
  expect found("p:8 q:8 a*8") == "loop a*8 by q:8"
  expect found("q:8 p:8 q:8 a*8") == "loop a*8 by q:8"
}

test "of two close counts, the one that explains more runs wins" {
  expect found("p:9 a*2 q:7 a*6") == "loop a*8 by p:9"
}

test "a driver that's mostly exact beats one that's exact in a longer round, but mostly close" {
  expect found("p:4 a*4 p:9 a*7 q:3 a*3") == "loop a*3 by q:3, loop a*11 by p:13"
}

test "one shape may be in several loops, and outside them" {
  expect found("a p:4 a*4") == "loop a*4 by p:4"
  expect found("a*3 p:4 a*4") == "loop a*4 by p:4, repeat a*3"
  expect found("p:30 a*30 q:3 a*3 r:3 a*3") == "loop a*3 by r:3, loop a*3 by q:3, loop a*30 by p:30"
  expect found("p:8 a*5 q:3 a*3") == "loop a*8 by p:8"
}

test "a loop keeps its driver when the request goes on to run the same shape for other reasons" {
  expect found("p:10 a*10 x a*4") == "loop a*10 by p:10, repeat a*4 by p:10"
  expect found("p:10 a*10 q:20 a*8") == "loop a*10 by p:10, repeat a*8 by q:20"
  expect found("p:4 a*4 q:2 a*2") == "loop a*4 by p:4"
  expect found("x p:4 a*4 x a*2") == "loop a*4 by p:4"
  expect found(
    "p:7 a:3 b*3 a:3 b*3 a:3 b*3 a:3 b*3 a:3 b*3 a:4 b*4 a:3 b*3 x {"a:3 b*3 ".repeat(3)}"
  ) == "loop a*7 by p:7, repeat a*3 by p:7, loop b*31 by a:31 in p"
}

test "runs aren't cut short to fit a result unless they pause just there, and most are before it" {
  expect found("p:6 a*9") == "repeat a*9"
  expect found("p:6 a*2 x a*4 y a*3") == "repeat a*9"
  expect found("p:3 a*3 x a*8") == "repeat a*11"
  expect found("p:6 q:10 a*6 x a*3") == "loop a*9 by q:10"
}

test "pages of one query are one loop" {
  expect found("p:9 a*9 p:9 a*9 p:2 a*2") == "repeat p*3, loop a*20 by p:20"
  expect found("p:9 p:4 a*13") == "loop a*13 by p:13"
  expect found("p:9 p:4 a*4") == "loop a*4 by p:4"
  expect found("p:1 p:8 a*7") == "loop a*7 by p:8"
}

test "a round that fits by chance doesn't make a loop" {
  expect found("p:3 a*3 p:1 a*9 p:0 a*7") == "repeat p*3, repeat a*19"
  expect found("p:3 a*3 p:0 a*3") == "repeat a*6"
}

test "runs beyond the eighth driver are a repeat" {
  script =
    List.filled_by(10, number => "p{number}:{1 << (11 - number)} a*{1 << (11 - number)}").join(" ")
  kinds = find_all(trace_of(script)).map(finding => finding.kind)
  expect kinds.count(kind => kind is :loop) == 8 and kinds.size == 9
}

test "a loop is nested if its driver ran in a loop" {
  nested = "loop a*3 by p:3, loop b*5 by a:5 in p"
  expect found("p:3 a:2 b*2 a:0 a:3 b*3") == nested
  expect found("p:3 a:2 a:0 a:3 b*5") == nested
  expect found("p:3 a:2 b c*7 b c:0 a:0 a:3 b*3") == nested + ", repeat c*8"
  expect found("p:3 a:0 a:0 a:3 b:2 c*2 b:0 b:4 c*4")
    == "loop a*3 by p:3, loop b*3 by a:3 in p, loop c*6 by b:6 in a"
}

test "a loop is nested even if the request first runs it on its own" {
  expect found("a:7 b*7 p:3 a:2 b*2 a:3 b*3 a:4 b*4") == "loop a*3 by p:3, loop b*16 by a:16 in p"
}

test "a loop is nested even if the results that came from a loop are its smaller ones" {
  expect found("a:7 b*7 p:3 {"a:2 b*4 ".repeat(3)}") == "loop a*3 by p:3, loop b*19 by a:13 in p"
  expect found("a:7 b*7 p:3 a b a b a b") == "loop a*3 by p:3, loop b*10 by a:10 in p"
  expect found("a:9 p:3 a:4*3 b*21") == "loop a*3 by p:3, loop b*21 by a:21 in p"
}

test "of two outer loops, one whose results are large enough to show a loop is named" {
  expect found("q:3 a b a b a b p:3 {"a:5 b*5 ".repeat(3)}")
    == "loop a*3 by p:3, loop a*3 by q:3, loop b*18 by a:18 in p"
}

test "a loop isn't nested just because its driver's shape was in a loop elsewhere" {
  expect found("a:7 b*7 p:3 a:0*3") == "loop a*3 by p:3, loop b*7 by a:7"
  expect found("a:7 p:3 a:0*3 b*7") == "loop a*3 by p:3, loop b*7 by a:7"
  expect found("p:3 a:4*3 x a:5 a:7 b*7") == "loop a*3 by p:3, loop b*7 by a:7"
}

test "an inner loop keeps its driver beside a query with nearly the same counts" {
  expect found("p:3 a:4 x:4 b*4 a:5 x:5 b*5 a:6 x:7 b*6")
    == "loop a*3 by p:3, loop x*3 by p:3, loop b*15 by a:15 in p"
}

// ## Sites

test "runs only make a pattern with others at exactly the same site, or with none" {
  expect found("a@x a@y a@X a a") == ""
  expect found("a@x a a@x a@y a a@x a") == "repeat a@x*3, repeat a*3"
  expect found("p:6 a@x*3 a@y*3") == "repeat a@x*3 by p:6, repeat a@y*3 by p:6"
}

test "a query can drive its own shape at another site" {
  expect found("a@x:4 a@y:0*4") == "loop a@y*4 by a@x:4"
  expect found("a:4 a@y:0*4") == "loop a@y*4 by a:4"
  expect found("a@x:4 a@x:0*4") == "repeat a@x*5"
}

test "a shape's sites each have their own driver and outer query" {
  expect found("u@w p@x:3 u@y c@y:2 u@z*2 u@y c@y:0 u@y c@y:3 u@z*3")
    == "loop u@y*3 by p@x:3, loop c@y*3 by p@x:3, loop u@z*5 by c@y:5 in p@x"
  expect found("p@x:9 a*9 p@y:3 a*3") == "loop a*3 by p@y:3, loop a*9 by p@x:9"
}

test "a known shape at a new site is a sign that a loop has ended" {
  expect found("x@y p:4 a z a z a z a x@y a*2") == "repeat a*6, loop z*3 by p:4"
  expect found("x@y p:4 a z a z a z a x@z a*2") == "loop a*4 by p:4, loop z*3 by p:4"
}

// ## Generated requests

type Few = Int where 0 <= it <= 6
type Several = Int where 3 <= it <= 6

test "two loops that an application nests are always found" (
  first: (Several, Few, Few),
  more: List<Few>,
  is_breadth_first: Bool,
  has_other_queries: Bool,
) {
  inner_rows = [Int(first.1), first.0, first.2] + more.map(rows => Int(rows))
  (outer, inner) = (inner_rows.size, inner_rows.sum())
  var script = "a:0 b p:{outer}"
  for index, rows in inner_rows {
    script.add(" a:{rows}")
    if has_other_queries { script.add(" other{index}") }
    if not is_breadth_first { script.add(" b*{rows}") }
  }

  if is_breadth_first { script.add(" b*{inner}") }
  expect found(script) == "loop a*{outer} by p:{outer}, loop b*{inner} by a:{inner} in p"
}

test "a nested loop is found however often the request runs its inner part alone" (
  before: List<Several>,
  nested: [Several; 7],
  after: List<Several>,
) {
  // The outer loop has to make most of the runs that follow its driver.
  later = inner_loops(after.first_items(6))
  findings = find_all(trace_of("{inner_loops(before)} p:7 {inner_loops(nested)} x {later}"))
  expect findings.any(
    finding => finding.query.shape.text == "b" and finding.driver?.outer?.shape.text == "p"
  )
}

fn inner_loops(counts: [Several]) -> Text { counts.map(rows => "a:{rows} b*{rows}").join(" ") }

// The counts that README.md allows for a loop.
type Count = equal | fewer | more | twice | three_times

fn Count.runs_for(self, rows: Int) -> Int {
  match self {
    :equal => rows
    :fewer => rows - rows.ceil_div(4)
    :more => rows + rows.ceil_div(4)
    :twice => 2 * rows
    :three_times => 3 * rows
  }
}

fn has_b_by_a_in_p(script: Str) -> Bool {
  find_all(trace_of(script)).any(finding => {
    finding.query.shape.text == "b"
      and finding.driver?.query.shape.text == "a"
      and finding.driver?.outer?.shape.text == "p"
  })
}

test "a nested loop is found whatever count each of its two loops has" (rows: [Several; 12]) {
  set_time_limit(120s)

  inner_rows = rows[..each(Count.all).runs_for(4)]
  inner = each(Count.all)
  depth_first = inner_rows.map(count => "a:{count} b*{inner.runs_for(count)}").join(" ")
  expect has_b_by_a_in_p("p:4 {depth_first}")

  gathered = inner_rows.map(count => "a:{count}").join(" ")
  total = inner_rows.sum(count => Int(count))
  expect has_b_by_a_in_p("p:4 {gathered} b*{inner.runs_for(total)}")
}

type Small = Int where 2 <= it <= 6

test "one small result from a loop nests a larger loop, wherever it is and whatever its count" (
  rows: Small,
  place: Few,
) {
  var results = List.filled(3, "a:0")
  results[place % 3] = "a:{rows}"
  count = each(Count.all)
  inside =
    results.map(result => if result == "a:0" { "a:0" } else { "{result} b*{count.runs_for(rows)}" })
  expect has_b_by_a_in_p("a:40 b*40 p:3 {inside.join(" ")}")
  expect has_b_by_a_in_p("a:40 p:3 {results.join(" ")} b*{count.runs_for(40 + rows)}")
}

test "a nested loop is found when more runs follow each of its inner loops" (rows: [Several; 3]) {
  inner = List.filled_by(3, at => "a:{rows[at]} b*{rows[at]} other{at}:0 b*{rows[at] - 1}")
  expect has_b_by_a_in_p("p:3 {inner.join(" ")}")
}

type Many = Int where 3 <= it <= 40

test "a loop that makes most of a shape's runs is found, whatever the request does around it" (
  rows: Many,
  has_other_query: Bool,
  before: Few,
  later: List<Few>,
) {
  body = if has_other_query { "a b " } else { "a " }
  var script = "a*{before} p:{rows} {body.repeat(rows)}", left = rows - 1
  for index, runs in later.first_items(20) {
    script.add(" other{index}:0 a*{min(runs, left)}")
    left -= min(runs, left)
  }

  expect find_all(trace_of(script)).any(finding => {
    finding.kind is :loop
      and finding.query.shape.text == "a"
      and finding.driver?.query.shape.text == "p"
      and finding.runs.size >= rows
  })
}

type Name = a | b | c

test "in any request, each repeated shape is reported, and no run is reported twice" (
  steps: List<(Name, Few, Few)>,
) {
  trace = trace_of(steps.map(((name, rows, times)) => "{name.name}:{rows}*{times}").join(" "))
  findings = find_all(trace)
  positions = findings.flat_map(finding => finding.runs.map(run => run.position))
  expect Set.of(positions).size == positions.size

  for query, runs in trace.runs {
    reported =
      findings.filter(finding => finding.query == query).flat_map(finding => copy finding.runs)
    expect reported.all(run => runs.has(run))
    expect runs.size - reported.size <= 2
  }

  for finding in findings {
    driver = finding.driver else continue
    expect driver.query != finding.query
    expect trace.runs[driver.query][0].position < finding.runs[0].position
  }
}

test "a shape at another site is judged just as another shape would be" (
  steps: List<(Name, Few, Few)>,
) {
  script = steps.map(((name, rows, times)) => "{name.name}:{rows}*{times}").join(" ")
  at_sites = script.replace("b", "a@x").replace("c", "a@y")
  expect found(at_sites).replace("a@x", "b").replace("a@y", "c") == found(script)
}

// ## Drivers that run again

test "a total counts from the driver's first result, and needs three runs and a result of two rows" {
  expect found("b*3 a:2 b a:2 b*3") == "loop b*4 by a:4, repeat b*3"
  expect found("a:2 b a:0 b") == ""
  expect found("a a b a b b") == "repeat a*3, repeat b*3"
  expect found("a:2 b a:2 b*3 a:1") == "repeat a*3, repeat b*4"
}

test "a total is found among the runs that a later loop leaves" {
  expect found("a:3 b a:0 b*2 p:9 b*9") == "loop b*9 by p:9, loop b*3 by a:3"
}

test "an equal total beats a close count, and one that explains fewer runs, or is earlier" {
  expect found("p:30 b*30 p:5 a:2 b a:2 b*3") == "loop b*4 by a:4, loop b*30 by p:30"
  expect found("a:5 b*2 a:3 b*3 q:3 b*3") == "loop b*8 by a:8"
  expect found("a:2 c:2 b a:2 c:2 b*3") == "loop b*4 by c:4"
}

test "rounds with equal counts keep their runs, and a loop that has them all isn't cut short" {
  expect found("b p:4 a:2 b a:2 b*3") == "loop b*4 by p:4"
  expect found("p:9 b*8 p:9 b*9 p:4 a:2 b a:2 b*3") == "repeat p*3, loop b*21 by p:22"
  expect found("p:9 b*9 p:5 a:4 b*4") == "loop b*13 by p:14"
  expect found("p:6 b*4 q:5 b*2 p:0 b*3") == "loop b*5 by q:5, loop b*4 by p:6"
}

// Runs the waiting jobs in any order, as a recursion, a queue or a pool of connections might. Each
// `a` returns the next of `rows`, or none, and then each of its rows has the jobs in `body`
// waiting.
fn schedule(take waiting: List<Name>, rows: [Few], body: [Name], picks: [u8]) -> Text {
  var script = "", results = 0, steps = 0
  while not waiting.is_empty() {
    job = waiting.remove(Int(picks.get(steps) else 0) % waiting.size)
    steps += 1
    script.add(" {job.name}")
    if job is not :a { continue }

    count = rows.get(results) else 0
    results += 1
    script.add(":{count}")
    for _ in 0..count { waiting.extend(body) }
  }

  script
}

test "a lookup for each row of any tree is driven by the walk, in whatever order it's walked" (
  roots: Several,
  children: List<Few>,
  picks: List<u8>,
) {
  script = schedule([:a], [Few(roots)] + children, [:b, :a], picks)
  rows = trace_of(script).runs[query_of("a")].sum(result => result.rows)
  expect found(script) == "repeat a*{rows + 1}, loop b*{rows} by a:{rows}"
  expect found("t:{10 * rows} {script}").ends_with(", loop b*{rows} by a:{rows}")
}

test "a nested loop is found however its rounds overlap" (
  first: (Several, Few, Few),
  more: List<Few>,
  picks: List<u8>,
) {
  rows = [Few(first.0), first.1, first.2] + more
  (outer, inner) = (rows.size, rows.sum(count => Int(count)))
  script = "p:{outer} {schedule(List.filled(outer, Name.a), rows, [:b], picks)}"

  // With as many rows as the outer query, that one fits every run too.
  if inner == outer { return }
  expect found(script) == "loop a*{outer} by p:{outer}, loop b*{inner} by a:{inner} in p"
}

type Step = run | result(Name, Few)

// Each run of `u` from this position on has to be in exactly one loop.
fn expect_loops_from(position: Size, script: Str) {
  trace = trace_of(script)
  looped =
    find_all(trace).filter(finding => finding.kind is :loop).flat_map(finding => copy finding.runs)
  for run in trace.runs[query_of("u")] {
    expect run.position < position or looped.count(other => other == run) == 1
  }
}

test "runs that keep up with a driver's rows are all in loops, whatever else the request runs" (
  before: List<Step>,
  first: Several,
  steps: List<Step>,
) {
  var script = "", owed = Int(first)
  for step in before {
    match step {
      :run => script.add(" u")
      :result(name, rows) => if name is not :a { script.add(" {name.name}:{rows}") }
    }
  }

  earlier = trace_of(script).size
  script.add(" a:{first}")
  for step in steps {
    match step {
      :run if owed == 0 => {}
      :run => {
        script.add(" u")
        owed -= 1
      }
      :result(name, rows) => {
        script.add(" {name.name}:{rows}")
        if name is :a { owed += rows }
      }
    }
  }

  expect_loops_from(earlier, "{script} u*{owed}")
}

// ## Drivers that share a lookup

const turns = "c:2 u*2 l:2 u*2 c:2 u*2 l:1 u"

test "two drivers may take turns after other runs, and before another loop" {
  expect found("u*3 {turns}") == "loop u*3 by l:3, loop u*4 by c:4, repeat u*3"
  expect found("{turns} q:9 u*9") == "loop u*9 by q:9, loop u*3 by l:3, loop u*4 by c:4"
  expect found("p:30 u*30 p:8 {turns}") == "loop u*3 by l:3, loop u*4 by c:4, loop u*30 by p:30"
}

test "a query that takes turns but can't make a loop still leaves the other its own runs" {
  expect found("c:2 u*2 l:2 u*2 c:2 u*2") == "loop u*4 by c:4"
  expect found("p:3 a u c:2 u*2 a u c:3 u*3 a u c:2 u*2")
    == "loop a*3 by p:3, loop u*7 by c:7 in p, loop u*3 by p:3, loop c*3 by p:3"
}

test "two queries don't take turns if a run is missing, or follows the wrong result" (
  more: List<(Bool, Few)>,
  from: u8,
  to: u8,
) {
  results: List<(Bool, Few)> = [(true, 3), (false, 3)] + more
  var runs = results.map(result => Int(result.1))
  expect are_turns(results, runs)

  giver = Int(from) % runs.size
  if runs[giver] == 0 { return }
  runs[giver] -= 1
  expect not are_turns(results, runs)

  taker = Int(to) % runs.size
  runs[taker] += 1
  expect are_turns(results, runs) == (taker == giver)
}

// Each result is one of two queries', and is followed by the number of runs at its index.
fn are_turns(results: [(Bool, Few)], runs: [Int]) -> Bool {
  rounds = List.filled_by(runs.size, at => {
    "{if results[at].0 { "c" } else { "l" }}:{results[at].1} u*{runs[at]}"
  })

  trace = trace_of("u {rounds.join(" ")}")
  totals.best_match(trace, trace.runs[query_of("u")], [0])?.drivers.size == 2
}

test "a driver that fits every run keeps them from two that take turns, but a total doesn't" {
  expect found("p:7 {turns}") == "loop u*7 by p:7"
  expect found("t:7 {turns} t:0") == "loop u*7 by t:7"
  expect found("t:7 c:3 u t:0 u*2 l:4 u*4") == "loop u*4 by l:4, loop u*3 by c:3"
}

test "two drivers that take turns count toward the eight" {
  later = List.filled_by(7, number => "p{number}:{20 << number} u*{20 << number}").join(" ")
  expect found("{turns} {later}").ends_with("loop u*3 by l:3, repeat u*4")
}

fn makes_a_loop(rows: [Few]) -> Bool {
  rows.sum(count => Int(count)) >= 3 and rows.any(count => count >= 2)
}

test "of two inner loops that share a lookup, each has its own runs, in either order" (
  first: [(Few, Few, Bool); 3],
  more: List<(Few, Few, Bool)>,
) {
  posts = first[..] + more
  var script = "p:{posts.size}"
  for (comments, likes, is_swapped) in posts {
    (one, other) = ("c:{comments} u*{comments}", "l:{likes} u*{likes}")
    script.add(if is_swapped { " {other} {one}" } else { " {one} {other}" })
  }

  // With a run for each post, the posts fit every run too.
  if posts.sum(post => Int(post.0) + post.1) == posts.size { return }
  findings = found(script).split_text(", ").map(finding => copy finding)
  for (name, rows) in [("c", posts.map(post => post.0)), ("l", posts.map(post => post.1))] {
    total = rows.sum(count => Int(count))
    if not makes_a_loop(rows) { continue }

    // The outer query is the posts, unless the other one's rows fit this driver's runs by chance.
    outer = ["p", "c", "l"].first_where(driver => {
      findings.any(line => line.starts_with("loop {name}*{posts.size} by {driver}:{posts.size}"))
    })

    expect outer is some(driver) and findings.has("loop u*{total} by {name}:{total} in {driver}")
  }
}

test "runs that two drivers take turns at are all in loops, whatever else the request runs" (
  before: List<Step>,
  first: (Several, Several),
  steps: List<Step>,
) {
  var script = "", owed = Int(first.1)
  for step in before {
    match step {
      :run => script.add(" u")
      :result(name, rows) => script.add(" other_{name.name}:{rows}")
    }
  }

  earlier = trace_of(script).size
  script.add(" a:{first.0} u*{first.0} b:{first.1}")
  for step in steps {
    match step {
      :run if owed == 0 => {}
      :run => {
        script.add(" u")
        owed -= 1
      }
      :result(:c, rows) => script.add(" other_c:{rows}")
      :result(name, rows) => {
        script.add(" u*{owed} {name.name}:{rows}")
        owed = rows
      }
    }
  }

  expect_loops_from(earlier, "{script} u*{owed}")
}
