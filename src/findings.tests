import ./shapes
import ./trace { Statement }

// A script is a word for each statement, such as `a:5` for one of shape `a` that returned five
// rows. Without a count it returned one, and `a*3` is three of those. Each takes 10 microseconds.
fn trace_of(script: Str) -> Trace {
  var trace = Trace.new()
  for word in script.words() {
    (statement, times) = word.cut('*')
    (name, rows) = statement.cut(':')
    shape = shapes.shape_of(name, :postgres)
    for _ in 0..number(times) {
      trace.add(Statement { shape, micros: 10, rows: number(rows) })
    }
  }

  trace
}

fn number(text: Str?) -> Int {
  (text else "1").to_int() else panic("a script has a bad number")
}

fn found(script: Str) -> Text {
  find_all(trace_of(script))
    .map(finding => {
      expect finding.micros == 10 * finding.runs
      var text = "{finding.kind.name} {finding.shape.text}*{finding.runs}"
      if finding.driver is some(driver) { text.add(" by {driver.shape.text}:{driver.rows}") }
      text
    })
    .join(", ")
}

test "three runs of a shape are a repeat, even with others between them" {
  expect found("") == ""
  expect found("a a b b c") == ""
  expect found("a a a") == "repeat a*3"
  expect found("a b a b c a b b") == "repeat a*3, repeat b*4"
}

test "a run for every row is a loop, whatever comes between" {
  expect found("p:5 a*5") == "loop a*5 by p:5"
  expect found("p:5 x:9 y:2 a*2 z a*3") == "loop a*5 by p:5"
  expect found("p:3 a b a b a b") == "loop a*3 by p:3, loop b*3 by p:3"
  expect found("p:3 a*3 b*3") == "loop a*3 by p:3, loop b*3 by p:3"
  expect found("p:3 a:2 b a:2 b a:2 b") == "loop a*3 by p:3, loop b*3 by p:3"
  expect found("p:2 a*2") == ""
}

test "a driver comes before its runs, and has another shape" {
  expect found("a*5 p:5") == "repeat a*5"
  expect found("a:3 a*3") == "repeat a*4"
}

test "a count may be off by a quarter, or be two or three for each row" {
  for runs in [15, 25, 40, 60] { expect found("p:20 a*{runs}") == "loop a*{runs} by p:20" }
  for runs in [26, 41, 80] { expect found("p:20 a*{runs}") == "repeat a*{runs}" }
  expect found("p:2 a*4") == "repeat a*4"
}

test "a repeat is put down to the latest earlier result that had enough rows" {
  expect found("p:20 a*14") == "repeat a*14 by p:20"
  expect found("p:90 q:80 x:2 a*9 y:70") == "repeat a*9 by q:80"
}

test "an exact count beats a close one, and a tie goes to the later result" {
  expect found("p:8 q:9 a*8") == "loop a*8 by p:8"
  expect found("p:8 q:8 a*8") == "loop a*8 by q:8"
  expect found("q:8 p:8 q:8 a*8") == "loop a*8 by q:8"
}

test "one shape may be in several loops, and outside them" {
  expect found("a p:4 a*4") == "loop a*4 by p:4"
  expect found("a*3 p:4 a*4") == "loop a*4 by p:4, repeat a*3"
  expect found("p:30 a*30 q:3 a*3 r:3 a*3") == "loop a*3 by r:3, loop a*3 by q:3, loop a*30 by p:30"
  expect found("p:8 a*5 q:3 a*3") == "loop a*8 by p:8"
}

test "pages of one query are one loop" {
  expect found("p:9 a*9 p:9 a*9 p:2 a*2") == "repeat p*3, loop a*20 by p:20"
  expect found("p:9 p:4 a*13") == "loop a*13 by p:13"
  expect found("p:9 p:4 a*4") == "loop a*4 by p:4"
}

test "a round that fits by chance doesn't make a loop" {
  expect found("p:3 a*3 p:1 a*9 p:0 a*7") == "repeat p*3, repeat a*19"
}

test "runs beyond the eighth driver are a repeat" {
  script =
    List.filled_by(10, number => "p{number}:{1 << (11 - number)} a*{1 << (11 - number)}").join(" ")
  kinds = find_all(trace_of(script)).map(finding => finding.kind)
  expect kinds.count(kind => kind is :loop) == 8 and kinds.size == 9
}
