import ./shapes
import ./trace { Statement }

// A script is a word for each statement, such as `a:5` for one of shape `a` that returned five
// rows. Without a count it returned one, and `a*3` is three of those. Each takes 10 microseconds.
fn trace_of(script: Str) -> Trace {
  var trace = Trace.new()
  for word in script.words() {
    (statement, times) = word.cut('*')
    (name, rows) = statement.cut(':')
    shape = shapes.shape_of(name, :postgres)
    for _ in 0..number(times) {
      trace.add(Statement { shape, micros: 10, rows: number(rows) })
    }
  }

  trace
}

fn number(text: Str?) -> Int {
  (text else "1").to_int() else panic("a script has a bad number")
}

fn found(script: Str) -> Text {
  find_all(trace_of(script))
    .map(finding => {
      expect finding.micros == 10 * finding.runs
      "{finding.runs} {finding.shape.text}"
    })
    .join(", ")
}

test "three runs of a shape are a repeat, even with others between them" {
  expect found("") == ""
  expect found("a a b b c") == ""
  expect found("a a a") == "3 a"
  expect found("a b a b c a b b") == "3 a, 4 b"
}
