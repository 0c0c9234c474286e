import ./query_samples { query_of }

const quick = Statement { query: query_of("select 1"), micros: 1, rows: 1 }

const start = MonotonicTime.distant_past() + 1h

// Adds a statement to a request that hasn't been quiet for 30 seconds.
fn OpenRequests.report(edit self, id: RequestId, statement: Statement, now: MonotonicTime) {
  earlier = @add(id, statement, now, quiet_since: now - 30s)
  expect earlier is none
}

test "a full request refuses more statements, and other requests still take them" {
  var open = OpenRequests.new()
  for _ in 0..trace.max_statements { open.report("long", quick, start) }
  expect open.report("long", quick, start) fails :request_full
  open.report("short", quick, start)
  expect open.end("short")?.size == 1
}

test "a full server refuses new requests, and the open ones go on" {
  var open = OpenRequests.new()
  for number in 0..max_open_requests { open.report("r{number}", quick, start) }
  expect open.report("new", quick, start) fails :full
  open.report("r0", quick, start)
  expect open.end("r0")?.size == 2
  open.report("new", quick, start)
}

test "a request with too many shapes still takes the ones that it has" {
  var open = OpenRequests.new()
  of_table = Statement { ..quick, query: query_of("table t0") }
  for number in 0..trace.max_queries {
    open.report("r", Statement { ..quick, query: query_of("table t{number}") }, start)
  }

  expect open.report("r", quick, start) fails :request_full
  open.report("r", of_table, start)
  expect open.end("r")?.size == trace.max_queries + 1
}

test "only the requests that have been quiet are ended" {
  var open = OpenRequests.new()
  for id in ["a", "b", "c"] { open.report(id, quick, start) }
  open.report("b", quick, start + 5s)
  expect open.end_quiet(start + 4s).map(ended => copy ended.id) == ["a", "c"]
  expect open.end_quiet(start + 5s).map(ended => ended.trace.size) == [2]
  expect open.end("b") is none
}

test "a report at the very end of the quiet time begins a new request" {
  var open = OpenRequests.new()
  open.report("a", quick, start)
  open.report("a", quick, start + 30s - 1us)
  expect open.add("a", quick, start + 60s - 1us, quiet_since: start + 30s - 1us)?.size == 2
  expect open.end("a")?.size == 1
}
