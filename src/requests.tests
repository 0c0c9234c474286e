const quick = Statement { shape: shapes.shape_of("select 1", :postgres), micros: 1, rows: 1 }

const start = MonotonicTime.distant_past()

test "a full request refuses more statements, and other requests still take them" {
  var open = OpenRequests.new()
  for _ in 0..trace.max_statements { open.add("long", quick, start) }
  expect open.add("long", quick, start) fails :request_full
  open.add("short", quick, start)
  expect open.end("short")?.size == 1
}

test "a full server refuses new requests, and the open ones go on" {
  var open = OpenRequests.new()
  for number in 0..max_open_requests { open.add("r{number}", quick, start) }
  expect open.add("new", quick, start) fails :full
  open.add("r0", quick, start)
  expect open.end("r0")?.size == 2
  open.add("new", quick, start)
}

test "a request with too many shapes still takes the ones that it has" {
  var open = OpenRequests.new()
  of_table = Statement { ..quick, shape: shapes.shape_of("table t0", :postgres) }
  for number in 0..trace.max_shapes {
    open.add(
      "r",
      Statement { ..quick, shape: shapes.shape_of("table t{number}", :postgres) },
      start,
    )
  }

  expect open.add("r", quick, start) fails :request_full
  open.add("r", of_table, start)
  expect open.end("r")?.size == trace.max_shapes + 1
}

test "only the requests that have been quiet are ended" {
  var open = OpenRequests.new()
  for id in ["a", "b", "c"] { open.add(id, quick, start) }
  open.add("b", quick, start + 5s)
  expect open.end_quiet(start + 4s).map(ended => copy ended.id) == ["a", "c"]
  expect open.end_quiet(start + 5s).map(ended => ended.trace.size) == [2]
  expect open.end("b") is none
}
