import ./shapes

const quick = Statement { shape: shapes.shape_of("select 1", :postgres), micros: 1, rows: 1 }

test "a full request refuses more statements, and other requests still take them" {
  var open = OpenRequests.new()
  for _ in 0..trace.max_statements { open.add("long", quick) }
  expect open.add("long", quick) fails :request_full
  open.add("short", quick)
  expect open.end("short")?.size == 1
}

test "a full server refuses new requests, and the open ones go on" {
  var open = OpenRequests.new()
  for number in 0..max_open_requests { open.add("r{number}", quick) }
  expect open.add("new", quick) fails :full
  open.add("r0", quick)
  expect open.end("r0")?.size == 2
  open.add("new", quick)
}

test "a request with too many shapes still takes the ones that it has" {
  var open = OpenRequests.new()
  of_table = Statement { ..quick, shape: shapes.shape_of("table t0", :postgres) }
  for number in 0..trace.max_shapes {
    open.add("r", Statement { ..quick, shape: shapes.shape_of("table t{number}", :postgres) })
  }

  expect open.add("r", quick) fails :request_full
  open.add("r", of_table)
  expect open.end("r")?.size == trace.max_shapes + 1
}
