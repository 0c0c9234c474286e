// The requests that are still running, each with a trace of its own. All connections share these
// and edit them in place, where a panic would end the process. So each method that the port
// offers claims that it never panics.
import ./queries { Query }
import ./refusal { Refusal }
import ./trace { Statement, Trace }

const max_open_requests = 200_000

pub type RequestId = Text where 1 <= it.size <= 128 and it.bytes.all(c => c is '!'..='~')

pub shared port Requests = OpenRequests { add, end, end_quiet }

type OpenRequest { trace: Trace, last_report: MonotonicTime }
pub type OpenRequests { open: Map<RequestId, OpenRequest> = Map() }

pub data Ended { id: RequestId, trace: Trace }

pub fn OpenRequests.new() -> OpenRequests { OpenRequests {} }

// How many times an open request has run a query.
spec fn OpenRequests.count(self, id: RequestId, query: Query) -> Int {
  if @open.get(id) is some(request) { request.trace.runs_of(query).size } else { 0 }
}

// Adds a statement to its request, which it opens if it's the first.
//
// A request with no report after `quiet_since` has ended, even if `end_quiet` hasn't reached it
// yet. The statement then begins a new one, and the old one's trace is returned.
pub fn OpenRequests.add(
  edit self,
  id: RequestId,
  statement: Statement,
  now: MonotonicTime,
  quiet_since: MonotonicTime,
) -> Trace? fails Refusal {
  spec has_ended = (old @open).get(id) is some(earlier) and earlier.last_report <= quiet_since
  claim never panics

  // A statement goes to its own request and to no other, and a new request starts with nothing.
  claim every other: RequestId {
    other == id or identical(@open.get(other), (old @open).get(other))
  }

  claim every query: Query {
    @count(id, query)
      == (if has_ended { 0 } else { (old self).count(id, query) })
        + if succeeds and query == statement.query { 1 } else { 0 }
  }

  claim if has_ended { succeeds and identical(result, (old @open).get(id)?.trace) }
  claim if succeeds and not has_ended { result is none }
  claim if not (old @open).has(id) and old @open.size < max_open_requests { succeeds }

  // Each report, taken or not, starts its request's quiet time again.
  claim if @open.get(id) is some(request) { request.last_report == now }

  is_open = @open.has(id)
  if @open.size >= max_open_requests and not is_open { fail Refusal.full }
  edit request = @open.get_or_insert(id, OpenRequest { trace: Trace.new(), last_report: now })
  ended = if is_open and request.last_report <= quiet_since {
    replace(edit request.trace, Trace.new())
  } else {
    none
  }

  request.last_report = now
  request.trace.add(statement)
  ended
}

// Hands over a request's trace. If its identifier is used again, that's a new request.
pub fn OpenRequests.end(edit self, id: RequestId) -> Trace? {
  claim never panics
  claim identical(result, (old @open).get(id)?.trace)
  claim not @open.has(id)
  claim every other: RequestId {
    other == id or identical(@open.get(other), (old @open).get(other))
  }

  (try @open.swap_remove(id)).trace
}

// Ends the requests that have had no report after `since`.
pub fn OpenRequests.end_quiet(edit self, since: MonotonicTime) -> List<Ended> {
  claim never panics
  claim every ended in result {
    (old @open).get(ended.id) is some(request)
      and identical(ended.trace, request.trace)
      and request.last_report <= since
      and not @open.has(ended.id)
  }

  // Each quiet request is handed over once, and the others stay as they were.
  claim every id: RequestId {
    if (old @open).get(id) is some(request) and request.last_report <= since {
      result.count(ended => ended.id == id) == 1
    } else {
      identical(@open.get(id), (old @open).get(id))
    }
  }

  quiet =
    @open.filter_map((id, request) => if request.last_report <= since { copy id } else { none })
  quiet.filter_map(id => Ended { id, trace: try @end(id) })
}
