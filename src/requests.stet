// The requests that are still running, each with a trace of its own. All connections share these
// and edit them in place, where a panic would end the process.
must not panic

import ./refusal { Refusal }
import ./trace { Statement, Trace }

const max_open_requests = 200_000

pub type RequestId = Text where 1 <= it.size <= 128 and it.bytes.all(c => c is '!'..='~')

pub shared port Requests = OpenRequests { add, end }

pub type OpenRequests { traces: Map<RequestId, Trace> = Map() }

pub fn OpenRequests.new() -> OpenRequests { OpenRequests {} }

// Adds a statement to its request, which it opens if it's the first.
pub fn OpenRequests.add(edit self, id: RequestId, statement: Statement) fails Refusal {
  if @traces.size >= max_open_requests and not @traces.has(id) { fail Refusal.full }
  @traces.get_or_insert(id, Trace.new()).add(statement)
}

// Hands over a request's trace. If its identifier is used again, that's a new request.
pub fn OpenRequests.end(edit self, id: RequestId) -> Trace? { @traces.swap_remove(id) }
