// Moves a request that has ended into the saved patterns.
import cores
import server/rules
import ./findings
import ./patterns { database }
import ./refusal { Refusal }
import ./requests { RequestId }
import ./trace { Trace }

// Returns the number of findings, once they're on disk. A save that fails isn't tried again, since
// it may have worked, and the request would then be counted twice.
pub fn collect(id: RequestId, trace: Trace) -> Size fails Refusal {
  found = cores.compute(() => findings.find_all(trace)) else fail Refusal.not_saved
  if found.is_empty() { return 0 }

  database.change(rules.no_caller(), (state, _) => {
    for finding in found { state.record(id, finding) }
  }) catch e {
    Log.line("can't save a request's patterns: {e}")
    fail Refusal.not_saved
  }

  found.size
}
