// Moves a request that has ended into the saved patterns.
import cores
import tasks
import server/rules
import server/saved_state
import ./findings
import ./memory
import ./patterns { database }
import ./refusal { Refusal }
import ./requests { RequestId, Requests }
import ./trace { Trace }

// A finding is copied several times on its way to the disk.
const copies = 8

// Returns the number of findings, once they're on disk. A save that fails isn't tried again, since
// it may have worked, and the request would then be counted twice.
fn collect(id: RequestId, trace: Trace) -> Size fails Refusal {
  claim if succeeds and result > 0 { saved_state.Database.change returned _ }
  claim saved_state.Database.change.calls.size <= 1

  _reservation = memory.reserve(copies * findings.most_bytes(trace)) else fail Refusal.not_saved
  found = cores.compute(() => findings.find_all(trace)) else fail Refusal.not_saved
  if found.is_empty() { return 0 }

  database.change(rules.no_caller(), (state, _) => state.record_all(id, found)) catch e {
    Log.line("can't save a request's patterns: {e}")
    fail Refusal.not_saved
  }

  found.size
}

// Ends each request that has had no report for `quiet_for`, until it's canceled.
pub fn watch_for_quiet_requests(quiet_for: Duration) {
  while tasks.sleep(1s) is :woke {
    // These requests are no longer open, so a shutdown has to let them be saved.
    tasks.uncanceled(forever, () => sweep(Clock.monotonic() - quiet_for))
  }
}

// Open requests are only in memory, so a shutdown ends them with what they have.
pub fn collect_all() {
  tasks.uncanceled(forever, () => sweep(MonotonicTime.distant_future()))
}

fn sweep(since: MonotonicTime) {
  var quiet = Requests.end_quiet(since)
  tasks.each(edit quiet, max_tasks: memory.max_saves_at_once, (_, ended) => {
    collect_quiet(ended.id, ended.trace)
    ended.trace = Trace.new()  // The rest may need its memory.
  })
}

// Ends a request and collects it, if it's open.
pub fn collect_ended(id: RequestId) -> Size {
  isolate(() => {
    trace = Requests.end(id) else return 0
    collect(id, trace)
  })
}

// Collects a request that has gone quiet, so there's no client to tell of a failure.
pub fn collect_quiet(id: RequestId, trace: Trace) {
  _ = isolate(() => collect(id, trace)) catch _ { return }  // It has been logged.
}

// A request may need more memory than is left, which mustn't stop a connection or the sweep.
fn isolate(work: concurrent fn() -> Size fails Refusal) -> Size {
  tasks.isolated(work) catch tasks.StopReport(report) {
    Log.line("can't examine a request: {report}")
    fail Refusal.not_saved
  }
}
