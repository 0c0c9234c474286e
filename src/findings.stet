// Finds the waste in one request. It's only ever given that request's trace.
import ./shapes { Shape }
import ./trace { Run, Trace }

const min_runs = 3  // A shape that ran fewer times isn't worth a report.

// Some runs of one shape that are wasteful for the same reason.
pub data Finding { shape: Shape, runs: Size, micros: Int }

pub fn find_all(trace: Trace) -> List<Finding> {
  var findings = List<Finding>()
  for shape, runs in trace.runs {
    if runs.size >= min_runs {
      findings.push(Finding { shape, runs: runs.size, micros: total_micros(runs) })
    }
  }

  findings
}

fn total_micros(runs: [Run]) -> Int { runs.sum(run => run.micros) }
