// What holds of the findings before and while nested loops are linked.
part of findings

spec fn is_unlinked(finding: Finding, trace: Trace) -> Bool {
  driver = finding.driver else return finding.kind is :repeat
  driver.outer is none
    and (finding.kind is :repeat or every position in driver.positions {
      any result in trace.runs_of(driver.query) { result.position == position }
    })
}

spec fn is_same_but_for_outer(a: Finding, b: Finding) -> Bool {
  a.kind == b.kind
    and a.query == b.query
    and a.runs == b.runs
    and a.driver?.query == b.driver?.query
    and a.driver?.rows == b.driver?.rows
    and a.driver?.positions == b.driver?.positions
}

spec fn has_one_query_at_each_driver(findings: [Finding]) -> Bool {
  every finding in findings {
    every other in findings {
      if finding.kind is :loop and finding.driver is some(driver) and ran_driver(other, driver) {
        other.query == driver.query
      }
    }
  }
}

// The query at `index` has these loops so far, whose drivers are `excluded`, and has `left` to
// explain. No loop has its outer query yet, since those are linked once all the loops are known.
spec fn is_partly_explained(
  trace: Trace,
  index: Size,
  findings: [Finding],
  left: [Run],
  excluded: [Size],
) -> Bool {
  if index >= trace.runs.size { return false }
  query = trace.runs.key_at(index)
  runs = trace.runs.value_at(index)
  excluded.has(index)
    and is_in_order(left)
    and (every run in left { runs.has(run) })
    and (if findings.is_empty() { left == runs and excluded == [index] })
    and (every finding in findings {
      finding.kind is :loop
        and finding.query == query
        and is_within(finding, trace)
        and is_unlinked(finding, trace)
        and has_earlier_driver(finding, trace)
        and fits_driver(finding, trace)
        and has_every_position(finding, trace)
        and any at in excluded {
          at < trace.runs.size and finding.driver?.query == trace.runs.key_at(at)
        }
    })
    and are_different_patterns(findings)
    and runs_listed(findings, query) + left.size == runs.size
    and findings.sum(finding => time_of(finding.runs)) + time_of(left) == time_of(runs)
    and (every run: Run {
      times_listed(findings, query, run) + left.count_of(run) == runs.count_of(run)
    })
    and every other in 0..trace.runs.size {
      if findings.size > 0 and runs_for_each_row(runs, trace.runs.value_at(other)) {
        is_exact_loop(findings[0], runs)
      }
    }
}
