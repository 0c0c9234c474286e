// The terms that the claims on `find_all` use.
part of findings

spec fn time_of(runs: [Run]) -> Int { runs.sum(run => run.micros) }

// A finding is three or more runs that this request made of the finding's query.
spec fn is_within(finding: Finding, trace: Trace) -> Bool {
  finding.runs.size >= 3 and every run in finding.runs { trace.runs_of(finding.query).has(run) }
}

// A driver is another query, which this request ran before any of the finding's runs.
spec fn has_earlier_driver(finding: Finding, trace: Trace) -> Bool {
  driver = finding.driver else return finding.kind is :repeat
  driver.query != finding.query
    and every run in finding.runs { loops.results_before(trace.runs_of(driver.query), run) > 0 }
}

// A loop's runs follow its driver's rows, round by round or in total. A repeat's driver had at
// least a row for each run.
spec fn fits_driver(finding: Finding, trace: Trace) -> Bool {
  driver = finding.driver else return true
  results = trace.runs_of(driver.query)
  match finding.kind {
    :loop => (loops.follow_rows(finding.runs, results)
        or (loops.keep_up_with_rows(finding.runs, results) and driver.rows == finding.runs.size))
      and 2 <= driver.rows <= results.sum(result => result.rows)
    :repeat => driver.rows >= finding.runs.size
      and any result in results { result.rows == driver.rows }
  }
}

// The finding is a loop of all these runs, and its driver returned exactly one row for each.
spec fn is_exact_loop(finding: Finding, runs: [Run]) -> Bool {
  finding.kind is :loop and finding.runs.size == runs.size and finding.driver?.rows == runs.size
}

// Whatever the fit, the results at a driver's `positions` account for all of its loop's runs.
spec fn has_every_position(finding: Finding, trace: Trace) -> Bool {
  driver = finding.driver else return true
  results = trace.runs_of(driver.query)
  finding.kind is :repeat
    or loops.follow_rows_at(finding.runs, results, driver.positions)
    or (loops.keep_up_with_rows(finding.runs, results)
      and loops.are_listed(results, driver.positions))
}

// A loop is nested just when a result at one of its driver's `positions` came from a loop, and
// `outer` is what drove that one.
spec fn has_right_outer(finding: Finding, findings: [Finding]) -> Bool {
  driver = finding.driver else return true
  if driver.outer is some(outer) {
    finding.kind is :loop and any other in findings {
      ran_driver(other, driver) and other.query == driver.query and other.driver?.query == outer
    }
  } else {
    finding.kind is :repeat or every other in findings { not ran_driver(other, driver) }
  }
}

spec fn ran_driver(finding: Finding, driver: Driver) -> Bool {
  any position in driver.positions { loops_at(finding, position) }
}

spec fn loops_at(finding: Finding, position: Int) -> Bool {
  finding.kind is :loop and any run in finding.runs { run.position == position }
}

// How many times the findings list this run of this query.
spec fn times_listed(findings: [Finding], query: Query, run: Run) -> Int {
  findings.sum(finding => if finding.query == query { finding.runs.count_of(run) } else { 0 })
}

spec fn runs_listed(findings: [Finding], query: Query) -> Int {
  findings.sum(finding => if finding.query == query { finding.runs.size } else { 0 })
}

// A request that had two findings of one pattern would count as two requests in its totals.
spec fn are_different_patterns(findings: [Finding]) -> Bool {
  every j in 0..findings.size {
    every i in 0..j {
      findings[i].query != findings[j].query
        or findings[i].kind != findings[j].kind
        or findings[i].driver?.query != findings[j].driver?.query
    }
  }
}
