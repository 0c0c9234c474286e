// What holds of the findings before and while nested loops are linked.
part of findings

spec fn is_unlinked(finding: Finding, trace: Trace) -> Bool {
  driver = finding.driver else return finding.kind is :repeat
  driver.outer is none
    and (finding.kind is :repeat or every position in driver.positions {
      any result in trace.runs_of(driver.query) { result.position == position }
    })
}

spec fn is_same_but_for_outer(a: Finding, b: Finding) -> Bool {
  a.kind == b.kind
    and a.query == b.query
    and a.runs == b.runs
    and a.driver?.query == b.driver?.query
    and a.driver?.rows == b.driver?.rows
    and a.driver?.positions == b.driver?.positions
}

spec fn has_one_query_at_each_driver(findings: [Finding]) -> Bool {
  every finding in findings {
    every other in findings {
      if finding.kind is :loop and finding.driver is some(driver) and ran_driver(other, driver) {
        other.query == driver.query
      }
    }
  }
}
