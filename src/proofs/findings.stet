// What holds of the findings before and while nested loops are linked.
part of findings

spec fn is_unlinked(finding: Finding, trace: Trace) -> Bool {
  driver = finding.driver else return finding.kind is :repeat
  driver.outer is none
    and (finding.kind is :repeat
      or any result in trace.runs_of(driver.shape) { result.position == driver.position })
}

spec fn is_same_but_for_outer(a: Finding, b: Finding) -> Bool {
  a.kind == b.kind
    and a.shape == b.shape
    and a.runs == b.runs
    and a.driver?.shape == b.driver?.shape
    and a.driver?.rows == b.driver?.rows
    and a.driver?.position == b.driver?.position
}

spec fn has_one_shape_at_each_driver(findings: [Finding]) -> Bool {
  every finding in findings {
    every other in findings {
      if finding.kind is :loop
          and finding.driver is some(driver)
          and loops_at(other, driver.position) {
        other.shape == driver.shape
      }
    }
  }
}
