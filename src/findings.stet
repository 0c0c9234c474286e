// Finds the waste in one request. It's only ever given that request's trace.
import ./drivers
import ./loops { min_runs, runs_for_each_row }
import ./queries { Query }
import ./trace { Run, Trace, are_others, is_in_order }

part finding_rules, proofs/findings

const max_drivers = 8  // For one query in one request. This bounds the search.

// A loop's runs follow the size of its driver's result, and a repeat's don't.
pub type Kind = loop | repeat

// Some runs of one query that are wasteful for the same reason.
pub data Finding { kind: Kind, query: Query, runs: List<Run>, driver: Driver? }

pub data Driver {
  query: Query,
  rows: Int,
  positions: List<Size>,  // Of the results that were looped over.
  outer: Query? = none,   // If the driver ran in a loop itself, that loop's driver.
}

pub fn Finding.micros(self) -> Int { @runs.sum(run => run.micros) }

// Roughly the most memory that a trace's findings could take. Each has its runs and three queries.
pub fn most_bytes(trace: Trace) -> Size {
  count = trace.runs.map((_, runs) => min(runs.size / min_runs, max_drivers + 1)).sum()
  longest = trace.runs.map((query, _) => query.text_size()).max() else 0
  count * (256 + 3 * longest) + 24 * trace.size
}

pub fn find_all(trace: Trace) -> List<Finding> {
  claim every finding in result { is_within(finding, trace) }
  claim every finding in result { has_earlier_driver(finding, trace) }
  claim every finding in result { fits_driver(finding, trace) }
  claim result.sum(finding => time_of(finding.runs))
    <= trace.runs.values().sum(runs => time_of(runs))

  // Whatever else the request ran, a query for each row of another is reported as a loop.
  claim every query, runs in trace.runs {
    if any _, results in trace.runs { runs_for_each_row(runs, results) } {
      any finding in result { finding.query == query and is_exact_loop(finding, runs) }
    }
  }

  // If a loop ran over rows that came from a loop, it's nested.
  claim every finding in result { has_every_position(finding, trace) }
  claim every finding in result { has_right_outer(finding, result) }

  // No run is counted twice, and at most two of a query's runs are left out. So a query with three
  // runs has a finding.
  claim every query, runs in trace.runs {
    every run: Run { times_listed(result, query, run) <= runs.count_of(run) }
  }

  claim every query, runs in trace.runs { runs_listed(result, query) >= runs.size - 2 }
  claim are_different_patterns(result)

  var findings = List<Finding>()
  for index in 0..trace.runs.size {
    invariant every finding in findings {
      any done in 0..index { trace.runs.key_at(done) == finding.query }
    }

    invariant every finding in findings {
      is_within(finding, trace) and is_unlinked(finding, trace)
    }

    invariant are_different_patterns(findings)
    invariant every at in 0..trace.runs.size {
      every run: Run {
        times_listed(findings, trace.runs.key_at(at), run)
          <= if at < index { trace.runs.value_at(at).count_of(run) } else { 0 }
      }
    }

    invariant every at in 0..index {
      runs_listed(findings, trace.runs.key_at(at)) >= trace.runs.value_at(at).size - 2
    }

    findings.append(explain(trace, index))
  }

  prove has_one_query_at_each_driver(findings)

  link_nested_loops(edit findings)
  findings
}

fn link_nested_loops(edit findings: List<Finding>) {
  proved require every finding in findings {
    finding.driver?.outer is none and (finding.kind is :repeat or finding.driver is not none)
  }

  proved require has_one_query_at_each_driver(findings)

  claim every finding in findings { has_right_outer(finding, old findings) }
  claim findings.size == old findings.size
  claim every index, finding in findings { is_same_but_for_outer(finding, (old findings)[index]) }

  var loop_at = Map<Size, Size>()  // The index of the loop that each position's run is in.
  for index, finding in findings {
    invariant every position, at in loop_at {
      at < findings.size and loops_at(findings[at], position)
    }

    invariant every done in 0..index {
      findings[done].kind is :repeat
        or every run in findings[done].runs { loop_at.has(run.position) }
    }

    if finding.kind is not :loop { continue }
    for run in finding.runs { loop_at[run.position] = index }
  }

  for index in 0..findings.size {
    invariant every at, finding in findings {
      is_same_but_for_outer(finding, (old findings)[at])
        and if at < index {
          has_right_outer(finding, old findings)
        } else {
          finding.driver?.outer is none
        }
    }

    if findings[index].kind is not :loop { continue }
    positions = findings[index].driver?.positions else continue
    nested = positions.first_where(position => loop_at.has(position)) else continue
    outer_index = loop_at[nested]
    outer = copy findings[outer_index].driver?.query
    if edit findings[index].driver is some(driver) { driver.outer = outer }
  }
}

// Explains the runs of the trace's query at `index`. Each driver takes the runs that follow its
// results, with the likeliest first, and what's left is a repeat.
fn explain(trace: Trace, index: Size) -> List<Finding> {
  require index < trace.runs.size
  claim every finding in result {
    finding.query == trace.runs.key_at(index) and is_within(finding, trace)
  }

  claim every finding in result { has_earlier_driver(finding, trace) }
  claim every finding in result { fits_driver(finding, trace) }
  claim every finding in result { has_every_position(finding, trace) }
  claim every other in 0..trace.runs.size {
    if runs_for_each_row(trace.runs.value_at(index), trace.runs.value_at(other)) {
      result.size > 0 and is_exact_loop(result[0], trace.runs.value_at(index))
    }
  }

  claim every finding in result { is_unlinked(finding, trace) }
  claim result.sum(finding => time_of(finding.runs)) <= time_of(trace.runs.value_at(index))
  claim every run: Run {
    times_listed(result, trace.runs.key_at(index), run) <= trace.runs.value_at(index).count_of(run)
  }

  claim runs_listed(result, trace.runs.key_at(index)) >= trace.runs.value_at(index).size - 2
  claim are_different_patterns(result)

  query = trace.runs.key_at(index)
  var findings = List<Finding>()
  var left = copy trace.runs.value_at(index)
  var excluded: List<Size> = [index]
  while left.size >= min_runs and findings.size < max_drivers {
    invariant is_partly_explained(trace, index, findings, left, excluded)

    choice = drivers.choose(trace, left, excluded) else break
    chosen = choice.drivers.first_items(max_drivers - findings.size)
    for done, driver_index in chosen {
      invariant is_partly_explained(trace, index, findings, left, excluded)
      invariant every later in chosen[done..] { not excluded.has(later) }

      found = choice.rule.loop_of(trace.runs.value_at(driver_index), left)
      driver = Driver {
        query: trace.runs.key_at(driver_index),
        rows: found.rows,
        positions: found.positions,
      }

      findings.push(Finding { kind: :loop, query, runs: found.runs, driver })
      excluded.push(driver_index)
      left = found.rest
    }
  }

  if left.size >= min_runs {
    driver = guess_driver(trace, index, left)
    findings.push(Finding { kind: :repeat, query, runs: left, driver })
  }

  findings
}

// A loop that skips most of its rows, as it does behind a cache, looks like a repeat. So the guess
// is the latest earlier result with at least a row for each run.
fn guess_driver(trace: Trace, own_index: Size, runs: [Run]) -> Driver? {
  require own_index < trace.runs.size and runs.size > 0
  claim if result is some(driver) {
    driver.query != trace.runs.key_at(own_index)
      and driver.outer is none
      and driver.rows >= runs.size
      and any earlier in trace.runs_of(driver.query) {
        earlier.rows == driver.rows and earlier.position < runs[0].position
      }
  }

  var best: (Size, Run)? = none
  for index in 0..trace.runs.size {
    if index == own_index { continue }
    result = trace.runs.value_at(index)
        .last_where(earlier => earlier.position < runs[0].position and earlier.rows >= runs.size)
      else continue
    if best is some((_, rival)) and rival.position > result.position { continue }
    best = (index, result)
  }

  (driver_index, driving) = try best
  Driver {
    query: trace.runs.key_at(driver_index),
    rows: driving.rows,
    positions: [driving.position],
  }
}
