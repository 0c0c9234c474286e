// Finds the driver whose rows add up to exactly a query's runs, where single rounds don't show it
// because the driver ran again in the middle of its loop.
import ./loops { count_before, min_runs }
import ./trace { Run, Trace }

// The query at index `driver` has a row for each of the runs from `start` on.
pub data Match { driver: Size, start: Size }

// A query's results, taken together.
data Total {
  index: Size,
  start: Size,  // How many runs came before the first result.
  rows: Int,
  evidence: Size?,  // The position of the first result of two rows, if these could make a loop.
}

// Of the queries that aren't `excluded`, the one that explains more runs wins, and then the later.
pub fn best_match(trace: Trace, runs: [Run], excluded: [Size]) -> Match? {
  claim if result is some(found) { can_drive(trace, found.driver, excluded) }

  var best: Total? = none
  for index in 0..trace.runs.size {
    if excluded.has(index) { continue }
    results = trace.runs.value_at(index)
    total = total_of(index, results, runs) else continue
    if total.evidence is none or total.start + total.rows != runs.size { continue }
    if best is some(rival) and rival.score() >= total.score() { continue }

    // If the runs got ahead of the rows, too few of them are left for the later rows.
    if loops.one_for_each_row(results, runs) is not none { best = total }
  }

  best.map(total => Match { driver: total.index, start: total.start })
}

pub spec fn can_drive(trace: Trace, index: Size, excluded: [Size]) -> Bool {
  index < trace.runs.size
    and not excluded.has(index)
    and trace.runs.value_at(index).sum(result => result.rows) >= 3
}

// Returns none if the results have no rows, or more than there are runs after the first.
fn total_of(index: Size, results: [Run], runs: [Run]) -> Total? {
  rows = results.sum(result => result.rows)
  if rows == 0 or rows > runs.size { return none }
  start = count_before(runs, results[0].position)
  if start + rows > runs.size { return none }
  large = results.first_where(result => result.rows >= 2)
  Total { index, start, rows, evidence: if rows >= min_runs { large?.position } else { none } }
}

fn Total.score(self) -> (Int, Size) { (@rows, @evidence else 0) }
