// What a loop is, whether it's found by its rounds (rounds.stet) or by its totals (totals.stet).
import ./trace { Run, is_in_order }

pub const min_runs = 3  // A query that ran fewer times isn't worth a report.

pub type Fit = exact | close

// The runs of one query that a driver explains.
pub data Loop {
  runs: List<Run>,
  rest: List<Run>,  // The other runs that it was found among.
  rows: Int,

  // Of the results that were looped over. The large ones are also at the front, since the first
  // that came from a loop names the outer query.
  positions: List<Size>,
}

// A loop needs one such result. A lookup that returns one row fits every other lookup in the same
// loop's body, so it shows nothing. Nor does a rough match of very small numbers.
pub fn is_large_enough(result: Run, fit: Fit) -> Bool {
  result.rows >= if fit is :exact { 2 } else { 3 }
}

// A scan is faster here than a binary search, since the worst requests have many short rounds.
pub fn count_before(runs: [Run], position: Size) -> Size {
  runs.find_where(run => run.position >= position) else runs.size
}

// ## The terms that claims use

// Each of the runs is either `inside` a loop or among the `rest`, which stay in order.
pub spec fn is_split(runs: [Run], inside: [Run], rest: [Run]) -> Bool {
  inside.size + rest.size == runs.size
    and inside.sum(run => run.micros) + rest.sum(run => run.micros) == runs.sum(run => run.micros)
    and (every run: Run {
      inside.count_of(run) + rest.count_of(run) == runs.count_of(run)
    })
    and (every run in inside { runs.has(run) })
    and (every run in rest { runs.has(run) })
    and (not is_in_order(runs) or is_in_order(rest))
}

pub spec fn Loop.is_among(self, runs: [Run]) -> Bool { is_split(runs, @runs, @rest) }

// Its runs follow the rows of these results, round by round or in total.
pub spec fn Loop.is_driven_by(self, results: [Run]) -> Bool {
  @runs.size >= 3
    and 2 <= @rows <= results.sum(result => result.rows)
    and (every run in @runs { results_before(results, run) > 0 })
    and (every position in @positions {
      any result in results { result.position == position }
    })
    and ((follow_rows(@runs, results) and follow_rows_at(@runs, results, @positions))
      or (keep_up_with_rows(@runs, results)
        and @rows == @runs.size
        and are_listed(results, @positions)))
}

pub spec fn results_before(results: [Run], run: Run) -> Int {
  results.count(result => result.position < run.position)
}

// Equal, or off by up to a quarter (rounded up), or two or three times as many.
pub spec fn is_count_for(count: Int, rows: Int) -> Bool {
  4 * (count - rows).abs() < rows + 4 or count == 2 * rows or count == 3 * rows
}

// The runs that come between one result and the next are the right number for the rows of that
// result, or of the last few together.
pub spec fn follow_rows(runs: [Run], results: [Run]) -> Bool {
  every run in runs {
    any first in 0..results_before(results, run) { fits_rows_from(run, runs, results, first) }
  }
}

// The same holds with only results that are at one of the `positions`, or had no rows.
pub spec fn follow_rows_at(runs: [Run], results: [Run], positions: [Size]) -> Bool {
  every run in runs { fits_listed_rows(run, runs, results, positions) }
}

pub spec fn fits_listed_rows(run: Run, runs: [Run], results: [Run], positions: [Size]) -> Bool {
  any first in 0..results_before(results, run) {
    fits_rows_from(run, runs, results, first)
      and are_listed(results[first..results_before(results, run)], positions)
  }
}

pub spec fn fits_rows_from(run: Run, runs: [Run], results: [Run], first: Int) -> Bool {
  seen = results_before(results, run)
  0 <= first < seen
    and is_count_for(
      runs.count(other => results_before(results, other) == seen),
      results[first..seen].sum(result => result.rows),
    )
}

// The runs total exactly the rows of all the results, and never get ahead of the rows so far.
pub spec fn keep_up_with_rows(runs: [Run], results: [Run]) -> Bool {
  runs.size == results.sum(result => result.rows) and stay_behind_rows(runs, results)
}

pub spec fn stay_behind_rows(runs: [Run], results: [Run]) -> Bool {
  every at in 0..runs.size { at < rows_before(results, runs[at]) }
}

pub spec fn rows_before(results: [Run], run: Run) -> Int {
  results.sum(result => if result.position < run.position { result.rows } else { 0 })
}

pub spec fn are_listed(results: [Run], positions: [Size]) -> Bool {
  every result in results { result.rows == 0 or positions.has(result.position) }
}

// The plain case of the waste: a query ran once, and then this one ran once for each of its rows.
pub spec fn runs_for_each_row(runs: [Run], results: [Run]) -> Bool {
  results is [result]
    and result.rows == runs.size >= 3
    and every run in runs { result.position < run.position }
}
