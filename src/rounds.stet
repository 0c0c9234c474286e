// Decides whether the runs of one query follow the sizes of another query's results, round by
// round.
//
// With everything else left out, the two queries take turns: some results of the driver, and then
// some runs. Each such pair is a round. A plain loop has one round, and an inner loop has one for
// each time around the outer loop.
import ./loops {
  Fit, Loop, are_listed, count_before, fits_listed_rows, fits_rows_from, follow_rows,
  follow_rows_at, is_count_for, min_runs, results_before, runs_for_each_row,
}
import ./trace { Run, are_apart, is_in_order }

part proofs/rounds

const max_runs_per_row = 3

// A round whose number of runs fits its driver's rows. `start` and `end` are indexes of runs.
data Round {
  start: Size,
  end: Size,
  rows: Int,
  fit: Fit,
  first_result: Size,  // The rows came from the results between these two indexes.
  end_result: Size,
  result: Run,  // The largest of those.
}

// Those of a driver's rounds that fit, if they're enough to make a loop.
pub type Rounds {
  rounds: List<Round>,
  is_mostly_exact: Bool,
  result: Run,  // The first result of the driver that was looped over.
}

// How well a driver's rounds fit, for choosing among drivers.
pub data Rating {
  // The likelier driver has the higher score. It's whether most runs have equal counts, then how
  // many do, then how many fit at all, and then the position of the result.
  score: (Bool, Int, Int, Size),

  fits_from: Size,   // Every run from this index on is in one of the rounds.
  equal_from: Size,  // Every run from this index on is in one with equal counts.
}

// This is inline because it's tried for every two queries of a request.
pub inline fn find(results: [Run], runs: [Run]) -> Rounds? {
  proved require is_in_order(results) and is_in_order(runs) and are_apart(results, runs)
  claim if result is some(found) { found.is_of(results, runs) and found.is_counted(runs.size) }
  claim if result is some(found) { found.run_total() >= min_runs }
  claim if result is some(found) { 2 <= found.row_total() <= results.sum(each => each.rows) }
  claim if runs_for_each_row(runs, results) {
    result is some(found) and found.is_one_exact_round(runs.size)
  }

  rounds = fitting_rounds(results, runs)
  proof exact_rounds_have_a_row_for_each_run(rounds)
  evidence = try rounds.first_where(round => round.is_evidence())

  // A few rounds out of many can fit by chance.
  followers = runs.size - count_before(runs, results[0].position)
  if count_runs(rounds) < min_runs or 2 * count_runs(rounds) <= followers { return none }
  Rounds {
    result: evidence.result,
    is_mostly_exact: 2 * count_exact_runs(rounds) > followers,
    rounds,
  }
}

fn Round.is_evidence(self) -> Bool { loops.is_large_enough(@result, @fit) }

fn fitting_rounds(results: [Run], runs: [Run]) -> List<Round> {
  proved require is_in_order(results) and is_in_order(runs) and are_apart(results, runs)
  claim are_rounds_of(result, results, runs)
  claim every round in result { is_sized(round) }
  claim result.sum(round => round.end - round.start) <= runs.size
  claim result.sum(round => round.rows) <= results.sum(each => each.rows)
  claim if runs_for_each_row(runs, results) {
    result is [round]
      and round.fit is :exact
      and round.rows == runs.size
      and round.result == results[0]
  }

  var rounds = List<Round>(), first = 0, start = 0
  while first < results.size {
    // The rounds so far are in order, and each fits the results just before it.
    invariant 0 <= first <= results.size and 0 <= start <= runs.size
    invariant are_rounds_of(rounds, results, runs)
    invariant every round in rounds { is_sized(round) }
    invariant rounds.sum(round => round.end - round.start) <= start
    invariant rounds.sum(round => round.rows) <= results[..first].sum(each => each.rows)
    invariant if runs_for_each_row(runs, results) {
      if first == 0 {
        rounds.is_empty() and start == 0
      } else {
        rounds is [round]
          and round.fit is :exact
          and round.rows == runs.size
          and round.result == results[0]
      }
    }

    invariant every round in rounds {
      round.end <= start and seen_by(round, results, runs) <= first
    }

    start += count_before(runs[start..], results[first].position)
    if start == runs.size { break }

    next = first + count_before(results[first..], runs[start].position)
    end = if results.get(next) is some(later) {
      start + count_before(runs[start..], later.position)
    } else {
      runs.size
    }

    prove first < next <= results.size and start < end <= runs.size
    prove every at in start..end { results_before(results, runs[at]) == next } by {
      results_before_is(results, runs[at], next)
    }

    fitted = fit_round(results, first, next, start, end)
      else fit_first_runs(results, next, runs[start..end], start)
    if fitted is some(round) { rounds.push(round) }

    first = next
    start = end
  }

  rounds
}

// The code may loop over the latest result, or gather several and then loop over all of their rows.
fn fit_round(results: [Run], first: Size, next: Size, start: Size, end: Size) -> Round? {
  require start < end and first < next <= results.size
  claim if result is some(round) {
    round.start == start
      and round.end == end
      and results.has(round.result)
      and is_count_for(end - start, round.rows)
      and round.first_result >= first
      and has_latest_rows(round, results, next)
  }

  claim if result is some(round) {
    is_sized(round) and round.rows <= results[first..next].sum(each => each.rows)
  }

  claim if results is [only] and only.rows == end - start {
    result is some(round) and round.fit is :exact and round.result == only
  }

  for fit in Fit.all {
    for first_result in [next - 1, first] {
      used = results[first_result..next]
      rows = used.sum(result => result.rows)
      if fits(fit, end - start, rows) {
        largest = try used.max_by(result => result.rows)
        return Round { start, end, rows, fit, first_result, end_result: next, result: largest }
      }
    }
  }

  none
}

// The code may finish a loop, and later run the same query for another reason.
fn fit_first_runs(results: [Run], next: Size, runs: [Run], start: Size) -> Round? {
  driving = results[next - 1]
  rows = driving.rows
  if rows < 3 or rows >= runs.size or not has_moved_on(runs[..rows], runs[rows]) { return none }
  Round {
    start,
    end: start + rows,
    rows,
    fit: :close,
    first_result: next - 1,
    end_result: next,
    result: driving,
  }
}

// The sign of a loop's end is a new query, when there had been none since its first time around. Or
// it's more other statements than came between any two of its runs.
fn has_moved_on(runs: [Run], next: Run) -> Bool {
  require runs.size >= 3

  last = runs[runs.size - 1]
  if runs[1].queries_seen == last.queries_seen < next.queries_seen { return true }
  for at in 1..runs.size {
    if runs[at].position - runs[at - 1].position >= next.position - last.position { return false }
  }

  true
}

// A close fit allows for a few rows that are skipped or cached, or for a few runs for each row.
fn fits(fit: Fit, runs: Int, rows: Int) -> Bool {
  match fit {
    :exact => runs == rows
    :close => (runs - rows).abs() <= rows.ceil_div(4)
      or (rows > 0 and runs % rows == 0 and runs / rows <= max_runs_per_row)
  }
}

fn count_runs(rounds: [Round]) -> Int { rounds.sum(round => round.end - round.start) }

fn count_exact_runs(rounds: [Round]) -> Int {
  rounds.sum(round => if round.fit is :exact { round.end - round.start } else { 0 })
}

// `count` is the number of runs that the rounds were found among.
pub fn Rounds.rating(self, count: Size) -> Rating {
  claim result.is_of(self)
  claim if @is_one_exact_round(count) { result.is_perfect(count) }

  Rating {
    score: (@is_mostly_exact, count_exact_runs(@rounds), count_runs(@rounds), @result.position),
    fits_from: unbroken_from(@rounds, count, _ => true),
    equal_from: unbroken_from(@rounds, count, round => round.fit is :exact),
  }
}

// Returns the index from which all of the `count` runs are in rounds that pass the test.
fn unbroken_from(rounds: [Round], count: Size, passes: fn(Round) -> Bool) -> Size {
  claim if rounds is [only] and only.end == count and passes(only) { result == only.start }

  var start = count
  for round in reverse rounds {
    if round.end != start or not passes(round) { break }
    start = round.start
  }

  start
}

// `results` and `runs` are those that the rounds were found among.
pub fn Rounds.to_loop(self, results: [Run], runs: [Run]) -> Loop {
  proved require @is_of(results, runs) and is_in_order(runs)
  proved require @run_total() >= min_runs and 2 <= @row_total() <= results.sum(each => each.rows)
  claim result.is_among(runs) and result.is_driven_by(results)
  claim result.runs.size == @run_total() and result.rows == @row_total()

  (inside, rest) = @split(runs)
  positions = @positions(results)
  proof @follows_rows(results, runs, positions)
  Loop { runs: inside, rest, rows: @rows(), positions }
}

fn Rounds.rows(self) -> Int {
  claim result == @row_total()

  @rounds.sum(round => round.rows)
}

fn Rounds.positions(self, results: [Run]) -> List<Size> {
  claim @is_listed_in(result, results)
  claim if @has_results_in(results) {
    every position in result {
      any each in results { each.position == position }
    }
  }

  var positions = @rounds.filter(round => round.is_evidence()).map(round => round.result.position)
  for round in @rounds {
    for used in results[round.first_result..round.end_result] {
      if used.rows > 0 { positions.push(used.position) }
    }
  }

  positions
}

// Splits the runs that the loop was found among into those in the loop and the rest.
fn Rounds.split(self, runs: [Run]) -> (List<Run>, List<Run>) {
  claim loops.is_split(runs, result.0, result.1)
  claim result.0 == @runs_among(runs) and result.0.size == @run_total()

  var inside = List<Run>(), outside = List<Run>(), done = 0
  for round in @rounds {
    outside.extend(runs[done..round.start])
    inside.extend(runs[round.start..round.end])
    done = round.end
  }

  outside.extend(runs[done..])
  (inside, outside)
}
