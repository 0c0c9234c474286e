// Chooses what drives some runs of one query. NOTES.md has the same order of choice in words.
import ./loops { Loop, runs_for_each_row }
import ./rounds { Rating }
import ./totals
import ./trace { Run, Trace, are_apart, are_others, is_in_order }

pub type Rule = rounds | totals

// `drivers` has the indexes of one query, or of two that took turns, in the order that they're to
// take their runs.
pub data Choice { rule: Rule, drivers: List<Size> }

// A query whose rounds would make a loop.
data Candidate { index: Size, rating: Rating }

pub fn choose(trace: Trace, runs: [Run], excluded: [Size]) -> Choice? {
  proved require is_in_order(runs) and are_others(trace, runs, excluded)
  claim if result is some(choice) { choice.is_usable(trace, excluded) }
  claim every index in 0..trace.runs.size {
    if not excluded.has(index) and runs_for_each_row(runs, trace.runs.value_at(index)) {
      result is some(choice)
        and choice.rule is :rounds
        and choice.drivers is [driver]
        and has_equal_rounds(trace.runs.value_at(driver), runs)
    }
  }

  candidates = candidates_for(trace, runs, excluded)
  matched = totals.best_match(trace, runs, excluded) else return likeliest(candidates)

  // Totals can match by chance, so they don't take runs whose rounds already have equal counts.
  if candidates.any(each => each.rating.equal_from <= matched.start) {
    return likeliest(candidates.filter(each => each.rating.fits_from <= matched.start))
  }

  // Of a pair, the later query goes first, so it's the one that's named if only one more may be.
  Choice { rule: :totals, drivers: matched.drivers.reversed() }
}

// Only the ratings are kept, since the rounds of 1,000 queries could take more memory than the
// request itself.
fn candidates_for(trace: Trace, runs: [Run], excluded: [Size]) -> List<Candidate> {
  proved require is_in_order(runs) and are_others(trace, runs, excluded)
  claim every candidate in result {
    candidate.index < trace.runs.size
      and not excluded.has(candidate.index)
      and rounds.find(trace.runs.value_at(candidate.index), runs) is some(found)
      and found.is_counted(runs.size)
      and candidate.rating.is_of(found)
  }

  claim every index in 0..trace.runs.size {
    if not excluded.has(index) and runs_for_each_row(runs, trace.runs.value_at(index)) {
      any candidate in result { candidate.rating.is_perfect(runs.size) }
    }
  }

  var candidates = List<Candidate>()
  for index in 0..trace.runs.size {
    if excluded.has(index) { continue }
    found = rounds.find(trace.runs.value_at(index), runs) else continue
    candidates.push(Candidate { index, rating: found.rating(runs.size) })
  }

  candidates
}

fn likeliest(candidates: [Candidate]) -> Choice? {
  best = try candidates.max_by(each => each.rating.score)
  Choice { rule: :rounds, drivers: [best.index] }
}

// The loop of a driver that was chosen by this rule, and had these results.
pub fn Rule.loop_of(self, results: [Run], runs: [Run]) -> Loop {
  proved require is_in_order(results) and is_in_order(runs) and are_apart(results, runs)
  proved require self is :rounds or results.sum(each => each.rows) >= 3
  claim result.is_among(runs) and result.is_driven_by(results)
  claim if self is :rounds and has_equal_rounds(results, runs) {
    result.runs.size == runs.size and result.rows == runs.size
  }

  found = match self {
    :rounds => rounds.find(results, runs)?.to_loop(results, runs)
    :totals => totals.loop_of(results, runs)
  }

  found else panic("a driver that was chosen has no loop")
}

// Its drivers are different queries that haven't been used.
pub spec fn Choice.is_usable(self, trace: Trace, excluded: [Size]) -> Bool {
  match @rule {
    :rounds => @drivers is [index] and index < trace.runs.size and not excluded.has(index)
    :totals => totals.can_drive(trace, @drivers, excluded)
  }
}

pub spec fn has_equal_rounds(results: [Run], runs: [Run]) -> Bool {
  is_in_order(results)
    and is_in_order(runs)
    and are_apart(results, runs)
    and rounds.find(results, runs) is some(found)
    and found.is_exact_for(runs.size)
}
