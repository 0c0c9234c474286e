// Why a loop's runs follow its driver's rows.
part of rounds

// How many of the driver's results came before the round's runs.
spec fn seen_by(round: Round, results: [Run], runs: [Run]) -> Int {
  if runs.get(round.start) is some(run) { results_before(results, run) } else { 0 }
}

// Its rows are those of the last few of the first `seen` results.
spec fn has_latest_rows(round: Round, results: [Run], seen: Int) -> Bool {
  round.end_result == seen
    and round.first_result < seen <= results.size
    and round.rows == results[round.first_result..seen].sum(result => result.rows)
}

spec fn is_round_of(round: Round, results: [Run], runs: [Run]) -> Bool {
  seen = seen_by(round, results, runs)
  round.start < round.end <= runs.size
    and is_count_for(round.end - round.start, round.rows)
    and results.has(round.result)
    and has_latest_rows(round, results, seen)
    and every at in round.start..round.end { results_before(results, runs[at]) == seen }
}

spec fn are_rounds_of(rounds: [Round], results: [Run], runs: [Run]) -> Bool {
  (every round in rounds { is_round_of(round, results, runs) }) and every j in 0..rounds.size {
    every i in 0..j {
      seen_by(rounds[i], results, runs) < seen_by(rounds[j], results, runs)
    }
  }
}

pub spec fn Rounds.is_of(self, results: [Run], runs: [Run]) -> Bool {
  are_rounds_of(@rounds, results, runs) and results.has(@result)
}

spec fn runs_in(rounds: [Round], runs: [Run]) -> [Run] {
  last = rounds.last() else return []
  runs_in(rounds[..rounds.size - 1], runs)
    + if last.start <= last.end <= runs.size { runs[last.start..last.end] } else { [] }
}

spec fn Rounds.runs_among(self, runs: [Run]) -> [Run] { runs_in(@rounds, runs) }

proof fn results_before_is(results: [Run], run: Run, count: Int) {
  require 0 <= count <= results.size
  require every at in 0..results.size { (results[at].position < run.position) == (at < count) }
  claim results_before(results, run) == count
}

proof fn rounds_stay_apart(rounds: [Round], results: [Run], runs: [Run]) {
  require are_rounds_of(rounds, results, runs)
  claim every run in runs_in(rounds, runs) {
    any round in rounds {
      results_before(results, run) == seen_by(round, results, runs)
    }
  }

  claim every round in rounds {
    runs_in(rounds, runs)
        .count(run => results_before(results, run) == seen_by(round, results, runs))
      == round.end - round.start
  }

  if rounds.size > 0 { rounds_stay_apart(rounds[..rounds.size - 1], results, runs) }
}

spec fn Rounds.is_listed_in(self, positions: [Size], results: [Run]) -> Bool {
  every round in @rounds {
    round.first_result <= round.end_result <= results.size
      and are_listed(results[round.first_result..round.end_result], positions)
  }
}

spec fn Rounds.has_results_in(self, results: [Run]) -> Bool {
  every round in @rounds { results.has(round.result) }
}

proof fn Rounds.follows_rows(self, results: [Run], runs: [Run], positions: [Size]) {
  require @is_of(results, runs), @is_listed_in(positions, results)
  claim follow_rows_at(@runs_among(runs), results, positions)
  claim follow_rows(@runs_among(runs), results)

  rounds_stay_apart(@rounds, results, runs)
  inside = @runs_among(runs)
  prove every run in inside { fits_listed_rows(run, inside, results, positions) } by {
    if @rounds.first_where(round => results_before(results, run) == seen_by(round, results, runs))
        is some(round) {
      prove is_round_of(round, results, runs)
      prove fits_rows_from(run, inside, results, round.first_result)
    }
  }
}

spec fn is_sized(round: Round) -> Bool {
  round.start < round.end
    and round.result.rows <= round.rows
    and (round.fit is :close or round.rows == round.end - round.start)
}

pub spec fn Rounds.row_total(self) -> Int {
  opaque
  @rounds.sum(round => round.rows)
}

pub spec fn Rounds.run_total(self) -> Int {
  opaque
  @rounds.sum(round => round.end - round.start)
}

pub spec fn Rounds.exact_total(self) -> Int {
  opaque
  @rounds.sum(round => if round.fit is :exact { round.end - round.start } else { 0 })
}

// The loop has no more than the `count` runs that it was found among. If they all fit exactly, it
// has a row for each.
pub spec fn Rounds.is_counted(self, count: Int) -> Bool {
  @exact_total() <= @run_total() <= count and (@exact_total() < count or @row_total() == count)
}

// No loop among `count` runs scores higher than this, apart from its position.
pub spec fn Rounds.is_exact_for(self, count: Int) -> Bool {
  @is_mostly_exact and @exact_total() == count
}

pub spec fn Rounds.is_one_exact_round(self, count: Int) -> Bool {
  @is_exact_for(count)
    and @rounds is [round]
    and round.fit is :exact
    and round.start == 0
    and round.end == count
}

pub spec fn Rating.is_of(self, found: Rounds) -> Bool {
  @score.0 == found.is_mostly_exact and @score.1 == found.exact_total()
}

pub spec fn Rating.is_perfect(self, count: Int) -> Bool {
  @score.0 and @score.1 == count and @fits_from == 0 and @equal_from == 0
}

proof fn exact_rounds_have_a_row_for_each_run(rounds: [Round]) {
  require every round in rounds { is_sized(round) }

  spec exact = rounds.sum(round => if round.fit is :exact { round.end - round.start } else { 0 })
  spec all = rounds.sum(round => round.end - round.start)
  claim exact <= all and (exact < all or rounds.sum(round => round.rows) == all)
}
