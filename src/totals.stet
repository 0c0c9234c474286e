// Finds the drivers whose rows add up to exactly a query's runs, where their rounds don't show it.
// That's one driver that ran again in the middle of its loop, or two that took turns.
import ./loops { Loop, count_before, min_runs, rows_before, stay_behind_rows }
import ./trace { Run, Trace, are_apart, are_others, is_in_order }

// The indexes of the queries that drive a loop among the runs from `start` on.
pub data Match { drivers: List<Size>, start: Size }

// A query's results, taken together.
data Total {
  index: Size,
  start: Size,  // How many runs came before the first result.
  rows: Int,

  // Of the first result that's large enough for a loop. It's none if there are too few rows in all.
  position: Size?,
}

fn Total.can_make_loop(self) -> Bool { @position is not none }

pub fn best_match(trace: Trace, runs: [Run], excluded: [Size]) -> Match? {
  proved require is_in_order(runs) and are_others(trace, runs, excluded)
  claim if result is some(found) { can_drive(trace, found.drivers, excluded) }

  totals = totals_of(trace, runs, excluded)
  if not totals.any(total => total.can_make_loop()) { return none }

  // A request may have 1,000 queries, so only the pairs whose rows add up are tried.
  with_rows = totals.group_by(total => total.rows)
  var best = List<Total>()
  for first in reverse totals {
    invariant is_group(best, trace, excluded)

    results = trace.runs.value_at(first.index)
    missing = runs.size - first.start - first.rows
    if missing == 0 and beats([first], best) and stay_behind(results, runs, first.start) {
      best = [first]
    }

    partners = with_rows.get(missing) else continue
    for second in reverse partners {
      if second.index <= first.index { break }  // The queries are in the order that they first ran.
      if beats([first, second], best)
          and take_turns(results, trace.runs.value_at(second.index), runs, first.start) {
        best = [first, second]
      }
    }
  }

  driving = best.filter(total => total.can_make_loop())
  Match { start: try driving.first()?.start, drivers: driving.map(total => total.index) }
}

// They're different queries that haven't been used, and each has enough rows for a loop.
pub spec fn can_drive(trace: Trace, drivers: [Size], excluded: [Size]) -> Bool {
  (every index in drivers {
    index < trace.runs.size
      and not excluded.has(index)
      and trace.runs.value_at(index).sum(result => result.rows) >= 3
  })
    and every j in 0..drivers.size {
      every i in 0..j { drivers[i] != drivers[j] }
    }
}

spec fn Total.is_usable(self, trace: Trace, excluded: [Size]) -> Bool {
  @index < trace.runs.size
    and not excluded.has(@index)
    and (@position is none or trace.runs.value_at(@index).sum(result => result.rows) >= 3)
}

spec fn is_group(group: [Total], trace: Trace, excluded: [Size]) -> Bool {
  (every total in group { total.is_usable(trace, excluded) })
    and (group.size <= 1 or (group is [first, second] and first.index < second.index))
}

// Leaves out a query with no rows, or with more than there are runs after its first result.
fn totals_of(trace: Trace, runs: [Run], excluded: [Size]) -> List<Total> {
  claim every total in result { total.is_usable(trace, excluded) }

  var totals = List<Total>()
  for index in 0..trace.runs.size {
    results = trace.runs.value_at(index)
    rows = results.sum(result => result.rows)
    if rows == 0 or rows > runs.size or excluded.has(index) { continue }
    start = count_before(runs, results[0].position)
    if start + rows > runs.size { continue }
    large = results.first_where(result => loops.is_large_enough(result, :exact))
    position = if rows >= min_runs { large?.position } else { none }
    totals.push(Total { index, start, rows, position })
  }

  totals
}

fn beats(group: [Total], rival: [Total]) -> Bool {
  group.any(total => total.can_make_loop()) and score(group) > score(rival)
}

// A pair with one query that can't make a loop leaves that one's runs out, so it comes last. Then
// the group that explains more runs wins, then a pair, whose counts show more, and then the later.
fn score(group: [Total]) -> (Bool, Int, Int, Int) {
  (
    not group.is_empty() and group.all(total => total.can_make_loop()),
    group.sum(total => if total.can_make_loop() { total.rows } else { 0 }),
    group.size,
    group.sum(total => total.position else 0),
  )
}

// Whether the runs never get ahead of the rows so far. `start` runs came before the first result.
fn stay_behind(results: [Run], runs: [Run], start: Size) -> Bool {
  var end = start
  for driving in results {
    if end < runs.size and runs[end].position < driving.position { return false }
    end += driving.rows
  }

  true
}

// Whether each result of the two is followed by exactly one run for each of its rows, before the
// next result of either. `one` has the first result, and `start` runs came before that.
fn take_turns(one: [Run], other: [Run], runs: [Run], start: Size) -> Bool {
  var next = one, later = other, end = start  // `next` has the earliest result that's left.
  while not next.is_empty() {
    driving = next[0]
    if end > 0 and runs[end - 1].position > driving.position { return false }
    if end < runs.size and runs[end].position < driving.position { return false }
    end += driving.rows
    if end > runs.size { return false }

    next = next[1..]
    if later.size > 0 and (next.is_empty() or later[0].position < next[0].position) {
      swap(edit next, edit later)
    }
  }

  end == runs.size
}

// The loop of one of a match's drivers. Each row of each result gets the next free run after that
// result, however many other results come between them. Returns none if the runs give out.
pub fn loop_of(results: [Run], runs: [Run]) -> Loop? {
  proved require is_in_order(results) and is_in_order(runs) and are_apart(results, runs)
  proved require results.sum(each => each.rows) >= min_runs
  claim if result is some(found) { found.is_among(runs) and found.is_driven_by(results) }

  var inside = List<Run>(), rest = List<Run>(), done = 0
  for index, driving in results {
    invariant inside.size == results[..index].sum(each => each.rows)
    invariant stay_behind_rows(inside, results)
    invariant done <= runs.size and loops.is_split(runs[..done], inside, rest)

    if driving.rows == 0 { continue }
    start = done + count_before(runs[done..], driving.position)
    end = start + driving.rows
    if end > runs.size { return none }
    prove every at in start..end {
      results[..index + 1].sum(each => each.rows) <= rows_before(results, runs[at])
    } by {
      rows_so_far(results, index, runs[at])
    }

    rest.extend(runs[done..start])
    inside.extend(runs[start..end])
    done = end
  }

  rest.extend(runs[done..])
  prove loops.is_split(runs, inside, rest)
  prove every run in inside { loops.results_before(results, run) > 0 }
  Loop { rows: inside.size, runs: inside, rest, positions: positions_of(results) }
}

fn positions_of(results: [Run]) -> List<Size> {
  claim loops.are_listed(results, result)
  claim every position in result {
    any each in results { each.position == position }
  }

  var positions = List<Size>()
  for each in results {
    if loops.is_large_enough(each, :exact) { positions.push(each.position) }
  }

  for each in results {
    if each.rows > 0 { positions.push(each.position) }
  }

  positions
}

proof fn rows_so_far(results: [Run], index: Int, run: Run) {
  require is_in_order(results), 0 <= index < results.size, results[index].position < run.position
  claim results[..index + 1].sum(result => result.rows) <= rows_before(results, run)
}
