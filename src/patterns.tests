import ./query_samples { name_of, query_of }
import ./trace { Micros, Run }

// Three runs, of which only the first took any time.
fn finding(name: Str, micros: Micros) -> Finding {
  runs = List.filled_by(3, position => Run {
    position,
    queries_seen: 0,
    micros: if position == 0 { micros } else { 0 },
    rows: 1,
  })

  Finding { kind: :repeat, query: query_of(name), runs, driver: none }
}

fn names(page: [Pattern]) -> Text { page.map(pattern => copy pattern.shape.text).join(" ") }

type Name = a | b | c | d

test "the ranking has every pattern's totals, with the costliest first" (
  reports: List<(Name, u8)>,
) {
  var state = State {}
  for index, (name, micros) in reports { state.record("r{index}", finding(name.name, micros)) }

  ranking = state.ranking(100, 0)
  expect ranking.size == Name.all.count(name => reports.any(report => report.0 == name))
  expect ranking.map(pattern => -pattern.micros).is_sorted()
  for pattern in ranking {
    times =
      reports.filter(report => report.0.name == pattern.shape.text).map(report => Int(report.1))
    expect pattern.requests == times.size and pattern.runs == 3 * times.size
    expect pattern.micros == times.sum()
    expect pattern.slowest.micros == times.max()
    expect Int(reports[pattern.slowest.request[1..].to_int() else -1].1) == times.max()
  }
}

test "one shape has a pattern for each kind and each driver" {
  var state = State {}
  for (kind, name) in [(Kind.loop, "p"), (Kind.loop, "q"), (Kind.repeat, "p"), (Kind.loop, "p")] {
    driver = findings.Driver { query: query_of(name), rows: 4, positions: [0] }
    state.record("r", Finding { ..finding("a", 1), kind, driver })
  }

  expect state.ranking(9, 0).map(pattern => Int(pattern.driver_rows)) == [8, 4, 4]
}

test "each of a request's findings has its own pattern, even if their texts join up alike" {
  driver = findings.Driver { query: query_of("b"), rows: 4, positions: [0] }
  var state = State {}
  state.record_all("r", [finding("ab", 3), Finding { ..finding("a", 2), driver }, finding("c", 1)])
  expect names(state.ranking(9, 0)) == "ab a c"
}

test "one shape has a pattern for each site, and for each site of its driver" {
  var state = State {}
  for name in ["a", "a@x", "a@xy", "a@X"] {
    state.record("r", finding(name, 1))
    for driver_name in ["p", "p@x", "p@yx", "p@xyx"] {
      driver = findings.Driver { query: query_of(driver_name), rows: 4, positions: [0] }
      state.record("r", Finding { ..finding(name, 1), driver })
    }
  }

  expect state.ranking(99, 0).map(pattern => pattern.requests) == List.filled(20, 1)
}

test "a loop's outer query and its site come from the same request" {
  var state = State {}
  for name in ["first@x", "second", "third@y"] {
    outer = query_of(name)
    driver = findings.Driver { query: query_of("p"), rows: 3, positions: [0], outer }
    state.record("r", Finding { ..finding("a", 1), kind: :loop, driver })
    expect state.ranking(9, 0) is [only] and only.outer_query() == outer
  }
}

test "the ranking can be read in pages" {
  var state = State {}
  for (name, micros) in [("a", 2), ("b", 3), ("c", 1)] { state.record("r", finding(name, micros)) }
  expect names(state.ranking(2, 0)) == "b a"
  expect names(state.ranking(2, 2)) == "c"
  expect names(state.ranking(2, 3)) == ""
}

test "a total that's too large for an Int is still exact, and still first" {
  var state = State {}
  for (name, total) in [("a", (i128(1) << 64) - 9), ("b", (i128(1) << 64) - 1)] {
    state.record("r", finding(name, 0))
    expect state.patterns.update(key_of(finding(name, 0)), pattern => { pattern.micros = total })
  }

  state.record("r", finding("a", 10))
  expect names(state.ranking(2, 0)) == "a b"
  expect state.ranking(1, 0)[0].micros == (i128(1) << 64) + 1
}

test "a loop is one pattern, whether or not a request's data made it nested" {
  var state = State {}
  outer = query_of("outer")
  driver = findings.Driver { query: query_of("p"), rows: 3, positions: [0] }
  for each_driver in [driver, findings.Driver { ..driver, outer }, driver] {
    state.record("r", Finding { ..finding("a", 1), kind: :loop, driver: each_driver })
  }

  expect state.ranking(9, 0).map(pattern => (pattern.requests, copy pattern.outer))
    == [(3, outer.shape)]
}

test "when the table is full, a new pattern replaces the cheapest" {
  var state = State {}
  for number in 0..max_patterns { state.record("r", finding("t{number}", 10 + number)) }
  state.record("r", finding("t1", 0))
  expect names(state.ranking(9, max_patterns - 2)) == "t1 t0"
  state.record("r", finding("new", 5))
  expect names(state.ranking(9, max_patterns - 2)) == "t1 new"
}

type Tied = Int where 0 <= it <= 2

test "the pages list each pattern once, even when totals tie" (times: List<Tied>) {
  var state = State {}
  for index, micros in times { state.record("r", finding("t{index}", micros)) }

  var listed = List<Pattern>()
  for skip in 0..times.size + 1 by 3 { listed.append(state.ranking(3, skip)) }
  expect listed.map(pattern => copy pattern.shape.text).sorted()
    == List.filled_by(times.size, index => "t{index}").sorted()
  expect listed == state.ranking(times.size, 0)
}

// One site begins with another, and one differs from it only in case.
table Place | suffix: Str {
  nowhere   | ""
  short     | "@x"
  long      | "@x1"
  capital   | "@X"
}

test "a site's pages are the whole ranking without the other sites" (times: List<(Place, Tied)>) {
  var state = State {}
  for index, (place, micros) in times {
    state.record("r", finding("t{index}{place.suffix}", micros))
  }

  site = query_of(each("a@x", "a@x1", "a@X", "a@unused")).site
  var listed = List<Pattern>()
  for skip in 0..times.size + 1 by 3 { listed.append(state.ranking(3, skip, site)) }
  expect listed == state.ranking(times.size, 0).filter(pattern => pattern.site == site)
}

test "a change that drops a pattern or lowers a total is refused, and others aren't" {
  var before = State {}
  before.record_all("r", [finding("a", 5), finding("b", 5)])
  key = key_of(finding("a", 0))

  var after = copy before, tx = saved_state.fake_tx("", Moment.epoch())
  change = each("add", "clear", "drop", "lower", "move", "rename")
  match change {
    "add" => after.record_all("r", [finding("a", 1), finding("c", 1)])
    "clear" => after.clear()
    "drop" => after.patterns.remove(key)
    "lower" => _ = after.patterns.update(key, pattern => { pattern.micros -= 1 })
    "move" => _ = after.patterns.update(key, pattern => { pattern.site = "x" })
    else => _ = after.patterns.update(key, pattern => { pattern.kind = :loop })
  }

  saved_state.run_rules(before, after, edit tx)
  expect (tx.broken_rule is none) == (change is "add" | "clear")
}

test "a change may drop a site's patterns, but only all of them" {
  var before = State {}
  before.record_all("r", [finding("a@x", 5), finding("b@x", 5), finding("a@y", 5)])

  var after = copy before, tx = saved_state.fake_tx("", Moment.epoch())
  is_whole = each(true, false)
  if is_whole {
    _ = after.clear_site("x")
  } else {
    after.patterns.remove(key_of(finding("a@x", 0)))
  }

  saved_state.run_rules(before, after, edit tx)
  expect (tx.broken_rule is none) == is_whole
}

// A table with room for this many patterns, beside others that are too costly to be replaced.
fn state_with_room(places: Size) -> State {
  var state = State {}
  for number in places..max_patterns { state.record("r", finding("t{number}", 1_000_000_000)) }
  state
}

test "two cheap patterns that keep coming back rise in a full table" {
  var state = state_with_room(2)
  state.record_all("r", [finding("old", 30), finding("older", 30)])
  for _ in 0..500 { state.record_all("r", [finding("a", 7), finding("b", 6)]) }
  expect names(state.ranking(2, max_patterns - 2)) == "a b"
}

type Reports = List<(Name, u8)> where 2 <= it.size <= 6

// With three places to compete for, a place's share is a third of all the time. Filling the table
// is slow, so each run of the test has several trials.
test "a full table lists each pattern with more than a place's share, and loses no more than that" (
  trials: [([u8; 3], Reports); 20],
) {
  set_time_limit(120s)
  nearly_full = state_with_room(3)
  for (once, often) in trials {
    var state = copy nearly_full, totals = Map<Text, Int>()
    reports = List.filled_by(3, index => ("once{index}", once[index]))
      + List.filled(20, often.map(((name, micros)) => (copy name.name, micros))).join([])
    for (name, micros) in reports {
      state.record("r", finding(name, micros))
      totals.get_or_insert(name, 0) += micros
    }

    share = totals.values().sum() / 3
    for name, total in totals {
      listed = state.patterns.get(key_of(finding(name, 0)))?.micros else 0
      expect total - share <= listed <= total
    }
  }
}

test "a pattern that was replaced before a site was cleared isn't at a loss when it comes back" {
  var state = state_with_room(3)
  state.record_all("r", [finding("a", 10), finding("b", 11), finding("c@x", 11), finding("d", 1)])
  expect state.clear_site("x") == 1

  // It has had 20 of the 44 that three places compete for.
  state.record_all("r", [finding("a", 10), finding("e", 1)])
  expect state.patterns.get(key_of(finding("a", 0)))?.micros == 10
}

test "a cleared site counts from nothing in a full table, and a plain clear leaves no head start" {
  var state = state_with_room(1)
  state.record("r", finding("a@x", 10))
  expect state.clear_site("x") == 1
  state.record("r", finding("a@x", 2))
  expect state.site_ranking(9, 0).map(ranked => summary(ranked)) == ["x 2 3 1 a by nothing"]

  state.clear()
  state.record("r", finding("a@x", 2))
  expect state.ranking(9, 0).map(pattern => Int(pattern.standing())) == [2]
}

// In each round the site has a pattern among the others, and is then cleared.
test "the other sites keep a full table's promise, however often one site is cleared" (
  trials: [[(Reports, u8); 5]; 10],
) {
  set_time_limit(120s)
  nearly_full = state_with_room(3)
  for rounds in trials {
    var state = copy nearly_full, totals = Map<Text, Int>(), all_time = 0
    for (reports, site_micros) in rounds {
      for (name, micros) in reports {
        state.record("r", finding(name.name, micros))
        totals.get_or_insert(name.name, 0) += micros
        all_time += micros
      }

      for name, total in totals {
        kept = state.patterns.get(key_of(finding(name, 0)))
        expect total - all_time / 3 <= (kept?.micros else 0) <= total

        // A standing that's too low only breaks the promise later, which few trials would reach.
        if kept is some(pattern) { expect pattern.standing() >= total }
      }

      state.record("r", finding("a@x", site_micros))
      all_time += site_micros
      expect state.clear_site("x") == 1
    }
  }
}

// ## Ranking sites

// A finding of `runs` runs that took `micros` in all.
fn driven(kind: Kind, name: Str, driver_name: Str, runs: Size, micros: Micros) -> Finding {
  var found = finding(name, micros)
  found.runs.grow_to(runs, found.runs[1])
  driver = findings.Driver { query: query_of(driver_name), rows: runs, positions: [0] }
  Finding { ..found, kind, driver }
}

fn summary(ranked: RankedSite) -> Text {
  totals = ranked.totals
  driver = ranked.driver.map(query => name_of(query)) else "nothing"
  "{totals.site} {totals.micros} {totals.runs} {totals.patterns} {ranked.shape.text} by {driver}"
}

fn sites_of(found: [Finding]) -> Text {
  var state = State {}
  state.record_all("r", found)
  state.site_ranking(100, 0).map(ranked => summary(ranked)).join(", ")
}

test "a site's query is the shape that costs the most there, over all of its patterns" {
  expect sites_of([
    driven(:loop, "a@x", "p", 9, 5),
    driven(:loop, "b@x", "q", 3, 3),
    driven(:repeat, "b@x", "r", 8, 3),
    driven(:loop, "a@y", "p", 3, 9),
    driven(:loop, "a", "p@x", 3, 99),
  ]) == "x 11 20 3 b by q, y 9 3 1 a by p"
}

test "a site's query has no driver if it only repeats, even beside a loop" {
  expect sites_of([driven(:repeat, "a@x", "p", 3, 2), driven(:loop, "b@x", "p", 3, 1)])
    == "x 3 6 2 a by nothing"
}

test "drivers that tie go by shape and then by site, with no site first" {
  (first, second) = each(("p@z", "pa"), ("p", "p@!"), ("p@Z", "p@a"), ("p@x", "p@x1"))
  expect sites_of([driven(:loop, "a@x", second, 3, 2), driven(:loop, "a@x", first, 3, 1)])
    == "x 3 6 2 a by {first}"
}

type Few = a | b

data Drawn { kind: Kind, shape: Few, place: Place, driver: (Few, Place), runs: Tied, micros: Tied }

fn Drawn.finding(self) -> Finding {
  driver = "{@driver.0.name}{@driver.1.suffix}"
  driven(@kind, "{@shape.name}{@place.suffix}", driver, 3 + @runs, @micros)
}

// What SITES should say, worked out from the findings and not from the saved patterns. Each list
// here is in byte order, and only a larger total takes the lead, so a tie goes to the first.
fn expected_sites(drawn: [Drawn]) -> List<Text> {
  var lines = List<(Int, Text)>()
  for place in [Place.capital, Place.short, Place.long] {
    here = drawn.filter(each => each.place == place)
    var shape = Few.a, most_micros = -1
    for rival in Few.all {
      own = here.filter(each => each.shape == rival)
      micros = own.sum(each => Int(each.micros))
      if own.size > 0 and micros > most_micros {
        shape = rival
        most_micros = micros
      }
    }

    loops = here.filter(each => each.shape == shape and each.kind is :loop)
    var driver = "nothing", most_runs = 0
    for rival in Few.all {
      for rival_place in [Place.nowhere, Place.capital, Place.short, Place.long] {
        runs =
          loops.sum(each => if each.driver == (rival, rival_place) { 3 + each.runs } else { 0 })
        if runs > most_runs {
          driver = "{rival.name}{rival_place.suffix}"
          most_runs = runs
        }
      }
    }

    micros = here.sum(each => Int(each.micros))
    patterns = Set.of(here.map(each => (each.kind, each.shape, each.driver))).size
    totals = "{micros} {here.sum(each => 3 + each.runs)} {patterns}"
    if patterns > 0 {
      lines.push((micros, "{place.suffix[1..]} {totals} {shape.name} by {driver}"))
    }
  }

  lines.sorted_by(line => -line.0).map(line => copy line.1)
}

test "the pages of sites agree with a plain count of what was found" (drawn: List<Drawn>) {
  var state = State {}
  for each in drawn { state.record("r", each.finding()) }

  listed = state.site_ranking(2, 0) + state.site_ranking(2, 2) + state.site_ranking(2, 4)
  expect listed.map(ranked => summary(ranked)) == expected_sites(drawn)
}

test "clearing a site leaves every other pattern as it was, even those that it drives" (
  drawn: List<Drawn>,
) {
  var state = State {}
  for each in drawn { state.record("r", each.finding()) }

  before = state.ranking(drawn.size, 0)
  others = before.filter(pattern => pattern.site != "x")
  expect state.clear_site("x") == before.size - others.size
  expect state.ranking(drawn.size, 0) == others
  expect state.site_ranking(9, 0).map(ranked => summary(ranked))
    == expected_sites(drawn.filter(each => each.place is not :short))
}
