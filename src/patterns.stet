// The saved data: each wasteful pattern, with its totals over all the requests that had it.
import sha256
import server/saved_state
import server/store
import ./findings { Finding, Kind }
import ./queries { Query, Site }
import ./requests { RequestId }
import ./shapes { Shape }

part sites

const max_patterns = 10_000

// The totals are wide enough that no stream of reports could overflow them.
//
// Each query's shape and site are separate fields, because saved data has them that way: the sites
// were added later. Only the methods below put them together or take them apart.
pub data Pattern {
  kind: Kind,
  shape: Shape,
  driver: Shape?,
  outer: Shape? = none,  // From the latest request in which the loop was nested.
  requests: Int,
  runs: i128,
  micros: i128,
  driver_rows: i128,
  slowest: Example,      // The request that spent longest in this pattern.
  head_start: i128 = 0,  // The most that it may have cost before it had a place.
  site: Site? = none,
  driver_site: Site? = none,
  outer_site: Site? = none,
}

// The pattern of a finding, with nothing added to it yet.
fn Pattern.new(finding: Finding, slowest: Example, head_start: i128) -> Pattern {
  Pattern {
    kind: finding.kind,
    shape: finding.query.shape,
    site: finding.query.site,
    driver: finding.driver?.query.shape,
    driver_site: finding.driver?.query.site,
    requests: 0,
    runs: 0,
    micros: 0,
    driver_rows: 0,
    slowest,
    head_start,
  }
}

pub fn Pattern.query(self) -> Query { Query { shape: @shape, site: @site } }
pub fn Pattern.driver_query(self) -> Query? { Query { shape: try @driver, site: @driver_site } }
pub fn Pattern.outer_query(self) -> Query? { Query { shape: try @outer, site: @outer_site } }

fn Pattern.set_outer_query(edit self, query: Query) {
  @outer = query.shape
  @outer_site = query.site
}

// A full table gives up the pattern with the lowest standing. By time alone, that would nearly
// always be the newest, so new patterns would replace each other before any could add up.
//
// This is the Space-Saving algorithm. The standings add up to no more than all the time that was
// recorded, and a pattern that was replaced has cost no more than the lowest of them.
fn Pattern.standing(self) -> i128 { @head_start + @micros }

fn Pattern.continues(self, earlier: Pattern) -> Bool {
  @kind == earlier.kind
    and @shape == earlier.shape
    and @site == earlier.site
    and @driver == earlier.driver
    and @driver_site == earlier.driver_site
    and @requests >= earlier.requests
    and @runs >= earlier.runs
    and @micros >= earlier.micros
}

pub data Example { request: RequestId, runs: Size, micros: Int }

type PatternKey = [u8; 32]

data PatternIndexes {
  micros: store.Index<(Int, u64)>,
  standing: store.Index<(Int, u64)>,
  site: store.Index<Site>,
  site_micros: store.Index<(Site, Int, u64)>,
}

PatternIndexes is store.Indexes<PatternKey, Pattern> {
  fn add_keys(edit self, _key: PatternKey, pattern: Pattern) {
    (high, low) = halves(pattern.micros)
    @micros.add((high, low))
    @standing.add(halves(pattern.standing()))
    if pattern.site is some(site) {
      @site.add(site)
      @site_micros.add((site, high, low))
    }
  }
}

// An i128 can't be a key, so a total is indexed by its high and low halves.
fn halves(total: i128) -> (Int, u64) { (Int(total >> 64), u64.wrap(total)) }

pub type State {
  patterns: store.Table<PatternKey, Pattern, store.InMemory, PatternIndexes> = store.Table(),

  // The lowest standing when a site was last cleared from a full table. A pattern that takes a
  // freed place starts from it, since it may have been replaced before, having cost that much.
  free_head_start: i128 = 0,
}

pub State is store.Tables

pub State is saved_state.Stored {
  fn rules(before: State, after: State, edit tx: saved_state.Tx) {
    is_cleared_or_full = after.patterns.size() == 0 or after.patterns.size() >= max_patterns
    totals_only_grow = is_cleared_or_full
      or after.patterns.all_changes(before.patterns, (_, was, now) => {
        earlier = was else return true
        if now is some(later) { later.continues(earlier) } else { after.is_cleared(earlier.site) }
      })

    kept = tx.keeps_rule(
      "a pattern keeps what it has, unless its whole site or all are cleared, or the table is full",
      totals_only_grow,
    )
    proved require kept
  }
}

fn State.is_cleared(self, site: Site?) -> Bool {
  site is some(name) and @patterns.count_by(it => it.site, name) == 0
}

pub const database = saved_state.Database<State>.new()

// A request's patterns are saved in one change. It may have 9,000, each with three shapes of 4 KB
// and their sites, and escaping can double those.
pub const options: saved_state.Options = saved_state.Options { max_change_bytes: 256 << 20 }

// Each total has grown by what the finding had, from nothing if the pattern is new.
spec fn has_added(before: Pattern?, after: Pattern, request: RequestId, finding: Finding) -> Bool {
  micros = finding.runs.sum(run => run.micros)
  after.requests == (before?.requests else 0) + 1
    and after.runs == (before?.runs else 0) + finding.runs.size
    and after.micros == (before?.micros else 0) + micros
    and after.driver_rows == (before?.driver_rows else 0) + (finding.driver?.rows else 0)
    and if finding.driver?.outer is some(outer) {
      after.outer == outer.shape and after.outer_site == outer.site
    } else {
      after.outer == before?.outer and after.outer_site == before?.outer_site
    }
    and if before is some(earlier) and earlier.slowest.micros >= micros {
      after.slowest == earlier.slowest
    } else {
      after.slowest.request == request
        and after.slowest.micros == micros
        and after.slowest.runs == finding.runs.size
    }
    and if before is some(earlier) {
      after.kind == earlier.kind
        and after.shape == earlier.shape
        and after.site == earlier.site
        and after.driver == earlier.driver
        and after.driver_site == earlier.driver_site
        and after.head_start == earlier.head_start
    } else {
      after.kind == finding.kind
        and after.shape == finding.query.shape
        and after.site == finding.query.site
        and after.driver == finding.driver?.query.shape
        and after.driver_site == finding.driver?.query.site
    }
}

spec fn State.is_lowest(self, key: PatternKey) -> Bool {
  @patterns.row(key) is some(pattern) and every other: PatternKey {
    if @patterns.row(other) is some(rival) {
      pattern.head_start + pattern.micros <= rival.head_start + rival.micros
    }
  }
}

spec fn State.continues(self, earlier: State) -> Bool {
  @patterns.size() >= max_patterns or every key: PatternKey {
    if earlier.patterns.row(key) is some(was) {
      @patterns.row(key) is some(now) and now.continues(was)
    }
  }
}

pub fn State.record_all(edit self, request: RequestId, found: [Finding]) {
  claim @patterns.has_same_origin(old @patterns) and @continues(old self)

  for finding in found {
    invariant @patterns.has_same_origin(old @patterns) and @continues(old self)

    @record(request, finding)
  }
}

// Adds one of a request's findings to its pattern.
fn State.record(edit self, request: RequestId, finding: Finding) {
  spec own = key_of(finding)
  spec needs_room = (old @patterns).row(own) is none and (old @patterns).size() >= 10_000
  claim @patterns.row(own) is some(after)
    and has_added((old @patterns).row(own), after, request, finding)

  // No other pattern changes, except that the lowest makes way when the table is full, and the
  // new one starts from its standing.
  claim every other: PatternKey {
    other == own
      or @patterns.row(other) == (old @patterns).row(other)
      or (needs_room
        and @patterns.row(other) is none
        and (old self).is_lowest(other)
        and (old @patterns).row(other) is some(lowest)
        and @patterns.row(own)?.head_start == lowest.head_start + lowest.micros)
  }

  claim if (old @patterns).row(own) is none and not needs_room {
    @patterns.row(own)?.head_start == old @free_head_start
  }

  claim @patterns.size()
    == (old @patterns).size()
      + if (old @patterns).row(own) is none and not needs_room { 1 } else { 0 }

  key = key_of(finding)
  example = Example { request, runs: finding.runs.size, micros: finding.micros() }
  head_start = if @patterns.has(key) { 0 } else { @make_room() }
  var pattern = @patterns.get(key) else Pattern.new(finding, example, head_start)
  pattern.requests += 1
  pattern.runs += example.runs
  pattern.micros += example.micros
  if finding.driver is some(driver) { pattern.driver_rows += driver.rows }
  if finding.driver?.outer is some(outer) { pattern.set_outer_query(outer) }
  if example.micros > pattern.slowest.micros { pattern.slowest = example }
  @patterns.put(key, pattern)
}

// A shape or a site is never empty and has no line break, so different patterns hash different
// texts. One with no sites has to keep the key that it was saved under before there were any.
fn key_of(finding: Finding) -> PatternKey {
  var text =
    "{finding.kind.name}\n{finding.query.shape.text}\n{finding.driver?.query.shape.text else ""}"
  if finding.query.site is not none or finding.driver?.query.site is not none {
    text.add("\n{finding.query.site else ""}\n{finding.driver?.query.site else ""}")
  }

  sha256.sha256(text)
}

// A new pattern always gets in, since it may be about to become a costly one. Returns its head
// start.
fn State.make_room(edit self) -> i128 {
  if @patterns.size() < max_patterns { return @free_head_start }
  (key, standing) = @next_to_go()
  @patterns.remove(key)
  standing
}

// Returns the key and the standing of a full table's lowest pattern.
fn State.next_to_go(self) -> (PatternKey, i128) {
  key = @lowest() else panic("a full table has no rows")
  (key, @patterns.get(key)?.standing() else panic("the index has a key with no row"))
}

fn State.lowest(self) -> PatternKey? {
  claim if result is some(key) { @is_lowest(key) }

  @patterns.all_by(it => it.standing).limit(1).keys().first()
}

// Returns the patterns that took the most time, in order, after the first `skip` of them. With
// `only`, the patterns of other sites are left out.
pub fn State.ranking(self, count: Size, skip: Size, only: Site? = none) -> List<Pattern> {
  claim every index, pattern in result {
    @patterns.row(@costliest(skip + count, only)[skip + index]) == pattern
  }

  claim every pattern in result { is_wanted(pattern, only) }
  claim result.size == max(@costliest(skip + count, only).size - skip, 0)
  claim every j in 0..result.size {
    every i in 0..j { result[i].micros >= result[j].micros }
  }

  // The first page leaves out no pattern that cost more than one that it lists.
  claim every key: PatternKey {
    if skip == 0
        and @patterns.row(key) is some(saved)
        and is_wanted(saved, only)
        and not result.has(saved) {
      result.size == count and every listed in result { listed.micros >= saved.micros }
    }
  }

  keys = @costliest(skip + count, only)
  keys[min(skip, keys.size)..].map(
    key => @patterns.get(key) else panic("the index has a key with no row")
  )
}

spec fn State.cost(self, key: PatternKey) -> Int { @patterns.row(key)?.micros else 0 }

spec fn is_wanted(pattern: Pattern?, only: Site?) -> Bool {
  pattern is some(saved) and (only is none or saved.site == only)
}

fn State.costliest(self, count: Int, only: Site?) -> List<PatternKey> {
  require count >= 0
  claim result.size <= count
  claim every other: PatternKey {
    result.size == count or not is_wanted(@patterns.row(other), only) or result.has(other)
  }

  claim every key in result { is_wanted(@patterns.row(key), only) }
  claim every j in 0..result.size {
    every i in 0..j { @cost(result[i]) >= @cost(result[j]) }
  }

  claim every other: PatternKey {
    if is_wanted(@patterns.row(other), only) and not result.has(other) {
      every key in result { @cost(key) >= @cost(other) }
    }
  }

  site = only else return @patterns.all_by(it => it.micros).reversed().limit(count).keys()
  @patterns.all_by(it => it.site_micros).under(site).reversed().limit(count).keys()
}

pub fn State.clear(edit self) {
  claim @patterns.size() == 0 and @free_head_start == 0

  @patterns.clear()
  @free_head_start = 0
}

// Forgets the patterns whose repeated query is at the site, and returns their number.
pub fn State.clear_site(edit self, site: Site) -> Size {
  claim every key: PatternKey {
    before = (old @patterns).row(key)
    @patterns.row(key) == if before?.site == site { none } else { before }
  }

  claim result == (old @patterns).size() - @patterns.size()

  keys = @patterns.all_with_key(it => it.site, site).keys()
  if keys.size > 0 and @patterns.size() >= max_patterns { @free_head_start = @next_to_go().1 }
  for done, key in keys {
    invariant every other: PatternKey {
      @patterns.row(other)
        == if keys[..done].has(other) { none } else { (old @patterns).row(other) }
    }

    @patterns.remove(key)
  }

  keys.size
}
