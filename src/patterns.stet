// The saved data: each wasteful pattern, with its totals over all the requests that had it.
import sha256
import server/saved_state
import server/store
import ./findings { Finding, Kind }
import ./requests { RequestId }
import ./shapes { Shape }

const max_patterns = 10_000

// The totals are wide enough that no stream of reports could overflow them.
pub data Pattern {
  kind: Kind,
  shape: Shape,
  driver: Shape?,
  outer: Shape? = none,  // From the latest request in which the loop was nested.
  requests: Int,
  runs: i128,
  micros: i128,
  driver_rows: i128,
  slowest: Example,  // The request that spent longest in this pattern.
}

pub data Example { request: RequestId, runs: Size, micros: Int }

type PatternKey = [u8; 32]

// An i128 can't be a key, so a total is indexed by its high and low halves.
data ByCost { micros: store.Index<(Int, u64)> }

ByCost is store.Indexes<PatternKey, Pattern> {
  fn add_keys(edit self, _key: PatternKey, pattern: Pattern) {
    @micros.add((Int(pattern.micros >> 64), u64.wrap(pattern.micros)))
  }
}

pub type State {
  patterns: store.Table<PatternKey, Pattern, store.InMemory, ByCost> = store.Table(),
}

pub State is store.Tables

pub State is saved_state.Stored {
  fn rules(_before: State, _after: State, edit _tx: saved_state.Tx) {}
}

pub const database = saved_state.Database<State>.new()

// Adds one of a request's findings to its pattern.
pub fn State.record(edit self, request: RequestId, finding: Finding) {
  key = key_of(finding)
  example = Example { request, runs: finding.runs.size, micros: finding.micros() }
  if not @patterns.has(key) { @make_room() }
  var pattern = @patterns.get(key) else Pattern {
    kind: finding.kind,
    shape: finding.shape,
    driver: finding.driver?.shape,
    requests: 0,
    runs: 0,
    micros: 0,
    driver_rows: 0,
    slowest: example,
  }

  pattern.requests += 1
  pattern.runs += example.runs
  pattern.micros += example.micros
  if finding.driver is some(driver) { pattern.driver_rows += driver.rows }
  if finding.driver?.outer is some(outer) { pattern.outer = outer }
  if example.micros > pattern.slowest.micros { pattern.slowest = example }
  @patterns.put(key, pattern)
}

// A shape is never empty and has no line break, so different patterns hash different texts.
fn key_of(finding: Finding) -> PatternKey {
  sha256.sha256("{finding.kind.name}\n{finding.shape.text}\n{finding.driver?.shape.text else ""}")
}

// A new pattern always gets in, since it may be about to become a costly one.
fn State.make_room(edit self) {
  if @patterns.size() < max_patterns { return }
  for key in @patterns.all_by(it => it.micros).limit(1).keys() { @patterns.remove(key) }
}

// Returns the patterns that took the most time, in order, after the first `skip` of them.
pub fn State.ranking(self, count: Size, skip: Size) -> List<Pattern> {
  var page = List<Pattern>(), rank = 0
  for row in @patterns.all_by(it => it.micros).reversed() {
    if page.size == count { break }
    if rank >= skip { page.push(row.value()) }
    rank += 1
  }

  page
}

pub fn State.clear(edit self) { @patterns.clear() }
