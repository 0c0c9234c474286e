// The statements of one request, grouped by query.
import ./queries { Query }
import ./refusal { Refusal }

pub const max_statements = 100_000
pub const max_queries = 1_000

pub type Micros = Int where 0 <= it <= 86_400_000_000  // Up to a day.
pub type Rows = Int where 0 <= it <= 1_000_000_000_000

pub data Statement { query: Query, micros: Micros, rows: Rows }

// One time that a query was run. `position` counts the request's earlier statements, and
// `queries_seen` their queries.
pub data Run { position: Size, queries_seen: Size, micros: Micros, rows: Rows }

pub type Trace {
  pub readonly runs: Map<Query, List<Run>> = Map(),  // In the order that the queries first ran.
  pub readonly size: Size = 0,
}
  // Each run has a position of its own, and a query's runs are in the order that they ran.
  claim every _, runs in @runs {
    is_in_order(runs) and every run in runs { run.position < @size }
  }
  claim every query, runs in @runs {
    every other, other_runs in @runs { query == other or are_apart(runs, other_runs) }
  }

pub spec fn is_in_order(runs: [Run]) -> Bool {
  every j in 0..runs.size {
    every i in 0..j { runs[i].position < runs[j].position }
  }
}

pub spec fn are_apart(runs: [Run], others: [Run]) -> Bool {
  every run in runs {
    every other in others { run.position != other.position }
  }
}

// The queries whose indexes aren't `excluded` made none of these runs.
pub spec fn are_others(trace: Trace, runs: [Run], excluded: [Size]) -> Bool {
  every index in 0..trace.runs.size {
    excluded.has(index) or are_apart(trace.runs.value_at(index), runs)
  }
}

pub fn Trace.new() -> Trace { Trace {} }

// The runs of a query, of which there are none if it isn't in the trace.
pub spec fn Trace.runs_of(self, query: Query) -> [Run] {
  if @runs.get(query) is some(runs) { runs } else { [] }
}

pub fn Trace.add(edit self, statement: Statement) {
  claim if fails { identical(self, old self) }
  claim if old @size < max_statements and old @runs.size < max_queries { succeeds }
  claim if succeeds {
    @size == old @size + 1
      and @runs_of(statement.query)
        == (old self).runs_of(statement.query) + [
          Run {
            position: old @size,
            queries_seen: old @runs.size,
            micros: statement.micros,
            rows: statement.rows,
          },
        ]
  }

  claim every other: Query {
    other == statement.query or @runs_of(other) == (old self).runs_of(other)
  }

  is_new_query = not @runs.has(statement.query)
  if @size >= max_statements or (is_new_query and @runs.size >= max_queries) {
    fail Refusal.request_full
  }

  run = Run {
    position: @size,
    queries_seen: @runs.size,
    micros: statement.micros,
    rows: statement.rows,
  }

  @runs.get_or_insert(statement.query, []).push(run)
  @size += 1
}
