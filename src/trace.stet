// The statements of one request, in the order that they were reported.
import ./refusal { Refusal }
import ./shapes { Shape }

pub const max_statements = 100_000

pub type Micros = Int where 0 <= it <= 86_400_000_000  // Up to a day.
pub type Rows = Int where 0 <= it <= 1_000_000_000_000

pub data Statement { shape: Shape, micros: Micros, rows: Rows }

pub type Trace { pub readonly statements: List<Statement> = [] }

pub fn Trace.new() -> Trace { Trace {} }

pub fn Trace.add(edit self, statement: Statement) {
  if @statements.size >= max_statements { fail Refusal.request_full }
  @statements.push(statement)
}
