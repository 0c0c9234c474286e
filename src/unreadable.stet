// Explains why a statement has no shape.
part of shapes

pub type Unreadable { pub readonly flaw: Flaw }

// For a statement that `shape_of` refuses.
pub fn explain(statement: Str, dialect: Dialect) -> Unreadable {
  claim never panics
  claim terminates

  Unreadable { flaw: first_fault(statement, dialect)?.flaw else :empty }
}

// Pasted rows often can't be read either, but they come first.
fn first_fault(statement: Str, dialect: Dialect) -> tokens.Fault? {
  scan = tokens.scan(statement, dialect)
  semicolon = find_copy_before_rows(scan.tokens) else return scan.fault
  at = scan.spans[semicolon].end
  if scan.fault is some(fault) and fault.at < at { return fault }
  tokens.Fault { flaw: :rows_after_copy, at }
}
