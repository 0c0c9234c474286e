// Finds a statement's shape, which is what's left of it without its values, its spacing and the
// lengths of its value lists.
import server/store
import ./lists
import ./pasted_rows
import ./refusal { Flaw }
import ./shape_text
import ./tokens { Dialect, Token }
import ./values

part unreadable

// Only this module can make one, so code that keeps a Shape can't be handed a statement's text.
pub type Shape { pub readonly text: Text }

pub Shape is store.Row

pub fn shape_of(statement: Str, dialect: Dialect) -> Shape {
  claim never panics
  claim terminates

  shape_of_tokens(tokens.split(statement, dialect), dialect)
}

// Two statements that differ only in their literals, blanks and comments have the same shape, or
// `shape_of` fails for both with the same flaw. This doesn't cover a refusal's beginning, which
// keeps the statement's blanks. That a beginning has no literal is only tested.
pub proof fn ignores_literals_and_gaps(
  one: Str,
  one_gap: [tokens.Filler],
  one_pieces: [tokens.Piece],
  other: Str,
  other_gap: [tokens.Filler],
  other_pieces: [tokens.Piece],
  dialect: Dialect,
) {
  require tokens.is_statement(one.bytes, one_gap, one_pieces, dialect)
  require tokens.is_statement(other.bytes, other_gap, other_pieces, dialect)
  require tokens.marks_of(one_pieces) == tokens.marks_of(other_pieces)
  claim if shape_of(one, dialect) returns shape { shape_of(other, dialect) == shape }
  claim if shape_of(one, dialect) fails reason { shape_of(other, dialect) fails reason }

  // Both have the same tokens, and a shape is made from those alone.
  tokens.drops_literals_and_gaps(one, one_gap, one_pieces, dialect)
  tokens.drops_literals_and_gaps(other, other_gap, other_pieces, dialect)
}

fn shape_of_tokens(all: [Token], dialect: Dialect) -> Shape {
  if pasted_rows.find_copy_before_rows(all) is not none { fail Flaw.rows_after_copy }

  var parts = lists.collapse(values.fold(all, dialect))
  while parts.last() is some(:symbol(";")) { _ = parts.pop() }
  if parts.is_empty() { fail Flaw.empty }
  Shape { text: shape_text.write(parts, dialect) }
}
