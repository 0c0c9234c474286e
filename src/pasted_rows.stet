// Finds the rows that are pasted after a `copy … from stdin`. Their values have no quotes to mark
// them, so they would be taken for words.
import ./tokens { Token }

// Returns the position of the `;` that ends such a `copy`, if anything follows it.
pub fn find_copy_before_rows(parts: [Token]) -> Size? {
  var rest = parts
  while rest.find_where(part => part is :symbol(";")) is some(end) and end + 1 < rest.size {
    if is_copy_from_client(rest[..end]) { return parts.size - rest.size + end }
    rest = rest[end + 1..]
  }

  none
}

// Rows may be pasted on the next line, with no `;` before them.
pub fn ends_in_copy(parts: [Token]) -> Bool {
  semicolon = parts.find_last_where(part => part is :symbol(";")) else -1
  is_copy_from_client(parts[semicolon + 1..])
}

fn is_copy_from_client(statement: [Token]) -> Bool {
  // A query in brackets can only be copied out.
  if statement is not [:word("copy"), :word(_) | :quoted(_), ..] { return false }
  for at in 1..statement.size {
    if statement[at] is :word("from") and statement[at - 1] is not :symbol(".") {
      return statement[at + 1..] is [:word("stdin" | "stdout"), ..]  // Postgres takes either.
    }
  }

  false
}
