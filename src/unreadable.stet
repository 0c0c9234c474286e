// Explains why a statement has no shape, and shows enough of it to be recognized. Applications log
// this, so it hides all that a shape would.
part of shapes

const max_beginning_chars = 60

// As with a Shape, only this module can make one.
pub type Unreadable { pub readonly flaw: Flaw, pub readonly beginning: Text }
  claim @beginning.char_count() <= 60

// For a statement that `shape_of` refuses.
pub fn why_unreadable(statement: Str, dialect: Dialect) -> Unreadable {
  claim never panics
  claim terminates

  fault = first_fault(statement, dialect) else return Unreadable { flaw: :empty, beginning: "" }
  before = statement.first_bytes(fault.at)

  // A stray backtick shows that the statement is MySQL's, whose double quotes are around strings.
  is_mysql = fault.flaw is :stray_character and statement.get(fault.at) == '`'
  shown = hide_values(if is_mysql { before.cut('"').0 } else { before }, dialect)
  Unreadable { flaw: fault.flaw, beginning: shown.first_chars(max_beginning_chars) }
}

// Pasted rows often can't be read either, but they come first.
fn first_fault(statement: Str, dialect: Dialect) -> tokens.Fault? {
  scan = tokens.scan(statement, dialect)
  semicolon = pasted_rows.find_copy_before_rows(scan.tokens) else return scan.fault
  at = scan.spans[semicolon].end
  if scan.fault is some(fault) and fault.at < at { return fault }
  tokens.Fault { flaw: :rows_after_copy, at }
}

// Returns the start of `text` as it's written, but with `?` for each value, and no comments. It
// stops where the words that follow may really be values.
fn hide_values(text: Str, dialect: Dialect) -> Text {
  scan = tokens.scan(text, dialect)
  parts = scan.tokens + [tokens.broken]  // The statement didn't end here.
  var shown = "", at = 0, done = 0
  while at < scan.spans.size and shown.char_count() < max_beginning_chars {
    gap = text[done..scan.spans[at].start]
    if gap.bytes.any(byte => byte is '\n' | '\r') and pasted_rows.ends_in_copy(parts[..at]) {
      return shown
    }

    add_gap(edit shown, gap)
    if parts[at] == tokens.broken { return shown }

    // To Postgres this is no comment, so a string may begin in it and go on past its line.
    if at > 0 and gap.trim_start().starts_with("#") { return shown }

    length = values.length_of(parts[..at], parts[at..], dialect)
    next = at + (length else 1)
    done = scan.spans[next - 1].end
    written = text[scan.spans[at].start..done]
    if parts[at] is :quoted(_) and is_odd_name(written, text[done..]) { return shown }

    // If quotes were paired wrongly, as in `'o'hara'`, the rest of a string is read as words.
    if length is not none and has_string(written) { return shown }
    shown.add(if length is none { written } else { "?" })
    at = next
  }

  if at == scan.spans.size { add_gap(edit shown, text[done..]) }
  shown
}

// Keeps the blanks before the gap's first comment.
fn add_gap(edit shown: Text, gap: Str) {
  blanks = gap.first_bytes(gap.bytes.skip(0, tokens.blank))
  if blanks.is_empty() and not gap.is_empty() and not shown.is_empty() { shown.push(' ') }
  shown.add(blanks)
}

fn has_string(value: Str) -> Bool { value.has('\'') or value.has('"') or value.ends_with("$") }

// If a name's own closing quote is missing, it runs over any values up to the next name's opening
// one. MySQL's `"o\"hara"` is paired wrongly too.
fn is_odd_name(name: Str, after: Str) -> Bool {
  name.has('\'')
    or name.contains("\\\"")
    or (after.get(0) is some(next) and tokens.is_word_byte(next))
}
