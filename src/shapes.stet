// Finds a statement's shape, which is what's left of it without its values, its spacing and the
// lengths of its value lists.
import codec
import sha256
import server/store
import ./refusal { Flaw }
import ./tokens { Dialect, Token }

part unreadable, proofs/lists

// A longer shape loses its middle, so that each one takes little room.
const max_shape_size = 4_096

// Only this module can make one, so code that keeps a Shape can't be handed a statement's text.
pub type Shape { pub readonly text: Text }

pub Shape is store.Row

pub fn shape_of(statement: Str, dialect: Dialect) -> Shape {
  claim never panics
  claim terminates

  shape_of_tokens(tokens.split(statement, dialect), dialect)
}

// Two statements that differ only in their literals, blanks and comments have the same shape, or
// are both refused. So nothing that's saved or shown can depend on those.
pub proof fn ignores_literals_and_gaps(
  one: Str,
  one_gap: [tokens.Filler],
  one_pieces: [tokens.Piece],
  other: Str,
  other_gap: [tokens.Filler],
  other_pieces: [tokens.Piece],
  dialect: Dialect,
) {
  require tokens.is_statement(one.bytes, one_gap, one_pieces, dialect)
  require tokens.is_statement(other.bytes, other_gap, other_pieces, dialect)
  require tokens.marks_of(one_pieces) == tokens.marks_of(other_pieces)
  claim if shape_of(one, dialect) returns shape { shape_of(other, dialect) == shape }
  claim if shape_of(one, dialect) fails reason { shape_of(other, dialect) fails reason }

  // Both have the same tokens, and a shape is made from those alone.
  tokens.drops_literals_and_gaps(one, one_gap, one_pieces, dialect)
  tokens.drops_literals_and_gaps(other, other_gap, other_pieces, dialect)
}

fn shape_of_tokens(all: [Token], dialect: Dialect) -> Shape {
  if find_copy_before_rows(all) is not none { fail Flaw.rows_after_copy }

  var parts = Collapser.of(fold_values(all, dialect)).output
  while parts.last() is some(:symbol(";")) { _ = parts.pop() }
  if parts.is_empty() { fail Flaw.empty }
  Shape { text: shorten(write(parts, dialect)) }
}

// What follows a `copy … from stdin;` is its rows, whose values have no quotes to mark them.
// Returns the position of that `;`.
fn find_copy_before_rows(parts: [Token]) -> Size? {
  var rest = parts
  while rest.find_where(part => part is :symbol(";")) is some(end) and end + 1 < rest.size {
    if is_copy_from_client(rest[..end]) { return parts.size - rest.size + end }
    rest = rest[end + 1..]
  }

  none
}

fn is_copy_from_client(statement: [Token]) -> Bool {
  // A query in brackets can only be copied out.
  if statement is not [:word("copy"), :word(_) | :quoted(_), ..] { return false }
  for at in 1..statement.size {
    if statement[at] is :word("from") and statement[at - 1] is not :symbol(".") {
      return statement[at + 1..] is [:word("stdin" | "stdout"), ..]  // Postgres takes either.
    }
  }

  false
}

// The keywords that an operand may follow. After one, `-` is a sign and `(` isn't a call.
const keywords = Set.of(tokens.word_list("""
  all and any as asymmetric between binary by case default distinct distinctrow div else escape
  exists for from having high_priority ilike in interval is join like limit mod not offset on or
  over placing regexp return returning rlike select set some sql_calc_found_rows sql_no_cache
  straight_join symmetric then to union using values when where xor
  """))

// Words such as `next` and `zone` are only keywords in a phrase, and otherwise name a column.
fn is_before_operand(parts: [Token]) -> Bool {
  match parts {
    [] => true
    [.., :value | :quoted(_)] | [.., :symbol("."), :word(_)] => false
    [.., :word("fetch"), :word("first" | "next" | "absolute" | "relative")] => true
    [.., :word(before), :word("time"), :word("zone")] => before is not "with" | "without"
    [.., :word(word)] => keywords.has(word)
    [.., :symbol(symbol)] => symbol is not ")" | "]"
  }
}

// ## Values

// Makes one token of each value that's spelled with words or symbols, such as `null` or `-1::int`.
// Drivers choose a value's type and form by the value, as in `null`, `'{}'` and `array[1]::int2[]`,
// so those are part of it.
fn fold_values(parts: [Token], dialect: Dialect) -> List<Token> {
  var folded = List<Token>(), at = 0
  while at < parts.size {
    if value_length(folded, parts[at..], dialect) is some(length) {
      while ends_with_sign(folded) { _ = folded.pop() }
      at += length
    } else if parts[at] is :symbol("]") and array_start(folded) is some(start) {
      folded.truncate(start)
      at += 1
    } else {
      folded.push(parts[at])
      at += 1
      continue
    }

    folded.push(:value)
    while parts[at..] is [:symbol("::"), ..] and type_length(parts[at + 1..]) is some(length) {
      at += 1 + length
    }
  }

  folded
}

// Returns how many tokens make up the value that `rest` begins with, if it begins with one.
fn value_length(before: [Token], rest: [Token], dialect: Dialect) -> Size? {
  if is_before_savepoint_name(before) { return savepoint_name_length(rest) }
  if dialect is :postgres and rest is [:word("interval"), ..] {
    return interval_length(before, rest)
  }

  plain_value_length(before, rest)
}

// `interval` is a keyword, so the value after it may have a sign, or be a named placeholder. After
// a `.` it's a column, and after `::` it's another operand's type.
fn interval_length(before: [Token], rest: [Token]) -> Size? {
  if not is_before_operand(before) or before is [.., :symbol("." | "::")] { return none }
  after_type = try type_length(rest)
  start = after_type + try count_signs(rest[after_type..])
  start + try plain_value_length([], rest[start..])
}

// Returns none if nothing follows them.
fn count_signs(parts: [Token]) -> Size? { parts.find_where(part => part is not :symbol("+" | "-")) }

fn plain_value_length(before: [Token], rest: [Token]) -> Size? {
  match rest {
    [:value | :word("true" | "false"), ..] => 1
    [:word("null"), ..] if before is not [.., :word("is")] | [.., :word("is"), :word("not")] => 1
    [:word("default"), :symbol("," | ")"), ..] => 1
    [:word("date" | "time" | "timestamp" | "timestamptz"), ..] if is_before_operand(before) => {
      length = try type_length(rest)
      if rest[length..] is [:value, ..] { length + 1 } else { none }
    }

    // After an operand, these would be a slice, an account's host or a remainder.
    [:symbol(":" | "@"), :word(_), ..] | [:symbol("%"), :word("s"), ..]
      if is_before_operand(before) => 2
    [:symbol("%"), :symbol("("), :word(_), :symbol(")"), :word("s"), ..]
      if is_before_operand(before) => 5
    else => none
  }
}

// Frameworks make up a new name for each savepoint, so the name is a value.
fn is_before_savepoint_name(parts: [Token]) -> Bool {
  command_length = match parts {
    [.., :word("rollback"), :word("work" | "transaction"), :word("to"), :word("savepoint")] => 4
    [.., :word("rollback"), :word("work" | "transaction"), :word("to")] => 3
    [.., :word("rollback"), :word("to"), :word("savepoint")] => 3
    [.., :word("rollback"), :word("to")] | [.., :word("release"), :word("savepoint")] => 2
    [.., :word("savepoint" | "release")] => 1
    else => return false
  }

  parts[..parts.size - command_length] is [] | [.., :symbol(";")]
}

fn savepoint_name_length(rest: [Token]) -> Size? {
  match rest {
    // With nothing after it, `savepoint` is the name.
    [:word("savepoint"), next, ..] if next is not :symbol(";") => none
    [:word("u"), :symbol("&"), :quoted(_), :word("uescape"), :value, ..] => 5
    [:word("u"), :symbol("&"), :quoted(_), ..] => 3
    [:value, :word(_)] | [:value, :word(_), :symbol(";"), ..] => 2  // MySQL allows `1_sp`.
    [:value | :word(_) | :quoted(_), ..] => 1
    else => none
  }
}

fn ends_with_sign(parts: [Token]) -> Bool {
  parts.last() is some(:symbol("+" | "-")) and is_before_operand(parts[..parts.size - 1])
}

// Returns where an array begins, if `parts` ends with all of one but its `]`, and it only holds
// values. An inner array needs no `array` before it.
fn array_start(parts: [Token]) -> Size? {
  open = try parts.find_last_where(part => part is not :value | :symbol(","))
  match parts[..=open] {
    [.., :word("array"), :symbol("[")] => open - 1
    [.., :symbol("[" | ","), :symbol("[")] => open
    else => none
  }
}

// Returns how many tokens make up the type that `parts` begins with, such as `numeric(9, 2)[]`.
fn type_length(parts: [Token]) -> Size? {
  var length: Size = match parts {
    [:word(_) | :quoted(_), :symbol("."), :word(_) | :quoted(_), ..] => 3
    [:word(_), :word("precision" | "varying"), ..] => 2
    [:word(_) | :quoted(_), ..] => 1
    else => return none
  }

  loop {
    length += match parts[length..] {
      [:symbol("["), :symbol("]"), ..] => 2
      [:symbol("("), :value, :symbol(")"), ..] => 3
      [:symbol("("), :value, :symbol(","), :value, :symbol(")"), ..] => 5
      [:word("with" | "without"), :word("time"), :word("zone"), ..] => 3
      else => return length
    }
  }
}

// ## Lists

// A bracket that's still open. `items` has the position in the output where each item starts.
type Bracket { start: Size, items: List<Size> }

type Collapser { output: List<Token> = [], open: List<Bracket> = [] }
  claim every bracket in @open { bracket.lies_in(@output) }
  claim every j in 0..@open.size {
    every i in 0..j {
      every item in @open[i].items { item <= @open[j].start }
    }
  }

// Its first item follows its opening bracket, and each of the others follows a later comma.
spec fn Bracket.lies_in(self, output: [Token]) -> Bool {
  @items.size > 0
    and (every item in @items { @start < item <= output.size })
    and (every j in 0..@items.size {
      every i in 0..j { @items[i] < @items[j] }
    })
    and output[@items[0] - 1] is :symbol("(" | "[")
    and every at in 1..@items.size { output[@items[at] - 1] is :symbol(",") }
}

// Drops each value in brackets that repeats the one before it, and each row that does, so that
// `values (1, 2), (3, 4)` becomes `values (?)`.
fn Collapser.of(parts: [Token]) -> Collapser {
  var collapser = Collapser {}
  for part in parts { collapser.add(part) }
  collapser
}

fn Collapser.add(edit self, part: Token) {
  match part {
    :symbol("(" | "[") => @open_bracket(part)
    :symbol(",") if not @open.is_empty() => @next_item(part)
    :symbol(")" | "]") if not @open.is_empty() => @close_bracket(part)
    else => @output.push(part)
  }
}

fn Collapser.open_bracket(edit self, part: Token) {
  proved require part is :symbol("(" | "[")
  claim never panics

  start = if @output is [.., :word("row")] { @output.size - 1 } else { @output.size }
  @output.push(part)
  @open.push(Bracket { start, items: [@output.size] })
}

fn Collapser.next_item(edit self, part: Token) {
  proved require part is :symbol(",") and @open.size > 0
  claim never panics

  edit bracket = @open[@open.size - 1]
  bracket.drop_repeated_item(edit @output)
  @output.push(part)
  bracket.items.push(@output.size)
}

fn Collapser.close_bracket(edit self, part: Token) {
  proved require @open.size > 0
  claim never panics

  var bracket = @open.remove(@open.size - 1)
  if @output is [.., :word("in"), :symbol("(")] { @output.push(:value) }
  bracket.drop_repeated_item(edit @output)
  @output.push(part)
  if is_repeated_row(@output, bracket.start) {
    @output.truncate(bracket.start - 1)

    // In a subquery, that row had begun an item of the outer bracket.
    if @open.last()?.items.last() == bracket.start { _ = @open[@open.size - 1].items.pop() }
  }
}

fn Bracket.drop_repeated_item(edit self, edit output: List<Token>) {
  proved require @lies_in(output)
  claim never panics
  claim @lies_in(output) and @start == old @start and output.is_prefix_of(old output)
  claim @items.is_prefix_of(old @items)

  [.., previous, last] = @items else return
  if output[previous..last - 1] == output[last..] and output[last..].has(:value) {
    output.truncate(last - 1)
    _ = @items.pop()
  }
}

// The rows of an insert have no bracket around them all, so they aren't items.
fn is_repeated_row(output: [Token], start: Size) -> Bool {
  comma = start - 1
  previous = comma - (output.size - start)
  previous >= 1
    and output[comma] is :symbol(",")
    and output[previous - 1] is :word("values" | "value") | :symbol(",")
    and ends_with(output[..comma], output[start..])
}

// Going backward, a comparison can't get past the earlier row's opening bracket. Going forward, it
// could follow a long run of `,(` again at each `)`.
fn ends_with(parts: [Token], row: [Token]) -> Bool {
  require row.size <= parts.size
  claim result == (parts[parts.size - row.size..] == row)

  for back in 1..=row.size {
    if parts[parts.size - back] != row[row.size - back] { return false }
  }

  true
}

// ## Text

fn write(parts: [Token], dialect: Dialect) -> Text {
  var text = ""
  for index, part in parts {
    if index > 0 and has_space_between(parts[index - 1], part, dialect) { text.push(' ') }
    match part {
      :value => text.push('?')
      :symbol(symbol) => text.add(symbol)
      :word(name) | :quoted(name) => add_name(edit text, name)
    }
  }

  text
}

fn has_space_between(left: Token, right: Token, dialect: Dialect) -> Bool {
  match (left, right) {
    (:symbol("(" | "[" | "." | "::" | "@"), _) => false
    (:symbol("@@"), _) if dialect is :mysql => false  // It begins a name, as in `@@version`.
    (_, :symbol("," | ")" | "[" | "]" | "." | "::" | ";")) => false
    (:word(word), :symbol("(")) => keywords.has(word)
    else => true
  }
}

// A name may hold anything, but mustn't break a reply's lines or control a reader's terminal.
fn add_name(edit text: Text, name: Str) {
  for char in name.chars {
    if char.is_unsafe_to_print() { text.add("\\u{Int(char).hex(4)}") } else { text.push_char(char) }
  }
}

// The hash keeps apart two shapes that differ only in the part that's cut.
fn shorten(take text: Text) -> Text {
  if text.size <= max_shape_size { return text }
  cut = " ...{codec.hex(sha256.sha256(text)[..16])}... "
  kept = (max_shape_size - cut.size) / 2
  "{text.first_bytes(kept)}{cut}{text.last_bytes(kept)}"
}
