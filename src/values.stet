// Decides which tokens make up a value, for a shape and for an unreadable statement's beginning.
import ./tokens { Dialect, Token }

// The keywords that an operand may follow. After one, `-` is a sign and `(` isn't a call.
pub const keywords = Set.of(tokens.word_list("""
  all and any as asymmetric between binary by case default distinct distinctrow div else escape
  exists for from having high_priority ilike in interval is join like limit mod not offset on or
  over placing regexp return returning rlike select set some sql_calc_found_rows sql_no_cache
  straight_join symmetric then to union using values when where xor
  """))

// Words such as `next` and `zone` are only keywords in a phrase, and otherwise name a column.
fn is_before_operand(parts: [Token]) -> Bool {
  match parts {
    [] => true
    [.., :value | :quoted(_)] | [.., :symbol("."), :word(_)] => false
    [.., :word("fetch"), :word("first" | "next" | "absolute" | "relative")] => true
    [.., :word(before), :word("time"), :word("zone")] => before is not "with" | "without"
    [.., :word(word)] => keywords.has(word)
    [.., :symbol(symbol)] => symbol is not ")" | "]"
  }
}

// Makes one token of each value that's spelled with words or symbols, such as `null` or `-1::int`.
// Drivers choose a value's type and form by the value, as in `null`, `'{}'` and `array[1]::int2[]`,
// so those are part of it.
pub fn fold(parts: [Token], dialect: Dialect) -> List<Token> {
  var folded = List<Token>(), at = 0
  while at < parts.size {
    next = skip_signs(folded, parts[at..])
    if next.value_length(dialect) is some(length) {
      at += length
    } else if parts[at] is :symbol("]") and array_start(folded) is some(start) {
      folded.truncate(start)
      at += 1
    } else {
      // If there are signs with no value after them, trying again at each would take too long.
      end = at + max(next.signs, 1)
      for part in parts[at..end] { folded.push(part) }
      at = end
      continue
    }

    folded.push(:value)
    while parts[at..] is [:symbol("::"), ..] and type_length(parts[at + 1..]) is some(length) {
      at += 1 + length
    }
  }

  folded
}

// Returns how many tokens make up the value that `rest` begins with, if it begins with one.
pub fn length_of(before: [Token], rest: [Token], dialect: Dialect) -> Size? {
  skip_signs(before, rest).value_length(dialect)
}

// Where a value might be, after this many signs. If there are any, they're what is `before` it.
type Place { signs: Size, before: [Token], rest: [Token] }

// After an operand, `+` or `-` is an operator and not a sign.
fn skip_signs(before: [Token], rest: [Token]) -> Place {
  signs = rest.find_where(part => part is not :symbol("+" | "-")) else rest.size
  if signs == 0 or not is_before_operand(before) { return Place { signs: 0, before, rest } }
  Place { signs, before: rest[..signs], rest: rest[signs..] }
}

// The signs count as part of the value.
fn Place.value_length(self, dialect: Dialect) -> Size? {
  claim if result is some(length) { 1 <= length <= @signs + @rest.size }

  @signs + try unsigned_length(@before, @rest, dialect)
}

fn unsigned_length(before: [Token], rest: [Token], dialect: Dialect) -> Size? {
  if is_before_savepoint_name(before) { return savepoint_name_length(rest) }
  if dialect is :postgres and rest is [:word("interval"), ..] {
    return interval_length(before, rest)
  }

  plain_value_length(before, rest)
}

// After a `.`, `interval` is a column, and after `::` it's another operand's type.
fn interval_length(before: [Token], rest: [Token]) -> Size? {
  if not is_before_operand(before) or before is [.., :symbol("." | "::")] { return none }

  // The value is read as if it came straight after the keyword, even in `interval (3) -1`. So it
  // may have a sign, or be a named placeholder.
  keyword = rest[..1]
  after_type = try type_length(rest)
  value = skip_signs(keyword, rest[after_type..])
  after_type + value.signs + try plain_value_length(value.before, value.rest)
}

fn plain_value_length(before: [Token], rest: [Token]) -> Size? {
  match rest {
    [:value | :word("true" | "false"), ..] => 1
    [:word("null"), ..] if before is not [.., :word("is")] | [.., :word("is"), :word("not")] => 1
    [:word("default"), :symbol("," | ")"), ..] => 1
    [:word("date" | "time" | "timestamp" | "timestamptz"), ..] if is_before_operand(before) => {
      length = try type_length(rest)
      if rest[length..] is [:value, ..] { length + 1 } else { none }
    }

    // After an operand, these would be a slice, an account's host or a remainder.
    [:symbol(":" | "@"), :word(_), ..] | [:symbol("%"), :word("s"), ..]
      if is_before_operand(before) => 2
    [:symbol("%"), :symbol("("), :word(_), :symbol(")"), :word("s"), ..]
      if is_before_operand(before) => 5
    else => none
  }
}

// Frameworks make up a new name for each savepoint, so the name is a value.
fn is_before_savepoint_name(parts: [Token]) -> Bool {
  command_length = match parts {
    [.., :word("rollback"), :word("work" | "transaction"), :word("to"), :word("savepoint")] => 4
    [.., :word("rollback"), :word("work" | "transaction"), :word("to")] => 3
    [.., :word("rollback"), :word("to"), :word("savepoint")] => 3
    [.., :word("rollback"), :word("to")] | [.., :word("release"), :word("savepoint")] => 2
    [.., :word("savepoint" | "release")] => 1
    else => return false
  }

  parts[..parts.size - command_length] is [] | [.., :symbol(";")]
}

fn savepoint_name_length(rest: [Token]) -> Size? {
  match rest {
    // With nothing after it, `savepoint` is the name.
    [:word("savepoint"), next, ..] if next is not :symbol(";") => none
    [:word("u"), :symbol("&"), :quoted(_), :word("uescape"), :value, ..] => 5
    [:word("u"), :symbol("&"), :quoted(_), ..] => 3
    [:value, :word(_)] | [:value, :word(_), :symbol(";"), ..] => 2  // MySQL allows `1_sp`.
    [:value | :word(_) | :quoted(_), ..] => 1
    else => none
  }
}

// Returns where an array begins, if `parts` ends with all of one but its `]`, and it only holds
// values. An inner array needs no `array` before it.
fn array_start(parts: [Token]) -> Size? {
  open = try parts.find_last_where(part => part is not :value | :symbol(","))
  match parts[..=open] {
    [.., :word("array"), :symbol("[")] => open - 1
    [.., :symbol("[" | ","), :symbol("[")] => open
    else => none
  }
}

// Returns how many tokens make up the type that `parts` begins with, such as `numeric(9, 2)[]`.
fn type_length(parts: [Token]) -> Size? {
  var length: Size = match parts {
    [:word(_) | :quoted(_), :symbol("."), :word(_) | :quoted(_), ..] => 3
    [:word(_), :word("precision" | "varying"), ..] => 2
    [:word(_) | :quoted(_), ..] => 1
    else => return none
  }

  loop {
    length += match parts[length..] {
      [:symbol("["), :symbol("]"), ..] => 2
      [:symbol("("), :value, :symbol(")"), ..] => 3
      [:symbol("("), :value, :symbol(","), :value, :symbol(")"), ..] => 5
      [:word("with" | "without"), :word("time"), :word("zone"), ..] => 3
      else => return length
    }
  }
}
