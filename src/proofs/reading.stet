// What the scanner does, said of the text that's left and without loops. The scanner is proved to
// agree wherever these aren't none. They're only a step in the proof, so nothing trusts them.
part of tokens

// `rest` begins just after an opening quote.
spec fn after_quote(rest: [u8], quote: u8, has_escapes: Bool) -> [u8]? {
  claim if result is some(after) { after.size < rest.size }

  first = try rest.first()
  if first == quote { return rest[1..] }
  size = if has_escapes and first == '\\' { 2 } else { 1 }
  if size > rest.size { return none }
  after_quote(rest[size..], quote, has_escapes)
}

// `rest` begins inside `depth` comments.
spec fn after_comment(rest: [u8], dialect: Dialect, depth: Int) -> [u8]? {
  claim if result is some(after) { after.size <= rest.size }
  decreases rest.size

  if depth <= 0 { return rest }
  match rest {
    [] => none
    ['*', '/', ..] => after_comment(rest[2..], dialect, depth - 1)
    ['/', '*', ..] if dialect is :postgres => after_comment(rest[2..], dialect, depth + 1)
    else => after_comment(rest[1..], dialect, depth)
  }
}

spec fn starts_line_comment(rest: [u8], dialect: Dialect) -> Bool {
  match dialect {
    :postgres => rest is ['-', '-', ..]
    :mysql => rest is ['#', ..] | ['-', '-'] | ['-', '-', 0..=32 | 127, ..]
  }
}

spec fn line_size(rest: [u8], dialect: Dialect) -> Int {
  rest.find_where(byte => byte == '\n' or (byte == '\r' and dialect is :postgres)) else rest.size
}

spec fn after_gap(rest: [u8], dialect: Dialect) -> [u8]? {
  claim if result is some(after) { after.size <= rest.size }
  decreases rest.size

  if starts_line_comment(rest, dialect) {
    return after_gap(rest[line_size(rest, dialect)..], dialect)
  }

  match rest {
    [' ' | '\t'..='\r', ..] => after_gap(rest[1..], dialect)
    ['/', '*', '!', ..] if dialect is :mysql => rest
    ['/', '*', 'M', '!', ..] if dialect is :mysql => none
    ['/', '*', ..] => after_gap(try after_comment(rest[2..], dialect, 1), dialect)
    else => rest
  }
}

spec fn starts_string(rest: [u8], dialect: Dialect) -> Bool {
  rest is ['\'', ..] or (rest is ['"', ..] and dialect is :mysql)
}

spec fn after_strings(rest: [u8], dialect: Dialect, has_escapes: Bool) -> [u8]? {
  claim if result is some(after) { after.size <= rest.size }
  decreases rest.size

  if not starts_string(rest, dialect) { return rest }
  after = try after_gap(try after_quote(rest[1..], rest[0], has_escapes), dialect)
  after_strings(after, dialect, has_escapes)
}

spec fn after_name(rest: [u8], quote: u8) -> [u8]? {
  claim if result is some(after) { after.size <= rest.size }
  decreases rest.size

  if rest.first() != quote { return rest }
  after_name(try after_quote(rest[1..], quote, false), quote)
}

spec fn after_digits(rest: [u8]) -> [u8] { rest[rest.skip(0, digits)..] }

spec fn after_number(rest: [u8]) -> [u8] {
  if rest is ['0', 'x' | 'X' | 'b' | 'B' | 'o' | 'O', first, ..] and hex_digits.has(first) {
    return rest[rest.skip(2, hex_digits)..]
  }

  after_exponent(after_fraction(after_digits(rest)))
}

spec fn after_fraction(rest: [u8]) -> [u8] {
  if rest is ['.', ..] { after_digits(rest[1..]) } else { rest }
}

spec fn after_exponent(rest: [u8]) -> [u8] {
  has_exponent = rest is ['e' | 'E', '0'..='9', ..] | ['e' | 'E', '+' | '-', '0'..='9', ..]
  if has_exponent { after_digits(rest[2..]) } else { rest }
}

spec fn after_dollar_string(rest: [u8]) -> [u8]? {
  if rest is not ['$', ..] { return none }
  tag_end = 1 + try rest[1..].find_where(byte => byte == '$' or not is_word_byte(byte))
  if rest[tag_end] != '$' or not is_visible(rest[..tag_end]) { return none }
  size = try rest[tag_end + 1..].find_bytes(rest[..tag_end + 1])
  rest.slice(size + 2 * (tag_end + 1), rest.size)
}

spec data Step { mark: Mark, after: List<u8> }

spec fn value_step(after: [u8]?) -> Step? { Step { mark: :value, after: try after } }

spec fn word_size(rest: [u8]) -> Int {
  rest.find_where(byte => not is_word_byte(byte)) else rest.size
}

spec fn word_step(rest: [u8], dialect: Dialect) -> Step? {
  if not is_visible(rest[..word_size(rest)]) { return none }
  word = rest[..word_size(rest)].lower_ascii()
  after = rest[word_size(rest)..]
  if word is ['b' | 'e' | 'n' | 'x'] and after is ['\'', ..] {
    return value_step(after_strings(after, dialect, word[0] == 'e' or dialect is :mysql))
  }

  if dialect is :postgres or word is not ['_', ..] { return Step { mark: :word(word), after } }
  next = try after_gap(after, dialect)
  if next is ['0', 'x' | 'b', ..] | ['x' | 'X' | 'b' | 'B', '\'', ..] { return none }
  if starts_string(next, dialect) { return value_step(after_strings(next, dialect, true)) }
  Step { mark: :word(word), after: next }
}

spec fn name_step(rest: [u8]) -> Step? {
  after = try after_name(rest, try rest.first())
  Step { mark: :quoted(rest[..rest.size - after.size]), after }
}

spec fn symbol_step(rest: [u8], dialect: Dialect) -> Step? {
  size = symbol_size(rest, dialect)
  if size > rest.size { return none }
  Step { mark: :symbol(rest[..size]), after: rest[size..] }
}

spec fn first_step(rest: [u8], dialect: Dialect) -> Step? {
  if starts_string(rest, dialect) {
    return value_step(after_strings(rest, dialect, dialect is :mysql))
  }

  match rest {
    ['"', ..] => name_step(rest)
    ['`', ..] if dialect is :mysql => name_step(rest)
    ['0'..='9', ..] | ['.', '0'..='9', ..] => value_step(after_number(rest))
    ['$', '0'..='9', ..] | ['?', ..] => value_step(after_digits(rest[1..]))
    ['$', ..] => if dialect is :postgres { value_step(after_dollar_string(rest)) } else { none }
    ['u' | 'U', '&', '\'', ..] => value_step(after_strings(rest[2..], dialect, dialect is :mysql))
    ['/', '*', ..] | ['\\' | '`', ..] => none
    [first, ..] if is_word_byte(first) => word_step(rest, dialect)
    ['!'..='~', ..] => symbol_step(rest, dialect)
    else => none
  }
}

// The marks of all the tokens in `rest`.
spec fn reading(rest: [u8], dialect: Dialect) -> [Mark]? {
  decreases rest.size

  start = try after_gap(rest, dialect)
  if start.is_empty() { return [] }
  step = try first_step(start, dialect)
  if step.after.size >= start.size { return none }
  [step.mark] + try reading(step.after, dialect)
}

spec fn Scanner.is_at(self, after: [u8]) -> Bool {
  @at <= @text.size and after == @text.bytes[@at..]
}

spec fn Scanner.took(self, token: Token, step: Step) -> Bool {
  mark_of(token) == step.mark and @is_at(step.after)
}

proof fn gap_skips_blanks(rest: [u8], count: Int, dialect: Dialect) {
  require 0 <= count <= rest.size, every at in 0..count { rest[at] is ' ' | '\t'..='\r' }
  claim after_gap(rest, dialect) == after_gap(rest[count..], dialect)

  if count > 0 { gap_skips_blanks(rest[1..], count - 1, dialect) }
}
