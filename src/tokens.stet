// Splits a statement into tokens. This is where literal values are dropped, along with comments,
// which often quote them.
import ./refusal { Flaw }

part faults, grammar, proofs/reading, proofs/grammar

// The two disagree about what's a literal, and about where one ends.
pub type Dialect = postgres | mysql

pub type Token =
  | value         // A literal, or a placeholder such as `$1`. It doesn't hold what was written.
  | word(Text)    // A keyword or a bare name, in lower case.
  | quoted(Text)  // A name, with its quotes.
  | symbol(Text)

// A token, as a proof sees it.
pub spec type Mark = value | word(List<u8>) | quoted(List<u8>) | symbol(List<u8>)

pub spec fn mark_of(token: Token) -> Mark {
  match token {
    :value => :value
    :word(text) => :word(text.bytes)
    :quoted(text) => :quoted(text.bytes)
    :symbol(text) => :symbol(text.bytes)
  }
}

pub const blank = ascii_set_where(c => c is ' ' | '\t'..='\r')
const digits = ascii_set("0123456789_")
const hex_digits = ascii_set("0123456789abcdefABCDEF_")

fn is_operator_byte(byte: u8) -> Bool {
  byte is '!' | '#' | '&' | '*' | '-' | ':' | '<' | '=' | '>' | '@' | '|' | '~'
}

// A long symbol can't hold any part of a literal.
type Symbol = Text where it.size >= 2 and it.bytes.all(byte => is_operator_byte(byte))

// Longer ones come first. Any other symbol is a single character.
const postgres_symbols: List<Symbol> =
  symbol_list("<=> <-> ->> #>> !~* <= >= <> != :: => || && -> #> @> <@ @@ << >> ~* !~")

const mysql_symbols: List<Symbol> = symbol_list("<=> ->> <= >= <> != := || && -> @@ << >>")

fn symbol_list(text: Str) -> List<Symbol> {
  text.words().map(word => Symbol.of(word) else panic("a bad symbol"))
}

pub fn word_list(text: Str) -> List<Text> { text.words().map(word => copy word) }

// Fails if a quote or a comment isn't closed, or at a character that can't be outside quotes. Those
// are the signs that quotes were paired wrongly, so that a literal may have been taken for words.
pub fn split(text: Str, dialect: Dialect) -> List<Token> {
  claim never panics
  claim terminates
  claim if reading(text.bytes, dialect) is some(marks) {
    succeeds and result.map(token => mark_of(token)) == marks
  }

  var scanner = Scanner { text, dialect }, tokens = List<Token>()
  loop {
    invariant if reading(text.bytes, dialect) is some(marks) {
      scanner.code_comment is none
        and reading(scanner.rest(), dialect) is some(later)
        and marks == tokens.map(token => mark_of(token)) + later
    }

    decreases text.size - scanner.at

    scanner.skip_gap()
    if scanner.at == text.size { break }
    tokens.push(scanner.read_token())
  }

  if scanner.code_comment is not none { fail Flaw.unclosed_comment }
  tokens
}

// However a statement's literals and gaps are written, it's accepted, and its tokens hold none of
// them.
pub proof fn drops_literals_and_gaps(text: Str, gap: [Filler], pieces: [Piece], dialect: Dialect) {
  require is_statement(text.bytes, gap, pieces, dialect)
  claim split(text, dialect).map(token => mark_of(token)) == marks_of(pieces)

  statement_is_read(text.bytes, gap, pieces, dialect)
}

type Scanner {
  text: Str,
  dialect: Dialect,
  at: Size = 0,                // After a failure, where the character or comment at fault begins.
  code_comment: Size? = none,  // Between MySQL's `/*!` and its `*/`, where its contents begin.
}

spec fn Scanner.is_between_chars(self) -> Bool { @at <= @text.size and @text.is_boundary(@at) }

// It has moved at least `least` bytes through the same text, and hasn't stopped inside a character.
spec fn Scanner.has_moved(self, earlier: Scanner, least: Int) -> Bool {
  @text == earlier.text
    and @dialect == earlier.dialect
    and @at >= earlier.at + least
    and @is_between_chars()
}

spec fn Scanner.has_passed(self, place: Int) -> Bool { place <= @at and @text.is_boundary(place) }

// Any `/*!` that's open is behind it.
spec fn Scanner.is_past_opening(self) -> Bool {
  if @code_comment is some(start) { 3 <= start <= @at }
}

fn Scanner.rest(self) -> [u8] { @text.bytes[@at..] }

fn Scanner.read_token(edit self) -> Token {
  proved require @is_between_chars() and @at < @text.size and @is_past_opening()
  claim never panics
  claim terminates
  claim @has_moved(old self, if succeeds { 1 } else { 0 }) and @is_past_opening()
  claim if fails { @code_comment == old @code_comment }
  claim if succeeds and result is :word(word) { @has_passed(old @at + word.size) }
  claim if old @code_comment is none and first_step((old self).rest(), @dialect) is some(step) {
    succeeds and @took(result, step) and @code_comment is none
  }

  match @rest() {
    ['\'', ..] => @read_string(has_escapes: @dialect is :mysql)
    ['"', ..] if @dialect is :mysql => @read_string(has_escapes: true)
    ['"', ..] => @read_quoted_name()
    ['`', ..] if @dialect is :mysql => @read_quoted_name()
    ['0'..='9', ..] | ['.', '0'..='9', ..] => @read_number()
    ['$', '0'..='9', ..] | ['?', ..] => @read_placeholder()
    ['$', ..] => @read_dollar_string() else @read_word()
    ['u' | 'U', '&', '\'', ..] => {
      @at += 2
      @read_string(has_escapes: @dialect is :mysql)
    }
    ['/', '*', '!', ..] if @dialect is :mysql => @open_code_comment()
    ['*', '/', ..] if @code_comment is some(start) => @close_code_comment(start)
    [first, ..] if is_word_byte(first) => @read_word()
    ['!'..='~', ..] if @rest()[0] is not '\\' | '`' => @read_symbol()
    else => fail Flaw.stray_character
  }
}

// ## Blanks and comments

fn Scanner.skip_gap(edit self) {
  proved require @is_between_chars()
  claim never panics
  claim terminates
  claim @has_moved(old self, 0)
  claim if after_gap((old self).rest(), @dialect) is some(after) { succeeds and @is_at(after) }

  loop {
    // The scanner never goes back.
    invariant @has_moved(old self, 0)
    invariant after_gap(@rest(), @dialect) == after_gap((old self).rest(), @dialect)

    proof gap_skips_blanks(@rest(), @text.bytes.skip(@at, blank) - @at, @dialect)
    @at = @text.bytes.skip(@at, blank)
    match (@dialect, @rest()) {
      (:postgres, ['-', '-', ..]) => @skip_to(byte => byte is '\n' | '\r')
      (:mysql, ['#', ..] | ['-', '-'] | ['-', '-', 0..=32 | 127, ..]) =>
        @skip_to(byte => byte == '\n')
      (:mysql, ['/', '*', '!', ..]) => return  // MySQL runs what's inside, so it's read as code.
      // MariaDB runs this and MySQL skips it, so they may end it in different places.
      (:mysql, ['/', '*', 'M', '!', ..]) => fail Flaw.differs_by_version
      (_, ['/', '*', ..]) => @skip_block_comment()
      else => return
    }
  }
}

fn Scanner.skip_to(edit self, is_end: fn(u8) -> Bool) {
  @at += @rest().find_where(is_end) else @rest().size
}

fn Scanner.skip_block_comment(edit self) {
  proved require @is_between_chars() and @rest().starts_with("/*")
  claim never panics
  claim terminates
  claim @has_moved(old self, if succeeds { 1 } else { 0 })
  claim if after_comment((old self).rest()[2..], @dialect, 1) is some(after) {
    succeeds and @is_at(after)
  }

  start = @at
  var depth = 1
  @at += 2
  while depth > 0 {
    invariant @at <= @text.size
    invariant after_comment(@rest(), @dialect, depth)
      == after_comment((old self).rest()[2..], @dialect, 1)

    match @rest() {
      [] => {
        @at = start
        fail Flaw.unclosed_comment
      }
      ['*', '/', ..] => {
        depth -= 1
        @at += 2
      }
      ['/', '*', ..] if @dialect is :postgres => {
        depth += 1
        @at += 2
      }
      else => @at += 1
    }
  }
}

fn Scanner.open_code_comment(edit self) -> Token {
  if @code_comment is not none { fail Flaw.differs_by_version }
  @at += 3
  @code_comment = @at
  :symbol("/*!")
}

// The end has to be one token, or the `/` of `*/*` would open a comment, which a literal could
// close.
fn Scanner.close_code_comment(edit self, start: Size) -> Token {
  if find_refused_mark(@text.bytes[start..@at + 1]) is not none { fail Flaw.differs_by_version }
  @at += 2
  @code_comment = none
  :symbol("*/")
}

// An older server skips `/*!80000 … */` without pairing its quotes, and mustn't end it elsewhere.
fn find_refused_mark(contents: [u8]) -> Size? {
  if contents is not ['0'..='9', ..] { return none }
  for at in 0..contents.size {
    if contents[at..] is ['*', '/', ..] | ['/', '*', ..] { return at }
  }

  none
}

// ## Values

// Strings that only have a gap between them are one literal. That covers a doubled quote too.
fn Scanner.read_string(edit self, has_escapes: Bool) -> Token {
  proved require @is_between_chars() and @is_at_string()
  claim never panics
  claim terminates
  claim @has_moved(old self, if succeeds { 1 } else { 0 })
  claim if succeeds { result is :value }
  claim if value_step(after_strings((old self).rest(), @dialect, has_escapes)) is some(step) {
    succeeds and @took(result, step)
  }

  while @is_at_string() {
    invariant if after_strings((old self).rest(), @dialect, has_escapes) is some(after) {
      after_strings(@rest(), @dialect, has_escapes) == after
    }

    @skip_quotes(has_escapes)
    @skip_gap()
  }

  :value
}

fn Scanner.is_at_string(self) -> Bool {
  @rest().starts_with("'") or (@dialect is :mysql and @rest().starts_with("\""))
}

// Moves from an opening quote to just after the next one like it.
fn Scanner.skip_quotes(edit self, has_escapes: Bool) {
  proved require @is_between_chars() and @at < @text.size and @rest()[0] < 128
  claim never panics
  claim terminates
  claim @has_moved(old self, if succeeds { 1 } else { 0 })
  claim if after_quote((old self).rest()[1..], (old self).rest()[0], has_escapes) is some(after) {
    succeeds and @is_at(after)
  }

  quoted = @rest()
  var index = 1
  while index < quoted.size and quoted[index] != quoted[0] {
    invariant if after_quote(quoted[1..], quoted[0], has_escapes) is some(after) {
      1 <= index < quoted.size and after_quote(quoted[index..], quoted[0], has_escapes) == after
    }

    index += if has_escapes and quoted[index] == '\\' { 2 } else { 1 }
  }

  if index >= quoted.size { fail Flaw.unclosed_quote }
  @at += index + 1
}

// Reads `$$text$$` or `$tag$text$tag$`, or returns none if there's no such opening. In MySQL,
// that opening is a string or a name, depending on the version, so it's refused.
fn Scanner.read_dollar_string(edit self) -> Token? {
  proved require @is_between_chars() and @rest() is ['$', ..]
  claim if fails { self == old self }
  claim if succeeds {
    if result is none { self == old self } else { @has_moved(old self, 1) }
  }

  claim if @dialect is :postgres and after_dollar_string((old self).rest()) is some(after) {
    succeeds and result == :value and @is_at(after)
  }

  rest = @text.bytes[@at..]
  tag_end = 1 + try rest[1..].find_where(byte => byte == '$' or not is_word_byte(byte))
  if rest[tag_end] != '$' or find_invisible(rest[..tag_end]) is not none { return none }
  if @dialect is :mysql { fail Flaw.differs_by_version }

  delimiter = rest[..tag_end + 1]
  size = rest[delimiter.size..].find_bytes(delimiter) else fail Flaw.unclosed_quote
  @at += size + 2 * delimiter.size
  :value
}

fn Scanner.read_number(edit self) -> Token {
  proved require @is_between_chars() and @rest() is ['0'..='9' | '.', ..]
  claim never panics
  claim terminates
  claim if succeeds { @has_moved(old self, 1) }
  claim result is :value and @is_at(after_number((old self).rest()))

  bytes = @text.bytes
  if @rest() is ['0', 'x' | 'X' | 'b' | 'B' | 'o' | 'O', first, ..] and hex_digits.has(first) {
    @at = bytes.skip(@at + 2, hex_digits)
    return :value
  }

  @at = bytes.skip(@at, digits)
  if @rest() is ['.', ..] { @at = bytes.skip(@at + 1, digits) }
  if @rest() is ['e' | 'E', '0'..='9', ..] | ['e' | 'E', '+' | '-', '0'..='9', ..] {
    @at = bytes.skip(@at + 2, digits)
  }

  :value
}

// Reads `?`, `?1` or `$1`.
fn Scanner.read_placeholder(edit self) -> Token {
  @at = @text.bytes.skip(@at + 1, digits)
  :value
}

// ## Names and symbols

pub fn is_word_byte(byte: u8) -> Bool {
  byte is 'a'..='z' | 'A'..='Z' | '0'..='9' | '_' | '$' | 128..=255
}

// These look like a blank, or like nothing. In a word, one would make a name of the value after it,
// or hide a keyword such as `copy`.
fn find_invisible(word: [u8]) -> Size? {
  for at in 0..word.size {
    if word[at] >= 128 and word.decode_char(at) is some((char, _)) and is_invisible(char) {
      return at
    }
  }

  none
}

fn is_invisible(char: Char) -> Bool {
  char.is_space() or Int(char) is 0x200b | 0x200e | 0x200f | 0x2060 | 0xfeff
}

// A word may turn out to be a string's prefix, as in `x'ff'`, or in MySQL's `_binary x'ff'`.
fn Scanner.read_word(edit self) -> Token {
  proved require @is_between_chars() and @at < @text.size and is_word_byte(@rest()[0])
  claim never panics
  claim terminates
  claim @has_moved(old self, if succeeds { 1 } else { 0 })
  claim if succeeds and result is :word(word) { @has_passed(old @at + word.size) }
  claim if word_step((old self).rest(), @dialect) is some(step) { succeeds and @took(result, step) }

  start = @at
  @skip_to(byte => not is_word_byte(byte))
  if find_invisible(@text.bytes[start..@at]) is some(offset) {
    @at = start + offset
    fail Flaw.stray_character
  }

  word = @text[start..@at].lower_ascii()
  if word is "b" | "e" | "n" | "x" and @rest().starts_with("'") {
    return @read_string(has_escapes: word == "e" or @dialect is :mysql)
  }

  if @dialect is :mysql and word.starts_with("_") {
    @skip_gap()
    if @rest() is ['0', 'x' | 'b', ..] { return @read_number() }
    if @rest() is ['x' | 'X' | 'b' | 'B', '\'', ..] { @at += 1 }
    if @is_at_string() { return @read_string(has_escapes: true) }
  }

  :word(word)
}

fn Scanner.read_quoted_name(edit self) -> Token {
  proved require @is_between_chars() and @at < @text.size and @rest()[0] < 128
  claim never panics
  claim terminates
  claim @has_moved(old self, if succeeds { 1 } else { 0 })
  claim if name_step((old self).rest()) is some(step) { succeeds and @took(result, step) }

  start = @at
  while @rest().first() == @text[start] {
    invariant if after_name((old self).rest(), @text[start]) is some(after) {
      after_name(@rest(), @text[start]) == after
    }

    @skip_quotes(has_escapes: false)
  }

  :quoted(@text[start..@at])
}

fn Scanner.read_symbol(edit self) -> Token {
  proved require @is_between_chars() and @at < @text.size and @rest()[0] < 128
  claim never panics
  claim terminates
  claim if succeeds { @has_moved(old self, 1) }
  claim if symbol_step((old self).rest(), @dialect) is some(step) {
    succeeds and @took(result, step)
  }

  start = @at
  long_symbols = if @dialect is :mysql { mysql_symbols[..] } else { postgres_symbols[..] }
  @at += long_symbols.first_where(symbol => @rest().starts_with(symbol))?.size else 1
  :symbol(@text[start..@at])
}

// The size of the symbol that `rest` begins with.
pub spec fn symbol_size(rest: [u8], dialect: Dialect) -> Int {
  long_symbols = if dialect is :mysql { mysql_symbols[..] } else { postgres_symbols[..] }
  long_symbols.first_where(symbol => rest.starts_with(symbol.bytes))?.size else 1
}
