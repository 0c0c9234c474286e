// How a statement is written, for the claim that its literals and gaps make no difference. This is
// never built. It follows the two databases' rules and not the scanner, so keep the two apart.
//
// It leaves out nested comments, MySQL's `/*! … */`, MariaDB's `/*M! … */`, a line comment with no
// line break after it, strings side by side, `U&'…'`, `_binary` before a gap or a hex string,
// numbers with `_`, `0X`, `0b` or `0o`, a name that begins with `$`, and a word that touches the
// number before it.
part of tokens

// A statement is a gap, and then some pieces.
pub spec data Piece { lexeme: Lexeme, gap: List<Filler> }

pub spec type Filler =
  | blank(u8)
  | dash_comment(List<u8>)
  | hash_comment(List<u8>)
  | block_comment(List<u8>)

pub spec type Lexeme =
  | string(prefix: List<u8>, quote: u8, body: List<u8>)
  | dollar_string(tag: List<u8>, body: List<u8>)
  | number(whole: List<u8>, fraction: List<u8>, exponent: List<u8>)
  | hex_number(List<u8>)
  | placeholder(sign: u8, number: List<u8>)
  | word(List<u8>)
  | name(quote: u8, body: List<u8>)
  | symbol(List<u8>)

// What a reader may see of a lexeme. Nothing of a literal is in it.
pub spec fn Lexeme.mark(self) -> Mark {
  match self {
    :string(_, _, _)
      | :dollar_string(_, _)
      | :number(_, _, _)
      | :hex_number(_)
      | :placeholder(_, _) => :value
    :word(word) => :word(word.lower_ascii())
    :name(_, _) => :quoted(@text())
    :symbol(symbol) => :symbol(symbol)
  }
}

pub spec fn marks_of(pieces: [Piece]) -> [Mark] { pieces.map(piece => piece.lexeme.mark()) }

pub spec fn is_statement(text: [u8], gap: [Filler], pieces: [Piece], dialect: Dialect) -> Bool {
  text == gap_text(gap) + pieces_text(pieces)
    and is_gap(gap, dialect)
    and are_pieces(pieces, dialect)
}

// ## Spelling

spec fn pieces_text(pieces: [Piece]) -> [u8] {
  piece = pieces.first() else return []
  piece.lexeme.text() + gap_text(piece.gap) + pieces_text(pieces[1..])
}

spec fn gap_text(gap: [Filler]) -> [u8] {
  filler = gap.first() else return []
  filler.text() + gap_text(gap[1..])
}

spec fn Filler.text(self) -> [u8] {
  match self {
    :blank(byte) => [byte]
    :dash_comment(body) => ['-', '-'] + body + ['\n']
    :hash_comment(body) => ['#'] + body + ['\n']
    :block_comment(body) => ['/', '*'] + body + ['*', '/']
  }
}

spec fn Lexeme.text(self) -> [u8] {
  match self {
    :string(prefix, quote, body) => prefix + [quote] + body + [quote]
    :dollar_string(tag, body) => delimiter(tag) + body + delimiter(tag)
    :number(whole, fraction, exponent) => whole + fraction + exponent
    :hex_number(number) => ['0', 'x'] + number
    :placeholder(sign, number) => [sign] + number
    :word(text) | :symbol(text) => text
    :name(quote, body) => [quote] + body + [quote]
  }
}

spec fn delimiter(tag: [u8]) -> [u8] { ['$'] + tag + ['$'] }

// ## What's allowed

spec fn are_pieces(pieces: [Piece], dialect: Dialect) -> Bool {
  piece = pieces.first() else return true
  next = pieces_text(pieces[1..])
  piece.lexeme.is_valid(dialect)
    and piece.lexeme.can_precede(gap_text(piece.gap) + next, next, dialect)
    and is_gap(piece.gap, dialect)
    and are_pieces(pieces[1..], dialect)
}

spec fn is_gap(gap: [Filler], dialect: Dialect) -> Bool {
  every filler in gap { filler.is_valid(dialect) }
}

spec fn Filler.is_valid(self, dialect: Dialect) -> Bool {
  match (self, dialect) {
    (:blank(byte), _) => byte is ' ' | '\t' | '\n' | 11 | 12 | '\r'
    (:dash_comment(body), :postgres) => not body.has('\n') and not body.has('\r')
    (:dash_comment(body), :mysql) => not body.has('\n') and body is [] | [' ' | '\t', ..]
    (:hash_comment(body), _) => not body.has('\n') and dialect is :mysql
    (:block_comment(body), :postgres) =>
      is_before_any(body, ['*', '/'], ['*', '/']) and is_before_any(body, ['*', '/'], ['/', '*'])
    (:block_comment(body), :mysql) =>
      is_before_any(body, ['*', '/'], ['*', '/']) and body is not ['!', ..] | ['M', '!', ..]
  }
}

// In `body + end`, no `part` begins inside the body.
spec fn is_before_any(body: [u8], end: [u8], part: [u8]) -> Bool {
  every at in 0..body.size { not appears_at(body + end, part, at) }
}

spec fn Lexeme.is_valid(self, dialect: Dialect) -> Bool {
  match self {
    :string(prefix, quote, body) => is_string_start(prefix, quote, dialect)
      and is_quoted_body(body, quote, has_escapes: dialect is :mysql or prefix is ['e' | 'E'])
    :dollar_string(tag, body) => dialect is :postgres
      and (tag.is_empty() or (is_name(tag) and not tag.has('$')))
      and is_before_any(body, delimiter(tag), delimiter(tag))
    :number(whole, fraction, exponent) => are_digits(whole)
      and (fraction.is_empty() or (fraction[0] == '.' and are_digits(fraction[1..])))
      and (whole.size > 0 or fraction.size > 1)
      and (exponent.is_empty() or is_exponent(exponent))
    :hex_number(number) => number.size > 0
      and every byte in number { byte is '0'..='9' | 'a'..='f' | 'A'..='F' }
    :placeholder(sign, number) =>
      are_digits(number) and (sign == '?' or (sign == '$' and number.size > 0))
    :word(word) => is_name(word)
    :name(quote, body) => quote == (if dialect is :mysql { '`' } else { '"' })
      and is_quoted_body(body, quote, has_escapes: false)
    :symbol(symbol) => symbol is ['!'..='~', ..]
      and not is_in_name(symbol[0])
      and symbol[0] is not '\'' | '"' | '`' | '\\' | '?'
  }
}

spec fn is_string_start(prefix: [u8], quote: u8, dialect: Dialect) -> Bool {
  match prefix {
    [] => quote == '\'' or (quote == '"' and dialect is :mysql)
    ['b' | 'B' | 'e' | 'E' | 'n' | 'N' | 'x' | 'X'] => quote == '\''
    ['_', ..] => is_name(prefix) and quote is '\'' | '"' and dialect is :mysql
    else => false
  }
}

// Anything may be between quotes, if each quote in it is doubled or escaped.
spec fn is_quoted_body(body: [u8], quote: u8, has_escapes: Bool) -> Bool {
  first = body.first() else return true
  if first == quote or (has_escapes and first == '\\') {
    body.size >= 2
      and (first != quote or body[1] == quote)
      and is_quoted_body(body[2..], quote, has_escapes)
  } else {
    is_quoted_body(body[1..], quote, has_escapes)
  }
}

spec fn is_exponent(text: [u8]) -> Bool {
  text is ['e' | 'E', '0'..='9', ..] | ['e' | 'E', '+' | '-', '0'..='9', ..]
    and are_digits(text[2..])
}

spec fn are_digits(text: [u8]) -> Bool {
  every byte in text { '0' <= byte <= '9' }
}

spec fn is_in_name(byte: u8) -> Bool {
  byte.is_letter() or byte.is_digit() or byte is '_' | '$' or byte >= 128
}

spec fn is_name(text: [u8]) -> Bool {
  text.size > 0
    and text[0] is not '0'..='9' | '$'
    and (every byte in text { is_in_name(byte) })
    and is_visible(text)
}

spec fn is_visible(text: [u8]) -> Bool {
  every at in 0..text.size { not starts_invisible(text[at..]) }
}

// The databases take these for letters, but here they're refused.
spec fn starts_invisible(text: [u8]) -> Bool {
  match text {
    [0xc2, 0x85 | 0xa0, ..] => true                                           // U+0085, U+00A0
    [0xe1, 0x9a, 0x80, ..] => true                                            // U+1680
    [0xe2, 0x80, 0x80..=0x8b | 0x8e | 0x8f | 0xa8 | 0xa9 | 0xaf, ..] => true  // From U+2000
    [0xe2, 0x81, 0x9f | 0xa0, ..] => true                                     // U+205F, U+2060
    [0xe3, 0x80, 0x80, ..] => true                                            // U+3000
    [0xef, 0xbb, 0xbf, ..] => true                                            // U+FEFF
    else => false
  }
}

// It mustn't run together with the text that's `after` it. `next` is that text without its gap.
spec fn Lexeme.can_precede(self, after: [u8], next: [u8], dialect: Dialect) -> Bool {
  touches_name = after.first() is some(byte) and is_in_name(byte)
  is_next_quoted = next is ['\'', ..] or (next is ['"', ..] and dialect is :mysql)
  match self {
    :string(_, _, _) => not is_next_quoted
    :dollar_string(_, _) => true
    :number(_, _, _) | :hex_number(_) | :placeholder(_, _) =>
      not touches_name and after is not ['.', ..]
    :word(['_', ..]) if dialect is :mysql =>
      not touches_name and not is_next_quoted and next is not ['0', ..] | [_, '\'', ..]
    :word([_]) => not touches_name and after is not ['\'', ..] | ['&', '\'', ..]
    :word(_) => not touches_name
    :name(quote, _) => after.first() != quote
    :symbol(symbol) => symbol_size(symbol + after, dialect) == symbol.size
      and symbol + after is not ['-', '-', ..] | ['/', '*', ..] | ['.', '0'..='9', ..]
      and (symbol[0] != '#' or dialect is :postgres)
  }
}
