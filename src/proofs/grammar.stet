// Why the plain reading of a statement gives the marks of its pieces.
part of tokens

proof fn statement_is_read(text: [u8], gap: [Filler], pieces: [Piece], dialect: Dialect) {
  require is_statement(text, gap, pieces, dialect)
  claim reading(text, dialect) == marks_of(pieces)

  gap_is_skipped(gap, pieces_text(pieces), dialect)
  pieces_start_with_no_gap(pieces, dialect)
  pieces_are_read(text, pieces, dialect)
}

proof fn pieces_are_read(rest: [u8], pieces: [Piece], dialect: Dialect) {
  require are_pieces(pieces, dialect), after_gap(rest, dialect) == pieces_text(pieces)
  claim reading(rest, dialect) == marks_of(pieces)
  decreases pieces.size

  if pieces.first() is some(piece) {
    next = pieces_text(pieces[1..])
    after = gap_text(piece.gap) + next
    gap_is_skipped(piece.gap, next, dialect)
    pieces_start_with_no_gap(pieces[1..], dialect)
    lexeme_is_read(piece.lexeme, after, next, dialect)
    if first_step(piece.lexeme.text() + after, dialect) is some(step) {
      pieces_are_read(step.after, pieces[1..], dialect)
      prove marks_of(pieces) == [step.mark] + marks_of(pieces[1..])
    }
  }
}

proof fn pieces_start_with_no_gap(pieces: [Piece], dialect: Dialect) {
  require are_pieces(pieces, dialect)
  claim after_gap(pieces_text(pieces), dialect) == pieces_text(pieces)
}

// ## Gaps

proof fn gap_is_skipped(gap: [Filler], next: [u8], dialect: Dialect) {
  require is_gap(gap, dialect)
  claim after_gap(gap_text(gap) + next, dialect) == after_gap(next, dialect)

  if gap.first() is some(filler) {
    gap_is_skipped(gap[1..], next, dialect)
    filler_is_skipped(filler, gap_text(gap[1..]) + next, dialect)
  }
}

proof fn filler_is_skipped(filler: Filler, next: [u8], dialect: Dialect) {
  require filler.is_valid(dialect)
  claim after_gap(filler.text() + next, dialect) == after_gap(next, dialect)

  rest = filler.text() + next
  match filler {
    :blank(_) => prove rest[1..] == next
    :dash_comment(_) | :hash_comment(_) => {}
    :block_comment(body) => { comment_ends(body, 0, next, dialect) }
  }
}

proof fn comment_ends(body: [u8], at: Int, next: [u8], dialect: Dialect) {
  require 0 <= at <= body.size, Filler.block_comment(body).is_valid(dialect)
  claim after_comment(body[at..] + ['*', '/'] + next, dialect, 1) == next
  decreases body.size - at

  if at < body.size { comment_ends(body, at + 1, next, dialect) }
}

// ## Lexemes

spec fn is_step(step: Step?, mark: Mark, after: [u8], next: [u8]) -> Bool {
  step is some(taken) and taken.mark == mark and (taken.after == after or taken.after == next)
}

proof fn lexeme_is_read(lexeme: Lexeme, after: [u8], next: [u8], dialect: Dialect) {
  require lexeme.is_valid(dialect),
    lexeme.can_precede(after, next, dialect),
    after_gap(after, dialect) == next
  claim lexeme.text().size > 0
    and is_step(first_step(lexeme.text() + after, dialect), lexeme.mark(), after, next)

  rest = lexeme.text() + after
  match lexeme {
    :string(prefix, quote, body) => {
      string_ends(body, quote, dialect is :mysql or prefix is ['e' | 'E'], after, next, dialect)
      quoted = [quote] + body + [quote] + after
      prove rest == prefix + quoted
      if prefix.size > 0 {
        word_ends(prefix, quoted)
        prove after_gap(quoted, dialect) == quoted
        prove first_step(rest, dialect) == word_step(rest, dialect)
      }
    }
    :dollar_string(tag, body) => dollar_string_ends(tag, body, after)
    :number(whole, fraction, exponent) => { number_ends(whole, fraction, exponent, after) }
    :name(quote, body) => name_ends(body, quote, after)
    :hex_number(_) | :placeholder(_, _) | :word(_) | :symbol(_) => {}
  }
}

proof fn string_ends(
  body: [u8],
  quote: u8,
  has_escapes: Bool,
  after: [u8],
  next: [u8],
  dialect: Dialect,
) {
  require starts_string([quote], dialect), is_quoted_body(body, quote, has_escapes)
  require after_gap(after, dialect) == next, not starts_string(next, dialect)
  claim after_strings([quote] + body + [quote] + after, dialect, has_escapes) == next
  decreases body.size

  if body.first() is some(first) {
    size = if first == quote or (has_escapes and first == '\\') { 2 } else { 1 }
    string_ends(body[size..], quote, has_escapes, after, next, dialect)
  }
}

proof fn name_ends(body: [u8], quote: u8, after: [u8]) {
  require is_quoted_body(body, quote, false), after.first() != quote
  claim after_name([quote] + body + [quote] + after, quote) == after
  decreases body.size

  if body.first() is some(first) {
    size = if first == quote { 2 } else { 1 }
    name_ends(body[size..], quote, after)
  }
}

proof fn dollar_string_ends(tag: [u8], body: [u8], after: [u8]) {
  require Lexeme.dollar_string(tag, body).is_valid(:postgres)
  claim after_dollar_string(delimiter(tag) + body + delimiter(tag) + after) == after

  rest = delimiter(tag) + body + delimiter(tag) + after
  inside = rest[tag.size + 2..]
  prove rest[..tag.size + 2] == delimiter(tag)
  prove inside == body + delimiter(tag) + after
  prove appears_at(inside, delimiter(tag), body.size)
}

proof fn word_ends(word: [u8], after: [u8]) {
  require is_name(word), after.is_empty() or not is_in_name(after[0])
  claim word_size(word + after) == word.size
  claim (word + after)[..word.size] == word and (word + after)[word.size..] == after
}

proof fn digits_end(number: [u8], after: [u8]) {
  require are_digits(number), after is not ['0'..='9' | '_', ..]
  claim after_digits(number + after) == after
}

proof fn number_ends(whole: [u8], fraction: [u8], exponent: [u8], after: [u8]) {
  require Lexeme.number(whole, fraction, exponent).is_valid(:postgres)
  require after.is_empty() or (not is_in_name(after[0]) and after[0] != '.')
  claim after_number(whole + fraction + exponent + after) == after

  digits_end(whole, fraction + (exponent + after))
  prove whole + fraction + exponent + after == whole + (fraction + (exponent + after))

  prove after_fraction(fraction + (exponent + after)) == exponent + after
}

// ## The grammar isn't empty

// A driver's quoting: each quote is doubled, and so is each backslash where that's an escape.
spec fn escaped(contents: [u8], has_escapes: Bool) -> [u8] {
  claim is_quoted_body(result, '\'', has_escapes)

  first = contents.first() else return []
  later = escaped(contents[1..], has_escapes)
  is_special = first == '\'' or (has_escapes and first == '\\')
  prove ([first, first] + later)[2..] == later and ([first] + later)[1..] == later
  if is_special { [first, first] + later } else { [first] + later }
}

// `id='…'or 7` is a statement, whatever is in the string.
pub proof fn an_example_is_a_statement(contents: [u8], dialect: Dialect) {
  spec body = escaped(contents, dialect is :mysql)
  spec pieces = [
    Piece { lexeme: :word(['i', 'd']), gap: [] },
    Piece { lexeme: :symbol(['=']), gap: [] },
    Piece { lexeme: :string([], '\'', body), gap: [] },
    Piece { lexeme: :word(['o', 'r']), gap: [:blank(' ')] },
    Piece { lexeme: :number(['7'], [], []), gap: [] },
  ]
  claim is_statement(['i', 'd', '=', '\''] + body + ['\'', 'o', 'r', ' ', '7'], [], pieces, dialect)

  prove pieces_text(pieces[4..]) == ['7'] and are_pieces(pieces[4..], dialect)
  prove pieces_text(pieces[3..]) == ['o', 'r', ' ', '7'] and are_pieces(pieces[3..], dialect)
  quoted = ['\''] + body + ['\'', 'o', 'r', ' ', '7']
  prove pieces_text(pieces[2..]) == quoted and are_pieces(pieces[2..], dialect)
}
