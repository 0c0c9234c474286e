// Reads a statement that was refused again, to find where its tokens and its fault are.
part of tokens

pub data Fault { flaw: Flaw, at: Size }

// Where a token is written. A string's span includes the gap after it.
pub data Span { start: Size, end: Size }

pub type Scan {
  pub readonly tokens: List<Token> = [],
  pub readonly spans: List<Span> = [],
  pub readonly fault: Fault? = none,
}
  claim @spans.size == @tokens.size

// They're in order, before `end`, and split no character.
pub spec fn lie_in(spans: [Span], text: Str, end: Int) -> Bool {
  (every span in spans {
    span.start <= span.end <= end and text.is_boundary(span.start) and text.is_boundary(span.end)
  })
    and every j in 0..spans.size {
      every i in 0..j { spans[i].end <= spans[j].start }
    }
}

// Stands for a token that couldn't be read.
pub const broken: Token = :symbol("")

// Reads as far as `split` does. If that fails in a token, the last token is `broken`.
pub fn scan(text: Str, dialect: Dialect) -> Scan {
  claim never panics
  claim terminates
  claim lie_in(result.spans, text, text.size)

  var scanner = Scanner { text, dialect }, found = Scan {}
  loop {
    // Wherever the scanner stops, `locate_fault` can look at the text around it.
    invariant scanner.text == text and scanner.is_between_chars() and scanner.is_past_opening()
    invariant lie_in(found.spans, text, scanner.at)
    decreases text.size - scanner.at

    scanner.skip_gap() catch flaw { return Scan { ..found, fault: scanner.locate_fault(flaw) } }
    if scanner.at == text.size { break }

    start = scanner.at
    token = scanner.read_token() catch flaw {
      if flaw is :unclosed_quote { scanner.at = start }  // Before any prefix or doubled quote.
      found.add(broken, start, start)
      return Scan { ..found, fault: scanner.locate_fault(flaw) }
    }

    // The scanner may have skipped the gap after a word.
    found.add(token, start, if token is :word(word) { start + word.size } else { scanner.at })
  }

  if scanner.code_comment is none { return found }
  Scan { ..found, fault: scanner.locate_fault(:unclosed_comment) }
}

fn Scan.add(edit self, take token: Token, start: Size, end: Size) {
  @tokens.push(token)
  @spans.push(Span { start, end })
}

// The scanner has stopped at `flaw`. It only judges a `/*! … */` at its end, so one that's still
// open may have a fault further left.
fn Scanner.locate_fault(self, flaw: Flaw) -> Fault {
  proved require @is_between_chars() and @is_past_opening()
  claim never panics

  if @code_comment is some(start) {
    if not @rest().contains("*/") { return Fault { flaw: :unclosed_comment, at: start - 3 } }
    if find_refused_mark(@text.bytes[start..@at + 1]) is some(offset) {
      return Fault { flaw: :differs_by_version, at: start + offset }
    }
  }

  Fault { flaw, at: @at }
}
