// Nothing calls these. Each runs the collapser on two statements that begin alike, and is proved to
// leave it in the same state, so whatever follows, their shapes are the same too.
part of lists

// After any tokens, `(?, ?, …)` with any number of values comes to the same as `(?)`.
pub fn list_length_is_ignored(before: [Token], is_square: Bool, more: Size) -> Bool {
  claim result

  var short = Collapser.of(before)
  short.add(:symbol(if is_square { "[" } else { "(" }))
  short.add(:value)

  var long = copy short
  for _ in 0..more {
    invariant long == short or long.has_one_more_value_than(short)

    long.add(:symbol(","))
    long.add(:value)
  }

  end = Token.symbol(if is_square { "]" } else { ")" })
  short.add(end)
  long.add(end)
  long == short
}

// Outside brackets, `values (?), (?), …` with any number of rows comes to the same as `values (?)`.
pub fn row_count_is_ignored(before: [Token], more: Size) -> Bool {
  claim result

  var short = Collapser.of(before)
  if not short.open.is_empty() { return true }
  short.add(:word("values"))
  short.add_row()

  var long = copy short
  for _ in 0..more {
    invariant long == short

    long.add(:symbol(","))
    long.add_row()
  }

  long == short
}

fn Collapser.add_row(edit self) {
  @add(:symbol("("))
  @add(:value)
  @add(:symbol(")"))
}

spec fn Collapser.has_one_more_value_than(self, other: Collapser) -> Bool {
  top = @open.size - 1
  @output == other.output + [:symbol(","), :value]
    and @open.size == other.open.size > 0
    and @open[..top] == other.open[..top]
    and @open[top].start == other.open[top].start
    and @open[top].items == other.open[top].items + [@output.size - 1]
}
