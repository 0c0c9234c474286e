// Collapses lists of values and rows, so that their lengths make no difference to a shape.
import ./tokens { Token }

part proofs/lists

// Drops each value in brackets that repeats the one before it, and each row that does, so that
// `values (1, 2), (3, 4)` becomes `values (?)`.
pub fn collapse(take parts: List<Token>) -> List<Token> { Collapser.of(parts).output }

// A bracket that's still open. `items` has the position in the output where each item starts.
type Bracket { start: Size, items: List<Size> }

type Collapser { output: List<Token> = [], open: List<Bracket> = [] }
  claim every bracket in @open { bracket.lies_in(@output) }
  claim every j in 0..@open.size {
    every i in 0..j {
      every item in @open[i].items { item <= @open[j].start }
    }
  }

// Its first item follows its opening bracket, and each of the others follows a later comma.
spec fn Bracket.lies_in(self, output: [Token]) -> Bool {
  @items.size > 0
    and (every item in @items { @start < item <= output.size })
    and (every j in 0..@items.size {
      every i in 0..j { @items[i] < @items[j] }
    })
    and output[@items[0] - 1] is :symbol("(" | "[")
    and every at in 1..@items.size { output[@items[at] - 1] is :symbol(",") }
}

fn Collapser.of(take parts: List<Token>) -> Collapser {
  var collapser = Collapser {}
  for part in take parts { collapser.add(part) }
  collapser
}

fn Collapser.add(edit self, take part: Token) {
  match part {
    :symbol("(" | "[") => @open_bracket(part)
    :symbol(",") if not @open.is_empty() => @next_item(part)
    :symbol(")" | "]") if not @open.is_empty() => @close_bracket(part)
    else => @output.push(part)
  }
}

fn Collapser.open_bracket(edit self, take part: Token) {
  proved require part is :symbol("(" | "[")
  claim never panics

  start = if @output is [.., :word("row")] { @output.size - 1 } else { @output.size }
  @output.push(part)
  @open.push(Bracket { start, items: [@output.size] })
}

fn Collapser.next_item(edit self, take part: Token) {
  proved require part is :symbol(",") and @open.size > 0
  claim never panics

  edit bracket = @open[@open.size - 1]
  bracket.drop_repeated_item(edit @output)
  @output.push(part)
  bracket.items.push(@output.size)
}

fn Collapser.close_bracket(edit self, take part: Token) {
  proved require @open.size > 0
  claim never panics

  var bracket = @open.remove(@open.size - 1)
  if @output is [.., :word("in"), :symbol("(")] { @output.push(:value) }
  bracket.drop_repeated_item(edit @output)
  @output.push(part)
  if is_repeated_row(@output, bracket.start) {
    @output.truncate(bracket.start - 1)

    // In a subquery, that row had begun an item of the outer bracket.
    if @open.last()?.items.last() == bracket.start { _ = @open[@open.size - 1].items.pop() }
  }
}

fn Bracket.drop_repeated_item(edit self, edit output: List<Token>) {
  proved require @lies_in(output)
  claim never panics
  claim @lies_in(output) and @start == old @start and output.is_prefix_of(old output)
  claim @items.is_prefix_of(old @items)

  [.., previous, last] = @items else return
  if output[previous..last - 1] == output[last..] and output[last..].has(:value) {
    output.truncate(last - 1)
    _ = @items.pop()
  }
}

// The rows of an insert have no bracket around them all, so they aren't items.
fn is_repeated_row(output: [Token], start: Size) -> Bool {
  comma = start - 1
  previous = comma - (output.size - start)
  previous >= 1
    and output[comma] is :symbol(",")
    and output[previous - 1] is :word("values" | "value") | :symbol(",")
    and ends_with(output[..comma], output[start..])
}

// Going backward, a comparison can't get past the earlier row's opening bracket. Going forward, it
// could follow a long run of `,(` again at each `)`.
fn ends_with(parts: [Token], row: [Token]) -> Bool {
  require row.size <= parts.size
  claim result == (parts[parts.size - row.size..] == row)

  for back in 1..=row.size {
    if parts[parts.size - back] != row[row.size - back] { return false }
  }

  true
}
