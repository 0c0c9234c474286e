// Writes a shape's tokens as one line of text.
import codec
import sha256
import ./tokens { Dialect, Token }
import ./values { keywords }

// A longer shape loses its middle, so that each one takes little room.
const max_shape_size = 4_096

pub fn write(parts: [Token], dialect: Dialect) -> Text {
  var text = ""
  for index, part in parts {
    if index > 0 and has_space_between(parts[index - 1], part, dialect) { text.push(' ') }
    match part {
      :value => text.push('?')
      :symbol(symbol) => text.add(symbol)
      :word(name) | :quoted(name) => add_name(edit text, name)
    }
  }

  shorten(text)
}

fn has_space_between(left: Token, right: Token, dialect: Dialect) -> Bool {
  match (left, right) {
    (:symbol("(" | "[" | "." | "::" | "@"), _) => false
    (:symbol("@@"), _) if dialect is :mysql => false  // It begins a name, as in `@@version`.
    (_, :symbol("," | ")" | "[" | "]" | "." | "::" | ";")) => false
    (:word(word), :symbol("(")) => keywords.has(word)
    else => true
  }
}

// A name may hold anything, but mustn't break a reply's lines or control a reader's terminal.
fn add_name(edit text: Text, name: Str) {
  for char in name.chars {
    if char.is_unsafe_to_print() { text.add("\\u{Int(char).hex(4)}") } else { text.push_char(char) }
  }
}

// The hash keeps apart two shapes that differ only in the part that's cut.
fn shorten(take text: Text) -> Text {
  if text.size <= max_shape_size { return text }
  cut = " ...{codec.hex(sha256.sha256(text)[..16])}... "
  kept = (max_shape_size - cut.size) / 2
  "{text.first_bytes(kept)}{cut}{text.last_bytes(kept)}"
}
