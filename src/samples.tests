// Generated statements for tests. Each is an outline, which is written out with a filling of values
// and gaps. Every string, number and comment in a filling holds one of the `secrets`.
import ./tokens { Dialect }

pub const secrets: List<Text> = ["hunter2", "8675309"]

// `@` is a value, `@@` a list of them and `@@@` a list of rows. A space is a gap, and `~` is a gap
// that may be empty.
pub table Clause | outline: Str {
  columns        | "select a~,~@~,~t.b~-~@ as c from t"
  comparisons    | "where a~=~@ and b~<>~@ or c~>=~@ and d~<~@"
  arithmetic     | "where a~*~@~+~@~/~(~b~)~-~@~=~@~||~e"
  range          | "where a not between @ and @ and b like @ escape @"
  list           | "where a in~(~@@~)~and b not in~(~@@~)"
  pairs          | "where~(~a~,~b~)~in~(~@@@~)"
  array          | "where a~=~any~(~array~[~@@~]~)"
  call           | "order by field~(~id~,~@@~)~,~lower~(~@~)"
  cast           | "set a~=~cast~(~@ as char~(~@~)~)~,~b~=~@"
  choice         | "case a when @ then @ else @ end"
  insert         | "insert into t~(~a~,~b~)~values~@@@~on conflict do nothing"
  subquery       | "from~(~values~@@@~)~v join~(~select~*~from u limit @ offset @~)~w"
  hint           | "select /*! straight_join~*/~*~from t where a~=~@"
}

pub type Outline = List<Clause> where 1 <= it.size <= 4

// What a literal or a comment could hold that might seem to end it, or to begin another.
pub table Trap  | text: Str {
  quote         | "'"
  double_quote  | "\""
  backtick      | "`"
  backslash     | "\\"
  dollars       | "$$"
  tag           | "$ta"
  comment_start | "/*"
  comment_end   | "*/"
  dashes        | "-- "
  hash          | "#"
  line_break    | "\n"
  list_end      | "), ("
  accent        | "é"
}

pub type Style =
  | plain
  | escaped
  | other_quotes
  | prefixed
  | continued
  | cast_or_binary
  | long_cast
  | typed
  | interval
  | array
  | whole
  | signed
  | decimal
  | hex
  | null
  | boolean
  | placeholder
  | named_placeholder

const interval_styles: List<Style> = [:plain, :placeholder, :named_placeholder, :signed, :escaped]

const long_types: List<Text> = [
  "int2[]",
  "numeric(8675309, 2)",
  "double precision",
  "character varying(9)[][]",
  "timestamp(3) with time zone",
  "public.\"Role\"",
]

pub type Gap = nothing | space | line_break | comment | nested_or_hash | line_comment

pub data Choice { style: Style, gap: Gap, traps: List<Trap>, count: Count }
pub type Count = Int where 1 <= it <= 3

// A statement uses its choices in turn, and starts again when they run out.
pub type Filling = List<Choice> where 1 <= it.size <= 8

pub const plain_filling: List<Choice> = [Choice { style: :whole, gap: :space, traps: [], count: 1 }]

pub fn write(outline: Outline, filling: Filling, dialect: Dialect) -> Text {
  var writer = Writer { filling, dialect }
  for clause in outline {
    // Postgres would read the hint as a comment.
    writer.add(
      if clause is :hint and dialect is :postgres { Clause.columns.outline } else { clause.outline }
    )
    writer.add(" ")
  }

  writer.text
}

type Writer { filling: Filling, dialect: Dialect, used: Int = 0, text: Text = "" }

fn Writer.choose(edit self) -> Choice {
  @used += 1
  @filling[@used % @filling.size]
}

fn Writer.add(edit self, outline: Str) {
  var at = 0
  while at < outline.size {
    choice = @choose()
    if outline[at..].starts_with("@@@") {
      @add(List.filled(choice.count, "(~@@~)").join("~,~"))
      at += 3
    } else if outline[at..].starts_with("@@") {
      @add(List.filled(choice.count, "@").join("~,~"))
      at += 2
    } else {
      @add_one(outline[at..at + 1], choice)
      at += 1
    }
  }
}

fn Writer.add_one(edit self, char: Str, choice: Choice) {
  text: Text = match char {
    "@" => choice.value(choice.contents(), @dialect)
    " " if choice.gap is :nothing => " "
    " " | "~" => choice.gap.write(choice.contents(), @dialect)
    else => char
  }

  // Two dashes that touch would be a comment.
  if @text.ends_with("-") and text.starts_with("-") { @text.push(' ') }

  // Postgres has an operator `<@`.
  if @dialect is :postgres and @text.ends_with("<") and text.starts_with("@") { @text.push(' ') }
  @text.add(text)
}

fn Choice.contents(self) -> Text {
  "hunter2" + @traps.map(trap => "{trap.text}hunter2").join("") + (@traps.first()?.text else "")
}

// A value in the choice's style. If it's a string, it quotes any `contents` as a driver would.
pub fn Choice.value(self, contents: Str, dialect: Dialect) -> Text {
  escaped = contents.replace("\\", "\\\\").replace("'", "\\'").replace("\"", "\\\"")
  plain = (if dialect is :mysql { contents.replace("\\", "\\\\") } else { copy contents }).replace(
    "'",
    "''",
  )
  match (@style, dialect) {
    (:plain, _) => "'{plain}'"
    (:escaped, :postgres) => "E'{escaped}'"
    (:escaped, :mysql) => "{if @count == 2 { "_utf8" } else { "_utf8mb4 " }}'{escaped}'"
    (:other_quotes, :postgres) => "$tag${contents.replace("$tag", "$ tag")}$tag$"
    (:other_quotes, :mysql) => "\"{escaped}\""
    (:prefixed, _) => ["N'{plain}'", "U&'{plain}'", "x'8675309a'"][@count - 1]
    (:continued, _) => "'{plain}'\n'{plain}'"
    (:cast_or_binary, :postgres) => "'{plain}'{"::text".repeat(@count)}"
    (:cast_or_binary, :mysql) =>
      ["_binary'{plain}'", "_binary X'8675309a'", "_binary 0x8675309a"][@count - 1]
    (:long_cast, :postgres) => "'{plain}'::{long_types[@traps.size % long_types.size]}"
    (:array, :postgres) => {
      items = List.filled(@count - 1, "'{plain}'").join(", ")
      ["ARRAY[{items}]", "array[[{items}], [-8675309]]", "array[{items}]::text[]"][@traps.size % 3]
    }
    (:interval, :postgres) => {
      inner = Choice { ..self, style: interval_styles[@traps.size % interval_styles.size] }
      "{["INTERVAL", "interval", "interval (3)"][@count - 1]} {inner.value(contents, dialect)}"
    }
    (:typed | :interval | :long_cast | :array, _) =>
      "{["DATE", "time", "timestamp"][@count - 1]} '{plain}'"
    (:whole, _) => "8675309"
    (:signed, _) => ["-8675309", "+8675309", "- .8675309"][@count - 1]
    (:decimal, _) => ["8675309.", "1.8675309e-3", "1E8675309"][@count - 1]
    (:hex, _) => "0x8675309F"
    (:null, _) => "NULL"
    (:boolean, _) => ["true", "FALSE", "True"][@count - 1]
    (:placeholder, _) => ["?", "$8675309", "%(id)s"][@count - 1]
    (:named_placeholder, _) => "{[":", "@", "@__"][@count - 1]}hunter2_{@traps.size}"
  }
}

// If it's a comment, it has as much of `contents` as it can hold.
pub fn Gap.write(self, contents: Str, dialect: Dialect) -> Text {
  line = contents.replace("\n", "").replace("\r", "")
  block = contents.replace("*", "")
  match (self, dialect) {
    (:nothing, _) => ""
    (:space, _) => " \t"
    (:line_break, _) => "\r\n"
    (:comment, _) => "/* {block} */"
    (:nested_or_hash, :postgres) => "/* /* {block} */ {block} */"
    (:nested_or_hash, :mysql) => "#{line}\n"
    (:line_comment, _) => "-- {line}\n"
  }
}
