import ./samples { Choice, Filling, Gap, Outline, Style }
import ./values { keywords }

fn shape(statement: Str) -> Text { shape_of(statement, :postgres).text }

test "a shape reads like its statement" {
  expect shape("SELECT u.*,count( * )FROM \"Users\" u\n WHERE u.id IN(1,2) AND name='ann' ; -- bo")
    == `select u.*, count(*) from "Users" u where u.id in (?) and name = ?`
  expect shape("insert into t (a, b, c) values (1, 'x', now()), (2, null, now()) returning id")
    == "insert into t(a, b, c) values (?, now()) returning id"
}

test "signs, constants, casts and placeholders are all values" {
  value = each("-1", "+ 2", "NULL", "true", "False", "'x'::date", ":id", "%s", "%(id_1)s", "$1")
  expect shape("select {value} from t where a={value} and b - {value} between {value} and {value}")
    == "select ? from t where a = ? and b - ? between ? and ?"
}

test "a placeholder of .NET is a value, with or without a space before it" {
  statement = "select * from t where {each("id=@p0", "id = @__id_0", "id = 7")}"
  expect shape_of(statement, each(Dialect.all)).text == "select * from t where id = ?"
}

test "after any word or symbol, a name with an at sign is a value just if one with a colon is" {
  dialect = each(Dialect.all)
  symbols = tokens.word_list("( ) [ ] , ; . = < > <= >= <> != <=> << + - * / % || && -> @ @> <@ @@")
  for place in keywords.keys() + tokens.word_list("a 1 into t.set") + symbols {
    with_colon = shape_of("a {place} :name", dialect).text
    for space in [" ", ""] {
      // These would run together as an operator.
      if space == "" and (place.ends_with("@") or (place == "<" and dialect is :postgres)) {
        continue
      }

      with_at = shape_of("a {place}{space}@name", dialect).text
      expect if with_colon.contains("name") {
        with_at.ends_with("@name")
      } else {
        with_at == with_colon
      }
    }
  }
}

test "a system variable, an operator with an at sign, and an account's host aren't placeholders" {
  for (dialect, statement) in [
    (Dialect.mysql, "select @@version"),
    (Dialect.mysql, "set @@session.sql_mode = @@global.sql_mode"),
    (Dialect.mysql, "show grants for ann @localhost"),
    (Dialect.postgres, "select * from t where a @> b and c <@ d and e @@ f"),
  ] {
    expect shape_of(statement, dialect).text == statement
  }

  expect shape("a@>b and c<@d and e@@f") == "a @> b and c <@ d and e @@ f"
}

test "a sign is part of the value wherever an operand can begin" {
  places = """
    all and any between by case default distinct div else escape for from having in interval
    like limit mod not offset on or return returning select set then to when where xor
    ( [ , = < + * ||
    """

  for place in places.words() {
    for value in ["-1", "- -1", "+-1", ":id"] {
      expect shape("a {place} {value}") == shape("a {place} 1")
    }
  }
}

test "an operator after a column isn't a sign, and a sign after a keyword isn't an operator" {
  expect shape("update seq set next = next + 1") == "update seq set next = next + ?"
  expect shape("a between symmetric -1 and 1") == shape("a between symmetric 1 and 1")
}

test "whatever a column is called, the operator after it is kept" {
  // Postgres doesn't reserve these, and any word may follow a table's name.
  operand: Text = each(
    each("first", "next", "rows", "range", "groups", "zone", "price"),
    "t.{each(keywords.keys())}",
    "a::timestamp {each("with", "without")} time zone",
  )

  statement = "select {operand} {each("+", "-")} ? from t"
  expect shape(statement) == statement
}

test "wherever a number may stand in a statement, its sign makes no difference" {
  value = each("-1", "- -1", "+-1", ":id")
  for statement in [
    "select distinctrow @",
    "select high_priority @",
    "select straight_join @",
    "select sql_no_cache sql_calc_found_rows @",
    "a between symmetric @ and @ or a between asymmetric @ and @",
    "fetch first @ rows only; fetch next @ from c; fetch relative @ from c",
    "set time zone @; set local time zone @; select a at time zone @",
  ] {
    expect shape(statement.replace("@", value)) == shape(statement.replace("@", "1"))
  }
}

test "a value's own cast makes no difference when the statement casts it again" {
  value = each("null", "'2027-01-07'", "'2027-01-07T09:00'::timestamp", "-1::int::text")
  expect shape("a = {value}::date and b = {value}::numeric(9)") == "a = ? and b = ?"
}

test "an array or a value with a type has the shape of any other value" {
  value = each("array[1, 2]", "'\{1,2}'::int2[]", "'\{99999}'::int4[]", "date '2027-01-07'")
  expect shape("a = any({value})") == shape("a = any('\{}')")
  expect shape("values (1, {value}), (2, null), (3, {value})") == "values (?)"
}

test "in Postgres, a value after interval is one value" {
  expect shape("insert into t values (1, interval '1 day'), (2, null), (3, interval '2 days')")
    == "insert into t values (?)"
  value = each("$1", "'1 day'", "(3) '1 day'", "%s", "%(age)s", ":age", "-1", "null")
  expect shape("select now() - interval {value}") == "select now() - ?"
}

test "any other interval stays in the shape" {
  for statement in [
    "select interval from t where interval = ? and t.interval - ? > a",
    "select cast(? as interval)",
    "select interval a",
  ] {
    expect shape_of(statement, each(Dialect.all)).text == statement
  }

  expect shape("select a::interval + '1 day'").starts_with("select a::interval ")
  expect shape_of("select now() - interval 1 day", :mysql).text == "select now() - interval ? day"
}

test "what only looks like a value is kept" {
  for statement in [
    "a is null or b is not null",
    "a - ? + (b) - ? + c % s + d[? : e]",
    "a::numeric(?) + a::int[] + a::double precision + a::text",
    "array[a, ?] || array[[?, b]] || c[?][?]",
    "date(a) + date - ? + time",
    "pow(a, a)",
    "a = - + b and c - - d and e = -",
  ] {
    expect shape(statement) == statement
  }
}

test "value lists of any length share a shape" {
  for (expected, statements) in [
    ("a in (?)", "a in ();a in (1);a in (1, -2, null, 'x'::uuid)"),
    ("any (?)", "any(array[]);any(array[1]);any(array[1,2,3])"),
    ("(a, b) in ((?))", "(a,b) in ((1,2));(a,b) in ((1,2),(3,4),(5,6))"),
    ("in (lower(?))", "in (lower('a'));in (lower('a'), lower('b'))"),
    ("values (?) on conflict", "values (1, 2) on conflict;values (1, default), (3, 4) on conflict"),
    ("t value(?)", "t value (1);t value (1), (2), (3)"),
    ("(values (?))", "(values (1));(values (1), (2), (3))"),
    ("in ((?) + (?))", "in ((1) + (2));in ((1) + (2), (3) + (4))"),
    ("values row(?)", "values row(1);values row(1), row(2), row(3)"),
    ("field(id, ?)", "field(id, 1);field(id, 1, 2, 3)"),
  ] {
    for statement in statements.split(';') { expect shape(statement) == expected }
  }
}

test "statements that differ in more than that have different shapes" {
  endings: List<Str> = [
    "a = 1",
    "b = 1",
    "a < 1",
    "a <= 1",
    "a = b",
    "a = -b",
    "a + 1",
    "a - 1",
    "a in (1)",
    "a in (1, b)",
    "a not in (1)",
    "a is null",
    "a = 1 or a = 2",
    `"A" = 1`,
    `"a" = 1`,
  ]

  expect Set.of(endings.map(ending => shape("select 1 from t where {ending}"))).size == endings.size
}

test "a savepoint's name is a value, and the other words stay" {
  dialect = each(Dialect.all)
  for (statement, expected) in [
    ("ROLLBACK TO SAVEPOINT sp_3", "rollback to savepoint ?"),
    ("rollback work to a", "rollback work to ?"),
    ("release a", "release ?"),
    (
      "savepoint a; update t set b = 1; release savepoint a",
      "savepoint ?; update t set b = ?; release savepoint ?",
    ),
    ("select savepoint, release from t", "select savepoint, release from t"),
  ] {
    expect shape_of(statement, dialect).text == expected
  }
}

test "what only looks like MariaDB's comment does no harm" {
  for statement in [
    "select '/*M!'",
    "select \"/*M!\"",
    "select /* M! */ 1",
    "select /*M*/ 1 /* /*M! */ -- /*M!",
  ] {
    expect shape_of(statement, :mysql).text == "select ?"
  }

  expect shape_of("select `/*M!`", :mysql).text == "select `/*M!`"
  expect shape("select /*M! a */ 1") == "select ?"
}

test "an invisible character may be in quotes or a comment, and a name may have other letters" {
  dialect = each(Dialect.all)
  expect shape_of("select 'a\u{a0}b' /* \u{feff} */ from t", dialect).text == "select ? from t"
  expect shape_of("select prénom, 名前 from t", dialect).text == "select prénom, 名前 from t"
  expect shape("select \"c\u{a0}d\" from t") == "select \"c\u{a0}d\" from t"
  expect shape_of("select `c\u{a0}d` from t", :mysql).text == "select `c\u{a0}d` from t"
}

test "a long shape keeps its two ends, and stays apart from others" {
  columns = "é,".repeat(2_000)
  long = shape("select {columns} a, {columns} z from t where id = 7")
  expect long.size <= 4_096 and long.starts_with("select é, ") and long.ends_with("where id = ?")
  expect long != shape("select {columns} b, {columns} z from t where id = 7")
}

expect shape("select \"a\nb\u{1b}\"") == `select "a\u000ab\u001b"`
expect shape("select \"\u{7f}\u{9b}\u{202e}\"") == `select "\u007f\u009b\u202e"`
expect shape("select 1;; ;") == "select ?"
expect shape(" /* ann */ ;") fails :empty

// ## Generated statements

// A filling's strings and comments only hold traps and secrets. These may hold any text.
fn between_gaps(choice: Choice, contents: Str, comment: Str, dialect: Dialect) -> Text {
  gap = choice.gap.write(comment, dialect)
  "{gap}{choice.value(contents, dialect)}{gap}"
}

test "any text in any style of value, and in any comment, is dropped" (
  choice: Choice,
  contents: Text,
  comment: Text,
) {
  for dialect in Dialect.all {
    for style in Style.all {
      for gap in Gap.all {
        value = between_gaps(Choice { ..choice, style, gap }, contents, comment, dialect)
        expect shape_of("select a={value}||b", dialect).text == "select a = ? || b"
      }
    }
  }
}

test "whatever the values, the spacing and the lists, the shape is the same" (
  first: (Choice, Text, Text),
  more: List<(Choice, Text, Text)>,
  dialect: Dialect,
) {
  values = ([first] + more).map(
    ((choice, contents, comment)) => between_gaps(choice, contents, comment, dialect)
  )

  rows = values.map(value => "({value},{values[0]})").join(",")
  statement =
    "with v as(values{rows})select*from t where a={values[0]}||b and c in({values.join(",")})"
  expect shape_of(statement, dialect).text
    == "with v as (values (?)) select * from t where a = ? || b and c in (?)"
}

test "any statement has the shape that it has with plain numbers, spaces and lists of one" (
  outline: Outline,
  filling: Filling,
  dialect: Dialect,
) {
  plain = shape_of(samples.write(outline, samples.plain_filling, dialect), dialect)
  expect shape_of(samples.write(outline, filling, dialect), dialect) == plain
  expect not samples.secrets.any(secret => plain.text.contains(secret))
}

// Drivers often cut a long statement short before they log it.
test "wherever a statement is cut off, it's refused or shows no literal" (
  clause: samples.Clause,
  filling: Filling,
  dialect: Dialect,
) {
  statement = samples.write([clause], filling, dialect).first_bytes(300)
  for size in 0..=statement.size {
    cut = shape_of(statement.first_bytes(size), dialect) catch _ { continue }
    expect not cut.text.contains("hun") and not cut.text.contains("867")
  }
}

type Traps = List<samples.Trap> where it.size <= 3

// These are the things that the grammar leaves out, and that may hold a quote or seem to be one.
test "after any odd comment or name that MySQL allows, a literal is refused or hidden" (
  inside: Traps,
  in_literal: Traps,
) {
  words = inside.map(trap => trap.text.replace("*", "")).join(" ")
  odd: Text = each("/*!99999 {words} */", "/*+ {words} */", "$$", "$ta$", "$ta", "1$$")
  for ending in ["", "-- ", "#"] {
    contents = in_literal.map(trap => "{trap.text}$ hunter2 ").join("") + "hunter2 {ending}"
    literal = contents.replace("\\", "\\\\").replace("'", "''")
    read = shape_of("select {odd} , '{literal}'", :mysql) catch _ { continue }
    expect not read.text.contains("hunter2")
  }
}

test "in any comment that MySQL or MariaDB runs, a literal is refused or hidden" (traps: Traps) {
  opening = "/*{each("!", "M!")}{each("", "50001", "100100")}"

  // A gap is skipped in its own way after a string, and after what may be a character set.
  before = each("", "select", "select 'a'", "select _utf8", "select a*", "select /*! a")
  for ending in ["", "-- ", "#"] {
    contents = traps.map(trap => "{trap.text} hunter2 ").join("") + "*/ hunter2 {ending}"
    literal = contents.replace("\\", "\\\\").replace("'", "''")
    read = shape_of("{before}{opening} '{literal}' */ 1", :mysql) catch _ { continue }
    expect not read.text.contains("hunter2")
  }
}

const savepoint_commands: List<Text> = [
  "savepoint",
  "release",
  "release savepoint",
  "rollback to",
  "rollback to savepoint",
  "rollback work to",
  "rollback work to savepoint",
  "rollback transaction to",
  "rollback transaction to savepoint",
]

// The ways that a dialect can spell a name. Postgres doesn't reserve these words.
fn names(contents: Str, dialect: Dialect) -> List<Text> {
  bare = tokens.word_list("s1_x{contents.size} _sp é$ savepoint release work transaction date")
  quoted = "\"{contents.replace("\"", "\"\"")}\""
  bare + match dialect {
    :postgres => [quoted, "U&{quoted}", "u&{quoted} UESCAPE '!'"]
    :mysql => ["`{contents.replace("`", "``")}`", "\"sp\"", "{contents.size}_sp", "3e85fa"]
  }
}

test "whatever a savepoint is called, in any command and any place, the shape is the same" (
  traps: Traps,
  gap: Gap,
  comment: Text,
  dialect: Dialect,
) {
  space = "{gap.write(comment, dialect)} "
  for command in savepoint_commands {
    for name in names("sp" + traps.map(trap => copy trap.text).join(""), dialect) {
      statement = "{command.upper_ascii().replace(" ", space)}{space}{name}{space}"
      expect shape_of(statement, dialect).text == "{command} ?"
      expect shape_of("begin;{statement};{statement};commit", dialect).text
        == "begin; {command} ?; {command} ?; commit"
    }
  }
}

test "a savepoint's words are names anywhere but at the start of a statement" {
  before = each("select", "begin; select", "select a,", "update t.", "alter table t add")
  statement = "{before} {each(savepoint_commands)} a".replace(". ", ".")
  expect shape_of(statement, each(Dialect.all)).text == statement
}

test "the words around a savepoint's name stay in the shape" {
  dialect = each(Dialect.all)
  for statement in [
    "rollback work",
    "rollback transaction and chain",
    "rollback and no release",
    "commit release; select a",
    "savepoint; release; rollback to; a",
    "savepoint ? on rollback retain cursors",
  ] {
    expect shape_of(statement.replace("?", "a"), dialect).text == statement
  }
}

// To Postgres, `from stdout` is another way to write `from stdin`.
const copies_from_client: List<Text> = [
  "copy users from stdin",
  "COPY public.\"Users\" ( id , \"from\" ) FROM STDIN WITH ( FORMAT csv , DELIMITER ';' )",
  "copy binary stdin from stdin",
  "copy t.from with oids from stdin using delimiters ',' csv header",
  "copy users from stdin where a is distinct from b",
  "copy users from stdout",
]

test "a copy from the client is taken alone, and refused with any rows after it" (
  cells: Traps,
  gap: Gap,
  comment: Text,
  dialect: Dialect,
) {
  row = cells.map(trap => "\t{trap.text}hunter2").join("")
  space = gap.write(comment, dialect)
  for before in ["", "begin;", "copy a to stdout; select ';' from t ; "] {
    for command in copies_from_client {
      statement = before + command.replace(" ", "{space} ")
      expect shape_of("{statement};{space}", dialect) == shape_of(statement, dialect)
      for start in ["1", "hunter2", "'a'", ";", "select 1;", "/**/ -"] {
        pasted = "{statement};{space}\n{start}{row}"
        expect shape_of(pasted, dialect) fails _
        expect first_fault(pasted, dialect)
          == tokens.Fault { flaw: :rows_after_copy, at: statement.size + 1 }
      }
    }
  }
}

test "a statement that takes no rows from the client may have others after it" {
  statement = each(
    "copy users to stdout",
    "copy stdin from ?",
    "copy users from program ?",
    "copy users from ? where a is distinct from stdin",
    "copy(select * from stdin) to stdout",
    "select copy from stdin",
    "copy; select * from stdin",
  )

  expect shape("{statement}; select a") == "{statement}; select a"
}

type Piece = open | close | comma | number | name | row | minus | cast

table piece_text(piece: Piece) -> Str {
  :open   => "("
  :close  => ")"
  :comma  => ","
  :number => "1"
  :name   => "a"
  :row    => "row"
  :minus  => "-"
  :cast   => "::"
}

test "brackets in any order have a shape, without a panic" (pieces: List<Piece>) {
  expect shape("select " + pieces.map(piece => piece_text(piece)).join(" ")).starts_with("select")
}

// ## Unreadable statements

// The statement has to be refused, and its first fault is at the `^`.
fn check_fault(marked: Str, dialect: Dialect, flaw: Flaw) {
  statement = marked.replace("^", "")
  expect shape_of(statement, dialect) fails _
  expect first_fault(statement, dialect) == tokens.Fault { flaw, at: marked.find_or_end('^') }
}

test "the first fault from the left is named, in either dialect" {
  for (marked, flaw) in [
    ("select ^'a \\ /*", Flaw.unclosed_quote),
    ("select ^E'a''b", Flaw.unclosed_quote),
    ("select ^\"a\"\"b", Flaw.unclosed_quote),
    ("select /* a */ ^/* 'b \\", Flaw.unclosed_comment),
    ("select 'a' ^/* b", Flaw.unclosed_comment),
    ("select _id ^/* b", Flaw.unclosed_comment),
    (" ; ^/*", Flaw.unclosed_comment),
    ("select é^\u{7f} 'a", Flaw.stray_character),
    ("^\\ copy t from stdin; 1", Flaw.stray_character),
    ("copy t from stdin;^\n1\t\\N\n\\.", Flaw.rows_after_copy),
    ("copy t from stdin;^\\.", Flaw.rows_after_copy),
    ("a; copy t from stdin;^ /* b */ 'c", Flaw.rows_after_copy),
    ("copy t from stdin;^ a /* b", Flaw.rows_after_copy),
    ("copy t from stdin; ^/* b", Flaw.unclosed_comment),
  ] {
    check_fault(marked, each(Dialect.all), flaw)
  }

  check_fault("select ^$a$ b $$", :postgres, :unclosed_quote)
  check_fault("select ^/* a /* b */", :postgres, :unclosed_comment)
}

test "a comment that MySQL runs may have a fault before the one that stops the reading" {
  for (marked, flaw) in [
    ("select ^/*! a", Flaw.unclosed_comment),
    ("select ^/*! a \\ 'b", Flaw.unclosed_comment),
    ("select ^/*!80000 a /* b */", Flaw.unclosed_comment),
    ("^/*! a; copy t from stdin; 1", Flaw.unclosed_comment),
    ("copy t from stdin;^/*! a", Flaw.rows_after_copy),
    ("select /*! a ^'b */", Flaw.unclosed_quote),
    ("select /*! a /* b */ ^\\ */", Flaw.stray_character),
    ("select /*!80000 a ^\\ /* b */ */", Flaw.stray_character),
    ("select /*!80000 a ^/* b */ \\ */", Flaw.differs_by_version),
    ("select /*!80000 `a^*/ /*` */", Flaw.differs_by_version),
    ("select /*! a ^/*! b */ */", Flaw.differs_by_version),
    ("select /*! a */ 'b' ^/*M! c", Flaw.differs_by_version),
    ("select ^$a$ 'b", Flaw.differs_by_version),
  ] {
    check_fault(marked, :mysql, flaw)
  }
}

const scraps: List<Text> = ["copy t from stdin", ";", " ", "a", "_b", "1", "/*!", "/*!8", "/*M!"]
  + samples.Trap.all.map(trap => copy trap.text)

fn jumble(picks: [u8]) -> Text { picks.map(pick => scraps[Int(pick) % scraps.size]).join("") }

test "a statement has a fault just if it's refused and isn't empty" (
  picks: List<u8>,
  dialect: Dialect,
) {
  for count in 0..=min(picks.size, 30) {
    statement = jumble(picks[..count])
    has_fault = first_fault(statement, dialect) is not none
    _ = shape_of(statement, dialect) catch flaw {
      expect has_fault == (flaw is not :empty)
      continue
    }

    expect not has_fault
  }
}

fn beginning(statement: Str, dialect: Dialect) -> Text {
  expect shape_of(statement, dialect) fails _
  why_unreadable(statement, dialect).beginning
}

test "a beginning hides values and comments, and stops at a string" {
  fault = each("\\", "/* ann", "\"ann")
  dialect = each(Dialect.all)
  for (start, expected) in [
    ("SELECT 1 AS one,\t0xFF, 1.5e-3 FROM T ", "SELECT ? AS one,\t?, ? FROM T "),
    (
      "a = -7 and b - +7 = TRUE or c = null or d IS NULL ",
      "a = ? and b - ? = ? or c = ? or d IS NULL ",
    ),
    ("a in (?, :id, -@id, %(id)s) - b ", "a in (?, ?, ?, ?) - b "),
    ("RELEASE SAVEPOINT sp_1 ", "RELEASE SAVEPOINT ? "),
    ("RELEASE SAVEPOINT ", "RELEASE SAVEPOINT "),
    ("/* ann */ select/* bo */a,\n  -- cy\n _b /* di */ c /**/", "select a,\n  _b c "),
    ("SELECT 1 FROM t WHERE a = 'x' AND b = ", "SELECT ? FROM t WHERE a = "),
    ("where a = 'ann' and b ", "where a = "),
    ("where a = N'ann' and b ", "where a = "),
    ("where a = 'o'hara o'neil' ", "where a = "),
    ("where a = date '2027-01-07' and b ", "where a = "),
    ("select {"7".repeat(99)} {"a".repeat(99)}", "select ? {"a".repeat(51)}"),
    ("copy t from stdin csv\n1,ann\n", "copy t from stdin csv"),
    ("copy t\nfrom stdin\nann;bo\n", "copy t\nfrom stdin"),
  ] {
    expect beginning(start + fault, dialect) == expected
  }

  expect beginning("select _a /* ann", dialect) == "select _a "
  expect beginning("select _a \"ann", :mysql) == "select "  // It's the string's character set.
  expect beginning("select interval $1, interval '1 day' \\", :postgres) == "select ?, "
  expect beginning("select $$ann$$ bo$$ \\", :postgres) == "select "
  expect beginning("select _binary 0xff, \"ann\" bo \\", :mysql) == "select ?, "
  expect beginning("select /*!80000 a, `b*/ 'ann'` */", :mysql) == "select /*!? a, "
}

const plain_words: List<Text> = [
  "SELECT ", "Größe_2 ", "t.a,", "\n\t", "(*) ", "<= ", "a - b ", ";",
]

test "with no values or comments, a beginning is the first 60 characters before the fault" (
  picks: List<u8>,
  dialect: Dialect,
) {
  words = plain_words + [if dialect is :mysql { "`A b` " } else { "\"A b\" " }]
  start = picks.map(pick => words[Int(pick) % words.size]).join("")
  for fault in ["\\ a", "'ann", "/* ann", "$$ann"] {
    expect beginning(start + fault, dialect).char_list()[..] == start.char_list().first_items(60)
  }
}

test "wherever a statement is cut off or spoiled, its beginning shows no literal" (
  clause: samples.Clause,
  filling: Filling,
  dialect: Dialect,
) {
  statement = samples.write([clause], filling, dialect).first_bytes(200)
  for size in 0..=statement.size {
    for ending in ["", "\u{0}", "'hunter2"] {
      shown = why_unreadable(statement.first_bytes(size) + ending, dialect).beginning
      expect not shown.contains("hun") and not shown.contains("867")
    }
  }
}

// Unicode's spaces and line breaks beyond ASCII, and then the marks that editors leave in a text.
const invisible_chars: List<Char> = [
  "\u{85}\u{a0}\u{1680}\u{2000}\u{2001}\u{2002}\u{2003}\u{2004}\u{2005}\u{2006}\u{2007}\u{2008}",
  "\u{2009}\u{200a}\u{2028}\u{2029}\u{202f}\u{205f}\u{3000}",
  "\u{200b}\u{200e}\u{200f}\u{2060}\u{feff}",
].join("").char_list()

test "a character beyond ASCII is part of a name, unless it's invisible" {
  set_time_limit(120s)

  beyond_ascii =
    List.filled_by(0x110000 - 128, at => u32(at + 128)).filter_map(code => Char.of(code))
  for chars in beyond_ascii.chunks(1_000) {
    name = chars.filter(char => not invisible_chars.has(char)).map(char => "{char}").join("")
    expect tokens.split(name, :postgres) == [:word(name)]
  }

  for char in invisible_chars {
    for marked in ["^7", "a^7", "é^", "7^7", "$a^$ b $a$", "_a^'b'", "'a'^'b'", "--\n^", "a; ^"] {
      for dialect in Dialect.all {
        check_fault(marked.replace("^", "^{char}"), dialect, :stray_character)
      }
    }
  }
}

test "an invisible character is refused before any token, and the beginning shows no literal" (
  clause: samples.Clause,
  filling: Filling,
  dialect: Dialect,
  pick: u8,
) {
  char = invisible_chars[Int(pick) % invisible_chars.size]
  statement = samples.write([clause], filling, dialect)
  for span in tokens.scan(statement, dialect).spans.first_items(20) {
    marked = "{statement[..span.start]}^{char}{statement[span.start..]}"
    check_fault(marked, dialect, :stray_character)
    shown = beginning(marked.replace("^", ""), dialect)
    expect not shown.contains("hun") and not shown.contains("867")
  }
}

test "a beginning stops at a name whose quotes may be paired wrongly" {
  for (statement, expected) in [
    (`select "a b", "c""d" from "t where pin = 7 and "id" = 1`, `select "a b", "c""d" from `),
    (`select * from "t where a = 'ann " bo'`, "select * from "),
    (`select a, b" from t where pin = 7 and "c"`, "select a, b"),
  ] {
    expect beginning(statement, :postgres) == expected
    expect beginning(statement.replace("\"", "`"), :mysql) == expected.replace("\"", "`")
  }
}

test "a beginning stops where the other dialect would have a string" {
  expect beginning("select a from t where b = \"ann\" order by `c`", :postgres)
    == "select a from t where b = "
  expect beginning("select /* \" */ a, `b`", :postgres) == "select "
  expect beginning(`select a, "ann \" bo"`, :postgres) == "select a, "
  expect beginning(`select a, 'ann \' bo'`, :postgres) == "select a, "
  expect beginning(`select a, 'c:\', 'ann'`, :mysql) == "select a, "
  expect beginning("# web\nselect a #>> '\{b}', 'dear\nann'", :mysql) == "select a "
}
