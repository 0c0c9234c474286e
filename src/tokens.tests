fn show(text: Str, dialect: Dialect) -> Text {
  split(text, dialect)
    .map(token => match token {
      :value => "?"
      :word(written) | :quoted(written) | :symbol(written) => copy written
    })
    .join(" ")
}

test "a literal is one token in either dialect" {
  literal = each(
    "''",
    "'ann'",
    "'o''hara'",
    "'a'\n'b'",
    "'-- /* \"'",
    "'é'",
    `E'o\'hara'`,
    "N'ann'",
    "x'ff'",
    "B'01'",
    `U&'\0061'`,
    "7",
    "1.5",
    "1.",
    ".5",
    "1e9",
    "1.5E-9",
    "1_000",
    "0xFE",
    "0b101",
    "0o17",
    "?",
    "?2",
    "$12",
  )

  expect show("A={literal},b", each(Dialect.all)) == "a = ? , b"
}

test "Postgres has quoted names, nested comments, dollar quotes and plain backslashes" {
  expect show("A={each("$$it's$$", "$fn$ $$ $f $fn$")},b", :postgres) == "a = ? , b"
  expect show(`"Ann" "a""b" 'c:\' x`, :postgres) == `"Ann" "a""b" ? x`
  expect show("a /* b /* c */ d */ e --f\rg # h", :postgres) == "a e g # h"
  expect show("E'a' -- b\n'c\\' d' e", :postgres) == "? e"
}

test "MySQL has backticks, strings in double quotes, and escapes" {
  expect show("`Ann` `a``b` \"c\\\" d\" x 'e\\' f' y", :mysql) == "`Ann` `a``b` ? x ? y"
  expect show("a /* b /* c */ d # e\rf\ng -- h\ni--1", :mysql) == "a d g i - - ?"
  expect show("_binary 'a', _utf8mb4\"b\", _id", :mysql) == "? , ? , _id"
  expect show("_binary X'ff', _binary 0xff, _latin1 b'01', _id x, _id 1", :mysql)
    == "? , ? , ? , _id x , _id ?"
  expect show("/*! '*/ a /*' */", :mysql) == "/*! ? */"
  expect show("/*!40001 sql_no_cache */ * /*!80000 'a'*/", :mysql)
    == "/*! ? sql_no_cache */ * /*! ? ? */"
}

test "a star after the end of a comment that MySQL runs doesn't open another comment" {
  expect show("/*! a */* from t where b = '*/ ann -- '", :mysql) == "/*! a */ * from t where b = ?"
  expect show("/*! a */ */* ann */ b", :mysql) == "/*! a */ * b"
  expect show("a*/* ann */b", each(Dialect.all)) == "a * b"
}

test "digits in a name are kept, and a word after a number is its own token" {
  expect show("t1.Größe_2 a$1 $a 1and 0or 0x1e+5", each(Dialect.all))
    == "t1 . größe_2 a$1 $a ? and ? or ? + ?"
}

expect show("a<=-b::c->>d", :postgres) == "a <= - b :: c ->> d"
expect show("a<@b", :mysql) == "a < @ b"

test "a statement that's cut off is refused" {
  dialect = each(Dialect.all)
  for text in ["'ann", "'ann''", "\"ann", "E'ann\\"] {
    expect split(text, dialect) fails :unclosed_quote
  }

  for text in ["/* ann", "/*/"] { expect split(text, dialect) fails :unclosed_comment }
  expect split("a\u{0}", dialect) fails :stray_character
  expect split("`ann", :mysql) fails :unclosed_quote
  expect split("`ann", :postgres) fails :stray_character
  expect split("$$ann$", :mysql) fails :differs_by_version
  expect split("$$ann$", :postgres) fails :unclosed_quote
}

test "a statement with the other dialect's escapes is refused" {
  expect split(`'o\'hara'`, :postgres) fails :unclosed_quote
  expect split(`'o\'hara', 'o\'neil'`, :postgres) fails :stray_character
  expect split("`name` = \"ann\"", :postgres) fails :stray_character
  expect split(`'c:\', 'ann', 'd:\', 'bo'`, :mysql) fails :stray_character
}

test "any text is split or refused, without a panic" (text: Str, dialect: Dialect) {
  _ = split(text, dialect) catch reason {
    expect reason is not :empty | :rows_after_copy
    return
  }
}

// A server that's older than a comment's version skips it, and before 8.1 `$a$` is a name.
test "a statement whose literals depend on MySQL's version is refused" {
  for (text, flaw) in [
    ("select /*!99999 it's */ 'ann -- '", Flaw.unclosed_comment),
    ("select /*!99999 it's */ 'ann */ -- '", Flaw.differs_by_version),
    ("select $a$, '$a$ ann -- '", Flaw.differs_by_version),
    ("select /*! straight_join", Flaw.unclosed_comment),
  ] {
    expect split(text, :mysql) fails flaw
  }
}
