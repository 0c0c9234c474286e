test "a report has a request, a duration, a row count and a text" {
  shape = shapes.shape_of("select 2", :postgres)
  expect parse(`QUERY web-1/42 86400000000 0 "select\n1"`, :postgres)
    == :query("web-1/42", Statement { query: Query { shape }, micros: 86_400_000_000, rows: 0 })
}

test "a report may name its site, which is any 1 to 200 visible ASCII characters" {
  shape = shapes.shape_of("select 2", :postgres)
  for name in ["a", "Post.erb:4", `"x"`, "at=", "!~", "s".repeat(200)] {
    site = Site.of(name) else panic("it's a site")
    expect parse("QUERY r 4 1 at={name} \"select \\\"a\\\"\"", :postgres) is :query(_, statement)
      and statement.query.site == site
    expect parse("QUERY r 4 1 at={name} \"select 1\"", :postgres)
      == :query("r", Statement { query: Query { shape, site }, micros: 4, rows: 1 })
  }
}

const bad_sites: List<Text> = ["", "s".repeat(201), "café.rb:1", "a b", " a", "a\tb", "a\u{7f}"]

test "any other site is refused" {
  for site in bad_sites {
    expect parse("QUERY r 1 1 at={site} \"select 1\"", :postgres) fails :bad_site
    expect parse("CLEAR at={site}", :postgres) fails :bad_site
    expect parse("TOP at={site}", :postgres) fails :bad_site
    expect parse("TOP 1 2 at={site}", :postgres) fails :bad_site
  }

  expect parse(concat(["QUERY r 1 1 at=", [0xff], ` "select 1"`]), :postgres) fails :bad_site
}

expect parse("TOP", :postgres) == :top(10, 0, none)
expect parse("TOP 100 7", :postgres) == :top(100, 7, none)
expect parse("TOP at=5", :postgres) == :top(10, 0, "5")
expect parse("TOP 3 at=at=a", :postgres) == :top(3, 0, "at=a")
expect parse("TOP 100 7 at=a.rb:1", :postgres) == :top(100, 7, "a.rb:1")
expect parse("SITES", :postgres) == :sites(10, 0)
expect parse("SITES 100 7", :postgres) == :sites(100, 7)
expect parse("CLEAR at=a.rb:1", :postgres) == :clear_site("a.rb:1")

test "a bad line is told why" {
  for (line, reason) in [
    ("", Refusal.unknown),
    (`query r 1 1 "select 1"`, Refusal.unknown),
    (`QUERY`, Refusal.bad_request),
    (`QUERY é 1 1 "select 1"`, Refusal.bad_request),
    (`QUERY r 1.5 1 "select 1"`, Refusal.bad_duration),
    (`QUERY r 86400000001 1 "select 1"`, Refusal.bad_duration),
    (`QUERY r 99999999999999999999 1 "select 1"`, Refusal.bad_duration),
    (`QUERY r 1 -1 "select 1"`, Refusal.bad_rows),
    (`QUERY r 1 1000000000001 "select 1"`, Refusal.bad_rows),
    (`QUERY r 1 1`, Refusal.bad_text),
    (`QUERY r 1 1 select 1`, Refusal.bad_text),
    (`QUERY r 1 1 "select 1" x`, Refusal.bad_text),
    (`QUERY r 1 1 "select 1" at=a.rb:1`, Refusal.bad_text),
    (`QUERY r 1 1 at=a.rb:1`, Refusal.bad_text),
    (`QUERY r 1 1 at=a.rb:1 select 1`, Refusal.bad_text),
    (`QUERY r 1 1 AT=a.rb:1 "select 1"`, Refusal.bad_text),
    (`END`, Refusal.bad_request),
    (`END a b`, Refusal.bad_request),
    (`TOP 0`, Refusal.bad_page),
    (`TOP 101`, Refusal.bad_page),
    (`TOP 1 -1`, Refusal.bad_page),
    (`TOP 1 2 3`, Refusal.bad_page),
    (`TOP 0 at=a`, Refusal.bad_page),
    (`TOP 1at=a`, Refusal.bad_page),
    (`TOP at=a 1`, Refusal.bad_site),
    (`SITES 0`, Refusal.bad_page),
    (`SITES 101`, Refusal.bad_page),
    (`SITES 1 2 3`, Refusal.bad_page),
    (`SITES at=a`, Refusal.bad_page),
    (`SITES 1 at=`, Refusal.bad_page),
    (`CLEAR 1`, Refusal.unknown),
    (`CLEAR a.rb:1`, Refusal.unknown),
  ] {
    expect parse(line, :postgres) fails Refusal(given) and given == reason
  }

  expect parse("QUERY {"r".repeat(129)} 1 1 \"select 1\"", :postgres) fails :bad_request
  expect parse(`QUERY r 1 1 "select 'a"`, :postgres) fails shapes.Unreadable(why)
    and why.flaw == :unclosed_quote
}
