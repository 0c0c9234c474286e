test "a report has a request, a duration, a row count and a text" {
  expect parse(`QUERY web-1/42 86400000000 0 "select\n1"`)
    == :query("web-1/42", Statement { micros: 86_400_000_000, rows: 0 })
}

test "a bad line is told why" {
  for (line, reason) in [
    ("", Refusal.unknown),
    (`query r 1 1 "select 1"`, Refusal.unknown),
    (`QUERY`, Refusal.bad_request),
    (`QUERY é 1 1 "select 1"`, Refusal.bad_request),
    (`QUERY r 1.5 1 "select 1"`, Refusal.bad_duration),
    (`QUERY r 86400000001 1 "select 1"`, Refusal.bad_duration),
    (`QUERY r 99999999999999999999 1 "select 1"`, Refusal.bad_duration),
    (`QUERY r 1 -1 "select 1"`, Refusal.bad_rows),
    (`QUERY r 1 1000000000001 "select 1"`, Refusal.bad_rows),
    (`QUERY r 1 1`, Refusal.bad_text),
    (`QUERY r 1 1 select 1`, Refusal.bad_text),
    (`QUERY r 1 1 "select 1" x`, Refusal.bad_text),
  ] {
    expect parse(line) fails reason
  }

  expect parse("QUERY {"r".repeat(129)} 1 1 \"select 1\"") fails :bad_request
}
