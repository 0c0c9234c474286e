// What the scenes share. A scene runs the real main on a simulated network, disk and clock.
import json
import server/scenarios { write_bytes }
import ../main
import ./old_data
import ../tokens { Dialect }

// ## Running the server

pub fn with_server(scenario: fn()) { with_server_for(:postgres, scenario) }

pub fn with_server_for(dialect: Dialect, scenario: fn()) {
  scenarios.run(
    main.main,
    settings: ["--listen", "127.0.0.1:8090", "--dialect", dialect.name],
    scenario,
  )
}

pub fn with_server_on(folder: old_data.Folder, scenario: fn()) {
  settings: List<Str> = ["--listen", "127.0.0.1:8090", "--dialect", "postgres"]
  files = folder.map(file => (file.0[..], file.1[..]))
  scenarios.run(main.main, settings: settings, files: files, scenario)
}

// Sends text on the named connection, which stays open, and returns what arrives within a second.
pub fn send(connection: Str, text: Str) -> Text {
  write_bytes(connection, text, 1s).bytes().utf8_lossy()
}

// ## Reporting

// The line that reports one run of a statement.
pub fn report(
  text: Str,
  request: Str = "r",
  at: Str? = none,
  rows: Int = 1,
  micros: Int = 1_000,
) -> Text {
  site = if at is some(name) { "at={name} " } else { "" }
  "QUERY {request} {micros} {rows} {site}{json.quote(text)}\n"
}

pub const find_user = "select * from users where id = "
pub const select_user = "select * from users where id = 7"
pub const select_posts = "select * from posts"
pub const select_comments = "select * from comments where post_id = 7"
pub const select_tags = "select * from tags"

// Reports a request that looks up three users, and doesn't end it.
pub fn report_lookups(connection: Str, request: Str, micros: Int) {
  for id in 0..3 {
    expect send(connection, report("{find_user}{id}", request, micros: micros)) == "OK\n"
  }
}

// Sends the reports, which all have to be taken, and returns the reply to the request's END.
pub fn finish(request: Str, reports: Str) -> Text {
  expect send("app", reports) == "OK\n".repeat(reports.count("\n"))
  send("app", "END {request}\n")
}

// ## Reading what it did

pub fn headlines() -> Text {
  send("reader", "TOP\n").lines().filter(line => line.starts_with("#")).join("\n")
}

// `quoted` is the statement as it stands in a report.
pub fn check_refusal(quoted: Str, expected: Str) {
  expect send("app", "QUERY r1 1000 1 {quoted}\n") == "ERR unreadable: {expected}\n"
}
