// Lines that are long, bad or unreadable.
import json
import runtime
import server/scenarios { write_bytes }
import ./server {
  check_refusal, find_user, headlines, report, report_lookups, select_posts, send, with_server,
  with_server_for,
}

with scenarios

test "a bad report is refused, and the next one is taken" {
  with_server(() => {
    expect send("app", report("select 1", micros: -1) + report("select 1"))
      == "ERR bad_duration: a duration is a whole number of microseconds, up to a day\nOK\n"
  })
}

test "a line that isn't a command closes the connection, and the lines after it aren't run" {
  with_server(() => {
    reply = write_bytes("stranger", "HELLO\n" + report("select 1"), 1s)
    expect reply.bytes() == "ERR unknown: there's no such command\n"
    expect reply.is_closed()
  })
}

// ## Long lines

test "a long line is read in the server's dialect too" {
  with_server_for(:mysql, () => {
    lines = report("select \"{"hunter2".repeat(3_000)}\"").repeat(3)
    expect send("app", lines + "END r\nTOP\n").contains("  query   select ?\n")
  })
}

test "a line that's too long is skipped" {
  with_server(() => {
    lines = report("x".repeat(1 << 20)) + report("select 1")
    expect send("app", lines) == "ERR too_long: a line may have 1 MiB\nOK\n"
  })
}

// A report whose line has exactly this many bytes, without its ending.
fn report_of_size(size: Int) -> Text {
  start = `QUERY r 1 1 "select '`
  "{start}{"x".repeat(size - start.size - 2)}'\""
}

test "a long line is read whole, wherever its ending falls among its pieces" {
  with_server(() => {
    ending = each("\n", "\r\n")
    for size in [16_383, 16_384, 16_385, 32_767, 32_768, 32_769, 1 << 20] {
      expect send("app", "{report_of_size(size)}{ending}") == "OK\n"
    }

    expect send("app", "{report_of_size((1 << 20) + 1)}{ending}END r\n")
      == "ERR too_long: a line may have 1 MiB\nOK 1\n"
  })
}

test "with no room, a long report is refused, and any other long line closes its connection" {
  with_server(() => {
    report_lookups("app", "a", 1_000)
    runtime.simulate_memory_shortage(true)
    expect send("app", "{report_of_size(40_000)}\n{report_of_size((1 << 20) + 1)}\nTOP\n")
      == "ERR full: the server has no room\nERR too_long: a line may have 1 MiB\nOK 0\n"

    reply = write_bytes("stranger", "{"x".repeat(40_000)}\nEND a\n", 1s)
    expect reply.bytes() == "ERR unknown: there's no such command\n" and reply.is_closed()

    runtime.simulate_memory_shortage(false)
    expect send("app", "{report_of_size(40_000)}\nEND a\n") == "OK\nOK 1\n"
  })
}

// ## Unreadable statements

test "an unreadable statement is told its reason and its beginning" {
  with_server(() => {
    check_refusal(`"select * from \"use"`, `unclosed quote; begins "select * from "`)
    check_refusal(
      `"SELECT \"users\".\"id\", \"users\".\"email\", \"users\".\"last_seen_at\", \"users\".\"upd"`,
      `unclosed quote; begins "SELECT \"users\".\"id\", \"users\".\"email\", \"users\".\"last_seen_at\""`,
    )
    check_refusal(
      `"select id\n  FROM users /*"`,
      `unclosed comment; begins "select id\n  FROM users "`,
    )
    check_refusal(
      "\"select id from `users` order by \\\"na\"",
      `stray character; begins "select id from "`,
    )
    check_refusal(`"\\d users"`, `stray character; begins ""`)
    check_refusal(
      `"copy users from stdin; select id from users"`,
      `rows after copy; begins "copy users from stdin;"`,
    )
    for quoted in [`""`, `" ; "`, `"/* a */; -- b"`] { check_refusal(quoted, "empty") }
    check_refusal(
      json.quote("select {"é".repeat(70)} \\"),
      "stray character; begins \"select {"é".repeat(53)}\"",
    )
  })
}

test "MySQL has its own reasons" {
  with_server_for(:mysql, () => {
    check_refusal("\"select `id` from `use\"", "unclosed quote; begins \"select `id` from \"")
    check_refusal(`"select id /*M! */"`, `differs by version; begins "select id "`)
    check_refusal(`"select id, $$"`, `differs by version; begins "select id, "`)
  })
}

test "a refused report leaves its request and its connection as they were" {
  with_server(() => {
    cut_off = `select * from "use`
    each_post =
      report("{find_user}$1", "r2", at: "post.erb:4") + report(cut_off, "r2", at: "post.erb:4")
    expect send("app", report(select_posts, "r2", at: "post.erb:4", rows: 3) + each_post.repeat(3))
      == "OK\n" + "OK\nERR unreadable: unclosed quote; begins \"select * from \"\n".repeat(3)
    expect send("app", "END r2\n") == "OK 1\n"
    expect headlines() == "#1 loop total_ms=3.000 requests=1 runs=3 driver_rows=3"
    expect send("app", report(cut_off, "r3", at: ""))
      == "ERR bad_site: a site is 1 to 200 visible ASCII characters\n"
  })
}

test "a beginning can't break its line or control a terminal, and its escapes aren't counted" {
  with_server(() => {
    check_refusal(
      json.quote("\"\r\nOK\u{1b}\u{7f}\u{9b}\u{2028}\u{202e}\u{10fe80}😀\\a\" \\"),
      `stray character; begins "\"\r\nOK\u001b\u007f\u009b\u2028\u202e\udbff\ude80😀\\a\" "`,
    )
    check_refusal(
      json.quote("{"\u{86}".repeat(20_000)}'"),
      "unclosed quote; begins \"{`\u0086`.repeat(60)}\"",
    )
  })
}
