// Values make no difference to a shape, and are never shown, saved or logged.
import server/scenarios { checkpoint, send_sigterm, start, write_bytes }
import ../samples { Filling, Outline }
import ../tokens { Dialect }
import ./server { check_refusal, find_user, finish, report, send, with_server, with_server_for }

with scenarios

test "a savepoint for each row is a loop, and leaves room for the job's later loops" {
  with_server(() => {
    var lines = report("select * from posts", rows: 600)
    for id in 1..=600 {
      lines += report("SAVEPOINT \"s1_x{id}\"", rows: 0)
      lines += report("update posts set a=1 where id={id}")
      lines += report("RELEASE SAVEPOINT \"s1_x{id}\"", rows: 0)
    }

    lines += report("select * from orders", rows: 500) + report("{find_user}7").repeat(500)
    replies = send("app", lines)
    expect replies.count("ERR") == 0 and replies == "OK\n".repeat(2_302)
    expect send("app", "END r\n") == "OK 4\n"

    costliest = send("reader", "TOP 3\n")
    for shape in ["savepoint ?", "release savepoint ?", "update posts set a = ? where id = ?"] {
      expect costliest.contains("""
        loop total_ms=600.000 requests=1 runs=600 driver_rows=600
          query   {shape}
          driver  select * from posts

        """)
    }

    expect send("reader", "TOP 1 3\n") == """
      OK 4
      #4 loop total_ms=500.000 requests=1 runs=500 driver_rows=500
        query   select * from users where id = ?
        driver  select * from orders
        slowest r ms=500.000 runs=500

      """
  })
}

test "lists of .NET's placeholders are one loop, whatever their lengths" {
  with_server_for(each(Dialect.all), () => {
    lookups = ["@ids1", "@ids1, @ids2", "@ids1,@ids2,@ids3"].map(
      list => report("select * from tags where id in ({list})")
    )

    lines = report("select * from posts", rows: 6) + lookups.join("").repeat(2)
    expect send("app", lines + "END r\n") == "OK\n".repeat(7) + "OK 1\n"
    expect send("reader", "TOP\n") == """
      OK 4
      #1 loop total_ms=6.000 requests=1 runs=6 driver_rows=6
        query   select * from tags where id in (?)
        driver  select * from posts
        slowest r ms=6.000 runs=6

      """
  })
}

// The shape that's listed for a statement, which is `quoted` as it stands in a report.
fn listed_shape(quoted: Str) -> Text {
  expect finish("r", "QUERY r 1 1 {quoted}\n".repeat(3)) == "OK 1\n"
  listing = send("reader", "TOP\nCLEAR\n")
  listing.lines()[2].strip_prefix("  query   ") else panic("there's no query in {listing}")
}

test "a shape folds casts and arrays, and a beginning doesn't" {
  with_server(() => {
    expect listed_shape(`"select -7::int, array[1, -2], a - -3"`) == "select ?, ?, a - ?"
    check_refusal(
      `"select -7::int, array[1, -2], a - -3 \\"`,
      `stray character; begins "select ?::int, array[?, ?], a - ? "`,
    )
  })
}

test "a sign after interval is part of a value, in a shape and in a beginning" {
  with_server(() => {
    expect listed_shape(`"update plans set interval = interval + 1"`)
      == "update plans set interval = ?"
    expect listed_shape(`"select now() - interval '1' day"`) == "select now() - ? day"
    check_refusal(
      `"select x - interval -1, t.interval - 1, - null \\"`,
      `stray character; begins "select x - ?, t.interval - ?, ? "`,
    )
  })
}

test "a text may have a lone surrogate, but not a byte that isn't UTF-8" {
  with_server(() => {
    expect listed_shape(`"select '\udcff'"`) == "select ?"
    expect write_bytes("app", concat([`QUERY r 1 1 "select '`, [0xff], "'\"\n"]), 1s).bytes()
      == "ERR bad_text: a statement's text is one JSON string\n"
  })
}

// ## Searching for literals

// None of the literals is in the `replies`, a file or the log. The same searches have to find
// `saved`, a part of a pattern's shape, which shows that they would find a literal.
fn expect_hidden(
  literals: [Str],
  since: scenarios.Checkpoint,
  replies: Str = "",
  saved: Str? = none,
) {
  if saved is some(text) {
    expect replies.contains(text) and scenarios.count_writes_containing(text) > 0
  }

  for literal in literals {
    expect not replies.contains(literal)
    expect scenarios.count_writes_containing(literal) == 0
    expect not since.was_logged(literal)
  }
}

test "no literal is in a reply, a file or the log, even from a report that's refused" {
  with_server(() => {
    since = checkpoint()
    var lines = report("table cards /* owner: hunter2 */", rows: 3)
    for _ in 0..3 {
      lines += report("select E'it\\'s hunter2', $$hunter2$$ from pins where pin = 86753090")
    }

    lines += report("select 'it\\'s hunter2'") + "QUERY r 1 1 select 'hunter2'\n"
    replies = send("app", lines + "END r\nTOP\nhunter2\n")
    send_sigterm()
    expect_hidden(["hunter2", "86753090"], since, replies, saved: "from pins")
  })
}

test "in either dialect, no drawn literal is in a reply, a file or the log" (
  outlines: (Outline, Outline),
  fillings: (Filling, Filling, Filling),
  dialect: Dialect,
) {
  with_server_for(dialect, () => {
    since = checkpoint()
    driver = "/* hunter2 */ explain " + samples.write(outlines.0, fillings.0, dialect)
    texts = [fillings.0, fillings.1, fillings.2].map(
      filling => samples.write(outlines.1, filling, dialect)
    )

    // One request is ended by END and the other by a shutdown. Bad lines follow.
    var lines = ""
    for request in ["ended", "open"] {
      lines += report(driver, request, rows: 3) + texts.map(text => report(text, request)).join("")
    }

    lines += "END ended\n" + report(texts[0] + " 'hunter2") + report(texts[0], micros: -1)
    lines += "QUERY r 1 1 hunter2\nEND hunter2 8675309\nTOP hunter2\nhunter2\n"
    var replies = send("app", lines)
    expect replies.starts_with("OK\n".repeat(8) + "OK 1\n") and replies.count("ERR ") == 6

    send_sigterm()
    start([])
    replies += send("reader", "TOP\n")
    expect replies.contains("OK 4\n#1 loop total_ms=6.000 requests=2 runs=6 driver_rows=6\n")
    expect_hidden(samples.secrets.map(secret => secret[..]), since, replies, saved: "explain")
  })
}

test "rows that are pasted after a copy are refused, and aren't in a reply, a file or the log" {
  with_server(() => {
    since = checkpoint()
    for (command, rows) in [
      ("copy users (id, password) from stdin;", "\n1\thunter2\n"),
      ("COPY users FROM STDIN WITH (FORMAT csv);", "\n1,hunter2"),
    ] {
      expect send("app", report(command + rows).repeat(3))
        == "ERR unreadable: rows after copy; begins \"{command}\"\n".repeat(3)
    }

    expect send("app", "END r\nTOP\n") == "OK 0\nOK 0\n"
    replies = send("app", report("copy users from stdin; -- load").repeat(3) + "END r\nTOP\n")
    expect replies.contains("  query   copy users from stdin\n")
    send_sigterm()
    expect_hidden(["hunter2"], since, replies, saved: "from stdin")
  })
}

test "MariaDB's comment is refused, and its literal isn't in a reply, a file or the log" {
  with_server_for(:mysql, () => {
    since = checkpoint()
    for text in ["select /*M! 'x*/ hunter2 -- ' */ 1", "select /*M!100100 1 */ 2"] {
      expect send("app", report(text).repeat(3))
        == "ERR unreadable: differs by version; begins \"select \"\n".repeat(3)
    }

    expect send("app", "END r\nTOP\n") == "OK 0\nOK 0\n"
    send_sigterm()
    expect_hidden(["hunter2"], since)
  })
}

test "an invisible character is refused, and what follows isn't in a reply, a file or the log" {
  with_server_for(each(Dialect.all), () => {
    since = checkpoint()
    for (quoted, beginning) in [
      (`"select * from t where id =\u00a04242"`, "select * from t where id ="),
      (`"select * from t limit\u30004242"`, "select * from t limit"),
      (`"\ufeffcopy users from stdin;\nann\thunter2"`, ""),
      (`"select * from t where id =\u200b4242 and 'a"`, "select * from t where id ="),
    ] {
      for _ in 0..3 {
        check_refusal(quoted, "stray character; begins \"{beginning}\"")
      }
    }

    expect send("app", "END r1\nTOP\n") == "OK 0\nOK 0\n"
    send_sigterm()
    expect_hidden(["4242", "hunter2"], since)
  })
}
