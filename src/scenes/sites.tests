// How sites are judged, listed and cleared.
import tasks
import server/scenarios { kill, power_loss, set_disk_fault, start, wait }
import ./page { total_and_pair, user_patterns }
import ./server {
  finish, report, select_comments, select_posts, select_tags, select_user, send, with_server,
}

with scenarios

// A page that looks up its posts' authors and its comments' authors with the same shape.
fn report_page() {
  var lines = report(select_user, "r1", at: "auth.rb:3")
    + report(select_posts, "r1", at: "posts.rb:9", rows: 3)
  for rows in [2, 0, 3] {
    lines += report(select_user, "r1", at: "post.erb:4")
    lines += report(select_comments, "r1", at: "post.erb:7", rows: rows, micros: 2_000)
    lines += report(select_user, "r1", at: "comment.erb:2").repeat(rows)
  }

  expect finish("r1", lines) == "OK 3\n"
}

// The page's entries, without their ranks.
const comments_loop = """
  loop total_ms=6.000 requests=1 runs=3 driver_rows=3
    query   select * from comments where post_id = ?
    at      post.erb:7
    driver  select * from posts
    at      posts.rb:9
    slowest r1 ms=6.000 runs=3

  """

const commenters_loop = """
  nested total_ms=5.000 requests=1 runs=5 driver_rows=5
    query   select * from users where id = ?
    at      comment.erb:2
    driver  select * from comments where post_id = ?
    at      post.erb:7
    outer   select * from posts
    at      posts.rb:9
    slowest r1 ms=5.000 runs=5

  """

const authors_loop = """
  loop total_ms=3.000 requests=1 runs=3 driver_rows=3
    query   select * from users where id = ?
    at      post.erb:4
    driver  select * from posts
    at      posts.rb:9
    slowest r1 ms=3.000 runs=3

  """

test "one shape at two sites is two loops, and each query is listed with its site" {
  with_server(() => {
    report_page()
    expect send("reader", "TOP\n")
      == "OK 20\n#1 {comments_loop}#2 {commenters_loop}#3 {authors_loop}"
  })
}

test "TOP at a site lists just the patterns that repeat there, and numbers them from 1" {
  with_server(() => {
    report_page()
    expect send("reader", "TOP at=posts.rb:9\nTOP at=auth.rb:3\n") == "OK 0\nOK 0\n"
    expect send("reader", "TOP at=comment.erb:2\n") == "OK 8\n#1 {commenters_loop}"
  })
}

// Three requests in which one site's lookups fit the posts, then the tags, and then neither.
fn report_lookups_with_three_causes() {
  for (request, post_rows, tag_rows, runs) in [
    ("r1", 6, 1, 6),
    ("r2", 20, 4, 4),
    ("r3", 20, 30, 9),
  ] {
    lines = report(select_posts, request, at: "posts.rb:9", rows: post_rows)
      + report(select_tags, request, at: "posts.rb:10", rows: tag_rows)
      + report(select_user, request, at: "post.erb:4").repeat(runs)
    expect finish(request, lines) == "OK 1\n"
  }
}

test "a site's patterns can be read in pages" {
  with_server(() => {
    report_lookups_with_three_causes()
    expect send("reader", "TOP\n")
        .lines()
        .filter(line => line.starts_with("#") or line.starts_with("  driver"))
      == [
        "#1 repeat total_ms=9.000 requests=1 runs=9 driver_rows=30",
        "  driver  {select_tags}",
        "#2 loop total_ms=6.000 requests=1 runs=6 driver_rows=6",
        "  driver  {select_posts}",
        "#3 loop total_ms=4.000 requests=1 runs=4 driver_rows=4",
        "  driver  {select_tags}",
      ]

    expect send("reader", "TOP 1 1 at=post.erb:4\n")
      .starts_with("OK 6\n#2 loop total_ms=6.000 requests=1 runs=6 driver_rows=6\n")
  })
}

test "sites are judged apart, one can drive another, and having none is one more" {
  with_server(() => {
    scattered =
      ["a.rb:1", "a.rb:2", "A.rb:1"].map(site => report(select_user, "r1", at: site)).join("")
    expect finish("r1", scattered + report(select_user, "r1").repeat(2)) == "OK 0\n"

    children = report(select_comments, "r2", at: "tree.rb:5", rows: 0).repeat(4)
    expect finish("r2", report(select_comments, "r2", at: "tree.rb:2", rows: 4) + children)
      == "OK 1\n"

    lookups = report(select_user, "r3").repeat(3)
    expect finish("r3", report(select_posts, "r3", at: "posts.rb:9", rows: 3) + lookups) == "OK 1\n"
    expect send("reader", "TOP\n") == """
      OK 11
      #1 loop total_ms=4.000 requests=1 runs=4 driver_rows=4
        query   select * from comments where post_id = ?
        at      tree.rb:5
        driver  select * from comments where post_id = ?
        at      tree.rb:2
        slowest r2 ms=4.000 runs=4
      #2 loop total_ms=3.000 requests=1 runs=3 driver_rows=3
        query   select * from users where id = ?
        driver  select * from posts
        at      posts.rb:9
        slowest r3 ms=3.000 runs=3

      """
    expect send("reader", "SITES\n") == """
      OK 4
      #1 tree.rb:5 total_ms=4.000 runs=4 patterns=1
        query   select * from comments where post_id = ?
        driver  select * from comments where post_id = ?
        at      tree.rb:2

      """
  })
}

test "each site of a shape counts toward a request's 1,000" {
  with_server(() => {
    each_site = List.filled_by(1_000, index => report("select 1", at: "s:{index + 1}"))
    expect send("app", each_site.join("")) == "OK\n".repeat(1_000)
    expect send("app", report("select 1", at: "s:1001") + report("select 1"))
      == "ERR request_full: the request has too many statements or shapes\n".repeat(2)
    expect finish("r", each_site[0].repeat(2)) == "OK 1\n"
  })
}

// ## Ranking sites

test "a site adds up its patterns, and names the driver of its longest loop and not a guess" {
  with_server(() => {
    report_lookups_with_three_causes()
    expect send("reader", "SITES\n") == """
      OK 4
      #1 post.erb:4 total_ms=19.000 runs=19 patterns=3
        query   select * from users where id = ?
        driver  select * from posts
        at      posts.rb:9

      """
    expect send("reader", "CLEAR at=post.erb:4\nSITES\nTOP\n") == "OK 3\nOK 0\nOK 0\n"
  })
}

// Two of these sites tie, and so do the three shapes at one of them.
fn report_three_sites() {
  save = report("begin", "r1", at: "save.rb:5", rows: 0)
    + report("update posts set a = 1", "r1", at: "save.rb:5")
    + report("commit", "r1", at: "save.rb:5", rows: 0)
  expect finish("r1", report(select_posts, "r1", rows: 3) + save.repeat(3)) == "OK 3\n"
  expect finish("r2", report(select_user, "r2", at: "menu.rb:8", micros: 3_000).repeat(3))
    == "OK 1\n"
  expect finish("r3", report(select_tags, "r3", at: "tags.rb:1", micros: 2_000).repeat(4))
    == "OK 1\n"
}

const three_sites = """
  OK 7
  #1 menu.rb:8 total_ms=9.000 runs=3 patterns=1
    query   select * from users where id = ?
  #2 save.rb:5 total_ms=9.000 runs=9 patterns=3
    query   begin
    driver  select * from posts
  #3 tags.rb:1 total_ms=8.000 runs=4 patterns=1
    query   select * from tags

  """

test "sites are ranked by time and then by name, and can be read in pages" {
  with_server(() => {
    report_three_sites()
    expect send("reader", "SITES\n") == three_sites
    expect send("reader", "SITES 5 3\n") == "OK 0\n"
    expect send("reader", "SITES 1 2\n") == """
      OK 2
      #3 tags.rb:1 total_ms=8.000 runs=4 patterns=1
        query   select * from tags

      """
  })
}

test "a bad site or page is refused, changes nothing, and leaves the connection open" {
  with_server(() => {
    report_three_sites()
    bad_reports = ["", "s".repeat(201), "café.rb:1"].map(site => report("select 1", "r4", at: site))
    expect send("app", bad_reports.join("") + "TOP at=\nCLEAR at=\nCLEAR at=menu.rb:8 tags.rb:1\n")
      == "ERR bad_site: a site is 1 to 200 visible ASCII characters\n".repeat(6)
    expect send("app", report("select 1", "r4", at: "s".repeat(200))) == "OK\n"
    expect send("app", "QUERY r4 1 1 \"select 1\" at=a.rb:1\n").starts_with("ERR bad_text: ")
    for line in ["SITES 0", "SITES 101", "SITES at=menu.rb:8", "TOP 0 at=menu.rb:8"] {
      expect send("app", "{line}\n").starts_with("ERR bad_page: ")
    }

    expect send("app", "SITES\n") == three_sites
  })
}

// ## Clearing

fn site_headlines(connection: Str = "reader") -> List<Text> {
  send(connection, "SITES\n").lines().filter(line => line.starts_with("#")).map(line => copy line)
}

test "a cleared site is counted again from nothing, and other sites and open requests stay" {
  with_server(() => {
    report_page()
    expect send("app", report(select_comments, "r2", at: "post.erb:7").repeat(3))
      == "OK\n".repeat(3)
    expect send("reader", "CLEAR at=posts.rb:9\nCLEAR at=post.erb:7\n") == "OK 0\nOK 1\n"
    expect send("reader", "TOP\n") == "OK 14\n#1 {commenters_loop}#2 {authors_loop}"
    expect send("app", "END r2\n") == "OK 1\n"

    if each(true, false) { kill() } else { power_loss() }
    start([])
    expect send("later", "TOP at=post.erb:7\n") == """
      OK 4
      #1 repeat total_ms=3.000 requests=1 runs=3
        query   select * from comments where post_id = ?
        at      post.erb:7
        slowest r2 ms=3.000 runs=3

      """
    expect site_headlines("later") == [
      "#1 comment.erb:2 total_ms=5.000 runs=5 patterns=1",
      "#2 post.erb:4 total_ms=3.000 runs=3 patterns=1",
      "#3 post.erb:7 total_ms=3.000 runs=3 patterns=1",
    ]

    expect send("later", "CLEAR\nSITES\n") == "OK\nOK 0\n"
  })
}

test "whatever fails, a site is cleared whole or not at all, and for good once it's confirmed" {
  with_server(() => {
    report_three_sites()
    before = site_headlines()
    reply = simulate(() => send("app", "CLEAR at=save.rb:5\n"))
    power_loss()
    start([])
    after = site_headlines("later")
    expect after == [before[0], "#2 tags.rb:1 total_ms=8.000 runs=4 patterns=1"]
      or (after == before and not reply.starts_with("OK"))
  })
}

test "a site stays if the disk is too full to clear it" {
  with_server(() => {
    report_three_sites()
    set_disk_fault(:full)
    expect send("app", "CLEAR at=save.rb:5\n").starts_with("ERR not_saved: ")
    set_disk_fault(:ok)
    expect send("app", "SITES\nCLEAR at=save.rb:5\n") == three_sites + "OK 3\n"
  })
}

test "a second CLEAR of a site isn't confirmed while the first is still on its way to the disk" {
  with_server(() => {
    report_three_sites()
    set_disk_fault(:slow(6s))
    expect send("one", "CLEAR at=save.rb:5\n") == "" and send("two", "CLEAR at=save.rb:5\n") == ""
    set_disk_fault(:ok)
    wait(20s)
    expect send("one", "TOP 1 9\n") == "OK 3\nOK 0\n" and send("two", "TOP 1 9\n") == "OK 0\nOK 0\n"
  })
}

test "when clients clear a site as a request ends, each pattern there is cleared once or kept" {
  with_server(() => {
    report_three_sites()
    _ = send(
      "app",
      (report(select_tags, at: "save.rb:5") + report(select_tags, at: "tags.rb:1")).repeat(3),
    )
    replies = simulate(only: [], () => tasks.map_index(3, client => {
      send("app-{client}", if client == 0 { "END r\n" } else { "CLEAR at=save.rb:5\n" })
    }))

    others: List<Text> = [
      "#1 tags.rb:1 total_ms=11.000 runs=7 patterns=1",
      "#2 menu.rb:8 total_ms=9.000 runs=3 patterns=1",
    ]

    expect replies[0] == "OK 2\n"
    match replies[1..].sorted().join("") {
      "OK 0\nOK 3\n" =>
        expect site_headlines() == others + ["#3 save.rb:5 total_ms=3.000 runs=3 patterns=1"]
      "OK 0\nOK 4\n" | "OK 1\nOK 3\n" => expect site_headlines() == others
      else => panic("the clears were miscounted: {replies}")
    }
  })
}

test "a space after CLEAR makes no difference" {
  with_server(() => {
    expect user_patterns(total_and_pair()).size == 3
    expect send("reader", "CLEAR \nTOP\n") == "OK\nOK 0\n"
  })
}
