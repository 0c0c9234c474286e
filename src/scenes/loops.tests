// Which loops are found, and how they are listed.
import server/scenarios
import ../tokens { Dialect }
import ./page { comments, post_with, posts, replies_to, tags, total_and_pair, user_patterns, users }
import ./server { find_user, report, report_lookups, send, with_server, with_server_for }

with scenarios

test "a loop is listed with its driver, which only counts in its own request" {
  with_server(() => {
    _ = send("app", report("select * from posts limit 3", "a", rows: 3, micros: 900))
    for request in ["b", "a"] {
      report_lookups("app", request, if request == "a" { 200 } else { 100 })
    }

    expect send("app", "END a\nEND b\n") == "OK 1\nOK 1\n"
    expect send("reader", "TOP\n") == """
      OK 7
      #1 loop total_ms=0.600 requests=1 runs=3 driver_rows=3
        query   select * from users where id = ?
        driver  select * from posts limit ?
        slowest a ms=0.600 runs=3
      #2 repeat total_ms=0.300 requests=1 runs=3
        query   select * from users where id = ?
        slowest b ms=0.300 runs=3

      """
  })
}

test "a nested loop is listed with both of its drivers" {
  with_server(() => {
    var lines = report("select * from teams", rows: 3)
    for team in 0..3 {
      lines += report("select * from members where team = {team}", rows: 2, micros: 10)
      for id in 0..2 { lines += report("{find_user}{id}", micros: 20) }
    }

    expect send("app", lines + "END r\n").ends_with("OK 2\n")
    expect send("reader", "TOP 1\n") == """
      OK 5
      #1 nested total_ms=0.120 requests=1 runs=6 driver_rows=6
        query   select * from users where id = ?
        driver  select * from members where team = ?
        outer   select * from teams
        slowest r ms=0.120 runs=6

      """
  })
}

test "a loop that runs twice for each row is nested too, if its driver ran in a loop" {
  with_server(() => {
    each_post =
      report("select * from comments where post_id = 1", rows: 4) + report("{find_user}1").repeat(8)
    lines = report("select * from posts", rows: 3) + each_post.repeat(3)
    expect send("app", lines + "END r\n") == "OK\n".repeat(28) + "OK 2\n"
    expect send("reader", "TOP\n") == """
      OK 9
      #1 nested total_ms=24.000 requests=1 runs=24 driver_rows=12
        query   select * from users where id = ?
        driver  select * from comments where post_id = ?
        outer   select * from posts
        slowest r ms=24.000 runs=24
      #2 loop total_ms=3.000 requests=1 runs=3 driver_rows=3
        query   select * from comments where post_id = ?
        driver  select * from posts
        slowest r ms=3.000 runs=3

      """
  })
}

test "a loop inside a loop of two isn't nested" {
  with_server(() => {
    expect user_patterns(posts(2) + (comments(4) + users(4)).repeat(2))
      == ["loop total_ms=8.000 requests=1 runs=8 driver_rows=8 post.erb:7"]
  })
}

// ## Loops whose driver runs again

test "a lookup for each row of a tree walk is a loop, and the walk is a repeat" {
  with_server_for(each(Dialect.all), () => {
    before = each("", tags(50))
    thread = users(1) + replies_to(3) + (users(1) + replies_to(0)).repeat(3)
    expect user_patterns(before + replies_to(3) + thread.repeat(3))
      == ["loop total_ms=12.000 requests=1 runs=12 driver_rows=12 comment.rb:5"]
    expect send("reader", "TOP at=comment.rb:5\n").contains("#1 repeat total_ms=13.000 ")
    expect send("reader", "SITES 1 1\n") == """
      OK 4
      #2 avatar.erb:1 total_ms=12.000 runs=12 patterns=1
        query   select * from users where id = ?
        driver  select * from comments where parent_id = ?
        at      comment.rb:5

      """
  })
}

test "a nested loop is found when its rounds overlap" {
  with_server_for(each(Dialect.all), () => {
    expect user_patterns(posts(3) + comments(4) + comments(4) + users(1) + comments(4) + users(11))
      == ["nested total_ms=12.000 requests=1 runs=12 driver_rows=12 post.erb:7 posts.rb:9"]
  })
}

test "runs that get ahead of the rows are a repeat, even if the totals match" {
  with_server_for(each(Dialect.all), () => {
    expect user_patterns(comments(2) + users(8) + comments(10) + users(4))
      == ["repeat total_ms=12.000 requests=1 runs=12"]
  })
}

test "a driver that fits every run keeps them, even if a later one's total matches" {
  with_server_for(each(Dialect.all), () => {
    expect user_patterns(posts(4) + (tags(2) + users(1) + tags(0) + users(1)).repeat(2))
      == ["loop total_ms=4.000 requests=1 runs=4 driver_rows=4 posts.rb:9"]
  })
}

test "a loop over one result is only a repeat if its driver runs again before it begins" {
  with_server(() => {
    expect user_patterns(posts(20) + posts(8) + users(20))
      == ["repeat total_ms=20.000 requests=1 runs=20 driver_rows=20 posts.rb:9"]
  })
}

// ## Loops that share a lookup

test "two inner loops that share a lookup each have their own runs" {
  with_server_for(each(Dialect.all), () => {
    expect user_patterns(posts(10) + post_with(2).repeat(10)).sorted() == [
      "nested total_ms=20.000 requests=1 runs=20 driver_rows=20 post.erb:7 posts.rb:9",
      "nested total_ms=20.000 requests=1 runs=20 driver_rows=20 post.erb:9 posts.rb:9",
    ]
  })
}

test "two inner loops that share a lookup are both named, though their totals differ" {
  with_server_for(each(Dialect.all), () => {
    expect user_patterns(posts(3) + post_with(2).repeat(2) + post_with(1)) == [
      "nested total_ms=6.000 requests=1 runs=6 driver_rows=6 post.erb:7 posts.rb:9",
      "nested total_ms=5.000 requests=1 runs=5 driver_rows=5 post.erb:9 posts.rb:9",
    ]
  })
}

test "one lookup may have a loop by its totals, and then two that take turns" {
  with_server(() => {
    expect user_patterns(total_and_pair()) == [
      "loop total_ms=5.000 requests=1 runs=5 driver_rows=5 comment.rb:5",
      "loop total_ms=4.000 requests=1 runs=4 driver_rows=4 post.erb:7",
      "loop total_ms=3.000 requests=1 runs=3 driver_rows=3 post.erb:9",
    ]
  })
}
