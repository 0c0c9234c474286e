// The statements of a page that shows posts, with an avatar for each comment and each like.
import ./server { finish, report, select_comments, select_posts, select_tags, select_user, send }

// Reports of request `r`, each at a site of its own.
pub fn users(count: Int) -> Text { report(select_user, at: "avatar.erb:1").repeat(count) }
pub fn posts(rows: Int) -> Text { report(select_posts, at: "posts.rb:9", rows: rows) }
pub fn comments(rows: Int) -> Text { report(select_comments, at: "post.erb:7", rows: rows) }
pub fn tags(rows: Int) -> Text { report(select_tags, at: "tags.rb:1", rows: rows) }

pub fn likes(rows: Int) -> Text {
  report("select * from likes where post_id = 7", at: "post.erb:9", rows: rows)
}

pub fn replies_to(rows: Int) -> Text {
  report("select * from comments where parent_id = 7", at: "comment.rb:5", rows: rows)
}

// A post with two comments and this many likes, and a user for each of them.
pub fn post_with(like_count: Int) -> Text {
  comments(2) + users(2) + likes(like_count) + users(like_count)
}

pub fn total_and_pair() -> Text {
  replies_to(3) + users(1) + replies_to(2) + users(4) + post_with(2) + post_with(1)
}

// Sends and ends a request. Returns a line for each pattern of its users, which has the totals and
// then the sites of any driver and outer query.
pub fn user_patterns(reports: Str) -> List<Text> {
  expect finish("r", reports).starts_with("OK ")
  send("reader", "TOP at=avatar.erb:1\n").split('#').list()[1..].map(entry => {
    lines = entry.lines()
    sites = lines.filter_map(line => line.strip_prefix("  at      "))
    ([lines[0].cut(' ').1 else ""] + sites[1..]).join(" ")
  })
}
