// Queries for tests, which write `a` for a shape with no site, and `a@x` for it at the site `x`.
import ./queries { Query, Site }
import ./shapes

pub fn query_of(name: Str) -> Query {
  (text, site) = name.cut('@')
  Query {
    shape: shapes.shape_of(text, :postgres),
    site: site.map(word => Site.of(word) else panic("a test has a bad site")),
  }
}

pub fn name_of(query: Query) -> Text {
  if query.site is some(site) { "{query.shape.text}@{site}" } else { query.shape.text }
}
