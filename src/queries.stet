// What a request's statements are grouped by.
import ./shapes { Shape }

// Where the application runs a statement, such as `post.erb:4`.
pub type Site = Text where 1 <= it.size <= 200 and it.bytes.all(c => c is '!'..='~')

// A shape at one site. Having no site counts as one more site.
pub data Query { shape: Shape, site: Site? = none }

pub fn Query.text_size(self) -> Size { @shape.text.size + (@site?.size else 0) }

// Sorts by shape and then by site, with no site first.
pub fn Query.byte_order(self) -> (Str, Str) { (@shape.text, @site else "") }
