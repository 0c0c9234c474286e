// Parses a line into a command. A statement's text goes no further than this, only its shape does,
// or if it has none, its beginning without any values. README.md lists the commands.
import json
import ./queries { Query, Site }
import ./refusal { Refusal }
import ./requests { RequestId }
import ./shapes
import ./tokens { Dialect }
import ./trace { Micros, Rows, Statement }

type PageSize = Int where 1 <= it <= 100

pub type Command =
  | query(id: RequestId, statement: Statement)
  | end(id: RequestId)
  | top(count: PageSize, skip: Size, only: Site?)
  | sites(count: PageSize, skip: Size)
  | clear
  | clear_site(Site)

pub fn parse(line: [u8], dialect: Dialect) -> Command {
  claim never panics
  claim terminates

  (name, arguments) = next_word(line)
  match name {
    "QUERY" => parse_query(arguments, dialect)
    "END" => :end(parse_id(arguments) else fail Refusal.bad_request)
    "TOP" => parse_top(line[name.size..])
    "SITES" => {
      (count, skip) = parse_page(arguments) else fail Refusal.bad_page
      :sites(count, skip)
    }
    "CLEAR" if arguments.is_empty() => :clear
    "CLEAR" if arguments.strip_prefix("at=") is some(word) => :clear_site(parse_site(word))
    else => fail Refusal.unknown
  }
}

pub fn is_report(line: [u8]) -> Bool { next_word(line).0 == "QUERY" }

fn parse_query(arguments: [u8], dialect: Dialect) -> Command {
  (id_word, after_id) = next_word(arguments)
  (micros_word, after_micros) = next_word(after_id)
  (rows_word, after_rows) = next_word(after_micros)

  id = parse_id(id_word) else fail Refusal.bad_request
  micros = parse_micros(micros_word) else fail Refusal.bad_duration
  rows = parse_rows(rows_word) else fail Refusal.bad_rows
  (site, quoted) = next_site(after_rows)
  text = parse_text(quoted) else fail Refusal.bad_text
  shape = shapes.shape_of(text, dialect) catch _ { fail shapes.why_unreadable(text, dialect) }
  :query(id, Statement { query: Query { shape, site }, micros, rows })
}

// `rest` has the space after the command's name.
fn parse_top(rest: [u8]) -> Command {
  (page, site) = rest.cut_bytes(" at=")
  (count, skip) = parse_page(page) else fail Refusal.bad_page
  :top(count, skip, if site is some(word) { parse_site(word) } else { none })
}

fn parse_page(arguments: [u8]) -> (PageSize, Size)? {
  match arguments.words().list().map(word => word.parse_digits(10)) {
    [] => (10, 0)
    [some(count)] => (try PageSize.of(count), 0)
    [some(count), some(skip)] => (try PageSize.of(count), try Size.of(skip))
    else => none
  }
}

// Returns the first word, and what follows its space.
fn next_word(line: [u8]) -> ([u8], [u8]) {
  (word, rest) = line.cut(' ')
  (word, rest else [])
}

// Returns a report's site, if it has one, and what follows. A site runs up to the text's opening
// quote, so that one with a space in it is refused as a bad site, and not as a bad text.
fn next_site(rest: [u8]) -> (Site?, [u8]) {
  named = rest.strip_prefix("at=") else return (none, rest)
  end = named.find_bytes(" \"") else named.find_or_end(' ')
  (parse_site(named[..end]), named[end..])
}

fn parse_site(word: [u8]) -> Site { Site.of(word.utf8_lossy()) else fail Refusal.bad_site }

fn parse_id(word: [u8]) -> RequestId? { RequestId.of(try word.utf8()) }
fn parse_micros(word: [u8]) -> Micros? { Micros.of(try word.parse_digits(10)) }
fn parse_rows(word: [u8]) -> Rows? { Rows.of(try word.parse_digits(10)) }

// The text has to be quoted, since a line break in a literal could otherwise start a new command.
fn parse_text(quoted: [u8]) -> Text? { json.try_decode<Text>(try quoted.utf8()) }
