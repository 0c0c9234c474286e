// Why a command was refused. The client gets the name and the explanation, which are fixed, so a
// refusal can't repeat a literal value. There's also `unreadable`, which gives a Flaw.
pub table Refusal | explanation: Str {
  unknown         | "there's no such command"
  too_long        | "a line may have 1 MiB"
  bad_request     | "a request identifier is 1 to 128 visible ASCII characters"
  bad_duration    | "a duration is a whole number of microseconds, up to a day"
  bad_rows        | "a row count is a whole number, up to 10^12"
  bad_site        | "a site is 1 to 200 visible ASCII characters"
  bad_text        | "a statement's text is one JSON string"
  bad_page        | "TOP takes a count from 1 to 100, and then how many patterns to skip"
  request_full    | "the request has too many statements or shapes"
  full            | "the server has no room"
  not_saved       | "the change may not have been saved"
}

// Why a statement is unreadable.
pub table Flaw       | words: Str {
  empty              | "empty"
  unclosed_quote     | "unclosed quote"
  unclosed_comment   | "unclosed comment"
  stray_character    | "stray character"
  differs_by_version | "differs by version"
  rows_after_copy    | "rows after copy"
}
