test "any text is quoted as a JSON string that's safe to print" (text: Str) {
  quoted = quote_safely(text)
  expect json.unquote(quoted) == text
  expect not quoted.char_list().any(char => char.is_unsafe_to_print())
}
