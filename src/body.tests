fn content_of(lines: [Str], max_size: Size = 1000) -> List<u8> {
  var body = Body.new(max_size)
  for line in lines { body.add_line(line) }
  body.finish()
}

expect content_of([]) == ""
expect content_of(["a.", "", "..", "...b", ". c"]) == "a.\r\n\r\n.\r\n..b\r\n c\r\n"
expect content_of(["a\n.\nb\r.\rc"]) == "a\n.\nb\r.\rc\r\n"
expect content_of(["a\n..b", "c"]) fails :ambiguous_dots

test "the size counts line endings, but not a dot that the sender added" {
  expect content_of(["..a", "b"], max_size: 7) == ".a\r\nb\r\n"
  expect content_of(["..a", "b"], max_size: 6) fails :too_large
  expect content_of(["too long", "b"], max_size: 6) fails :too_large
}
