fn copy_line(edit collected: Body, sent: [u8], piece_size: Int = 1000) {
  var line = Line.new(collected), rest = sent
  while not line.has_ended {
    bytes = rest.first_items(piece_size)
    line.copy_piece(Piece { bytes, ends_line: rest.size <= piece_size }, edit collected)
    rest = rest[bytes.size..]
  }
}

fn content_of(lines: [Str], max_size: Size = 1000) -> List<u8>? {
  var collected = Body.new(max_size)
  for line in lines { copy_line(edit collected, line) }
  if collected.is_too_large { none } else { collected.content() }
}

expect content_of([]) == ""
expect content_of(["a.", "", "..", "...b", ". c"]) == "a.\r\n\r\n.\r\n..b\r\n c\r\n"
expect content_of(["a\n.\nb\r.\rc"]) == "a\n.\nb\r.\rc\r\n"
expect content_of(["a\n..b", "c"]) == "a\n.b\r\nc\r\n"
expect content_of([".\n...\n..\n.", "\r..a"]) == "\n..\n.\n.\r\n\r..a\r\n"

test "the size counts line endings, but not a dot that the sender added" {
  expect content_of(["..a", "b"], max_size: 7) == ".a\r\nb\r\n"
  expect content_of(["..a", "b"], max_size: 6) is none
  expect content_of(["\n..\n..a"], max_size: 7) == "\n.\n.a\r\n"
  expect content_of(["\n..\n..a"], max_size: each(1, 3, 4, 6)) is none
  expect content_of(["too long", "b"], max_size: 6) is none
}

type Symbol = text | dot | bare_lf | crlf

test "a dot is marked just where a sender that doubles them after a bare LF had one" (
  symbols: List<Symbol>,
) {
  original = symbols
    .map(symbol => match symbol {
      :text => "a"
      :dot => "."
      :bare_lf => "\n"
      :crlf => "\r\n"
    })
    .join("")

  var collected = Body.new(1 << 20)
  piece_size = each(1, 2, 3, 1000)
  for line in "\n{original}".replace("\n.", "\n..")[1..].split_text("\r\n") {
    copy_line(edit collected, line, piece_size)
    if line.size % 2 == 0 { collected.set_chunk_aside() }
  }

  content = collected.content()
  expect content == "{original}\r\n"
  for at in 0..content.size {
    start = content[..at + 1]
    expect collected.ambiguous_dots.has(at)
      == (start.ends_with("\n.") and not start.ends_with("\r\n."))
  }
}
