// Adds a line as a connection would, in pieces of `piece_size`.
fn Body.add_line(edit self, line: [u8], piece_size: Int = 1000) {
  var pending = List<u8>()
  for piece in (line.strip_prefix(".") else line).chunks(piece_size) {
    cut = last_safe_cut(pending)
    @add(pending[..cut])
    pending = pending[cut..] + piece
  }

  @end_line(pending)
}

fn content_of(lines: [Str], max_size: Size = 1000) -> List<u8>? {
  var body = Body.new(max_size)
  for line in lines { body.add_line(line) }
  if body.is_too_large { none } else { body.content() }
}

expect content_of([]) == ""
expect content_of(["a.", "", "..", "...b", ". c"]) == "a.\r\n\r\n.\r\n..b\r\n c\r\n"
expect content_of(["a\n.\nb\r.\rc"]) == "a\n.\nb\r.\rc\r\n"
expect content_of(["a\n..b", "c"]) == "a\n.b\r\nc\r\n"
expect content_of([".\n...\n..\n.", "\r..a"]) == "\n..\n.\n.\r\n\r..a\r\n"

test "the size counts line endings, but not a dot that the sender added" {
  expect content_of(["..a", "b"], max_size: 7) == ".a\r\nb\r\n"
  expect content_of(["..a", "b"], max_size: 6) is none
  expect content_of(["\n..\n..a"], max_size: 7) == "\n.\n.a\r\n"
  expect content_of(["\n..\n..a"], max_size: each(1, 3, 4, 6)) is none
  expect content_of(["too long", "b"], max_size: 6) is none
}

type Piece = text | dot | bare_lf | crlf

test "a dot is marked just where a sender that doubles them after a bare LF had one" (
  pieces: List<Piece>,
) {
  original = pieces
    .map(piece => match piece {
      :text => "a"
      :dot => "."
      :bare_lf => "\n"
      :crlf => "\r\n"
    })
    .join("")

  var body = Body.new(1 << 20)
  piece_size = each(1, 2, 3, 1000)
  for line in "\n{original}".replace("\n.", "\n..")[1..].split_text("\r\n") {
    body.add_line(line, piece_size)
    if line.size % 2 == 0 { body.set_chunk_aside() }
  }

  content = body.content()
  expect content == "{original}\r\n"
  for at in 0..content.size {
    start = content[..at + 1]
    expect body.ambiguous_dots.has(at) == (start.ends_with("\n.") and not start.ends_with("\r\n."))
  }
}
