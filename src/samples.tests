// Builds MIME messages for the other tests.

// `headers` has a line for each one.
pub fn leaf(headers: Str, body: Str) -> Text { "{headers.replace("\n", "\r\n")}\r\n\r\n{body}" }

// The subtype is also the boundary, so a multipart can't be inside another of its own subtype.
pub fn multipart(subtype: Str, parts: [Text]) -> Text {
  body = parts.map(part => "--{subtype}\r\n{part}\r\n").join("")
  leaf("Content-Type: multipart/{subtype};\n boundary=\"{subtype}\"", "{body}--{subtype}--\r\n")
}

pub fn plain(text: Str) -> Text { leaf("Content-Type: text/plain; charset=utf-8", text) }

pub fn page(markup: Str) -> Text { leaf("Content-Type: text/html; charset=utf-8", markup) }

pub fn attachment(name: Str, encoding: Str, body: Str) -> Text {
  leaf(
    "Content-Type: application/octet-stream\nContent-Disposition: attachment; filename=\"{name}\"\nContent-Transfer-Encoding: {encoding}",
    body,
  )
}

pub fn nested(depth: Int) -> Text {
  if depth == 0 { plain("Hi") } else { multipart("level{depth}x", [nested(depth - 1)]) }
}

// ## Malformed mail

pub fn multipart_header(boundary_size: Size) -> Text {
  "Content-Type: multipart/mixed; boundary={"b".repeat(boundary_size)}\r\n\r\n"
}

const fragments = [
  "\r\n",
  "\n",
  "\r",
  " ",
  "--b",
  "--b--",
  "Content-Type: multipart/mixed; boundary=b\r\n",
  "Content-Type: message/rfc822\r\n",
  "Content-Type: text/html\r\n",
  "Content-Type: text/plain; format=flowed; delsp=yes\r\n",
  "Content-Transfer-Encoding: base64\r\n",
  "Content-Disposition: attachment\r\n",
  "Subject: =?utf-8?B?",
  "?=",
  "<a href=",
  "</a>",
  "<title>",
  ">",
  "http://",
  "é",
  ".",
  ")",
]

// Random bytes almost never add up to a boundary that's near its limit, so that's a piece too.
pub type Piece = fragment(u8) | bytes(List<u8>) | long_boundary(BoundarySize)
type BoundarySize = Int where 997 <= it <= 1000

pub fn put_together(pieces: [Piece]) -> List<u8> {
  pieces.flat_map(piece => match piece {
    :fragment(at) => copy fragments[Int(at) % fragments.size].bytes
    :bytes(bytes) => copy bytes
    :long_boundary(size) => multipart_header(size).into_bytes()
  })
}
