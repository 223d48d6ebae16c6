// Builds MIME messages for the other tests.

// `headers` has a line for each one.
pub fn leaf(headers: Str, body: Str) -> Text { "{headers.replace("\n", "\r\n")}\r\n\r\n{body}" }

// The subtype is also the boundary, so a multipart can't be inside another of its own subtype.
pub fn multipart(subtype: Str, parts: [Text]) -> Text {
  body = parts.map(part => "--{subtype}\r\n{part}\r\n").join("")
  leaf("Content-Type: multipart/{subtype};\n boundary=\"{subtype}\"", "{body}--{subtype}--\r\n")
}

pub fn plain(text: Str) -> Text { leaf("Content-Type: text/plain; charset=utf-8", text) }

pub fn page(markup: Str) -> Text { leaf("Content-Type: text/html; charset=utf-8", markup) }

pub fn attachment(name: Str, encoding: Str, body: Str) -> Text {
  leaf(
    "Content-Type: application/octet-stream\nContent-Disposition: attachment; filename=\"{name}\"\nContent-Transfer-Encoding: {encoding}",
    body,
  )
}

pub fn nested(depth: Int) -> Text {
  if depth == 0 { plain("Hi") } else { multipart("level{depth}x", [nested(depth - 1)]) }
}
