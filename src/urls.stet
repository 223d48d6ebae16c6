// Finds the web addresses that a mail program would make clickable in ordinary text.

// A sentence's punctuation isn't part of a URL that comes just before it.
const trailing_punctuation = ascii_set(".,;:!?'*")

pub fn visit_urls<E>(text: Str, visit: fn(Str) fails E) fails E {
  var from = 0
  while text.bytes[from..].find_bytes("://") is some(offset) {
    rest_start = from + offset + 3
    from = rest_start
    start = scheme_start(text.bytes[..rest_start]) else continue
    from += url_size(text[rest_start..])

    // Angle brackets say exactly where a URL ends.
    is_bracketed = text.bytes[..start].ends_with("<") and text[from..].starts_with(">")
    var end = from
    while not is_bracketed and trailing_punctuation.has(text[end - 1]) { end -= 1 }
    if end > rest_start { visit(text[start..end]) }
  }
}

// Returns where the scheme that `before` ends with begins, if it's one of the web's.
fn scheme_start(before: [u8]) -> Size? {
  for scheme in ["https://", "http://"] {
    if before.last_items(scheme.size).equals_no_case_ascii(scheme) {
      return before.size - scheme.size
    }
  }

  none
}

// A closing bracket ends a URL, unless the URL opened it.
fn url_size(text: Str) -> Size {
  var size: Size = 0, open_brackets = 0
  for character in text.chars {
    if character is ('(' | '[') { open_brackets += 1 }
    if character is (')' | ']') { open_brackets -= 1 }
    if open_brackets < 0 or ends_url(character) { break }
    size += character.utf8_size()
  }

  size
}

fn ends_url(character: Char) -> Bool {
  character.is_space()
    or character < ' '
    or character is ('<' | '>' | '"' | '`' | '“' | '”' | '’' | '«' | '»' | '。' | '、' | '，' | '）'
      | '」')
}
