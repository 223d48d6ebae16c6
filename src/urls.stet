// Finds the web addresses that a mail program would make clickable in ordinary text.
import unicode

pub fn visit_urls<E>(text: Str, visit: fn(Str) fails E) fails E {
  var from = 0
  while text.bytes[from..].find_bytes("://") is some(offset) {
    rest_start = from + offset + 3
    from = rest_start
    start = scheme_start(text.bytes[..rest_start]) else continue
    rest = text[rest_start..]
    bracketed = if text.bytes[..start].ends_with("<") { size_in_brackets(rest) } else { none }
    from += bracketed else url_size(rest)
    if from > rest_start { visit(text[start..from]) }
  }
}

// Returns where the scheme that `before` ends with begins, if it's one of the web's.
fn scheme_start(before: [u8]) -> Size? {
  for scheme in ["https://", "http://"] {
    if before.last_items(scheme.size).equals_no_case_ascii(scheme) {
      return before.size - scheme.size
    }
  }

  none
}

// Angle brackets say exactly where a URL ends. Returns none if this one's aren't closed.
fn size_in_brackets(text: Str) -> Size? {
  var size: Size = 0
  for character in text.chars {
    if character == '>' { return size }
    if character.is_space() or character < ' ' or character == '<' { return none }
    size += character.utf8_size()
  }

  none
}

// A closing bracket ends a URL, unless the URL opened it.
fn url_size(text: Str) -> Size {
  var size: Size = 0, read_size: Size = 0, open_brackets = 0
  for character in text.chars {
    if character is ('(' | '[' | '{') { open_brackets += 1 }
    if character is (')' | ']' | '}') { open_brackets -= 1 }
    role = role_of(character)
    if open_brackets < 0 or role is :outside { break }
    read_size += character.utf8_size()
    if role is :anywhere { size = read_size }
  }

  size
}

// Where a character can be in a URL. A sentence's punctuation can't be its last.
type Role = anywhere | not_last | outside

fn role_of(character: Char) -> Role {
  match character {
    '<' | '>' | '"' | '`' => :outside
    '.' | ',' | ';' | ':' | '!' | '?' | '\'' | '*' => :not_last
    '!'..='~' => :anywhere
    '–' | '‐' | '·' | '・' => :not_last  // These join the words of a title.

    // Other punctuation ends a URL, since some languages put no space after it.
    else => match unicode.category(character) {
      :format => :not_last
      :control | :space_separator | :line_separator | :paragraph_separator => :outside
      :connector_punctuation | :dash_punctuation | :open_punctuation | :close_punctuation
        | :initial_punctuation | :final_punctuation | :other_punctuation => :outside
      else => :anywhere
    }
  }
}
