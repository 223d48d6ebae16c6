// The envelope: who a message is from and for, as named by MAIL FROM and RCPT TO.

const max_address_size = 254  // RFC 5321, section 4.5.3.1.3

pub type Address = Text where 1 <= it.size <= max_address_size

// The addresses are spelled as the client sent them. A bounce has no sender.
pub data Envelope { sender: Address?, recipients: List<Address> = [] }

// An address with its brackets removed, and the text after them. `address` is none for `<>`.
pub data Bracketed { address: Address?, rest: Str }

// Reads the `<address>` at the start of `text`. This is lenient about what's inside, since the mail
// goes nowhere and a test may want to see an odd address.
pub fn parse_bracketed(text: Str) -> Bracketed? {
  inside = try text.strip_prefix("<")
  end = try find_closing_bracket(inside)
  rest = inside[end + 1..]
  if end == 0 { return Bracketed { address: none, rest } }
  Bracketed { address: try Address.of(try without_route(inside[..end])), rest }
}

// Returns none if there's no closing bracket, or if a byte before it can't be in an address.
fn find_closing_bracket(text: Str) -> Size? {
  var is_quoted = false, is_escaped = false
  for at, byte in text.bytes {
    if byte < ' ' or byte == 0x7f { return none }
    if is_escaped {
      is_escaped = false
    } else if byte == '"' {
      is_quoted = not is_quoted
    } else if is_quoted {
      is_escaped = byte == '\\'
    } else if byte == '>' {
      return at
    } else if byte is (' ' | '<') {
      return none
    }
  }

  none
}

// A server has to accept and ignore a source route, as in `@relay:ann@example.com`.
fn without_route(path: Str) -> Str? {
  if path.starts_with("@") { path.cut(':').1 } else { path }
}
