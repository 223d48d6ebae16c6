// What the server says to an SMTP client (RFC 5321, section 4.2).

pub table Reply       | code: Int | message: Str {
  ready               | 220       | "mail-catcher ESMTP ready"
  bye                 | 221       | "Bye"
  ok                  | 250       | "OK"
  hello               | 250       | "mail-catcher"
  cannot_verify       | 252       | "Mail for any address is accepted"
  busy                | 421       | "Too busy, try again later"
  shutting_down       | 421       | "Shutting down"
  timed_out           | 421       | "Timed out waiting for you"
  too_many_recipients | 452       | "Too many recipients"
  unknown_command     | 500       | "Unknown command"
  line_too_long       | 500       | "Line too long"
  bad_arguments       | 501       | "Wrong arguments for that command"
  bad_address         | 501       | "Expected an address, as in <ann@example.com>"
  not_implemented     | 502       | "Not implemented"
  need_greeting       | 503       | "Send EHLO or HELO first"
  need_sender         | 503       | "Send MAIL first"
  already_has_sender  | 503       | "A message has already begun"
  unknown_parameter   | 555       | "Unknown parameter"
}

pub fn Reply.line(self) -> Text { "{@code} {@message}\r\n" }

// The reply to EHLO, which lists the extensions.
pub fn extensions() -> Text {
  "250-mail-catcher\r\n250-8BITMIME\r\n250-SMTPUTF8\r\n250 PIPELINING\r\n"
}
