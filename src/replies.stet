// What the server says to an SMTP client (RFC 5321, section 4.2).

pub table Reply       | code: Int | message: Str {
  ready               | 220       | "mail-catcher ESMTP ready"
  bye                 | 221       | "Bye"
  signed_in           | 235       | "Signed in"
  ok                  | 250       | "OK"
  hello               | 250       | "mail-catcher"
  inspecting          | 250       | "Inspecting"
  cannot_verify       | 252       | "Mail for any address is accepted"
  send_credentials    | 334       | ""
  send_name           | 334       | "VXNlcm5hbWU6"  // "Username:", in Base64
  send_password       | 334       | "UGFzc3dvcmQ6"  // "Password:"
  send_body           | 354       | "End the message with <CR><LF>.<CR><LF>"
  busy                | 421       | "Too busy, try again later"
  shutting_down       | 421       | "Shutting down"
  timed_out           | 421       | "Timed out waiting for you"
  too_many_recipients | 452       | "Too many recipients"
  mailroom_full       | 452       | "No room for more mail until a test clears it"
  unknown_command     | 500       | "Unknown command"
  line_too_long       | 500       | "Line too long"
  not_utf8            | 500       | "A command has to be UTF-8"
  bad_arguments       | 501       | "Wrong arguments for that command"
  bad_address         | 501       | "Expected an address, as in <ann@example.com>"
  not_base64          | 501       | "An answer has to be Base64"
  sign_in_canceled    | 501       | "Sign-in canceled"
  not_implemented     | 502       | "Not implemented"
  need_greeting       | 503       | "Send EHLO or HELO first"
  need_sender         | 503       | "Send MAIL first"
  already_has_sender  | 503       | "A message has already begun"
  need_recipient      | 503       | "Send RCPT first"
  already_greeted     | 503       | "INSPECT goes in place of a greeting, on a new connection"
  unknown_mechanism   | 504       | "Sign in with PLAIN or LOGIN"
  too_large           | 552       | "Message too large"
  unknown_parameter   | 555       | "Unknown parameter"
}

pub fn Reply.line(self) -> Text {
  // A refusal can't be taken for an acceptance.
  claim if @code >= 400 { result.get(0) is some('4' | '5') }

  "{@code} {@message}\r\n"
}

// Whether this refuses a line that may not be SMTP at all.
pub fn Reply.is_unrecognized(self) -> Bool { @code == 500 }

// The reply to EHLO, which lists the extensions.
pub fn extensions(max_message_size: Size) -> Text {
  "250-mail-catcher\r\n250-SIZE {max_message_size}\r\n250-8BITMIME\r\n250-SMTPUTF8\r\n250-AUTH PLAIN LOGIN\r\n250 PIPELINING\r\n"
}

// The reply to a closing dot.
pub fn kept(id: Int) -> Text { "250 Kept as {id}\r\n" }
