// Parses a line from an SMTP client.
import ./envelope { Address }
import ./replies { Reply }
import ./sign_in

pub type Command =
  | helo
  | ehlo
  | sign_in(sign_in.Request)
  | mail(sender: Address?, declared_size: u64?)
  | recipient(Address)
  | begin_body
  | reset
  | noop
  | verify
  | inspect
  | quit

// Fails with the reply for a line that isn't a valid command.
pub fn parse(line: [u8]) -> Command fails Reply {
  (verb, rest) = line.cut(' ')

  // An answer that isn't UTF-8 is refused like any other that isn't Base64.
  if verb.equals_no_case_ascii("AUTH") { return :sign_in(sign_in.parse((rest else []).trim())) }

  argument = (rest else []).trim().utf8() else fail Reply.not_utf8
  match verb.upper_ascii().utf8_lossy() {
    "HELO" => needing(argument, :helo)
    "EHLO" => needing(argument, :ehlo)
    "MAIL" => parse_mail(argument)
    "RCPT" => parse_recipient(argument)
    "DATA" => refusing(argument, :begin_body)
    "RSET" => refusing(argument, :reset)
    "VRFY" => needing(argument, :verify)
    "NOOP" => :noop
    "INSPECT" => refusing(argument, :inspect)
    "QUIT" => refusing(argument, :quit)
    "BDAT" | "EXPN" | "HELP" | "STARTTLS" => fail Reply.not_implemented
    else => fail Reply.unknown_command
  }
}

fn needing(argument: Str, take command: Command) -> Command {
  if argument.is_empty() { fail Reply.bad_arguments }
  command
}

fn refusing(argument: Str, take command: Command) -> Command {
  if not argument.is_empty() { fail Reply.bad_arguments }
  command
}

fn parse_mail(argument: Str) -> Command {
  path = parse_path(argument, "FROM:")
  var declared_size: u64? = none
  for parameter in path.rest.upper_ascii().words() {
    if parameter.strip_prefix("SIZE=") is some(digits) {
      declared_size = digits.to_u64() else fail Reply.bad_arguments
    } else if parameter is not ("BODY=7BIT" | "BODY=8BITMIME" | "SMTPUTF8")
        and not parameter.starts_with("AUTH=") {
      fail Reply.unknown_parameter
    }
  }

  :mail(path.address, declared_size)
}

fn parse_recipient(argument: Str) -> Command {
  path = parse_path(argument, "TO:")
  if not path.rest.is_empty() { fail Reply.unknown_parameter }
  :recipient(path.address else fail Reply.bad_address)
}

// Many clients put a space after the keyword's colon, though the standard has none.
fn parse_path(argument: Str, keyword: Str) -> envelope.Bracketed {
  start = argument.first_bytes(keyword.size)
  if not start.equals_no_case_ascii(keyword) { fail Reply.bad_arguments }
  path = envelope.parse_bracketed(argument[start.size..].trim_start()) else fail Reply.bad_address
  if not path.rest.is_empty() and not path.rest.starts_with(" ") { fail Reply.bad_address }
  path
}
