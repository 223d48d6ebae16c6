// Parses a line from an SMTP client.
import ./replies { Reply }

pub type Command = helo | ehlo | noop | verify | quit

// Fails with the reply for a line that isn't a valid command.
pub fn parse(line: [u8]) -> Command fails Reply {
  (verb, rest) = line.cut(' ')
  argument = (rest else []).trim().utf8() else fail Reply.bad_arguments
  match verb.upper_ascii().utf8_lossy() {
    "HELO" => needing(argument, :helo)
    "EHLO" => needing(argument, :ehlo)
    "VRFY" => needing(argument, :verify)
    "NOOP" => :noop
    "QUIT" => refusing(argument, :quit)
    "AUTH" | "BDAT" | "EXPN" | "HELP" | "STARTTLS" => fail Reply.not_implemented
    else => fail Reply.unknown_command
  }
}

fn needing(argument: Str, take command: Command) -> Command {
  if argument.is_empty() { fail Reply.bad_arguments }
  command
}

fn refusing(argument: Str, take command: Command) -> Command {
  if not argument.is_empty() { fail Reply.bad_arguments }
  command
}
