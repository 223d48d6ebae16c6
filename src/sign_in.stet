// Accepts any name and password (RFC 4954). Only an answer's form is looked at, and none is kept.
import codec
import server/listener { Connection }
import ./lines
import ./replies { Reply }

type Mechanism = plain | login | other
type Answer = well_formed | canceled | malformed

// What an AUTH command says, without the name or password that it may have.
pub type Request { mechanism: Mechanism, first_answer: Answer? }

pub fn parse(argument: [u8]) -> Request fails Reply {
  if argument.is_empty() { fail Reply.bad_arguments }
  (name, rest) = argument.cut(' ')
  Request {
    mechanism: Mechanism.from_name(name.lower_ascii().utf8_lossy()) else :other,
    first_answer: rest.map(text => first_answer_in(text.trim())),
  }
}

// An empty answer couldn't be seen on the command's line, so there it's written as `=`.
fn first_answer_in(text: [u8]) -> Answer {
  if text == "=" { :well_formed } else { answer_in(text) }
}

fn answer_in(line: [u8]) -> Answer {
  if line == "*" { return :canceled }
  if codec.from_base64_exact(line, codec.base64_standard) is none { return :malformed }
  :well_formed
}

// Asks for each answer that didn't come with the command.
pub fn run(edit connection: Connection, request: Request) {
  // Each prompt's answer is read here, so none is left to be run as a command. No other line is.
  claim if succeeds or fails Reply(_) {
    lines.read_command.calls.size == Connection.send.calls.size
  }

  claim before lines.read_command {
    Connection.send.calls.size == lines.read_command.calls.size + 1
  }

  // All that's sent is a fixed prompt, so no answer is shown.
  claim before Connection.send(_, sent) {
    sent == "334 \r\n" or sent == "334 VXNlcm5hbWU6\r\n" or sent == "334 UGFzc3dvcmQ6\r\n"
  }

  claim if fails Reply(refusal) { refusal.code >= 400 }

  prompts: List<Reply> = match request.mechanism {
    :plain => [:send_credentials]
    :login => [:send_name, :send_password]
    :other => fail Reply.unknown_mechanism
  }

  for at, prompt in prompts {
    answer = if at == 0 and request.first_answer is some(given) {
      given
    } else {
      ask(edit connection, prompt)
    }

    match answer {
      :well_formed => {}
      :canceled => fail Reply.sign_in_canceled
      :malformed => fail Reply.not_base64
    }
  }
}

fn ask(edit connection: Connection, prompt: Reply) -> Answer {
  connection.send(prompt.line())
  answer_in(lines.read_command(edit connection) else fail Reply.line_too_long)
}
