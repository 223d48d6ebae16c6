// Handles one connection: it reads each SMTP command, and sends the reply.
import net
import server/listener { Connection }
import ./commands { Command }
import ./envelope
import ./inspect
import ./intake { MessageSize, receive_mail }
import ./lines
import ./mailroom { Kept }
import ./memory
import ./replies { Reply }
import ./session { Session }
import ./sign_in

pub const options: listener.Options = listener.Options {
  idle_timeout: 5m,  // RFC 5321, section 4.5.3.2.7
  crlf: true,        // A dot between bare LFs must not end a message.
  shutdown_timeout: 4s,
  files_per_connection: 0,
  memory_per_connection: memory.per_connection,

  // A few slow searches can look like overload, which would hold up a new client's greeting.
  queues_new_callers: false,
}

// What a connection does after a command.
type Next = another_command | inspection | close

pub fn handle_connection(edit connection: Connection, max_size: MessageSize) {
  // A client that has greeted can never inspect, so nothing in its mail can clear anyone's.
  claim before inspect.handle_connection(_) { Session.greet never called }

  // Nothing that a client sends is printed, so nor is a password.
  claim never uses Console
  claim never uses Log

  claim before answer_command(_, _, limit) { limit == max_size }

  connection.send(Reply.ready.line())
  var client = Session.new()
  loop {
    invariant client.is_greeted or Session.greet never called

    match answer_command(edit connection, edit client, max_size) {
      :another_command => {}
      :inspection => return inspect.handle_connection(edit connection)
      :close => return
    }
  }
}

// Reads one command, runs it and sends the reply.
fn answer_command(
  edit connection: Connection,
  edit client: Session,
  max_size: MessageSize,
) -> Next {
  // The reply to a body is a 250 if the message was kept, and a 4xx or a 5xx if it wasn't.
  claim before Connection.send(_, reply) {
    if intake.read_body called {
      if Kept.deliver returned _ {
        reply.starts_with("250 ")
      } else {
        reply.get(0) is some('4' | '5')
      }
    }
  }

  // A command that's accepted gets its reply, and one that's refused gets a 4xx or a 5xx.
  claim after run_command returned reply { Connection.send(_, reply) called }
  claim after run_command failed Reply(_) { Connection.send called }
  claim before Connection.send(_, reply) {
    if run_command failed _ { reply.get(0) is some('4' | '5') }
  }

  // The command that's run is the one that was read, and a line that isn't one changes nothing.
  claim before run_command(_, given, command, limit) {
    given == old client
      and limit == max_size
      and last lines.read_command returned some(line)
      and last commands.parse(line) returned command
  }

  claim run_command.calls.size <= 1
  claim if run_command never called { client == old client }
  claim every run_command(_, left) returned _ { client == left }
  claim every run_command(_, left) failed _ { client == left }

  claim client.is_greeted == (old client.is_greeted or Session.greet called)
  claim if succeeds and result is :inspection { not client.is_greeted }

  {
    line = lines.read_command(edit connection) else fail Reply.line_too_long
    command = commands.parse(line)
    reply = run_command(edit connection, edit client, command, max_size)
    connection.send(reply)
    match command {
      :inspect => :inspection
      :quit => :close
      else => :another_command
    }
  } catch Reply(refusal) {
    connection.send(refusal.line())

    // A client that hasn't greeted may be speaking some other protocol, as a browser would.
    if not client.is_greeted and refusal.is_unrecognized() { :close } else { :another_command }
  }
}

spec fn recipients_of(client: Session) -> [envelope.Address] {
  if client.envelope is some(draft) { draft.recipients } else { [] }
}

spec fn is_allowed(command: Command, client: Session, max_size: Int) -> Bool {
  match command {
    :mail(_, declared_size) =>
      client.is_greeted and client.envelope is none and (declared_size else 0) <= max_size
    :recipient(_) => client.envelope is not none and recipients_of(client).size < 1000
    :begin_body => not recipients_of(client).is_empty()
    :sign_in(_) => client.is_greeted and client.envelope is none
    :inspect => not client.is_greeted
    :helo | :ehlo | :reset | :noop | :verify | :quit => true
  }
}

// Returns the reply, or fails with a refusal.
fn run_command(
  edit connection: Connection,
  edit client: Session,
  command: Command,
  max_size: MessageSize,
) -> Text {
  // A reset leaves no recipients behind. Nor does a message, however its body ends.
  claim if command is (:reset | :helo | :ehlo) { client.envelope is none }
  claim if receive_mail called { client.envelope is none }

  // A message goes to the envelope that the client built, and only RCPT adds to that.
  claim before receive_mail(_, addressed, _) { old client.envelope == addressed }
  claim before receive_mail(_, _, limit) { limit == max_size }
  claim every address in recipients_of(client) {
    recipients_of(old client).has(address) or command is :recipient(named) and named == address
  }

  // An accepted MAIL begins an envelope, and an accepted RCPT adds its own address to the end.
  claim if succeeds and command is :mail(sender, _) {
    client.envelope is some(begun) and begun.sender == sender and begun.recipients.is_empty()
  }

  claim if succeeds and command is :recipient(named) {
    old client.envelope is some(before)
      and client.envelope is some(after)
      and after.sender == before.sender
      and after.recipients == before.recipients + [named]
  }

  // Nothing else changes the session, and nor does a command that's refused.
  claim if command is (:sign_in(_) | :noop | :verify | :inspect | :quit) { client == old client }
  claim if fails and receive_mail never called { client == old client }

  // A command is only refused for being out of order or over a limit. A body or a sign-in may
  // then be refused for what's in it.
  claim (succeeds or receive_mail called or sign_in.run called)
    == is_allowed(command, old client, max_size)
  claim (receive_mail called)
    == (command is :begin_body and is_allowed(command, old client, max_size))
  claim (sign_in.run called)
    == (command is :sign_in(_) and is_allowed(command, old client, max_size))
  claim if fails Reply(refusal) { refusal.code >= 400 }
  claim client.is_greeted == (old client.is_greeted or command is (:helo | :ehlo))

  match command {
    :helo => {
      client.greet()
      return Reply.hello.line()
    }
    :ehlo => {
      client.greet()
      return replies.extensions(max_size)
    }
    :sign_in(request) => {
      client.check_between_messages()
      sign_in.run(edit connection, request)
      return Reply.signed_in.line()
    }
    :mail(_, some(declared_size)) if declared_size > u64(max_size) => fail Reply.too_large
    :mail(sender, _) => client.begin_mail(sender)
    :recipient(address) => client.add_recipient(address)
    :begin_body =>
      return replies.kept(receive_mail(edit connection, client.take_envelope(), max_size))
    :reset => client.reset()
    :noop => {}
    :verify => return Reply.cannot_verify.line()
    :inspect => {
      // Otherwise a body that a careless client sends after a refused DATA could clear the mail.
      if client.is_greeted { fail Reply.already_greeted }
      return Reply.inspecting.line()
    }
    :quit => return Reply.bye.line()
  }

  Reply.ok.line()
}

// The listener calls this whenever a connection ends, unless handle_connection returned normally.
pub fn send_goodbye(socket: net.Conn, reason: listener.EndReason) {
  reply: Reply = match reason {
    :full => :busy
    :draining => :shutting_down
    :idle => :timed_out
    :too_long | :stopped(_) | :closed | :aborted => return
  }

  _ = Net.write(socket, reply.line())
}
