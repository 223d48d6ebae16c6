// Handles one connection: it reads each SMTP command, and sends the reply.
import bitset { BitSet }
import net
import tasks
import server/listener { Connection }
import ./body { Body }
import ./commands { Command }
import ./envelope { Envelope }
import ./inspect
import ./letter
import ./lines
import ./mailroom { Kept, Mail }
import ./memory
import ./replies { Reply }
import ./session { Session }
import ./sign_in

pub const largest_message = 50 << 20
pub type MessageSize = Int where 1 <= it <= largest_message

pub const options: listener.Options = listener.Options {
  idle_timeout: 5m,  // RFC 5321, section 4.5.3.2.7
  crlf: true,        // A dot between bare LFs must not end a message.
  shutdown_timeout: 4s,
  files_per_connection: 0,
  memory_per_connection: 96 << 10,  // in the middle of a body

  // A few slow searches can look like overload, which would hold up a new client's greeting.
  queues_new_callers: false,
}

// What a connection does after a command.
type Next = another_command | inspection | close

pub fn handle_connection(edit connection: Connection, max_size: MessageSize) {
  // A client that has greeted can never inspect, so nothing in its mail can clear anyone's.
  claim before inspect.handle_connection(_) { Session.greet never called }

  // Nothing that a client sends is printed, so nor is a password.
  claim never uses Console
  claim never uses Log

  claim before answer_command(_, _, limit) { limit == max_size }

  connection.send(Reply.ready.line())
  var client = Session.new()
  loop {
    invariant client.is_greeted or Session.greet never called

    match answer_command(edit connection, edit client, max_size) {
      :another_command => {}
      :inspection => return inspect.handle_connection(edit connection)
      :close => return
    }
  }
}

// Reads one command, runs it and sends the reply.
fn answer_command(
  edit connection: Connection,
  edit client: Session,
  max_size: MessageSize,
) -> Next {
  // The reply to a body is a 250 if the message was kept, and a 4xx or a 5xx if it wasn't.
  claim before Connection.send(_, reply) {
    if read_body called {
      if Kept.deliver returned _ {
        reply.starts_with("250 ")
      } else {
        reply.get(0) is some('4' | '5')
      }
    }
  }

  // A command that's accepted gets its reply, and one that's refused gets a 4xx or a 5xx.
  claim after run_command returned reply { Connection.send(_, reply) called }
  claim after run_command failed Reply(_) { Connection.send called }
  claim before Connection.send(_, reply) {
    if run_command failed _ { reply.get(0) is some('4' | '5') }
  }

  // The command that's run is the one that was read, and a line that isn't one changes nothing.
  claim before run_command(_, given, command, limit) {
    given == old client
      and limit == max_size
      and last lines.read_command returned some(line)
      and last commands.parse(line) returned command
  }

  claim run_command.calls.size <= 1
  claim if run_command never called { client == old client }
  claim every run_command(_, left) returned _ { client == left }
  claim every run_command(_, left) failed _ { client == left }

  claim client.is_greeted == (old client.is_greeted or Session.greet called)
  claim if succeeds and result is :inspection { not client.is_greeted }

  {
    line = lines.read_command(edit connection) else fail Reply.line_too_long
    command = commands.parse(line)
    reply = run_command(edit connection, edit client, command, max_size)
    connection.send(reply)
    match command {
      :inspect => :inspection
      :quit => :close
      else => :another_command
    }
  } catch Reply(refusal) {
    connection.send(refusal.line())

    // A client that hasn't greeted may be speaking some other protocol, as a browser would.
    if not client.is_greeted and refusal.is_unrecognized() { :close } else { :another_command }
  }
}

spec fn recipients_of(client: Session) -> [envelope.Address] {
  if client.envelope is some(draft) { draft.recipients } else { [] }
}

spec fn is_allowed(command: Command, client: Session, max_size: Int) -> Bool {
  match command {
    :mail(_, declared_size) =>
      client.is_greeted and client.envelope is none and (declared_size else 0) <= max_size
    :recipient(_) => client.envelope is not none and recipients_of(client).size < 1000
    :begin_body => not recipients_of(client).is_empty()
    :sign_in(_) => client.is_greeted and client.envelope is none
    :inspect => not client.is_greeted
    :helo | :ehlo | :reset | :noop | :verify | :quit => true
  }
}

// Returns the reply, or fails with a refusal.
fn run_command(
  edit connection: Connection,
  edit client: Session,
  command: Command,
  max_size: MessageSize,
) -> Text {
  // A reset leaves no recipients behind. Nor does a message, however its body ends.
  claim if command is (:reset | :helo | :ehlo) { client.envelope is none }
  claim if receive_mail called { client.envelope is none }

  // A message goes to the envelope that the client built, and only RCPT adds to that.
  claim before receive_mail(_, addressed, _) { old client.envelope == addressed }
  claim before receive_mail(_, _, limit) { limit == max_size }
  claim every address in recipients_of(client) {
    recipients_of(old client).has(address) or command is :recipient(named) and named == address
  }

  // An accepted MAIL begins an envelope, and an accepted RCPT adds its own address to the end.
  claim if succeeds and command is :mail(sender, _) {
    client.envelope is some(begun) and begun.sender == sender and begun.recipients.is_empty()
  }

  claim if succeeds and command is :recipient(named) {
    old client.envelope is some(before)
      and client.envelope is some(after)
      and after.sender == before.sender
      and after.recipients == before.recipients + [named]
  }

  // Nothing else changes the session, and nor does a command that's refused.
  claim if command is (:sign_in(_) | :noop | :verify | :inspect | :quit) { client == old client }
  claim if fails and receive_mail never called { client == old client }

  // A command is only refused for being out of order or over a limit. A body or a sign-in may
  // then be refused for what's in it.
  claim (succeeds or receive_mail called or sign_in.run called)
    == is_allowed(command, old client, max_size)
  claim (receive_mail called)
    == (command is :begin_body and is_allowed(command, old client, max_size))
  claim (sign_in.run called)
    == (command is :sign_in(_) and is_allowed(command, old client, max_size))
  claim if fails Reply(refusal) { refusal.code >= 400 }
  claim client.is_greeted == (old client.is_greeted or command is (:helo | :ehlo))

  match command {
    :helo => {
      client.greet()
      return Reply.hello.line()
    }
    :ehlo => {
      client.greet()
      return replies.extensions(max_size)
    }
    :sign_in(request) => {
      client.check_between_messages()
      sign_in.run(edit connection, request)
      return Reply.signed_in.line()
    }
    :mail(_, some(declared_size)) if declared_size > u64(max_size) => fail Reply.too_large
    :mail(sender, _) => client.begin_mail(sender)
    :recipient(address) => client.add_recipient(address)
    :begin_body =>
      return replies.kept(receive_mail(edit connection, client.take_envelope(), max_size))
    :reset => client.reset()
    :noop => {}
    :verify => return Reply.cannot_verify.line()
    :inspect => {
      // Otherwise a body that a careless client sends after a refused DATA could clear the mail.
      if client.is_greeted { fail Reply.already_greeted }
      return Reply.inspecting.line()
    }
    :quit => return Reply.bye.line()
  }

  Reply.ok.line()
}

// Returns the id that the message is kept under.
fn receive_mail(
  edit connection: Connection,
  take addressed: Envelope,
  max_size: MessageSize,
) -> Int {
  // What's kept is a body that was read to its dot, under the envelope that DATA began with.
  claim before Kept.deliver(delivered) {
    delivered.envelope == old addressed
      and last read_body returned whole
      and delivered.content == whole.content
      and identical(delivered.ambiguous_dots, whole.ambiguous_dots)
  }

  // It's only kept if there's memory to read it, and all the mail that's already there.
  claim before Kept.deliver(delivered) {
    last memory.to_read(delivered.content.value) returned delivered.memory_to_read
      and last memory.has_spare(delivered.memory_to_read) returned true
  }

  // No input is dropped before the body, or after one that's whole.
  claim before read_body(reader, limit) {
    reader.consumed == old connection.consumed and limit == max_size and read_body never called
  }

  claim every read_body(reader) returned _ { connection.consumed == reader.consumed }

  claim Kept.deliver.calls.size <= 1
  claim if succeeds { Kept.deliver returned result }

  // A whole body is only refused for lack of room.
  claim if fails Reply(_) {
    read_body failed _ or memory.has_spare returned false or Kept.deliver failed _
  }

  connection.send(Reply.send_body.line())
  Written { content, ambiguous_dots, subject } = read_body(edit connection, max_size)
  memory_to_read = memory.to_read(content.value)
  mail = Frozen.of(Mail {
    envelope: addressed,
    received: Clock.now(),
    accepted: Clock.monotonic(),
    subject,
    content,
    ambiguous_dots,
    memory_to_read,
  })

  if not memory.has_spare(memory_to_read) { fail Reply.mailroom_full }
  Kept.deliver(mail) catch _ { fail Reply.mailroom_full }
}

data Written { content: Frozen<List<u8>>, ambiguous_dots: BitSet, subject: Text? }

// What each call of read_line has read so far, in order.
spec fn lines_read() -> [List<u8>] {
  read_line.calls.map(call => if call.result is some(line) { line.bytes } else { [] })
}

spec fn are_lines_crlf() -> Bool {
  every read_line(reader) returned _ { reader.had_crlf }
}

// Even a message that's refused is read to its closing dot, so that none of it is run as commands.
fn read_body(edit connection: Connection, max_size: MessageSize) -> Written {
  claim if succeeds or fails Reply(_) { last read_line returned line and line.bytes == "." }
  claim before read_line {
    every read_line returned line { line.bytes != "." }
  }

  // The content is every line before the dot, in order.
  claim if succeeds {
    result.content.value == body.content_in(lines_read()[..lines_read().size - 1])
  }

  // Those lines are all of the input that it took. It's the listener that ends them only at CR LF.
  claim if (succeeds or fails Reply(_)) and are_lines_crlf() {
    connection.consumed
      == old connection.consumed + lines_read().flat_map(line => line + ['\r', '\n'])
  }

  // A body gets a 552 just if it's too large, and is otherwise only refused for lack of memory.
  claim if succeeds or fails Reply(_) {
    (fails :too_large) == (body.content_in(lines_read()[..lines_read().size - 1]).size > max_size)
  }

  claim if fails Reply(refusal) {
    refusal is :too_large
      or (refusal.code == 452 and (memory.has_spare returned false or put_together failed _))
  }

  var collected = Body.new(max_size)
  loop {
    invariant every read_line returned earlier { earlier.bytes != "." }
    invariant collected.written == body.content_in(lines_read())
    invariant collected.max_size == max_size
    invariant if collected.is_dropped { collected.is_too_large or memory.has_spare returned false }
    invariant if are_lines_crlf() {
      connection.consumed
        == old connection.consumed + lines_read().flat_map(sent => sent + ['\r', '\n'])
    }

    if read_line(edit connection, edit collected).is_closing_dot { break }
  }

  if collected.is_too_large { fail Reply.too_large }
  if collected.is_dropped { fail Reply.mailroom_full }
  put_together(collected)
}

// This runs in a task of its own, so that if memory runs out the connection goes on.
fn put_together(collected: Body) -> Written {
  proved require not collected.is_dropped
  claim if succeeds { result.content.value == collected.written }
  claim if succeeds { identical(result.ambiguous_dots, collected.ambiguous_dots) }
  claim if fails Reply(refusal) { refusal is :mailroom_full }

  tasks.isolated(() => {
    content = Frozen.of(collected.content())
    Written {
      subject: letter.subject_of(content.value),
      content,
      ambiguous_dots: collected.ambiguous_dots,
    }
  }) catch tasks.StopReport(stop) {
    if stop.reason is :memory { fail Reply.mailroom_full }
    fail listener.EndReason.stopped(stop.reason)
  }
}

// `bytes` is the line as it was sent, without its ending.
data Line { is_closing_dot: Bool, bytes: ProofOnly<List<u8>> }

// Reads a line of any length, and adds it to the body unless it's the closing dot.
fn read_line(edit connection: Connection, edit collected: Body) -> Line {
  claim if succeeds {
    connection.consumed
      == old connection.consumed + result.bytes + listener.line_ending(connection.had_crlf)
  }

  // It reads to the end of one line, and no further.
  claim if succeeds { last lines.read_piece returned piece and piece.ends_line }
  claim before lines.read_piece {
    every lines.read_piece returned piece { not piece.ends_line }
  }

  claim if succeeds { result.is_closing_dot == (result.bytes == ".") }
  claim if succeeds {
    collected.written
      == old collected.written
        + if result.is_closing_dot { [] } else { body.as_written(result.bytes) + ['\r', '\n'] }
  }

  var piece = lines.read_piece(edit connection)
  if piece.bytes == "." {
    return Line { is_closing_dot: true, bytes: proof_only(piece.bytes) }
  }

  spec var line = piece.bytes
  if piece.bytes.first() == '.' { _ = piece.bytes.remove(0) }  // The sender doubled it.
  spec var added: List<u8> = []
  while not piece.ends_line {
    invariant piece.ends_line or (line.size > 1 and piece.bytes.size > 1)
    invariant line != "."
    invariant added + piece.bytes == if line.first() == '.' { line[1..] } else { line }
    invariant collected.written == old collected.written + body.undoubled(added)
    invariant body.is_safe_cut(added, piece.bytes)

    cut = body.last_safe_cut(piece.bytes)
    proof body.undoubles_apart(added, piece.bytes[..cut])
    spec added += piece.bytes[..cut]
    collected.add(piece.bytes[..cut])
    keep_or_drop(edit collected)
    next = lines.read_piece(edit connection)
    spec line += next.bytes
    piece = lines.Piece { bytes: piece.bytes[cut..] + next.bytes, ends_line: next.ends_line }
  }

  proof body.undoubles_apart(added, piece.bytes)
  collected.end_line(piece.bytes)
  keep_or_drop(edit collected)
  Line { is_closing_dot: false, bytes: proof_only(line) }
}

// A body is dropped as soon as there's no memory for it, which leaves more for the other senders.
fn keep_or_drop(edit collected: Body) {
  if not collected.has_full_chunk() { return }
  if memory.has_spare(memory.to_copy(collected.size)) {
    collected.set_chunk_aside()
  } else {
    collected.drop()
  }
}

// The listener calls this whenever a connection ends, unless handle_connection returned normally.
pub fn send_goodbye(socket: net.Conn, reason: listener.EndReason) {
  reply: Reply = match reason {
    :full => :busy
    :draining => :shutting_down
    :idle => :timed_out
    :too_long | :stopped(_) | :closed | :aborted => return
  }

  _ = Net.write(socket, reply.line())
}
