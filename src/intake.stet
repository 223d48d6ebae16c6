// Reads the body that follows DATA, and hands the message to the mailroom.
import bitset { BitSet }
import tasks
import server/listener { Connection }
import ./body { Body }
import ./dots
import ./envelope { Envelope }
import ./letter
import ./lines
import ./mailroom { Kept, Mail }
import ./memory
import ./replies { Reply }

pub const largest_message = 50 << 20
pub type MessageSize = Int where 1 <= it <= largest_message

// Returns the id that the message is kept under.
pub fn receive_mail(
  edit connection: Connection,
  take addressed: Envelope,
  max_size: MessageSize,
) -> Int {
  // What's kept is a body that was read to its dot, under the envelope that DATA began with.
  claim before Kept.deliver(delivered) {
    delivered.envelope == old addressed
      and last read_body returned whole
      and delivered.content == whole.content
      and identical(delivered.ambiguous_dots, whole.ambiguous_dots)
  }

  // It's only kept if there's memory to read it, and all the mail that's already there.
  claim before Kept.deliver(delivered) {
    last memory.to_read(delivered.content.value) returned delivered.memory_to_read
      and last memory.has_spare(delivered.memory_to_read) returned true
  }

  // No input is dropped before the body, or after one that's whole.
  claim before read_body(reader, limit) {
    reader.consumed == old connection.consumed and limit == max_size and read_body never called
  }

  claim every read_body(reader) returned _ { connection.consumed == reader.consumed }

  claim Kept.deliver.calls.size <= 1
  claim if succeeds { Kept.deliver returned result }

  // A whole body is only refused for lack of room.
  claim if fails Reply(_) {
    read_body failed _ or memory.has_spare returned false or Kept.deliver failed _
  }

  connection.send(Reply.send_body.line())
  Written { content, ambiguous_dots, subject } = read_body(edit connection, max_size)
  memory_to_read = memory.to_read(content.value)
  mail = Frozen.of(Mail {
    envelope: addressed,
    received: Clock.now(),
    accepted: Clock.monotonic(),
    subject,
    content,
    ambiguous_dots,
    memory_to_read,
  })

  if not memory.has_spare(memory_to_read) { fail Reply.mailroom_full }
  Kept.deliver(mail) catch _ { fail Reply.mailroom_full }
}

data Written { content: Frozen<List<u8>>, ambiguous_dots: BitSet, subject: Text? }

// What each call of read_body_line has read so far, in order.
spec fn lines_read() -> [List<u8>] {
  read_body_line.calls.map(call => if call.result is some(line) { line.bytes } else { [] })
}

spec fn are_lines_crlf() -> Bool {
  every read_body_line(reader) returned _ { reader.had_crlf }
}

// Even a message that's refused is read to its closing dot, so that none of it is run as commands.
pub fn read_body(edit connection: Connection, max_size: MessageSize) -> Written {
  claim if succeeds or fails Reply(_) { last read_body_line returned line and line.bytes == "." }
  claim before read_body_line {
    every read_body_line returned line { line.bytes != "." }
  }

  // The content is every line before the dot, in order.
  claim if succeeds {
    result.content.value == dots.content_in(lines_read()[..lines_read().size - 1])
  }

  // Those lines are all of the input that it took. It's the listener that ends them only at CR LF.
  claim if (succeeds or fails Reply(_)) and are_lines_crlf() {
    connection.consumed
      == old connection.consumed + lines_read().flat_map(line => line + ['\r', '\n'])
  }

  // A body gets a 552 just if it's too large, and is otherwise only refused for lack of memory.
  claim if succeeds or fails Reply(_) {
    (fails :too_large) == (dots.content_in(lines_read()[..lines_read().size - 1]).size > max_size)
  }

  claim if fails Reply(refusal) {
    refusal is :too_large
      or (refusal.code == 452 and (memory.has_spare returned false or put_together failed _))
  }

  var collected = Body.new(max_size)
  loop {
    invariant every read_body_line returned earlier { earlier.bytes != "." }
    invariant collected.written == dots.content_in(lines_read())
    invariant collected.max_size == max_size
    invariant if collected.is_dropped { collected.is_too_large or memory.has_spare returned false }
    invariant if are_lines_crlf() {
      connection.consumed
        == old connection.consumed + lines_read().flat_map(sent => sent + ['\r', '\n'])
    }

    if read_body_line(edit connection, edit collected).is_closing_dot { break }
  }

  if collected.is_too_large { fail Reply.too_large }
  if collected.is_dropped { fail Reply.mailroom_full }
  put_together(collected)
}

// This runs in a task of its own, so that if memory runs out the connection goes on.
fn put_together(collected: Body) -> Written {
  proved require not collected.is_dropped
  claim if succeeds { result.content.value == collected.written }
  claim if succeeds { identical(result.ambiguous_dots, collected.ambiguous_dots) }
  claim if fails Reply(refusal) { refusal is :mailroom_full }

  tasks.isolated(() => {
    content = Frozen.of(collected.content())
    Written {
      subject: letter.subject_of(content.value),
      content,
      ambiguous_dots: collected.ambiguous_dots,
    }
  }) catch tasks.StopReport(stop) {
    if stop.reason is :memory { fail Reply.mailroom_full }
    fail listener.EndReason.stopped(stop.reason)
  }
}

// `bytes` is the line as it was sent, without its ending.
data SentLine { is_closing_dot: Bool, bytes: ProofOnly<List<u8>> }

// Reads a line of any length, and adds it to the body unless it's the closing dot.
fn read_body_line(edit connection: Connection, edit collected: Body) -> SentLine {
  claim if succeeds {
    connection.consumed
      == old connection.consumed + result.bytes + listener.line_ending(connection.had_crlf)
  }

  // It reads to the end of one line, and no further.
  claim if succeeds { last lines.read_piece returned piece and piece.ends_line }
  claim before lines.read_piece {
    every lines.read_piece returned piece { not piece.ends_line }
  }

  claim if succeeds { result.is_closing_dot == (result.bytes == ".") }
  claim if succeeds {
    collected.written
      == old collected.written
        + if result.is_closing_dot { [] } else { dots.as_written(result.bytes) + ['\r', '\n'] }
  }

  var piece = lines.read_piece(edit connection)
  if piece.bytes == "." {
    return SentLine { is_closing_dot: true, bytes: proof_only(piece.bytes) }
  }

  var line = dots.Line.new(collected)
  loop {
    invariant not line.has_ended and line.sent + piece.bytes != "."
    invariant line.is_last_in(collected) and line.earlier == old collected.written
    invariant last lines.read_piece returned piece
    invariant connection.consumed
      == old connection.consumed
        + line.sent
        + piece.bytes
        + if piece.ends_line { listener.line_ending(connection.had_crlf) } else { [] }

    line.copy_piece(piece, edit collected)
    memory.keep_or_drop(edit collected)
    if line.has_ended { return SentLine { is_closing_dot: false, bytes: line.sent } }
    piece = lines.read_piece(edit connection)
  }
}
