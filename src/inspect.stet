// Handles a connection that's in inspection mode. README.md lists the requests and their answers.
import json
import server/listener { Connection }
import ./limited
import ./lines
import ./mailroom { Kept, Message }
import ./memory
import ./refusals { Refusal }
import ./requests { Request }
import ./search
import ./views { Answer }
import ./waiting

pub fn handle_connection(edit connection: Connection) {
  // Everyone's mail is only removed when the line that was just read says CLEAR, and nothing else.
  claim before Kept.clear {
    last lines.read_command returned some(line) and requests.says_only(line, "CLEAR")
  }

  // An inbox is only emptied when that line says CLEAR and its address.
  claim before Kept.clear_inbox(address) {
    last lines.read_command returned some(line) and requests.says_clear_inbox(line, address)
  }

  // The request that's run is the one that was just read.
  claim before run_request(_, request) {
    last lines.read_command returned some(line) and last requests.parse(line) returned some(request)
  }

  loop {
    {
      line = lines.read_command(edit connection) else fail Refusal.bad_request
      request = requests.parse(line) else fail Refusal.bad_request
      run_request(edit connection, request)
      if request is :quit { return }
    } catch Refusal(refusal) {
      connection.send(refusal.line())
    }
  }
}

fn run_request(edit connection: Connection, request: Request) {
  // LIST, WAIT and FIND send one list, which is the mail that was asked for.
  claim before send_list(_, messages) {
    match request {
      :list(none) => last Kept.all returned found and found == messages
      :list(some(address)) | :wait(_, _, address) =>
        last Kept.inbox(address) returned found and found == messages
      :find(query) => last search.run(_, query) returned found and found == messages
      else => false
    }
  }

  claim if succeeds and request is (:list(_) | :wait(_, _, _) | :find(_)) {
    send_list.calls.size == 1 and send_answer never called
  }

  // WAIT only answers once it has seen that many messages in that inbox.
  claim before Kept.inbox(_) {
    if request is :wait(_, count, address) {
      last Kept.inbox_size(address) returned size and size >= count
    }
  }

  // A request about a message is answered from the one with that id, in the view that was asked
  // for.
  claim before read_message(message, view) {
    request is :read(id, asked) and view == asked and last Kept.find(id) returned some(message)
  }

  claim before send_answer(_, answer) {
    if request is :read(_, _) { last read_message returned shown and shown.value == answer }
  }

  // It's only refused if there's no such message, or that view of it is refused.
  claim if succeeds and request is :read(_, _) { send_answer.calls.size == 1 }
  claim if fails Refusal(_) and request is :read(id, _) {
    last Kept.find(id) returned none or read_message failed _
  }

  claim if succeeds and request is :clear(none) { Kept.clear called }
  claim if succeeds and request is :clear(some(address)) { Kept.clear_inbox(address) called }

  match request {
    :list(none) => send_list(edit connection, Kept.all())
    :list(some(address)) => send_list(edit connection, Kept.inbox(address))
    :wait(seconds, count, address) => {
      wait_for_count(edit connection, Duration.from_seconds(seconds), count, address)
      send_list(edit connection, Kept.inbox(address))
    }
    :read(id, view) => {
      message = Kept.find(id) else fail Refusal.no_message
      memory.reserve(edit connection, message.mail.value)
      send_answer(edit connection, read_message(message, view).value)
    }
    :mark => send_answer(edit connection, :json("{Kept.mark()}"))
    :find(query) => send_list(edit connection, search.run(edit connection, query))
    :clear(none) => send_answer(edit connection, :json("{Kept.clear()}"))
    :clear(some(address)) => send_answer(edit connection, :json("{Kept.clear_inbox(address)}"))
    :quit => send_answer(edit connection, :json("null"))
  }
}

fn read_message(message: Message, view: requests.View) -> Frozen<Answer> {
  claim if succeeds {
    any views.show(shown, asked) returned answer {
      shown == message and asked == view and answer == result.value
    }
  }

  limited.compute(() => Frozen.of(views.show(message, view)))
}

// Returns once the inbox has `count` messages.
fn wait_for_count(edit connection: Connection, timeout: Duration, count: Size, address: Str) {
  deadline = Clock.monotonic() + timeout
  connection.flush()
  while Kept.inbox_size(address) < count {
    if Clock.monotonic() >= deadline { fail Refusal.timed_out }
    waiting.for_mail(edit connection, deadline, () => Kept.inbox_size(address) >= count)
  }
}

fn send_answer(edit connection: Connection, answer: Answer) {
  // Bytes are sent as they are, after a line that counts them.
  claim before Connection.send(_, sent) {
    if answer is :bytes(bytes) {
      if Connection.send called { sent == bytes } else { sent == "BYTES {bytes.size}\r\n" }
    }
  }

  claim if succeeds and answer is :bytes(_) { Connection.send.calls.size == 2 }

  match answer {
    :json(text) => connection.send("OK {text}\r\n")
    :bytes(bytes) => {
      connection.send("BYTES {bytes.size}\r\n")
      connection.send(bytes)
    }
  }
}

// A list can be very long, so it's sent in pieces and is never all in memory as JSON.
fn send_list(edit connection: Connection, messages: [Message]) {
  // Each message is described once, in order.
  claim before views.summarize(message) { messages.get(views.summarize.calls.size) == message }
  claim if succeeds { views.summarize.calls.size == messages.size }

  var piece: Text = "OK ["
  for at, message in messages {
    if at > 0 { piece.push(',') }
    piece.add(json.encode(views.summarize(message)))
    if piece.size >= 64 << 10 {
      connection.send(piece)
      piece.clear()
    }
  }

  connection.send("{piece}]\r\n")
}
