// Handles a connection that's in inspection mode. README.md lists the requests and their answers.
import json
import server/listener { Connection }
import ./lines
import ./mailroom { Kept, Message }
import ./requests { Refusal, Request }
import ./views { Answer }

pub fn handle_connection(edit connection: Connection) {
  loop {
    {
      line = lines.read_command(edit connection) else fail Refusal.bad_request
      request = requests.parse(line) else fail Refusal.bad_request
      run_request(edit connection, request)
      if request is :quit { return }
    } catch Refusal(refusal) {
      connection.send("ERR {refusal.name} {refusal.message}\r\n")
    }
  }
}

fn run_request(edit connection: Connection, request: Request) {
  match request {
    :list(none) => send_list(edit connection, Kept.all())
    :list(some(address)) => send_list(edit connection, Kept.inbox(address))
    :read(id, view) => {
      message = Kept.find(id) else fail Refusal.no_message
      send_answer(edit connection, views.show(message, view))
    }
    :clear => send_answer(edit connection, :json("{Kept.clear()}"))
    :quit => send_answer(edit connection, :json("null"))
  }
}

fn send_answer(edit connection: Connection, answer: Answer) {
  match answer {
    :json(text) => connection.send("OK {text}\r\n")
    :bytes(bytes) => {
      connection.send("BYTES {bytes.size}\r\n")
      connection.send(bytes)
    }
  }
}

// A list can be very long, so it's sent in pieces and is never all in memory as JSON.
fn send_list(edit connection: Connection, messages: [Message]) {
  var piece: Text = "OK ["
  for at, message in messages {
    if at > 0 { piece.push(',') }
    piece.add(json.encode(views.summarize(message)))
    if piece.size >= 64 << 10 {
      connection.send(piece)
      piece.clear()
    }
  }

  connection.send("{piece}]\r\n")
}
