// Plays an application and a test, for the scenes beside this file. Those run the real main on a
// simulated network and clock.
import json
import server/scenarios { write_bytes }
import ../main { with_server }

// Starts the server with one connection that has greeted, "app", and one that's inspecting, "test".
pub fn with_clients(scenario: fn(), max_size: Str = "5000", total_size: Str = "100000") {
  with_server(() => {
    greet("app")
    begin_inspecting("test")
    scenario()
  }, max_size, total_size)
}

// Sends bytes on the named connection, which stays open, and returns what arrives within a second.
pub fn send(connection: Str, bytes: [u8]) -> Text {
  write_bytes(connection, bytes, 1s).bytes().utf8_lossy()
}

pub fn receive(connection: Str) -> Text { send(connection, "") }

// Like `send`, but returns just the code of each SMTP reply, as in "250 354".
pub fn codes(connection: Str, bytes: [u8]) -> Text { codes_in(send(connection, bytes)) }

fn codes_in(replies: Str) -> Text {
  replies.lines().filter(line => line.get(3) == ' ').map(line => line.first_bytes(3)).join(" ")
}

// ## Sending mail

pub fn greet(connection: Str) { expect codes(connection, "EHLO app\r\n") == "220 250" }

// Sends the commands that come before a message's body, one at a time.
pub fn begin_body(connection: Str, recipients: [Str]) {
  expect codes(connection, "MAIL FROM:<app@x>\r\n") == "250"
  for recipient in recipients {
    expect codes(connection, "RCPT TO:<{recipient}>\r\n") == "250"
  }

  expect codes(connection, "DATA\r\n") == "354"
}

// Sends a whole message from "app" in one write. Returns its id, or none if it gets a 452.
pub fn offer_mail(content: Str, to: [Str] = ["ann@x"], sender: Str = "app@x") -> Int? {
  named = to.map(recipient => "RCPT TO:<{recipient}>\r\n").join("")
  replies = send("app", "MAIL FROM:<{sender}>\r\n{named}DATA\r\n{content}.\r\n")
  before_dot = "{"250 ".repeat(1 + to.size)}354"
  if codes_in(replies) == "{before_dot} 452" { return none }
  expect codes_in(replies) == "{before_dot} 250"
  replies.cut_text("250 Kept as ").1?.trim().to_int() else panic("that isn't an id")
}

// The same, for a message that has to be kept.
pub fn send_mail(content: Str, to: [Str] = ["ann@x"], sender: Str = "app@x") {
  expect offer_mail(content, to, sender) is not none
}

pub const hello_mail = "Subject: Hi\r\n\r\nHello\r\n"

// ## Inspecting

pub fn begin_inspecting(connection: Str) { expect codes(connection, "INSPECT\r\n") == "220 250" }

pub fn ask(request: Str) -> Text { send("test", "{request}\r\n") }

pub data Listed { id: Int, sender: Text?, recipients: List<Text> }

Listed is json.Json

pub fn listed_in(answer: Str) -> List<Listed> {
  json.try_decode<List<Listed>>(answer.trim_prefix("OK ")) else panic("that isn't a list")
}

pub fn ids_in(answer: Str) -> List<Int> { listed_in(answer).map(listed => listed.id) }

pub fn ids(request: Str) -> List<Int> { ids_in(ask(request)) }

pub fn found_by(conditions: Str) -> List<Int> { ids("FIND {conditions}") }

// The ids in an answer that has already been sent.
pub fn awaited_ids() -> List<Int> { ids_in(write_bytes("test", "", 1ms).bytes().utf8_lossy()) }

pub const bad_request = "ERR bad_request That isn't a request\r\n"
pub const timed_out = "ERR timed_out That many messages didn't arrive in time\r\n"

// Recipients for generated tests. Two of them share an inbox.
pub table Person | address: Str | inbox: Str {
  ann            | "ann@x"      | "ann@x"
  loud_ann       | "ANN@X"      | "ann@x"
  bob            | "bob@x"      | "bob@x"
}
