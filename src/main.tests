// These tests run the real main on a simulated network and clock.
import tasks
import server/scenarios { checkpoint, send_sigterm, wait, write_bytes }

with scenarios

fn with_server(scenario: fn()) {
  scenarios.run(
    main,
    settings: ["--port", "8090", "--max-message-size", "5000", "--max-total-size", "100000"],
    scenario,
  )
}

// Sends bytes on the named connection, which stays open, and returns what arrives within a second.
fn send(connection: Str, bytes: [u8]) -> Text {
  write_bytes(connection, bytes, 1s).bytes().utf8_lossy()
}

fn receive(connection: Str) -> Text { send(connection, "") }

// Like `send`, but returns just the code of each SMTP reply, as in "250 354".
fn codes(connection: Str, bytes: [u8]) -> Text {
  replies = send(connection, bytes)
  replies.lines().filter(line => line.get(3) == ' ').map(line => line.first_bytes(3)).join(" ")
}

fn greet(connection: Str) { expect codes(connection, "EHLO app\r\n") == "220 250" }

// Sends the commands that come before a message's body.
fn begin_body(connection: Str, recipients: [Str]) {
  expect codes(connection, "MAIL FROM:<app@x>\r\n") == "250"
  for recipient in recipients {
    expect codes(connection, "RCPT TO:<{recipient}>\r\n") == "250"
  }

  expect codes(connection, "DATA\r\n") == "354"
}

// ## Greeting and leaving

test "the server speaks first, and closes the connection after QUIT" {
  with_server(() => {
    expect receive("app") == "220 mail-catcher ESMTP ready\r\n"
    expect send("app", "helo app\r\n") == "250 mail-catcher\r\n"
    expect send("app", "EHLO app\r\n")
      == "250-mail-catcher\r\n250-SIZE 5000\r\n250-8BITMIME\r\n250-SMTPUTF8\r\n250 PIPELINING\r\n"

    reply = write_bytes("app", "QUIT\r\nNOOP\r\n", 1s)
    expect reply.bytes() == "221 Bye\r\n"
    expect reply.is_closed()
  })
}

test "after a greeting, a bad line gets one reply and the client can carry on" {
  with_server(() => {
    greet("app")
    expect codes("app", "DANCE\r\nEHLO\r\nQUIT now\r\nSTARTTLS\r\nVRFY ann\r\n")
      == "500 501 501 502 252"
    expect codes("app", "NOOP {"x".repeat(5000)}{each("\r\n", "\n")}NOOP\r\n") == "500 250"
  })
}

test "before a greeting, a line that isn't SMTP closes the connection" {
  with_server(() => {
    expect codes("stranger", "") == "220"
    reply = write_bytes("stranger", "{each("DANCE", "x".repeat(5000))}\r\nEHLO app\r\n", 1s)
    expect reply.bytes().starts_with("500 ") and not reply.bytes().contains("250")
    expect reply.is_closed()
  })
}

test "a client that's silent for five minutes is dropped" {
  with_server(() => {
    greet("app")
    wait(290s)
    expect receive("app") == ""
    wait(20s)
    expect receive("app") == "421 Timed out waiting for you\r\n"
  })
}

test "a shutdown doesn't wait for an idle client" {
  with_server(() => {
    greet("app")
    since = checkpoint()
    send_sigterm()
    expect since.exit_codes() == [0]
    expect checkpoint().at - since.at < 1000
    expect receive("app") == "421 Shutting down\r\n"
  })
}

// ## The envelope

test "commands have to come in order" {
  with_server(() => {
    expect codes("app", "MAIL FROM:<app@x>\r\nRSET\r\nMAIL FROM:<app@x>\r\n") == "220 503 250 503"
    expect codes("app", "HELO app\r\nRCPT TO:<ann@x>\r\n") == "250 503"
    expect codes("app", "MAIL FROM:<app@x>\r\nMAIL FROM:<app@x>\r\nRCPT TO:<ann@x>\r\n")
      == "250 503 250"
    expect codes("app", "{each("RSET", "HELO app", "EHLO app")}\r\nRCPT TO:<ann@x>\r\n")
      == "250 503"
  })
}

test "a message can have 1,000 recipients" {
  with_server(() => {
    greet("app")
    expect codes("app", "MAIL FROM:<app@x>\r\n") == "250"
    expect codes("app", "RCPT TO:<ann@x>\r\n".repeat(1001)) == "{"250 ".repeat(1000)}452"
  })
}

// ## The body

test "DATA needs a sender and a recipient, and the next message needs its own" {
  with_server(() => {
    greet("app")
    expect codes("app", "DATA\nMAIL FROM:<>\nDATA\nRCPT TO:<ann@x>\nDATA\n")
      == "503 250 503 250 354"
    expect send("app", ".\r\n") == "250 Kept as 1\r\n"
    expect codes("app", "DATA\r\nRCPT TO:<bob@x>\r\nMAIL FROM:<>\r\nDATA\r\n") == "503 503 250 503"
  })
}

test "only a dot between two CR LFs ends a message" {
  with_server(() => {
    greet("app")
    begin_body("app", ["ann@x"])
    near_miss =
      each("\n.\n", "\r\n.\n", "\n.\r\n", "\r.\r", "\r\n. \r\n", "\r\n..\r\n", "\r\n.\r\r\n")
    expect send("app", "a{near_miss}QUIT\r\n.") == ""
    expect send("app", "\r") == ""
    expect send("app", "\nNOOP\r\n") == "250 Kept as 1\r\n250 OK\r\n"
  })
}

test "a message that's too large is refused at its dot, and none of it is run as commands" {
  with_server(() => {
    greet("app")
    expect codes("app", "MAIL FROM:<app@x> SIZE=5001\r\nMAIL FROM:<app@x> SIZE=5000\r\nRSET\r\n")
      == "552 250 250"
    begin_body("app", ["ann@x"])
    long = "x".repeat(6000)
    text = each("x".repeat(4993), "x\r\n".repeat(2000), long, "{long}\n.", "{long}.")
    expect send("app", "{text}\r\nQUIT\r\n") == ""
    expect codes("app", ".\r\nRCPT TO:<bob@x>\r\n") == "552 503"

    begin_body("app", ["ann@x"])
    expect send("app", "{"x".repeat(4998)}\r\n.\r\n") == "250 Kept as 1\r\n"
  })
}

test "a shutdown lets a message that has begun finish" {
  with_server(() => {
    greet("app")
    begin_body("app", ["ann@x"])
    expect send("app", "Hello\r\n") == ""
    (reply, _) = tasks.all(() => {
      wait(1s)
      send("app", ".\r\n")
    }, send_sigterm)

    expect reply == "250 Kept as 1\r\n421 Shutting down\r\n"
  })
}
