// SMTP's commands, and the envelope that they build.
import server/scenarios { wait, write_bytes }
import ../main { with_server }
import ./clients {
  Listed, ask, bad_request, codes, greet, ids, listed_in, receive, send, send_mail, with_clients,
}

with scenarios

// ## Greeting and leaving

test "the server speaks first, and closes the connection after QUIT" {
  with_server(() => {
    expect receive("app") == "220 mail-catcher ESMTP ready\r\n"
    expect send("app", "helo app\r\n") == "250 mail-catcher\r\n"
    expect send("app", "EHLO app\r\n")
      == "250-mail-catcher\r\n250-SIZE 5000\r\n250-8BITMIME\r\n250-SMTPUTF8\r\n250-AUTH PLAIN LOGIN\r\n250 PIPELINING\r\n"

    reply = write_bytes("app", "QUIT\r\nNOOP\r\n", 1s)
    expect reply.bytes() == "221 Bye\r\n"
    expect reply.is_closed()
  })
}

test "after a greeting, a bad line gets one reply and the client can carry on" {
  with_server(() => {
    greet("app")
    expect codes("app", "DANCE\r\nEHLO\r\nQUIT now\r\nSTARTTLS\r\nVRFY ann\r\n")
      == "500 501 501 502 252"
    expect codes("app", "NOOP {"x".repeat(5000)}{each("\r\n", "\n")}NOOP\r\n") == "500 250"
  })
}

test "a command can have 2,048 bytes, however its line ends" {
  with_clients(() => {
    ending = each("\r\n", "\n")
    (size, code, answer) = each(
      (2047, "250", "OK []\r\n"),
      (2048, "250", "OK []\r\n"),
      (2049, "500", bad_request),
      (2050, "500", bad_request),
    )
    expect codes("app", "{"NOOP ".pad_end(size, 'x')}{ending}NOOP\r\n") == "{code} 250"

    // This time the LF arrives by itself.
    expect send("test", "{"LIST ".pad_end(size, 'x')}{ending.trim_suffix("\n")}") == ""
    expect send("test", "\n") == answer
  })
}

test "the end of a line that's too long isn't run as a command" {
  with_clients(() => {
    send_mail("")
    padding = " ".repeat(each(2044, 2048, 2049, 2050, 4096, 4098))
    expect ask("{padding}CLEAR") == bad_request
    expect ids("LIST") == [1]
  })
}

test "before a greeting, a line that isn't SMTP closes the connection" {
  with_server(() => {
    expect codes("stranger", "") == "220"
    reply = write_bytes("stranger", "{each("DANCE", "x".repeat(5000))}\r\nEHLO app\r\n", 1s)
    expect reply.bytes().starts_with("500 ") and not reply.bytes().contains("250")
    expect reply.is_closed()
  })
}

test "a client that's silent for five minutes is dropped" {
  with_server(() => {
    greet("app")
    wait(290s)
    expect receive("app") == ""
    wait(20s)
    expect receive("app") == "421 Timed out waiting for you\r\n"
  })
}

// ## The envelope

test "commands have to come in order" {
  with_server(() => {
    expect codes("app", "MAIL FROM:<app@x>\r\nRSET\r\nMAIL FROM:<app@x>\r\n") == "220 503 250 503"
    expect codes("app", "HELO app\r\nRCPT TO:<ann@x>\r\n") == "250 503"
    expect codes("app", "MAIL FROM:<app@x>\r\nMAIL FROM:<app@x>\r\nRCPT TO:<ann@x>\r\n")
      == "250 503 250"
    expect codes("app", "{each("RSET", "HELO app", "EHLO app")}\r\nRCPT TO:<ann@x>\r\n")
      == "250 503"
  })
}

test "a message can have 1,000 recipients" {
  with_server(() => {
    greet("app")
    expect codes("app", "MAIL FROM:<app@x>\r\n") == "250"
    expect codes("app", "RCPT TO:<ann@x>\r\n".repeat(1001)) == "{"250 ".repeat(1000)}452"
  })
}

test "DATA needs a sender and a recipient, and the next message needs its own" {
  with_server(() => {
    greet("app")
    expect codes("app", "DATA\nMAIL FROM:<>\nDATA\nRCPT TO:<ann@x>\nDATA\n")
      == "503 250 503 250 354"
    expect send("app", ".\r\n") == "250 Kept as 1\r\n"
    expect codes("app", "DATA\r\nRCPT TO:<bob@x>\r\nMAIL FROM:<>\r\nDATA\r\n") == "503 503 250 503"
  })
}

test "the envelope decides who received a message, whatever the headers say" {
  with_clients(() => {
    send_mail("From: eve@x\r\nTo: bob@x\r\nCc: cy@x\r\nBcc: di@x\r\n\r\n", to: [
      "Ann@x", "hidden@x",
    ])
    expected = Listed { id: 1, sender: "app@x", recipients: ["Ann@x", "hidden@x"] }
    for request in ["LIST", "LIST ann@x", "list <HIDDEN@x>"] {
      expect listed_in(ask(request)) == [expected]
    }

    for name in ["app", "eve", "bob", "cy", "di"] { expect ask("LIST {name}@x") == "OK []\r\n" }
  })
}

test "a reset leaves no recipients behind" {
  with_clients(() => {
    expect codes("app", "MAIL FROM:<old@x>\r\nRCPT TO:<ann@x>\r\n") == "250 250"
    expect codes("app", "{each("RSET", "HELO app", "EHLO app")}\r\n") == "250"
    send_mail("", to: ["bob@x"])
    send_mail("", to: [`"c y"@x`])
    expect ids("LIST ann@x") == [] and ids("LIST bob@x") == [1] and ids(`LIST "c y"@x`) == [2]
  })
}

// ## Signing in

test "an application can sign in before a message, but not during one" {
  sign_in = "AUTH PLAIN AGFwcABzZWNyZXQ=\r\n"
  with_clients(() => {
    expect codes("app", "{sign_in}MAIL FROM:<app@x.test> AUTH=<>\r\nRCPT TO:<ann@x.test>\r\n")
      == "235 250 250"
    expect codes("app", "{sign_in}DATA\r\nHi\r\n.\r\n{sign_in}") == "503 354 250 235"
    expect listed_in(ask("LIST ann@x.test"))
      == [Listed { id: 1, sender: "app@x.test", recipients: ["ann@x.test"] }]
    expect ask("RAW 1") == "BYTES 4\r\nHi\r\n"
  })
}

test "a sign-in asks for each answer, and may be repeated or given up" {
  with_clients(() => {
    expect send("app", "AUTH LOGIN\r\n") == "334 VXNlcm5hbWU6\r\n"
    expect send("app", "YXBw\r\n") == "334 UGFzc3dvcmQ6\r\n"
    expect codes("app", "QUIT\r\n") == "235"
    expect send("app", "AUTH PLAIN\r\n") == "334 \r\n"
    expect codes("app", "*\r\nAUTH CRAM-MD5\r\nNOOP\r\n") == "501 504 250"
    expect send("app", "auth login YXBw\r\n") == "334 UGFzc3dvcmQ6\r\n"
    expect codes("app", "\r\nAUTH PLAIN =\r\nAUTH\r\n") == "235 235 501"
  })
}

test "AUTH that's out of order gets a 503, whatever its mechanism and answer" {
  sign_in = "AUTH {each("LOGIN", "PLAIN YXBw", "PLAIN !", "CRAM-MD5")}\r\n"
  with_server(() => {
    expect codes("app", "{sign_in}HELO app\r\nMAIL FROM:<>\r\n{sign_in}") == "220 503 250 250 503"
    expect codes("app", "{each("RSET", "EHLO app")}\r\nAUTH PLAIN YXBw\r\n") == "250 235"
  })
}

test "an answer is judged by its form alone, and is never run or shown" {
  (answer, code): (List<u8>, Str) = each(
    (concat(["c2VjcmV0"]), "235"),
    (concat(["QUIT"]), "235"),
    (concat(["DATA"]), "235"),
    (concat(["*"]), "501"),
    (concat(["secret!"]), "501"),
    (concat(["c2VjcmV0cw"]), "501"),
    (concat(["MAIL FROM:<eve@x>"]), "501"),
    (concat([[0xff], "abc"]), "501"),
    (concat(["{"A".repeat(2048)}QUIT"]), "500"),
  )
  (start, prompt_count) = each(
    ("AUTH PLAIN ", 0),
    ("AUTH PLAIN\r\n", 1),
    ("AUTH LOGIN YXBw\r\n", 1),
    ("AUTH LOGIN\r\nYXBw\r\n", 2),
  )
  with_clients(() => {
    replies = send("app", concat([start, answer, "\r\nRCPT TO:<ann@x>\r\n"]))
    expect replies.lines().map(line => line.first_bytes(3)).join(" ")
      == "{"334 ".repeat(prompt_count)}{code} 503"
    expect not replies.bytes.contains(answer) and not replies.contains("secret")
  })
}

test "an answer can be as long as a command" {
  with_clients(() => {
    expect codes("app", "AUTH LOGIN\r\n{"A".repeat(2048)}\r\n{"A".repeat(2049)}\r\nNOOP\r\n")
      == "334 334 500 250"
  })
}
