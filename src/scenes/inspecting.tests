// Inspection mode, and its LIST and WAIT.
import tasks
import server/scenarios { wait, write_bytes }
import ./clients {
  ask, awaited_ids, bad_request, begin_body, begin_inspecting, codes, greet, ids, listed_in,
  receive, send, send_mail, timed_out, with_clients,
}

with scenarios

// ## Requests and lists

test "a list that's sent in several pieces has each message once" {
  with_clients(() => {
    // JSON needs two bytes for each quote, so the first piece ends with the seventh message.
    count = each(6, 7, 8)
    for _ in 0..count { send_mail("Subject: {"\"".repeat(4900)}\r\n") }

    expect ids("LIST ann@x") == List.filled_by(count, at => at + 1)
  })
}

test "a bad request is refused, and the connection stays open until QUIT" {
  with_clients(() => {
    send_mail("")
    for request in ["", "RAW", "RAW one", "RAW 1 2", "CLEAR<ann@x>", "EHLO app", "x".repeat(5000)] {
      expect ask(request) == bad_request
    }

    expect ids("LIST") == [1]
    reply = write_bytes("test", "QUIT\n", 1s)
    expect reply.bytes() == "OK null\r\n" and reply.is_closed()
  })
}

test "neither an application's connection nor a web page can inspect" {
  with_clients(() => {
    send_mail("")
    expect codes("app", "INSPECT\r\nCLEAR\r\n") == "503 500"
    expect write_bytes("browser", "POST / HTTP/1.1\r\n\r\nINSPECT\r\nCLEAR\r\n", 1s).is_closed()
    expect ids("LIST") == [1]
  })
}

// ## Waiting for mail

test "WAIT answers as soon as its recipient has enough mail" {
  with_clients(() => {
    send_mail("")
    expect ids("WAIT 0 1 ann@x") == [1]
    expect ask("LIST bob@x\r\nWAIT 600 2 Ann@x") == "OK []\r\n"

    send_mail("To: ann@x\r\n", to: ["bob@x"])
    begin_body("app", ["ann@x"])
    expect receive("test") == ""
    _ = write_bytes("app", ".\r\n", 1s)
    expect awaited_ids() == [1, 3]
  })
}

test "WAIT gives up on time, and the connection can be used again" {
  with_clients(() => {
    expect ask("WAIT 400 1 ann@x") == ""
    wait(397s)
    expect receive("test") == ""
    wait(1s)
    expect receive("test").starts_with("ERR timed_out ")
    expect ask("WAIT {each("601 1 a@x", "-1 1 a@x", "1 -1 a@x", "1 1")}")
      .starts_with("ERR bad_request ")
  })
}

test "tests that start to wait as a message arrives all get it" {
  with_clients(() => {
    for name in ["a", "b"] { begin_inspecting(name) }
    begin_body("app", [`"a  b"@x`])
    answers = simulate(only: [], () => tasks.map(["a", "app", "b"], name => {
      send(name, if name == "app" { ".\r\n" } else { "WAIT 9 1 \"a  b\"@x\r\n" })
    }))

    expect listed_in(answers[0]).size == 1 and answers[0] == answers[2]
  })
}

test "mail that arrives as a test clears is either counted or kept, and a wait never gets too little" {
  with_clients(() => {
    begin_inspecting("waiter")
    greet("other")
    for name in ["app", "other"] { begin_body(name, ["ann@x", "bob@x"]) }
    answers = simulate(only: [], () => tasks.map(["app", "other", "test", "waiter"], name => {
      send(name, match name {
        "test" => "CLEAR\r\n"
        "waiter" => "WAIT 9 1 ann@x\r\n"
        else => ".\r\n"
      })
    }))

    expect answers[..2].sorted() == ["250 Kept as 1\r\n", "250 Kept as 2\r\n"]
    left = ids("LIST")
    expect answers[2] == "OK {2 - left.size}\r\n" and left == [1, 2].last_items(left.size)
    expect ids("LIST ann@x") == left and ids("LIST bob@x") == left

    wait(10s)
    awaited = answers[3] + receive("waiter")
    if awaited.starts_with("ERR timed_out ") {
      expect left == []
    } else {
      expect not listed_in(awaited).is_empty()
    }
  })
}
