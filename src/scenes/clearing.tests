// Clearing one recipient's mail.
import tasks
import server/scenarios { wait, write_bytes }
import ./clients {
  ask, awaited_ids, bad_request, begin_body, begin_inspecting, found_by, hello_mail, ids,
  offer_mail, receive, send, send_mail, timed_out, with_clients,
}

with scenarios

// Starts a server that four messages fill. The second and the fourth are Ann's.
fn with_full_server(scenario: fn()) {
  with_clients(() => {
    for at, recipient in ["bob@x", "ann@x", "ann+tag@x", "Ann@X"] {
      expect offer_mail(hello_mail, to: [recipient]) == at + 1
    }

    expect is_full()
    scenario()
  }, total_size: "9000")
}

fn is_full() -> Bool { offer_mail(hello_mail, to: ["cy@x"]) is none }

test "CLEAR with an address removes just that recipient's mail" {
  with_full_server(() => {
    expect ask("clear <ANN@x>") == "OK 2\r\n"
    expect ids("LIST ann@x") == []
    expect ids("LIST") == [1, 3] and found_by(`{"text":"hello"}`) == [1, 3]
    for request in ["RAW 2", "SHOW 4"] { expect ask(request).starts_with("ERR no_message ") }
    for id in [1, 3] { expect ask("RAW {id}") == "BYTES 22\r\n{hello_mail}" }
    expect ask("MARK") == "OK 4\r\n"
  })
}

test "clearing an inbox that has never had mail does nothing" {
  with_clients(() => {
    expect ask("CLEAR ann@x") == "OK 0\r\n"
    expect offer_mail(hello_mail) == 1 and ids("LIST ann@x") == [1]
  })
}

test "a second CLEAR removes nothing, and nor does what looks like a wildcard or an id" {
  with_full_server(() => {
    expect ask("CLEAR ann@x") == "OK 2\r\n"
    for address in ["ann@x", "*", "1", "<>"] { expect ask("CLEAR {address}") == "OK 0\r\n" }
    expect ids("LIST") == [1, 3]
  })
}

test "clearing an inbox frees just its room, for new mail with new ids" {
  with_full_server(() => {
    expect ask("CLEAR ann@x") == "OK 2\r\n"
    expect offer_mail(hello_mail) == 5 and offer_mail(hello_mail, to: ["di@x"]) == 6
    expect is_full()
    expect ids("LIST ann@x") == [5] and found_by(`{"after":1}`) == [3, 5, 6]
  })
}

test "an address with a space in its quotes can be cleared" {
  with_clients(() => {
    for recipient in ["bob@x", "ann@x", `"a b"@x`] { send_mail(hello_mail, to: [recipient]) }
    expect ask(`CLEAR "a b"@x`) == "OK 1\r\n"
    expect ids("LIST ann@x") == [2] and found_by(`{"after":1}`) == [2]
  })
}

test "an address in quotes is another inbox than the same one without them" {
  with_clients(() => {
    for recipient in [`"ann"@x.test`, "ann@x.test"] { send_mail(hello_mail, to: [recipient]) }
    expect ask("CLEAR ann@x.test") == "OK 1\r\n"
    expect ids(`LIST "ann"@x.test`) == [1]
  })
}

test "CLEAR with no address counts what's left after an inbox is cleared, and frees all the room" {
  with_full_server(() => {
    expect ask("CLEAR ann@x") == "OK 2\r\n"
    send_mail(hello_mail)
    expect ask("CLEAR") == "OK 3\r\n" and ids("LIST") == []
    for id in 6..=9 { expect offer_mail(hello_mail, to: ["cy@x"]) == id }
    expect is_full()
  })
}

test "a blank address is refused, and isn't taken for everyone's" {
  with_clients(() => {
    expect offer_mail(hello_mail) == 1 and offer_mail(hello_mail, to: ["bob@x"]) == 2
    for request in ["CLEAR ", "clear\t", "LIST  "] { expect ask(request) == bad_request }

    expect ask("CLEAR <>") == "OK 0\r\n" and ids("LIST") == [1, 2]
    expect ask("CLEAR ann@x ") == "OK 1\r\n"
    expect ask("CLEAR") == "OK 1\r\n"
  })
}

test "a message's other recipients keep it, with its whole envelope, until they're cleared too" {
  with_clients(() => {
    expect offer_mail(hello_mail, to: ["ann@x", "bob@x"]) == 1
    listed = ask("LIST")

    expect ask("CLEAR ann@x") == "OK 1\r\n"
    expect ids("LIST ann@x") == [] and found_by(`{"to":"ann@x"}`) == []
    for request in ["LIST", "LIST bob@x", `FIND {}`, `FIND {"to":"bob@x"}`] {
      expect ask(request) == listed
    }

    expect ask("RAW 1") == "BYTES 22\r\n{hello_mail}"
    expect offer_mail(hello_mail) is none

    expect ask("CLEAR bob@x") == "OK 1\r\n"
    expect ids("LIST") == [] and ask("RAW 1").starts_with("ERR no_message ")
    expect offer_mail(hello_mail) == 2 and offer_mail(hello_mail, to: ["bob@x"]) == 3
  }, total_size: "4144")
}

// ## Clearing while other clients act

test "waits time out if they'd only have enough with mail that's cleared meanwhile" {
  with_clients(() => {
    send_mail(hello_mail)
    for name in ["finder", "waiter"] { begin_inspecting(name) }
    request = `FIND {"to":"ann@x","count":2,"wait":2}`
    expect write_bytes("finder", "{request}\r\n", 100ms).bytes() == ""
    expect write_bytes("waiter", "WAIT 2 2 ann@x\r\n", 100ms).bytes() == ""
    expect ask("CLEAR ann@x") == "OK 1\r\n"
    expect offer_mail(hello_mail) == 2
    wait(2s)
    expect receive("finder") == timed_out and receive("waiter") == timed_out
  })
}

test "a wait stops counting a cleared match, even if an older one is still kept" {
  with_clients(() => {
    begin_inspecting("other")
    for recipient in ["bob@x", "ann@x"] { send_mail(hello_mail, to: [recipient]) }
    expect ask(`FIND {"count":3,"wait":9}`) == ""
    expect send("other", "CLEAR ann@x\r\n") == "OK 1\r\n"
    for _ in 0..2 { send_mail(hello_mail) }
    expect awaited_ids() == [1, 3, 4]
  })
}

test "a wait on an inbox stops counting a shared message only if that inbox is cleared" {
  request = each("WAIT 9 2 ann@x", `FIND {"to":"ANN@x","count":2,"wait":9}`)
  (cleared, expected): (Str, List<Int>) = each(("ann@x", [2, 3]), ("bob@x", [1, 2]))
  with_clients(() => {
    begin_inspecting("other")
    send_mail(hello_mail, to: ["ann@x", "bob@x"])
    expect ask(request) == ""
    expect send("other", "CLEAR {cleared}\r\n") == "OK 1\r\n"
    for _ in 0..2 {
      send_mail(hello_mail)
      wait(100ms)
    }

    expect awaited_ids() == expected
  })
}

test "tests that clear as shared mail arrives each either count it or keep it" {
  with_clients(() => {
    for name in ["ann", "bob"] { begin_inspecting(name) }
    send_mail("", to: ["ann@x", "bob@x"])
    begin_body("app", ["ann@x", "bob@x"])
    answers = simulate(only: [], () => tasks.map(["ann", "bob", "app"], name => {
      send(name, if name == "app" { ".\r\n" } else { "CLEAR {name}@x\r\n" })
    }))

    expect answers[2] == "250 Kept as 2\r\n"
    for at, name in ["ann", "bob"] {
      left = ids("LIST {name}@x")
      expect left is ([] | [2]) and answers[at] == "OK {2 - left.size}\r\n"
    }

    expect ids("LIST") == (ids("LIST ann@x") + ids("LIST bob@x")).first_items(1)
  })
}
