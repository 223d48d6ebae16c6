// These tests run the real main on a simulated network and clock.
import tasks
import server/scenarios { checkpoint, close, send_sigterm, wait, write_bytes }
import ./scenes/clients {
  Listed, Person, ask, awaited_ids, bad_request, begin_body, begin_inspecting, codes, found_by,
  greet, hello_mail, ids, ids_in, listed_in, offer_mail, receive, send, send_mail, timed_out,
  with_clients,
}

with scenarios

pub fn with_server(scenario: fn(), max_size: Str = "5000", total_size: Str = "100000") {
  scenarios.run(
    main,
    settings: ["--port", "8090", "--max-message-size", max_size, "--max-total-size", total_size],
    scenario,
  )
}

// ## Clearing one recipient's mail

test "CLEAR with an address removes just that recipient's mail, and frees its room" {
  with_clients(() => {
    expect ask("CLEAR ann@x") == "OK 0\r\n"
    for at, recipient in ["bob@x", "ann@x", "ann+tag@x", "Ann@X"] {
      expect offer_mail(hello_mail, to: [recipient]) == at + 1
    }

    expect offer_mail(hello_mail, to: ["cy@x"]) is none

    expect ask("clear <ANN@x>") == "OK 2\r\n"
    expect ids("LIST ann@x") == []
    expect ids("LIST") == [1, 3] and found_by(`{"text":"hello"}`) == [1, 3]
    for request in ["RAW 2", "SHOW 4"] { expect ask(request).starts_with("ERR no_message ") }
    for id in [1, 3] { expect ask("RAW {id}") == "BYTES 22\r\n{hello_mail}" }
    expect ask("MARK") == "OK 4\r\n"

    for address in ["ann@x", "*", "1", "<>"] { expect ask("CLEAR {address}") == "OK 0\r\n" }
    expect ids("LIST") == [1, 3]

    expect offer_mail(hello_mail) == 5 and offer_mail(hello_mail, to: [`"a b"@x`]) == 6
    expect offer_mail(hello_mail, to: ["cy@x"]) is none
    expect ask(`CLEAR "a b"@x`) == "OK 1\r\n"
    expect ids("LIST ann@x") == [5] and found_by(`{"after":1}`) == [3, 5]

    for name in ["finder", "waiter"] { begin_inspecting(name) }
    request = `FIND {"to":"ann@x","count":2,"wait":2}`
    expect write_bytes("finder", "{request}\r\n", 100ms).bytes() == ""
    expect write_bytes("waiter", "WAIT 2 2 ann@x\r\n", 100ms).bytes() == ""
    expect ask("CLEAR ann@x") == "OK 1\r\n"
    expect offer_mail(hello_mail) == 7
    wait(2s)
    expect receive("finder") == timed_out and receive("waiter") == timed_out

    expect ask("CLEAR") == "OK 3\r\n" and ids("LIST") == []
    for id in 8..=11 { expect offer_mail(hello_mail, to: ["cy@x"]) == id }
    expect offer_mail(hello_mail, to: ["cy@x"]) is none
  }, total_size: "9000")
}

test "a blank address is refused, and isn't taken for everyone's" {
  with_clients(() => {
    expect offer_mail(hello_mail) == 1 and offer_mail(hello_mail, to: ["bob@x"]) == 2
    for request in ["CLEAR ", "clear\t", "LIST  "] { expect ask(request) == bad_request }

    expect ask("CLEAR <>") == "OK 0\r\n" and ids("LIST") == [1, 2]
    expect ask("CLEAR ann@x ") == "OK 1\r\n"
    expect ask("CLEAR") == "OK 1\r\n"
  })
}

test "a message's other recipients keep it, with its whole envelope, until they're cleared too" {
  with_clients(() => {
    expect offer_mail(hello_mail, to: ["ann@x", "bob@x"]) == 1
    listed = ask("LIST")

    expect ask("CLEAR ann@x") == "OK 1\r\n"
    expect ids("LIST ann@x") == [] and found_by(`{"to":"ann@x"}`) == []
    for request in ["LIST", "LIST bob@x", `FIND {}`, `FIND {"to":"bob@x"}`] {
      expect ask(request) == listed
    }

    expect ask("RAW 1") == "BYTES 22\r\n{hello_mail}"
    expect offer_mail(hello_mail) is none

    expect ask("CLEAR bob@x") == "OK 1\r\n"
    expect ids("LIST") == [] and ask("RAW 1").starts_with("ERR no_message ")
    expect offer_mail(hello_mail) == 2 and offer_mail(hello_mail, to: ["bob@x"]) == 3
  }, total_size: "4144")
}

test "a wait stops counting a cleared match, even if an older one is still kept" {
  with_clients(() => {
    begin_inspecting("other")
    for recipient in ["bob@x", "ann@x"] { send_mail(hello_mail, to: [recipient]) }
    expect ask(`FIND {"count":3,"wait":9}`) == ""
    expect send("other", "CLEAR ann@x\r\n") == "OK 1\r\n"
    for _ in 0..2 { send_mail(hello_mail) }
    expect awaited_ids() == [1, 3, 4]
  })
}

test "a wait on an inbox stops counting a shared message only if that inbox is cleared" {
  request = each("WAIT 9 2 ann@x", `FIND {"to":"ANN@x","count":2,"wait":9}`)
  (cleared, expected): (Str, List<Int>) = each(("ann@x", [2, 3]), ("bob@x", [1, 2]))
  with_clients(() => {
    begin_inspecting("other")
    send_mail(hello_mail, to: ["ann@x", "bob@x"])
    expect ask(request) == ""
    expect send("other", "CLEAR {cleared}\r\n") == "OK 1\r\n"
    for _ in 0..2 {
      send_mail(hello_mail)
      wait(100ms)
    }

    expect awaited_ids() == expected
  })
}

test "tests that clear as shared mail arrives each either count it or keep it" {
  with_clients(() => {
    for name in ["ann", "bob"] { begin_inspecting(name) }
    send_mail("", to: ["ann@x", "bob@x"])
    begin_body("app", ["ann@x", "bob@x"])
    answers = simulate(only: [], () => tasks.map(["ann", "bob", "app"], name => {
      send(name, if name == "app" { ".\r\n" } else { "CLEAR {name}@x\r\n" })
    }))

    expect answers[2] == "250 Kept as 2\r\n"
    for at, name in ["ann", "bob"] {
      left = ids("LIST {name}@x")
      expect left is ([] | [2]) and answers[at] == "OK {2 - left.size}\r\n"
    }

    expect ids("LIST") == (ids("LIST ann@x") + ids("LIST bob@x")).first_items(1)
  })
}

// ## The whole server against a plain model

type App = first | second

// In a body, each of these but the dot is only text.
type Line =
  | hello
  | mail
  | recipient(Person)
  | begin
  | dot
  | reset
  | noop
  | verify
  | clear
  | header
  | sign_in
  | sign_in_at_once

fn Line.written(self) -> Text {
  match self {
    :hello => "HELO app"
    :mail => "MAIL FROM:<app@x>"
    :recipient(person) => "RCPT TO:<{person.address}>"
    :begin => "DATA"
    :dot => "."
    :reset => "RSET"
    :noop => "NOOP"
    :verify => "VRFY bob@x"
    :clear => "CLEAR"
    :header => "To: bob@x"
    :sign_in => "AUTH LOGIN"
    :sign_in_at_once => "AUTH PLAIN AGJvYkB4AHNlY3JldA=="  // As bob@x.
  }
}

// Lines that are chosen one at a time seldom make a whole message, so some actions send several.
type Action =
  | say(App, Line)
  | address(App, Person)
  | begin(App, Person)
  | finish(App)
  | sign_in(App, Line, Line)
  | reconnect(App)
  | clear
  | clear_inbox(Person)

type Actions = List<Action> where it.size <= 24

type ModelClient { recipients: List<Person>? = none, body: Text? = none, answers_due: Int = 0 }
data ModelMail { id: Int, recipients: List<Person>, content: Text, cleared_by: List<Person> = [] }
type Model { clients: List<ModelClient>, kept: List<ModelMail> = [], last_id: Int = 0 }

fn ModelMail.is_in_inbox_of(self, reader: Person) -> Bool {
  @recipients.any(person => person.inbox == reader.inbox)
    and not @cleared_by.any(person => person.inbox == reader.inbox)
}

// Returns the code that the server should reply with, or "" if it should stay silent.
fn Model.hear(edit self, app: App, line: Line) -> Str {
  edit client = @clients[Int(app)]
  if edit client.body is some(content) {
    if line is not :dot {
      content.add("{line.written()}\r\n")
      return ""
    }

    @last_id += 1
    @kept.push(ModelMail { id: @last_id, recipients: client.recipients else [], content })
    client = ModelClient {}
    return "250"
  }

  if client.answers_due > 0 {
    is_base64 = line is (:begin | :reset | :noop)  // Each of these is four letters.
    client.answers_due = if is_base64 { client.answers_due - 1 } else { 0 }
    return if not is_base64 { "501" } else if client.answers_due > 0 { "334" } else { "235" }
  }

  match line {
    :hello | :reset => client = ModelClient {}
    :mail => {
      if client.recipients is not none { return "503" }
      client.recipients = []
    }
    :recipient(person) => {
      edit named = client.recipients else return "503"
      named.push(person)
    }
    :begin => {
      if (client.recipients?.size else 0) == 0 { return "503" }
      client.body = ""
      return "354"
    }
    :sign_in | :sign_in_at_once if client.recipients is not none => return "503"
    :sign_in => {
      client.answers_due = 2
      return "334"
    }
    :sign_in_at_once => return "235"
    :noop => {}
    :verify => return "252"
    :dot | :clear | :header => return "500"
  }

  "250"
}

// Sends each line to both the server and the model.
fn Model.say(edit self, app: App, lines: [Line]) {
  for line in lines {
    expect codes(app.name, "{line.written()}\r\n") == @hear(app, line)
  }
}

fn Model.check_inboxes(self) {
  expect ask("MARK") == "OK {@last_id}\r\n"
  expect listed_in(ask("LIST")) == @kept.map(mail => Listed {
    id: mail.id,
    sender: "app@x",
    recipients: mail.recipients.map(person => "{person.address}"),
  })

  for reader in Person.all {
    theirs = @kept.filter(mail => mail.is_in_inbox_of(reader))
    expect ids("LIST {reader.address}") == theirs.map(mail => mail.id)
    expect found_by("\{\"to\":\"{reader.address}\"}") == theirs.map(mail => mail.id)
    expect ids("WAIT 0 {theirs.size} {reader.address}") == theirs.map(mail => mail.id)
    expect ask("WAIT 0 {theirs.size + 1} {reader.address}").starts_with("ERR timed_out ")
  }

  for id in 1..=@last_id {
    expect ask("RAW {id}") == match @kept.first_where(mail => mail.id == id) {
      some(mail) => "BYTES {mail.content.size}\r\n{mail.content}"
      none => "ERR no_message No kept message has that id\r\n"
    }
  }
}

test "two applications and a test see what a plain list of mail says" (actions: Actions) {
  with_server(() => {
    begin_inspecting("test")
    for app in App.all { greet(app.name) }
    var model = Model { clients: [ModelClient {}, ModelClient {}] }
    for action in actions {
      match action {
        :say(app, line) => model.say(app, [line])
        :address(app, person) => model.say(app, [:mail, :recipient(person)])
        :begin(app, person) => model.say(app, [:mail, :recipient(person), :begin, :header])
        :finish(app) => model.say(app, [:begin, :dot])
        :sign_in(app, name, password) => model.say(app, [:sign_in, name, password])
        :reconnect(app) => {
          close(app.name)
          greet(app.name)
          model.clients[Int(app)] = ModelClient {}
        }
        :clear => {
          expect ask("CLEAR") == "OK {model.kept.size}\r\n"
          model.kept.clear()
        }
        :clear_inbox(reader) => {
          count = model.kept.count(mail => mail.is_in_inbox_of(reader))
          expect ask("CLEAR {reader.address}") == "OK {count}\r\n"
          for edit mail in model.kept { mail.cleared_by.push(reader) }
          model.kept.retain(mail => mail.recipients.any(person => mail.is_in_inbox_of(person)))
        }
      }

      model.check_inboxes()
    }
  })
}

// ## Stopping

test "a shutdown doesn't wait for an idle client" {
  with_server(() => {
    greet("app")
    since = checkpoint()
    send_sigterm()
    expect since.exit_codes() == [0]
    expect checkpoint().at - since.at < 1000
    expect receive("app") == "421 Shutting down\r\n"
  })
}

test "a shutdown lets a message that has begun finish" {
  with_server(() => {
    greet("app")
    begin_body("app", ["ann@x"])
    expect send("app", "Hello\r\n") == ""
    (reply, _) = tasks.all(() => {
      wait(1s)
      send("app", ".\r\n")
    }, send_sigterm)

    expect reply == "250 Kept as 1\r\n421 Shutting down\r\n"
  })
}

test "a shutdown ends a wait" {
  with_clients(() => {
    expect ask(each("WAIT 600 1 ann@x", `FIND {"wait":600}`)) == ""
    since = checkpoint()
    send_sigterm()
    expect since.exit_codes() == [0] and checkpoint().at - since.at < 2000
    expect receive("test") == "421 Shutting down\r\n"
  })
}
