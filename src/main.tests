// These tests run the real main on a simulated network and clock.
import tasks
import server/scenarios { checkpoint, close, send_sigterm, wait, write_bytes }
import ./samples
import ./scenes/clients {
  Listed, Person, ask, awaited_ids, bad_request, begin_body, begin_inspecting, codes, found_by,
  greet, hello_mail, ids, ids_in, listed_in, offer_mail, receive, send, send_mail, timed_out,
  with_clients,
}

with scenarios

pub fn with_server(scenario: fn(), max_size: Str = "5000", total_size: Str = "100000") {
  scenarios.run(
    main,
    settings: ["--port", "8090", "--max-message-size", max_size, "--max-total-size", total_size],
    scenario,
  )
}

// ## Searching

test "MARK is the id of the last message that was accepted, even after CLEAR" {
  with_clients(() => {
    expect ask("MARK") == "OK 0\r\n"
    for _ in 0..2 { send_mail("") }
    begin_body("app", ["ann@x"])
    expect ask("MARK") == "OK 2\r\n"
    expect codes("app", "{"x".repeat(5000)}\r\n.\r\n") == "552"
    expect ask("CLEAR\r\nmark").lines() == ["OK 2", "OK 2"]
    expect ask("MARK 1").starts_with("ERR bad_request ")
  })
}

fn reset_mail(token: Str) -> Text {
  "Subject: Reset your password\r\n\r\nGo to https://x.test/reset?t={token}\r\n"
}

const welcome_mail = "Subject: Welcome\r\n\r\nHello\r\n"

const cafe_mail =
  "From: app@x\r\nTo: ann@x\r\nX-Test-Id: run 7\r\nSubject: =?UTF-8?Q?Caf=C3=A9_order?=\r\n\r\n"

fn shipped_mail() -> Text {
  versions = [
    samples.plain("Your order\r\nhas shipped."),
    samples.page("<p>Your code&nbsp;is <b>48</b>21</p>"),
  ]
  notes = samples.leaf(
    "Content-Type: text/plain\nContent-Disposition: attachment; filename=notes.txt",
    "secret",
  )
  samples.multipart("mixed", [samples.multipart("alternative", versions), notes])
}

fn deep_mail() -> Text { "Subject: Deep\r\n{samples.nested(150)}" }

// Starts the server with five messages, and room for a deep one.
fn with_five_messages(scenario: fn()) {
  with_clients(() => {
    for content in [reset_mail("old"), welcome_mail, reset_mail("new")] { send_mail(content) }
    send_mail(cafe_mail, to: ["bob@x", "bob@x"], sender: "")
    send_mail(shipped_mail())
    scenario()
  }, max_size: "20000")
}

test "FIND lists what matches in LIST's form, and `after` leaves out what came before a mark" {
  with_clients(() => {
    expect ask(`FIND {}`) == "OK []\r\n"
    send_mail(reset_mail("old"))
    expect ask("MARK") == "OK 1\r\n"
    expect ask(`FIND {"to":"ANN@x","subject":"reset"}`) == ask("LIST") and ids("LIST") == [1]
    expect found_by(`{"to":"ANN@x","subject":"reset","after":1}`) == []
  })
}

test "FIND goes by the envelope and the decoded subject" {
  with_clients(() => {
    for content in [reset_mail("old"), welcome_mail, reset_mail("new")] { send_mail(content) }
    send_mail(cafe_mail, to: ["bob@x", "bob@x"], sender: "")
    expect found_by(`{}`) == [1, 2, 3, 4]
    expect found_by(`{"to":"bob@x","sender":""}`) == [4]
    expect found_by(`{"subject":"CAFé ORDER"}`) == [4]
    expect found_by(`{"to":"ann@x","after":3}`) == []
    expect found_by(`{"subject":"CAFÉ"}`) == []
    expect found_by(`{"sender":"App@x"}`) == [1, 2, 3]
  })
}

test "FIND looks inside a message for its links, headers, text and files" {
  with_five_messages(() => {
    expect found_by(`{"link":"t=new"}`) == [3] and found_by(`{"link":"T=NEW"}`) == []
    expect found_by(`{"headers":{"x-test-id":"run 7"}}`) == [4]
    expect found_by(`{"headers":{"x-test-id":"run"}}`) == []
    for query in [
      `{"text":"order has shipped"}`,
      `{"text":"code is 4821"}`,
      `{"file":"notes.txt"}`,
    ] {
      expect found_by(query) == [5]
    }

    for query in [
      `{"text":"<b>"}`,
      `{"text":"secret"}`,
      `{"file":"notes"}`,
      `{"text":"shipped","subject":"order"}`,
    ] {
      expect found_by(query) == []
    }
  })
}

fn too_complex(id: Int) -> Text {
  "ERR too_complex Message {id} is too complex to take apart\r\n"
}

test "FIND names the oldest message that may match and can't be taken apart" {
  with_five_messages(() => {
    send_mail(deep_mail(), to: ["zed@x"])
    expect ask(`FIND {"text":"shipped"}`) == too_complex(6)
    expect found_by(`{"text":"shipped","to":"ann@x"}`) == [5]
    expect found_by(`{"subject":"deep"}`) == [6]

    for content in [deep_mail(), shipped_mail()] { send_mail(content) }
    expect ask(`FIND {"text":"shipped"}`) == too_complex(6)
    expect ask(`FIND {"text":"shipped","after":6}`) == too_complex(7)
    expect found_by(`{"text":"shipped","after":7}`) == [8]
  })
}

test "a bad FIND or MARK is refused, and the connection goes on" {
  with_clients(() => {
    for request in [
      "FIND",
      "FIND []",
      `FIND {"subjet":"a"}`,
      `FIND {"to":"a@x","to":"b@x"}`,
      `FIND {"text":""}`,
      `FIND {"after":"1"}`,
      `FIND {"after":-1}`,
      `FIND {"count":2}`,
      `FIND {"wait":601}`,
      "MARK 1",
    ] {
      expect ask(request) == bad_request
    }

    expect ask(`FIND {}`) == "OK []\r\n"
  })
}

// ## Waiting on a search

test "a wait for a second reset is ended by that, and not by the first or by other mail" {
  with_clients(() => {
    send_mail(reset_mail("old"))
    expect ask(`FIND {"to":"ann@x","subject":"reset","after":1,"wait":5}`) == ""
    send_mail(welcome_mail)
    expect receive("test") == ""
    send_mail(reset_mail("new"))
    expect awaited_ids() == [3]
  })
}

test "a wait lists every match that's already there, and times out if they're too few" {
  with_five_messages(() => {
    expect found_by(`{"subject":"reset","wait":0}`) == [1, 3]
    expect ask(`FIND {"subject":"reset","count":3,"wait":0}`) == timed_out

    request = `FIND {"subject":"reset","count":3,"wait":1}`
    expect write_bytes("test", "{request}\r\n", 950ms).bytes() == ""
    expect write_bytes("test", "", 100ms).bytes() == timed_out
  })
}

test "a wait counts old matches and new ones, each once" {
  with_five_messages(() => {
    request = `FIND {"link":"/reset","count":4,"wait":600}`
    expect ask("MARK\r\n{request}") == "OK 5\r\n"
    send_mail(reset_mail("third"), to: ["ann@x", "ann@x", "bob@x"])
    wait(400s)
    expect receive("test") == ""
    close("app")
    greet("app")
    send_mail(reset_mail("fourth"))
    expect awaited_ids() == [1, 3, 6, 7]
  })
}

test "a wait can be for mail after an id that hasn't been reached" {
  with_clients(() => {
    expect ask(`FIND {"after":2,"wait":5}`) == ""
    for _ in 0..3 { send_mail(welcome_mail) }
    expect awaited_ids() == [3]
  })
}

test "mail that doesn't match doesn't lengthen a wait" {
  with_clients(() => {
    (answer, _) = tasks.all(
      () => write_bytes("test", `FIND {"text":"reset","wait":3}` + "\r\n", 3050ms).bytes(),
      () => for _ in 0..10 {
        send_mail(welcome_mail)
        wait(300ms)
      },
    )
    expect answer == timed_out
  })
}

test "mail that's cleared during a wait no longer counts" {
  with_five_messages(() => {
    begin_inspecting("other")
    send_mail(deep_mail(), to: ["zed@x"])
    expect ask(`FIND {"subject":"reset","count":3,"wait":2}`) == ""
    expect send("other", "CLEAR\r\n") == "OK 6\r\n"
    send_mail(reset_mail("old"))
    expect receive("test") == timed_out
    expect ask("MARK\r\nCLEAR\r\nMARK").lines() == ["OK 7", "OK 1", "OK 7"]
  })
}

test "a wait goes on after CLEAR, and lists only what came since" {
  with_five_messages(() => {
    begin_inspecting("other")
    expect ask(`FIND {"subject":"reset","count":3,"wait":9}`) == ""
    expect send("other", "CLEAR\r\n") == "OK 5\r\n"
    for _ in 0..3 { send_mail(reset_mail("new")) }
    expect awaited_ids() == [6, 7, 8]
  })
}

test "a message that's too complex ends a wait only if it meets the other conditions" {
  with_five_messages(() => {
    expect ask(`FIND {"to":"ann@x","text":"refund","wait":9}`) == ""
    send_mail(deep_mail(), to: ["zed@x"])
    expect receive("test") == ""
    send_mail(deep_mail())
    expect receive("test") == too_complex(7)
  })
}

test "tests that start to search as mail arrives each get their own, once" {
  with_clients(() => {
    begin_inspecting("waiter")
    greet("other")
    for name in ["app", "other"] { begin_body(name, ["ann@x"]) }
    answers = simulate(only: [], () => tasks.map(["app", "other", "test", "waiter"], name => {
      send(name, match name {
        "test" => `FIND {"text":"from app","wait":9}` + "\r\n"
        "waiter" => `FIND {"text":"from","count":2,"wait":9}` + "\r\n"
        else => "\r\nFrom {name}\r\n.\r\n"
      })
    }))

    expect listed_in(answers[2] + receive("test")) is [own]
      and answers[0] == "250 Kept as {own.id}\r\n"
    expect ids_in(answers[3] + receive("waiter")) == [1, 2]
  })
}

test "a search that races with CLEAR never counts mail from both sides of it" {
  with_clients(() => {
    begin_inspecting("waiter")
    send_mail("\r\nHi\r\n")
    begin_body("app", ["ann@x"])
    answers = simulate(only: [], () => tasks.map(["app", "test", "waiter"], name => {
      send(name, match name {
        "test" => "CLEAR\r\n"
        "waiter" => `FIND {"text":"hi","count":2,"wait":9}` + "\r\n"
        else => "\r\nHi\r\n.\r\n"
      })
    }))

    wait(10s)
    awaited = answers[2] + receive("waiter")
    if awaited != timed_out {
      expect answers[1] == "OK 2\r\n" and ids_in(awaited) == [1, 2]
    }
  })
}

type Event = reset(Person, Person) | welcome(Person, Person) | clear | clear_inbox(Person)
type Events = List<Event> where it.size <= 6
type Mark = Int where 0 <= it <= 4
type Count = Int where 1 <= it <= 3

// A plain list of the resets since `mark`, by their ids and the inboxes that still have them.
type Resets { mark: Mark, last_id: Int = 0, copies: List<(Int, Person)> = [] }

fn Resets.ids(self, is_for_ann: Bool) -> List<Int> {
  wanted = @copies.filter(((_, person)) => not is_for_ann or person.inbox == "ann@x")
  Set.of(wanted.map(((id, _)) => id)).keys()
}

// Makes the event happen to both the server and the list.
fn Resets.play(edit self, event: Event) {
  match event {
    :reset(first, second) | :welcome(first, second) => {
      is_reset = event is :reset(_, _)
      send_mail(if is_reset { reset_mail("a") } else { welcome_mail }, to: [
        first.address,
        second.address,
      ])
      @last_id += 1
      if is_reset and @last_id > @mark { @copies += [(@last_id, first), (@last_id, second)] }
    }
    :clear => {
      expect send("other", "CLEAR\r\n").starts_with("OK ")
      @copies.clear()
    }
    :clear_inbox(cleared) => {
      expect send("other", "CLEAR {cleared.address}\r\n").starts_with("OK ")
      @copies.retain(((_, person)) => person.inbox != cleared.inbox)
    }
  }
}

test "a wait ends just when a plain list has enough matches" (
  earlier: Events,
  later: Events,
  mark: Mark,
  count: Count,
) {
  is_for_ann = each(true, false)
  with_clients(() => {
    begin_inspecting("other")
    var resets = Resets { mark }
    for event in earlier { resets.play(event) }

    conditions = `"link":"/reset","wait":60` + if is_for_ann { `,"to":"ann@x"` } else { "" }
    var answer = ask("FIND \{{conditions},\"after\":{mark},\"count\":{count}}")
    for event in later {
      if resets.ids(is_for_ann).size >= count { break }
      expect answer == ""
      resets.play(event)
      answer = receive("test")
    }

    if resets.ids(is_for_ann).size >= count {
      expect ids_in(answer) == resets.ids(is_for_ann)
    } else {
      wait(60s)
      expect answer == "" and receive("test") == timed_out
    }
  })
}

// ## Clearing one recipient's mail

test "CLEAR with an address removes just that recipient's mail, and frees its room" {
  with_clients(() => {
    expect ask("CLEAR ann@x") == "OK 0\r\n"
    for at, recipient in ["bob@x", "ann@x", "ann+tag@x", "Ann@X"] {
      expect offer_mail(hello_mail, to: [recipient]) == at + 1
    }

    expect offer_mail(hello_mail, to: ["cy@x"]) is none

    expect ask("clear <ANN@x>") == "OK 2\r\n"
    expect ids("LIST ann@x") == []
    expect ids("LIST") == [1, 3] and found_by(`{"text":"hello"}`) == [1, 3]
    for request in ["RAW 2", "SHOW 4"] { expect ask(request).starts_with("ERR no_message ") }
    for id in [1, 3] { expect ask("RAW {id}") == "BYTES 22\r\n{hello_mail}" }
    expect ask("MARK") == "OK 4\r\n"

    for address in ["ann@x", "*", "1", "<>"] { expect ask("CLEAR {address}") == "OK 0\r\n" }
    expect ids("LIST") == [1, 3]

    expect offer_mail(hello_mail) == 5 and offer_mail(hello_mail, to: [`"a b"@x`]) == 6
    expect offer_mail(hello_mail, to: ["cy@x"]) is none
    expect ask(`CLEAR "a b"@x`) == "OK 1\r\n"
    expect ids("LIST ann@x") == [5] and found_by(`{"after":1}`) == [3, 5]

    for name in ["finder", "waiter"] { begin_inspecting(name) }
    request = `FIND {"to":"ann@x","count":2,"wait":2}`
    expect write_bytes("finder", "{request}\r\n", 100ms).bytes() == ""
    expect write_bytes("waiter", "WAIT 2 2 ann@x\r\n", 100ms).bytes() == ""
    expect ask("CLEAR ann@x") == "OK 1\r\n"
    expect offer_mail(hello_mail) == 7
    wait(2s)
    expect receive("finder") == timed_out and receive("waiter") == timed_out

    expect ask("CLEAR") == "OK 3\r\n" and ids("LIST") == []
    for id in 8..=11 { expect offer_mail(hello_mail, to: ["cy@x"]) == id }
    expect offer_mail(hello_mail, to: ["cy@x"]) is none
  }, total_size: "9000")
}

test "a blank address is refused, and isn't taken for everyone's" {
  with_clients(() => {
    expect offer_mail(hello_mail) == 1 and offer_mail(hello_mail, to: ["bob@x"]) == 2
    for request in ["CLEAR ", "clear\t", "LIST  "] { expect ask(request) == bad_request }

    expect ask("CLEAR <>") == "OK 0\r\n" and ids("LIST") == [1, 2]
    expect ask("CLEAR ann@x ") == "OK 1\r\n"
    expect ask("CLEAR") == "OK 1\r\n"
  })
}

test "a message's other recipients keep it, with its whole envelope, until they're cleared too" {
  with_clients(() => {
    expect offer_mail(hello_mail, to: ["ann@x", "bob@x"]) == 1
    listed = ask("LIST")

    expect ask("CLEAR ann@x") == "OK 1\r\n"
    expect ids("LIST ann@x") == [] and found_by(`{"to":"ann@x"}`) == []
    for request in ["LIST", "LIST bob@x", `FIND {}`, `FIND {"to":"bob@x"}`] {
      expect ask(request) == listed
    }

    expect ask("RAW 1") == "BYTES 22\r\n{hello_mail}"
    expect offer_mail(hello_mail) is none

    expect ask("CLEAR bob@x") == "OK 1\r\n"
    expect ids("LIST") == [] and ask("RAW 1").starts_with("ERR no_message ")
    expect offer_mail(hello_mail) == 2 and offer_mail(hello_mail, to: ["bob@x"]) == 3
  }, total_size: "4144")
}

test "a wait stops counting a cleared match, even if an older one is still kept" {
  with_clients(() => {
    begin_inspecting("other")
    for recipient in ["bob@x", "ann@x"] { send_mail(hello_mail, to: [recipient]) }
    expect ask(`FIND {"count":3,"wait":9}`) == ""
    expect send("other", "CLEAR ann@x\r\n") == "OK 1\r\n"
    for _ in 0..2 { send_mail(hello_mail) }
    expect awaited_ids() == [1, 3, 4]
  })
}

test "a wait on an inbox stops counting a shared message only if that inbox is cleared" {
  request = each("WAIT 9 2 ann@x", `FIND {"to":"ANN@x","count":2,"wait":9}`)
  (cleared, expected): (Str, List<Int>) = each(("ann@x", [2, 3]), ("bob@x", [1, 2]))
  with_clients(() => {
    begin_inspecting("other")
    send_mail(hello_mail, to: ["ann@x", "bob@x"])
    expect ask(request) == ""
    expect send("other", "CLEAR {cleared}\r\n") == "OK 1\r\n"
    for _ in 0..2 {
      send_mail(hello_mail)
      wait(100ms)
    }

    expect awaited_ids() == expected
  })
}

test "tests that clear as shared mail arrives each either count it or keep it" {
  with_clients(() => {
    for name in ["ann", "bob"] { begin_inspecting(name) }
    send_mail("", to: ["ann@x", "bob@x"])
    begin_body("app", ["ann@x", "bob@x"])
    answers = simulate(only: [], () => tasks.map(["ann", "bob", "app"], name => {
      send(name, if name == "app" { ".\r\n" } else { "CLEAR {name}@x\r\n" })
    }))

    expect answers[2] == "250 Kept as 2\r\n"
    for at, name in ["ann", "bob"] {
      left = ids("LIST {name}@x")
      expect left is ([] | [2]) and answers[at] == "OK {2 - left.size}\r\n"
    }

    expect ids("LIST") == (ids("LIST ann@x") + ids("LIST bob@x")).first_items(1)
  })
}

// ## The whole server against a plain model

type App = first | second

// In a body, each of these but the dot is only text.
type Line =
  | hello
  | mail
  | recipient(Person)
  | begin
  | dot
  | reset
  | noop
  | verify
  | clear
  | header
  | sign_in
  | sign_in_at_once

fn Line.written(self) -> Text {
  match self {
    :hello => "HELO app"
    :mail => "MAIL FROM:<app@x>"
    :recipient(person) => "RCPT TO:<{person.address}>"
    :begin => "DATA"
    :dot => "."
    :reset => "RSET"
    :noop => "NOOP"
    :verify => "VRFY bob@x"
    :clear => "CLEAR"
    :header => "To: bob@x"
    :sign_in => "AUTH LOGIN"
    :sign_in_at_once => "AUTH PLAIN AGJvYkB4AHNlY3JldA=="  // As bob@x.
  }
}

// Lines that are chosen one at a time seldom make a whole message, so some actions send several.
type Action =
  | say(App, Line)
  | address(App, Person)
  | begin(App, Person)
  | finish(App)
  | sign_in(App, Line, Line)
  | reconnect(App)
  | clear
  | clear_inbox(Person)

type Actions = List<Action> where it.size <= 24

type ModelClient { recipients: List<Person>? = none, body: Text? = none, answers_due: Int = 0 }
data ModelMail { id: Int, recipients: List<Person>, content: Text, cleared_by: List<Person> = [] }
type Model { clients: List<ModelClient>, kept: List<ModelMail> = [], last_id: Int = 0 }

fn ModelMail.is_in_inbox_of(self, reader: Person) -> Bool {
  @recipients.any(person => person.inbox == reader.inbox)
    and not @cleared_by.any(person => person.inbox == reader.inbox)
}

// Returns the code that the server should reply with, or "" if it should stay silent.
fn Model.hear(edit self, app: App, line: Line) -> Str {
  edit client = @clients[Int(app)]
  if edit client.body is some(content) {
    if line is not :dot {
      content.add("{line.written()}\r\n")
      return ""
    }

    @last_id += 1
    @kept.push(ModelMail { id: @last_id, recipients: client.recipients else [], content })
    client = ModelClient {}
    return "250"
  }

  if client.answers_due > 0 {
    is_base64 = line is (:begin | :reset | :noop)  // Each of these is four letters.
    client.answers_due = if is_base64 { client.answers_due - 1 } else { 0 }
    return if not is_base64 { "501" } else if client.answers_due > 0 { "334" } else { "235" }
  }

  match line {
    :hello | :reset => client = ModelClient {}
    :mail => {
      if client.recipients is not none { return "503" }
      client.recipients = []
    }
    :recipient(person) => {
      edit named = client.recipients else return "503"
      named.push(person)
    }
    :begin => {
      if (client.recipients?.size else 0) == 0 { return "503" }
      client.body = ""
      return "354"
    }
    :sign_in | :sign_in_at_once if client.recipients is not none => return "503"
    :sign_in => {
      client.answers_due = 2
      return "334"
    }
    :sign_in_at_once => return "235"
    :noop => {}
    :verify => return "252"
    :dot | :clear | :header => return "500"
  }

  "250"
}

// Sends each line to both the server and the model.
fn Model.say(edit self, app: App, lines: [Line]) {
  for line in lines {
    expect codes(app.name, "{line.written()}\r\n") == @hear(app, line)
  }
}

fn Model.check_inboxes(self) {
  expect ask("MARK") == "OK {@last_id}\r\n"
  expect listed_in(ask("LIST")) == @kept.map(mail => Listed {
    id: mail.id,
    sender: "app@x",
    recipients: mail.recipients.map(person => "{person.address}"),
  })

  for reader in Person.all {
    theirs = @kept.filter(mail => mail.is_in_inbox_of(reader))
    expect ids("LIST {reader.address}") == theirs.map(mail => mail.id)
    expect found_by("\{\"to\":\"{reader.address}\"}") == theirs.map(mail => mail.id)
    expect ids("WAIT 0 {theirs.size} {reader.address}") == theirs.map(mail => mail.id)
    expect ask("WAIT 0 {theirs.size + 1} {reader.address}").starts_with("ERR timed_out ")
  }

  for id in 1..=@last_id {
    expect ask("RAW {id}") == match @kept.first_where(mail => mail.id == id) {
      some(mail) => "BYTES {mail.content.size}\r\n{mail.content}"
      none => "ERR no_message No kept message has that id\r\n"
    }
  }
}

test "two applications and a test see what a plain list of mail says" (actions: Actions) {
  with_server(() => {
    begin_inspecting("test")
    for app in App.all { greet(app.name) }
    var model = Model { clients: [ModelClient {}, ModelClient {}] }
    for action in actions {
      match action {
        :say(app, line) => model.say(app, [line])
        :address(app, person) => model.say(app, [:mail, :recipient(person)])
        :begin(app, person) => model.say(app, [:mail, :recipient(person), :begin, :header])
        :finish(app) => model.say(app, [:begin, :dot])
        :sign_in(app, name, password) => model.say(app, [:sign_in, name, password])
        :reconnect(app) => {
          close(app.name)
          greet(app.name)
          model.clients[Int(app)] = ModelClient {}
        }
        :clear => {
          expect ask("CLEAR") == "OK {model.kept.size}\r\n"
          model.kept.clear()
        }
        :clear_inbox(reader) => {
          count = model.kept.count(mail => mail.is_in_inbox_of(reader))
          expect ask("CLEAR {reader.address}") == "OK {count}\r\n"
          for edit mail in model.kept { mail.cleared_by.push(reader) }
          model.kept.retain(mail => mail.recipients.any(person => mail.is_in_inbox_of(person)))
        }
      }

      model.check_inboxes()
    }
  })
}

// ## Stopping

test "a shutdown doesn't wait for an idle client" {
  with_server(() => {
    greet("app")
    since = checkpoint()
    send_sigterm()
    expect since.exit_codes() == [0]
    expect checkpoint().at - since.at < 1000
    expect receive("app") == "421 Shutting down\r\n"
  })
}

test "a shutdown lets a message that has begun finish" {
  with_server(() => {
    greet("app")
    begin_body("app", ["ann@x"])
    expect send("app", "Hello\r\n") == ""
    (reply, _) = tasks.all(() => {
      wait(1s)
      send("app", ".\r\n")
    }, send_sigterm)

    expect reply == "250 Kept as 1\r\n421 Shutting down\r\n"
  })
}

test "a shutdown ends a wait" {
  with_clients(() => {
    expect ask(each("WAIT 600 1 ann@x", `FIND {"wait":600}`)) == ""
    since = checkpoint()
    send_sigterm()
    expect since.exit_codes() == [0] and checkpoint().at - since.at < 2000
    expect receive("test") == "421 Shutting down\r\n"
  })
}
