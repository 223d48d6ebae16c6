// The whole server against a plain model.
import server/scenarios { close }
import ../main { with_server }
import ./clients {
  Listed, Person, ask, begin_inspecting, codes, found_by, greet, ids, listed_in, send, timed_out,
}

with scenarios

type App = first | second

// In a body, each of these but the dot is only text.
type Line =
  | hello
  | mail
  | recipient(Person)
  | begin
  | dot
  | reset
  | noop
  | verify
  | clear
  | header
  | sign_in
  | sign_in_at_once

fn Line.written(self) -> Text {
  match self {
    :hello => "HELO app"
    :mail => "MAIL FROM:<app@x>"
    :recipient(person) => "RCPT TO:<{person.address}>"
    :begin => "DATA"
    :dot => "."
    :reset => "RSET"
    :noop => "NOOP"
    :verify => "VRFY bob@x"
    :clear => "CLEAR"
    :header => "To: bob@x"
    :sign_in => "AUTH LOGIN"
    :sign_in_at_once => "AUTH PLAIN AGJvYkB4AHNlY3JldA=="  // As bob@x.
  }
}

// Lines that are chosen one at a time seldom make a whole message, so some actions send several.
type Action =
  | say(App, Line)
  | address(App, Person)
  | begin(App, Person)
  | finish(App)
  | sign_in(App, Line, Line)
  | reconnect(App)
  | clear
  | clear_inbox(Person)

type Actions = List<Action> where it.size <= 24

type ModelClient { recipients: List<Person>? = none, body: Text? = none, answers_due: Int = 0 }
data ModelMail { id: Int, recipients: List<Person>, content: Text, cleared_by: List<Person> = [] }
type Model { clients: List<ModelClient>, kept: List<ModelMail> = [], last_id: Int = 0 }

fn ModelMail.is_in_inbox_of(self, reader: Person) -> Bool {
  @recipients.any(person => person.inbox == reader.inbox)
    and not @cleared_by.any(person => person.inbox == reader.inbox)
}

// Returns the code that the server should reply with, or "" if it should stay silent.
fn Model.hear(edit self, app: App, line: Line) -> Str {
  edit client = @clients[Int(app)]
  if edit client.body is some(content) {
    if line is not :dot {
      content.add("{line.written()}\r\n")
      return ""
    }

    @last_id += 1
    @kept.push(ModelMail { id: @last_id, recipients: client.recipients else [], content })
    client = ModelClient {}
    return "250"
  }

  if client.answers_due > 0 {
    is_base64 = line is (:begin | :reset | :noop)  // Each of these is four letters.
    client.answers_due = if is_base64 { client.answers_due - 1 } else { 0 }
    return if not is_base64 { "501" } else if client.answers_due > 0 { "334" } else { "235" }
  }

  match line {
    :hello | :reset => client = ModelClient {}
    :mail => {
      if client.recipients is not none { return "503" }
      client.recipients = []
    }
    :recipient(person) => {
      edit named = client.recipients else return "503"
      named.push(person)
    }
    :begin => {
      if (client.recipients?.size else 0) == 0 { return "503" }
      client.body = ""
      return "354"
    }
    :sign_in | :sign_in_at_once if client.recipients is not none => return "503"
    :sign_in => {
      client.answers_due = 2
      return "334"
    }
    :sign_in_at_once => return "235"
    :noop => {}
    :verify => return "252"
    :dot | :clear | :header => return "500"
  }

  "250"
}

// Sends each line to both the server and the model.
fn Model.say(edit self, app: App, lines: [Line]) {
  for line in lines {
    expect codes(app.name, "{line.written()}\r\n") == @hear(app, line)
  }
}

fn Model.check_inboxes(self) {
  expect ask("MARK") == "OK {@last_id}\r\n"
  expect listed_in(ask("LIST")) == @kept.map(mail => Listed {
    id: mail.id,
    sender: "app@x",
    recipients: mail.recipients.map(person => "{person.address}"),
  })

  for reader in Person.all {
    theirs = @kept.filter(mail => mail.is_in_inbox_of(reader))
    expect ids("LIST {reader.address}") == theirs.map(mail => mail.id)
    expect found_by("\{\"to\":\"{reader.address}\"}") == theirs.map(mail => mail.id)
    expect ids("WAIT 0 {theirs.size} {reader.address}") == theirs.map(mail => mail.id)
    expect ask("WAIT 0 {theirs.size + 1} {reader.address}").starts_with("ERR timed_out ")
  }

  for id in 1..=@last_id {
    expect ask("RAW {id}") == match @kept.first_where(mail => mail.id == id) {
      some(mail) => "BYTES {mail.content.size}\r\n{mail.content}"
      none => "ERR no_message No kept message has that id\r\n"
    }
  }
}

test "two applications and a test see what a plain list of mail says" (actions: Actions) {
  with_server(() => {
    begin_inspecting("test")
    for app in App.all { greet(app.name) }
    var model = Model { clients: [ModelClient {}, ModelClient {}] }
    for action in actions {
      match action {
        :say(app, line) => model.say(app, [line])
        :address(app, person) => model.say(app, [:mail, :recipient(person)])
        :begin(app, person) => model.say(app, [:mail, :recipient(person), :begin, :header])
        :finish(app) => model.say(app, [:begin, :dot])
        :sign_in(app, name, password) => model.say(app, [:sign_in, name, password])
        :reconnect(app) => {
          close(app.name)
          greet(app.name)
          model.clients[Int(app)] = ModelClient {}
        }
        :clear => {
          expect ask("CLEAR") == "OK {model.kept.size}\r\n"
          model.kept.clear()
        }
        :clear_inbox(reader) => {
          count = model.kept.count(mail => mail.is_in_inbox_of(reader))
          expect ask("CLEAR {reader.address}") == "OK {count}\r\n"
          for edit mail in model.kept { mail.cleared_by.push(reader) }
          model.kept.retain(mail => mail.recipients.any(person => mail.is_in_inbox_of(person)))
        }
      }

      model.check_inboxes()
    }
  })
}
