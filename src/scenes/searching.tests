// MARK and FIND.
import tasks
import server/scenarios { close, wait, write_bytes }
import ../samples
import ./clients {
  Person, ask, awaited_ids, bad_request, begin_body, begin_inspecting, codes, found_by, greet, ids,
  ids_in, listed_in, receive, send, send_mail, timed_out, with_clients,
}

with scenarios

fn reset_mail(token: Str) -> Text {
  "Subject: Reset your password\r\n\r\nGo to https://x.test/reset?t={token}\r\n"
}

const welcome_mail = "Subject: Welcome\r\n\r\nHello\r\n"

const cafe_mail =
  "From: app@x\r\nTo: ann@x\r\nX-Test-Id: run 7\r\nSubject: =?UTF-8?Q?Caf=C3=A9_order?=\r\n\r\n"

fn shipped_mail() -> Text {
  versions = [
    samples.plain("Your order\r\nhas shipped."),
    samples.page("<p>Your code&nbsp;is <b>48</b>21</p>"),
  ]
  notes = samples.leaf(
    "Content-Type: text/plain\nContent-Disposition: attachment; filename=notes.txt",
    "secret",
  )
  samples.multipart("mixed", [samples.multipart("alternative", versions), notes])
}

fn deep_mail() -> Text { "Subject: Deep\r\n{samples.nested(150)}" }

// Starts the server with five messages, and room for a deep one.
fn with_five_messages(scenario: fn()) {
  with_clients(() => {
    for content in [reset_mail("old"), welcome_mail, reset_mail("new")] { send_mail(content) }
    send_mail(cafe_mail, to: ["bob@x", "bob@x"], sender: "")
    send_mail(shipped_mail())
    scenario()
  }, max_size: "20000")
}

fn too_complex(id: Int) -> Text {
  "ERR too_complex Message {id} is too complex to take apart\r\n"
}

// ## Searching

test "MARK is the id of the last message that was accepted, even after CLEAR" {
  with_clients(() => {
    expect ask("MARK") == "OK 0\r\n"
    for _ in 0..2 { send_mail("") }
    begin_body("app", ["ann@x"])
    expect ask("MARK") == "OK 2\r\n"
    expect codes("app", "{"x".repeat(5000)}\r\n.\r\n") == "552"
    expect ask("CLEAR\r\nmark").lines() == ["OK 2", "OK 2"]
    expect ask("MARK 1").starts_with("ERR bad_request ")
  })
}

test "FIND lists what matches in LIST's form, and `after` leaves out what came before a mark" {
  with_clients(() => {
    expect ask(`FIND {}`) == "OK []\r\n"
    send_mail(reset_mail("old"))
    expect ask("MARK") == "OK 1\r\n"
    expect ask(`FIND {"to":"ANN@x","subject":"reset"}`) == ask("LIST") and ids("LIST") == [1]
    expect found_by(`{"to":"ANN@x","subject":"reset","after":1}`) == []
  })
}

test "FIND goes by the envelope and the decoded subject" {
  with_clients(() => {
    for content in [reset_mail("old"), welcome_mail, reset_mail("new")] { send_mail(content) }
    send_mail(cafe_mail, to: ["bob@x", "bob@x"], sender: "")
    expect found_by(`{}`) == [1, 2, 3, 4]
    expect found_by(`{"to":"bob@x","sender":""}`) == [4]
    expect found_by(`{"subject":"CAFé ORDER"}`) == [4]
    expect found_by(`{"to":"ann@x","after":3}`) == []
    expect found_by(`{"subject":"CAFÉ"}`) == []
    expect found_by(`{"sender":"App@x"}`) == [1, 2, 3]
  })
}

test "FIND looks inside a message for its links, headers, text and files" {
  with_five_messages(() => {
    expect found_by(`{"link":"t=new"}`) == [3] and found_by(`{"link":"T=NEW"}`) == []
    expect found_by(`{"headers":{"x-test-id":"run 7"}}`) == [4]
    expect found_by(`{"headers":{"x-test-id":"run"}}`) == []
    for query in [
      `{"text":"order has shipped"}`,
      `{"text":"code is 4821"}`,
      `{"file":"notes.txt"}`,
    ] {
      expect found_by(query) == [5]
    }

    for query in [
      `{"text":"<b>"}`,
      `{"text":"secret"}`,
      `{"file":"notes"}`,
      `{"text":"shipped","subject":"order"}`,
    ] {
      expect found_by(query) == []
    }
  })
}

test "FIND names the oldest message that may match and can't be taken apart" {
  with_five_messages(() => {
    send_mail(deep_mail(), to: ["zed@x"])
    expect ask(`FIND {"text":"shipped"}`) == too_complex(6)
    expect found_by(`{"text":"shipped","to":"ann@x"}`) == [5]
    expect found_by(`{"subject":"deep"}`) == [6]

    for content in [deep_mail(), shipped_mail()] { send_mail(content) }
    expect ask(`FIND {"text":"shipped"}`) == too_complex(6)
    expect ask(`FIND {"text":"shipped","after":6}`) == too_complex(7)
    expect found_by(`{"text":"shipped","after":7}`) == [8]
  })
}

test "a bad FIND or MARK is refused, and the connection goes on" {
  with_clients(() => {
    for request in [
      "FIND",
      "FIND []",
      `FIND {"subjet":"a"}`,
      `FIND {"to":"a@x","to":"b@x"}`,
      `FIND {"text":""}`,
      `FIND {"after":"1"}`,
      `FIND {"after":-1}`,
      `FIND {"count":2}`,
      `FIND {"wait":601}`,
      "MARK 1",
    ] {
      expect ask(request) == bad_request
    }

    expect ask(`FIND {}`) == "OK []\r\n"
  })
}

// ## Waiting on a search

test "a wait for a second reset is ended by that, and not by the first or by other mail" {
  with_clients(() => {
    send_mail(reset_mail("old"))
    expect ask(`FIND {"to":"ann@x","subject":"reset","after":1,"wait":5}`) == ""
    send_mail(welcome_mail)
    expect receive("test") == ""
    send_mail(reset_mail("new"))
    expect awaited_ids() == [3]
  })
}

test "a wait lists every match that's already there, and times out if they're too few" {
  with_five_messages(() => {
    expect found_by(`{"subject":"reset","wait":0}`) == [1, 3]
    expect ask(`FIND {"subject":"reset","count":3,"wait":0}`) == timed_out

    request = `FIND {"subject":"reset","count":3,"wait":1}`
    expect write_bytes("test", "{request}\r\n", 950ms).bytes() == ""
    expect write_bytes("test", "", 100ms).bytes() == timed_out
  })
}

test "a wait counts old matches and new ones, each once" {
  with_five_messages(() => {
    request = `FIND {"link":"/reset","count":4,"wait":600}`
    expect ask("MARK\r\n{request}") == "OK 5\r\n"
    send_mail(reset_mail("third"), to: ["ann@x", "ann@x", "bob@x"])
    wait(400s)
    expect receive("test") == ""
    close("app")
    greet("app")
    send_mail(reset_mail("fourth"))
    expect awaited_ids() == [1, 3, 6, 7]
  })
}

test "a wait can be for mail after an id that hasn't been reached" {
  with_clients(() => {
    expect ask(`FIND {"after":2,"wait":5}`) == ""
    for _ in 0..3 { send_mail(welcome_mail) }
    expect awaited_ids() == [3]
  })
}

test "mail that doesn't match doesn't lengthen a wait" {
  with_clients(() => {
    (answer, _) = tasks.all(
      () => write_bytes("test", `FIND {"text":"reset","wait":3}` + "\r\n", 3050ms).bytes(),
      () => for _ in 0..10 {
        send_mail(welcome_mail)
        wait(300ms)
      },
    )
    expect answer == timed_out
  })
}

test "mail that's cleared during a wait no longer counts" {
  with_five_messages(() => {
    begin_inspecting("other")
    send_mail(deep_mail(), to: ["zed@x"])
    expect ask(`FIND {"subject":"reset","count":3,"wait":2}`) == ""
    expect send("other", "CLEAR\r\n") == "OK 6\r\n"
    send_mail(reset_mail("old"))
    expect receive("test") == timed_out
    expect ask("MARK\r\nCLEAR\r\nMARK").lines() == ["OK 7", "OK 1", "OK 7"]
  })
}

test "a wait goes on after CLEAR, and lists only what came since" {
  with_five_messages(() => {
    begin_inspecting("other")
    expect ask(`FIND {"subject":"reset","count":3,"wait":9}`) == ""
    expect send("other", "CLEAR\r\n") == "OK 5\r\n"
    for _ in 0..3 { send_mail(reset_mail("new")) }
    expect awaited_ids() == [6, 7, 8]
  })
}

test "a message that's too complex ends a wait only if it meets the other conditions" {
  with_five_messages(() => {
    expect ask(`FIND {"to":"ann@x","text":"refund","wait":9}`) == ""
    send_mail(deep_mail(), to: ["zed@x"])
    expect receive("test") == ""
    send_mail(deep_mail())
    expect receive("test") == too_complex(7)
  })
}

test "tests that start to search as mail arrives each get their own, once" {
  with_clients(() => {
    begin_inspecting("waiter")
    greet("other")
    for name in ["app", "other"] { begin_body(name, ["ann@x"]) }
    answers = simulate(only: [], () => tasks.map(["app", "other", "test", "waiter"], name => {
      send(name, match name {
        "test" => `FIND {"text":"from app","wait":9}` + "\r\n"
        "waiter" => `FIND {"text":"from","count":2,"wait":9}` + "\r\n"
        else => "\r\nFrom {name}\r\n.\r\n"
      })
    }))

    expect listed_in(answers[2] + receive("test")) is [own]
      and answers[0] == "250 Kept as {own.id}\r\n"
    expect ids_in(answers[3] + receive("waiter")) == [1, 2]
  })
}

test "a search that races with CLEAR never counts mail from both sides of it" {
  with_clients(() => {
    begin_inspecting("waiter")
    send_mail("\r\nHi\r\n")
    begin_body("app", ["ann@x"])
    answers = simulate(only: [], () => tasks.map(["app", "test", "waiter"], name => {
      send(name, match name {
        "test" => "CLEAR\r\n"
        "waiter" => `FIND {"text":"hi","count":2,"wait":9}` + "\r\n"
        else => "\r\nHi\r\n.\r\n"
      })
    }))

    wait(10s)
    awaited = answers[2] + receive("waiter")
    if awaited != timed_out {
      expect answers[1] == "OK 2\r\n" and ids_in(awaited) == [1, 2]
    }
  })
}

type Event = reset(Person, Person) | welcome(Person, Person) | clear | clear_inbox(Person)
type Events = List<Event> where it.size <= 6
type Mark = Int where 0 <= it <= 4
type Count = Int where 1 <= it <= 3

// A plain list of the resets since `mark`, by their ids and the inboxes that still have them.
type Resets { mark: Mark, last_id: Int = 0, copies: List<(Int, Person)> = [] }

fn Resets.ids(self, is_for_ann: Bool) -> List<Int> {
  wanted = @copies.filter(((_, person)) => not is_for_ann or person.inbox == "ann@x")
  Set.of(wanted.map(((id, _)) => id)).keys()
}

// Makes the event happen to both the server and the list.
fn Resets.play(edit self, event: Event) {
  match event {
    :reset(first, second) | :welcome(first, second) => {
      is_reset = event is :reset(_, _)
      send_mail(if is_reset { reset_mail("a") } else { welcome_mail }, to: [
        first.address,
        second.address,
      ])
      @last_id += 1
      if is_reset and @last_id > @mark { @copies += [(@last_id, first), (@last_id, second)] }
    }
    :clear => {
      expect send("other", "CLEAR\r\n").starts_with("OK ")
      @copies.clear()
    }
    :clear_inbox(cleared) => {
      expect send("other", "CLEAR {cleared.address}\r\n").starts_with("OK ")
      @copies.retain(((_, person)) => person.inbox != cleared.inbox)
    }
  }
}

test "a wait ends just when a plain list has enough matches" (
  earlier: Events,
  later: Events,
  mark: Mark,
  count: Count,
) {
  is_for_ann = each(true, false)
  with_clients(() => {
    begin_inspecting("other")
    var resets = Resets { mark }
    for event in earlier { resets.play(event) }

    conditions = `"link":"/reset","wait":60` + if is_for_ann { `,"to":"ann@x"` } else { "" }
    var answer = ask("FIND \{{conditions},\"after\":{mark},\"count\":{count}}")
    for event in later {
      if resets.ids(is_for_ann).size >= count { break }
      expect answer == ""
      resets.play(event)
      answer = receive("test")
    }

    if resets.ids(is_for_ann).size >= count {
      expect ids_in(answer) == resets.ids(is_for_ann)
    } else {
      wait(60s)
      expect answer == "" and receive("test") == timed_out
    }
  })
}
