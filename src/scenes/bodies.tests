// What follows DATA, and what is kept of it.
import runtime
import tasks
import server/scenarios { close, wait, write_bytes }
import ../main { with_server }
import ../samples
import ./clients {
  ask, begin_body, begin_inspecting, codes, greet, ids, send, send_mail, with_clients,
}

with scenarios

// ## Where a body ends

test "only a dot between two CR LFs ends a message" {
  with_server(() => {
    greet("app")
    begin_body("app", ["ann@x"])
    near_miss =
      each("\n.\n", "\r\n.\n", "\n.\r\n", "\r.\r", "\r\n. \r\n", "\r\n..\r\n", "\r\n.\r\r\n")
    expect send("app", "a{near_miss}QUIT\r\n.") == ""
    expect send("app", "\r") == ""
    expect send("app", "\nNOOP\r\n") == "250 Kept as 1\r\n250 OK\r\n"
  })
}

test "a message isn't there before its dot, or ever if it's cut off" {
  with_clients(() => {
    begin_body("app", ["ann@x"])
    expect send("app", "Subject: Hi\r\n\r\nHello{each("", "\r\n", "\r\n.", "\r\n.\r", "\r\n.\n")}")
      == ""
    expect ids("LIST") == []
    if each(true, false) { close("app") }
    wait(6m)

    begin_inspecting("later")
    expect send("later", "LIST\r\n") == "OK []\r\n"
  })
}

test "applications that send at once don't get their messages mixed up" {
  with_clients(() => {
    simulate(only: [], () => {
      _ = tasks.map(["a", "b", "c"], name => {
        greet(name)
        begin_body(name, ["{name}@x", "all@x"])
        expect codes(name, "{name}\r\n.\r\n") == "250"
      })
    })

    expect ids("LIST all@x") == [1, 2, 3]
    for name in ["a", "b", "c"] {
      expect ids("LIST {name}@x") is [id] and ask("RAW {id}") == "BYTES 3\r\n{name}\r\n"
    }
  })
}

// ## Its dots and its lines

test "RAW returns what the application wrote, without the dots that SMTP added" {
  with_clients(() => {
    send_mail("A: b\r\n\r\n..\r\n...é\n.\r\n")
    expect ask("RAW 1") == "BYTES 19\r\nA: b\r\n\r\n.\r\n..é\n.\r\n"
  })
}

// The bytes that matter to the end of a line or of a body, and two that don't.
type BodyByte = u8 where it is ('\r' | '\n' | '.' | 'a' | 0xff)
type ShortBody = List<BodyByte> where it.size <= 24
type PacketSize = Int where 1 <= it <= 8

test "any body comes back as it was written or is said to be ambiguous, however it's split" (
  start: ShortBody,
  packet_size: PacketSize,
) {
  original = concat([start.map(byte => u8(byte)), "\r\n"])

  // Some senders double a dot after any LF, and some only after CR LF.
  line_ending = each("\r\n", "\n")
  stuffed = concat(["\r\n", original]).replace("{line_ending}.", "{line_ending}..")[2..]
  is_ambiguous = stuffed.replace("\r\n", "--").contains("\n..")

  // The second kind loses one of any two dots that it wrote after a bare LF.
  kept = if line_ending == "\n" {
    copy original
  } else {
    original.replace("\r\n", "-").replace("\n..", "\n.").replace("-", "\r\n")
  }

  with_clients(() => {
    begin_body("app", ["ann@x"])
    for packet in concat([stuffed, ".\r"]).chunks(packet_size) { expect send("app", packet) == "" }
    expect codes("app", "\n") == "250"
    expect write_bytes("test", "RAW 1\r\n", 1s).bytes() == concat(["BYTES {kept.size}\r\n", kept])
    expect ask("SHOW 1").contains(`"ambiguous_dots"`) == is_ambiguous
    expect kept == original or is_ambiguous
    if is_ambiguous { expect ask("PART 1 1").starts_with("ERR damaged ") }
  })
}

// A multipart with LF line endings, as it's sent.
fn with_bare_lfs(parts: [Text]) -> Text {
  "{samples.multipart("mixed", parts).replace("\r\n", "\n")}\r\n"
}

test "mail with two dots after a bare LF is kept with one, and its other files come back" {
  parts = [samples.plain("Hi\n..btn \{}\nBye"), samples.attachment("a.bin", "base64", "YWJj")]
  with_clients(() => {
    send_mail(with_bare_lfs(parts))
    expect ask("TEXT 1").lines() == [`OK "Hi\n.btn {}\nBye"`]
    expect ask("FILE 1 1") == "BYTES 3\r\nabc"
    expect ask("SHOW 1").contains(`"problems":["ambiguous_dots"]`)
  })
}

test "a file that lost a dot after a bare LF is refused, and one that had a single dot isn't" {
  files = [samples.attachment("a", "7bit", "a\n..b"), samples.attachment("b", "7bit", "a\n.b")]
  with_clients(() => {
    send_mail(with_bare_lfs(files))
    expect ask("FILE 1 1").starts_with("ERR damaged ")
    expect ask("FILE 1 2") == "BYTES 4\r\na\n.b"
    expect ask("FILES 1").count(`"size":null`) == 1
  })
}

test "a single dot between bare LFs stays, and isn't a problem" {
  content = "Subject: x\n\na\n.\nQUIT\r\n"
  with_clients(() => {
    send_mail(content)
    expect ids("LIST") == [1] and ask("RAW 1") == "BYTES {content.size}\r\n{content}"
    expect ask("SHOW 1").contains(`"problems":[]`)
  })
}

test "a long line comes back as it was written, wherever it's cut into pieces" {
  start = "x".repeat(each(4090..4098))
  (sent, kept) = each(
    ("", ""),
    (".", "."),
    ("\r", "\r"),
    ("\r\n..", "\r\n."),
    ("\n.", "\n."),
    ("\n\n...\n..", "\n\n..\n."),
  )
  with_clients(() => {
    begin_body("app", ["ann@x"])
    for packet in "..{start}{sent}\r\n.\r".bytes.chunks(each(4096, 4097, 4098, 9000)) {
      expect send("app", packet) == ""
    }

    expect codes("app", "\n") == "250"
    content = ".{start}{kept}\r\n"
    expect ask("RAW 1") == "BYTES {content.size}\r\n{content}"
  })
}

// ## Size, room and memory

test "a message that's too large is refused at its dot, and none of it is run as commands" {
  with_server(() => {
    greet("app")
    expect codes("app", "MAIL FROM:<app@x> SIZE=5001\r\nMAIL FROM:<app@x> SIZE=5000\r\nRSET\r\n")
      == "552 250 250"
    begin_body("app", ["ann@x"])
    long = "x".repeat(each(6000, 9000))
    text = each("x".repeat(4993), "x\r\n".repeat(2000), long, "{long}\n.", "{long}.")
    expect send("app", "{text}\r\nQUIT\r\n") == ""
    expect codes("app", ".\r\nRCPT TO:<bob@x>\r\n") == "552 503"

    begin_body("app", ["ann@x"])
    expect send("app", "{"x".repeat(4998)}\r\n.\r\n") == "250 Kept as 1\r\n"
  })
}

test "the dots that are removed after bare LFs don't count toward the size limit" {
  with_clients(() => {
    line = ".{"\n..".repeat(2499)}"
    send_mail("{line}\r\n")
    expect ask("RAW 1") == "BYTES 5000\r\n{"\n.".repeat(2499)}\r\n"
    begin_body("app", ["ann@x"])
    expect codes("app", "{line}{each("a", "\n..")}\r\n.\r\n") == "552"
  })
}

test "a line that's too long still ends at its CR LF, however that's split" {
  // These end near the size limit, near the end of the line's second piece, and far past both.
  size = each(4999, 5000, 5001, 5002, 8189, 8190, 8191, 8192, 8193, 20_000)
  with_clients(() => {
    begin_body("app", ["ann@x"])
    expect send("app", "x".repeat(size)) == ""
    for packet in "\n.\r\nNOOP\r\n.\r".bytes.chunks(each(1, 2, 3)) {
      expect send("app", packet) == ""
    }

    expect codes("app", "\nNOOP\r\n") == "552 250" and ids("LIST") == []
  })
}

test "when there's no room, new mail is refused until a test clears the old" {
  with_clients(() => {
    for _ in 0..14 { send_mail("{"x".repeat(4998)}\r\n") }
    begin_body("app", ["bob@x"])
    expect codes("app", ".\r\n") == "452"
    expect ids("LIST ann@x").size == 14 and ids("LIST bob@x") == []

    expect ask("CLEAR") == "OK 14\r\n"
    send_mail("")
    expect ids("LIST") == [15] and ids("LIST ann@x") == [15]
    expect ask("RAW 1").starts_with("ERR no_message ")
  })
}

test "a message that memory runs short for gets a 452 at its dot, even if there's enough by then" {
  text = each("{"x".repeat(98)}\r\n", "x".repeat(100)).repeat(1000)
  (rest, code): (Text, Str) = each(("QUIT", "452"), (text + text, "552"))
  with_clients(
    () => {
      begin_body("app", ["ann@x"])
      runtime.simulate_memory_shortage(true)
      expect send("app", text) == ""
      runtime.simulate_memory_shortage(false)
      expect codes("app", "\r\n{rest}\r\n.\r\nNOOP\r\n") == "{code} 250" and ids("LIST") == []

      send_mail("{text}\r\n", to: ["bob@x"])
      expect ids("LIST") == [1] and ids("LIST ann@x") == []
    },
    max_size: "200000",
    total_size: "500000",
  )
}
