// The requests that show one message.
import json
import server/scenarios { write_bytes }
import ../letter
import ../samples
import ./clients { ask, found_by, send_mail, with_clients }

with scenarios

fn send_lines(lines: [Str]) { send_mail("\r\n{lines.join("\r\n")}\r\n") }

fn files_of(id: Int) -> List<letter.File> {
  answer = ask("FILES {id}").trim_prefix("OK ")
  json.try_decode<List<letter.File>>(answer) else panic("that isn't a list of files")
}

// ## Each view

test "SHOW has a message's envelope, headers and parts" {
  with_clients(() => {
    send_mail("Subject: Hello\r\n there\r\nContent-Transfer-Encoding: base64\r\n\r\nSGk=\r\n")
    expect ask("LIST").contains(`"subject":"Hello there"`)

    answer = ask("SHOW 1")
    expect answer.starts_with(
      `OK {"id":1,"sender":"app@x","recipients":["ann@x"],"subject":"Hello there",`
    )
    expect answer.contains(`"headers":[{"name":"Subject","value":"Hello there"},`)
    expect answer.contains(
      `"parts":[{"number":1,"depth":0,"content_type":"text/plain","name":null}],"problems":[]}`
    )
    expect ask("PART 1 1") == "BYTES 2\r\nHi"
    expect ask("PART 1 2").starts_with("ERR no_part ")
  })
}

test "a file comes back as it was before it was encoded and its dots were doubled" {
  with_clients(() => {
    file = samples.attachment("a.bin", "quoted-printable", "=00=\r\n..=FF")
    send_mail(samples.multipart("mixed", [samples.plain("Hi"), file]))
    expect ask("FILES 1")
      == `OK [{"number":1,"name":"a.bin","content_type":"application/octet-stream","content_id":null,"size":3}]`
        + "\r\n"
    expect write_bytes("test", "FILE 1 1\r\n", 1s).bytes() == concat(["BYTES 3\r\n", [0, '.', 255]])
  })
}

test "TEXT and HTML are JSON strings" {
  with_clients(() => {
    send_mail(samples.page("<p>\"Hi\"</p><p>Zoë</p>\r\n"))
    send_mail(samples.plain("Hi\r\n"))
    expect ask("TEXT 1\r\nHTML 1\r\nHTML 2").lines()
      == [`OK "\"Hi\"\nZoë"`, `OK "<p>\"Hi\"</p><p>Zoë</p>\n"`, "OK null"]
  })
}

test "LINKS says where each link goes and what it looks like" {
  with_clients(() => {
    send_mail(samples.page("<a href='https://x/?a&amp;b'>Reset</a>\r\n"))
    expect ask("LINKS 1").lines()
      == [`OK [{"url":"https://x/?a&b","text":"Reset","version":"html"}]`]
  })
}

test "a view that's refused says why" {
  with_clients(() => {
    send_mail(samples.attachment("a", "base64", "A*\r\n"))
    send_mail(samples.nested(101))
    expect ask("TEXT 3\r\nFILE 1 2\r\nFILE 1 1\r\nTEXT 2").lines() == [
      "ERR no_message No kept message has that id",
      "ERR no_part The message has nothing with that number",
      "ERR damaged That part is cut off or badly encoded, so its bytes aren't known",
      "ERR too_complex The message is too complex to take apart, but RAW has it",
    ]
  }, max_size: "20000")
}

// ## Text and files that look alike

test "prose that begins like a uuencoded file keeps its words and its links" {
  with_clients(() => {
    send_lines(["Here is a way to", "begin 2027 with a saving:", "$20 OFF", "Use it."])
    expect ask("TEXT 1\r\nFILES 1").lines()
      == [`OK "Here is a way to\nbegin 2027 with a saving:\n$20 OFF\nUse it.\n"`, "OK []"]
    expect found_by(`{"text":"begin 2027"}`) == [1]

    url = "https://x.test/plan?t=1"
    send_lines(["You can", "begin 2027 at {url}", "-".repeat(20)])
    expect ask("LINKS 2\r\nFILES 2").lines()
      == [`OK [{"url":"URL","text":"URL","version":"plain"}]`.replace("URL", url), "OK []"]
  })
}

test "only a block that has its end is a file, even beside one that hasn't" {
  prose = "begin 2027 with a saving:\r\n$20 OFF\r\nUse it."
  with_clients(() => {
    for line in ["#86)C", "#86)"] {
      send_lines([prose, "begin 644 a.txt", line, "`", "end", "Bye"])
    }

    expect ask("TEXT 1").lines() == [`OK "begin 2027 with a saving:\n$20 OFF\nUse it.\n\nBye\n"`]
    expect ask("FILES 1").starts_with(`OK [{"number":1,"name":"a.txt",`)
    expect ask("FILES 1").count(`"number"`) == 1 and ask("FILE 1 1") == "BYTES 3\r\nabc"
    expect ask("FILE 2 1").starts_with("ERR damaged ")

    send_lines(["Hi", "begin 644 a.txt", "#86)C"])
    expect ask("TEXT 3\r\nFILES 3").lines() == [`OK "Hi\nbegin 644 a.txt\n#86)C\n"`, "OK []"]
  })
}

const earlier_body = "--b\r\n\r\nOld code 1111\r\n--b\r\nContent-Type: text/html\r\n\r\n"
  + "<a href=\"https://x.test/old\">Old</a>\r\n--b--"

fn send_with_earlier(disposition: Str) {
  earlier = samples.leaf(
    "Content-Type: multipart/alternative; boundary=b\nContent-Disposition: {disposition}",
    earlier_body,
  )
  send_mail(
    samples.leaf(
      "Content-Type: multipart/mixed; boundary=a",
      "--a\r\n\r\nSee the attached.\r\n--a\r\n{earlier}\r\n--a--\r\n",
    )
  )
}

test "a multipart that's marked as an attachment is one file, and not the message's text" {
  with_clients(() => {
    send_with_earlier(`attachment; filename="earlier.eml"`)
    expect ask("TEXT 1\r\nHTML 1\r\nLINKS 1\r\nFILES 1").lines() == [
      `OK "See the attached."`,
      "OK null",
      "OK []",
      `OK [{"number":1,"name":"earlier.eml","content_type":"multipart/alternative","content_id":null,"size":97}]`,
    ]
    for request in ["FILE 1 1", "PART 1 3"] { expect ask(request) == "BYTES 97\r\n{earlier_body}" }
    expect ask("PART 1 4") == "BYTES 13\r\nOld code 1111"
    expect found_by(`{"file":"earlier.eml"}`) == [1]
    expect found_by(`{"text":"old code"}`) == [] and found_by(`{"link":"/old"}`) == []
  })
}

test "a multipart that's marked as inline is part of the message's text" {
  with_clients(() => {
    send_with_earlier("inline")
    expect ask("TEXT 1\r\nLINKS 1\r\nFILES 1").lines() == [
      `OK "See the attached.\nOld code 1111"`,
      `OK [{"url":"https://x.test/old","text":"Old","version":"html"}]`,
      "OK []",
    ]
  })
}

// ## The limits of reading

test "a file's name loses a drive letter as well as its folders" {
  files = ["Invoice 1/2027.pdf", "Q:answers.pdf"].map(name => samples.attachment(name, "7bit", "a"))
  with_clients(() => {
    send_mail(samples.multipart("mixed", files))
    expect files_of(1).map(file => file.name else "") == ["2027.pdf", "answers.pdf"]
    expect found_by(`{"file":"2027.pdf"}`) == [1] and found_by(`{"file":"Q:answers.pdf"}`) == []
  })
}

test "neither <base> nor `hidden` is applied" {
  markup = `<base href="https://x.test/app/"><a href="confirm?t=1">Go</a>`
    + `<p hidden><a href="https://x.test/h">Unseen</a></p>`
  with_clients(() => {
    send_mail(samples.page("{markup}\r\n"))
    expect ask("LINKS 1\r\nTEXT 1").lines() == [
      `OK [{"url":"confirm?t=1","text":"Go","version":"html"},`
        + `{"url":"https://x.test/h","text":"Unseen","version":"html"}]`,
      `OK "Go\nUnseen"`,
    ]
  })
}

test "a quoted-printable file loses the unencoded blanks at the end of a line" {
  file = samples.attachment("a.txt", "quoted-printable", "one  \r\ntwo=20\r\nthree")
  with_clients(() => {
    send_mail(samples.multipart("mixed", [file]))
    expect ask("FILE 1 1") == "BYTES 16\r\none\r\ntwo \r\nthree"
    expect ask("SHOW 1").contains(`"problems":[]`)
  })
}

test "only the first part of a multipart/related is its text" {
  parts = [samples.plain("Hello"), samples.page(`<a href="https://x.test/go">Go</a>`)]
  with_clients(() => {
    send_mail(samples.multipart("related", parts))
    expect ask("TEXT 1\r\nHTML 1\r\nLINKS 1").lines() == [`OK "Hello"`, "OK null", "OK []"]
    expect files_of(1) is [file] and file.content_type == "text/html"
  })
}

test "the later of two plain versions is the body, even if it has a file's name" {
  log = samples.leaf(
    "Content-Type: text/plain\nContent-Disposition: inline; filename=\"log.txt\"",
    "the log",
  )
  with_clients(() => {
    send_mail(samples.multipart("alternative", [samples.plain("Your code is 1234"), log]))
    expect ask("TEXT 1").lines() == [`OK "the log"`]
    expect found_by(`{"text":"code is 1234"}`) == []
  })
}

test "an attached multipart that lacks its closing boundary is one damaged file" {
  attached = samples.leaf(
    "Content-Type: multipart/mixed; boundary=b\nContent-Disposition: attachment; filename=\"e.eml\"",
    "--b\r\n{samples.plain("Theirs")}",
  )
  with_clients(() => {
    send_mail(samples.multipart("mixed", [samples.plain("Ours"), attached]))
    expect ask("TEXT 1").lines() == [`OK "Ours"`]
    expect files_of(1) is [file] and file.name == "e.eml" and file.size is none
    expect ask("FILE 1 1").starts_with("ERR damaged ")
    expect ask("SHOW 1").contains(`"problems":["missing_final_boundary"]`)
  })
}

test "prose that begins like a block is taken for a file, as far as a line that's just `end`" {
  with_clients(() => {
    send_lines(["Hi", "begin 2027 with a saving:", "$20 OFF", "Use it.", "end", "Bye"])
    expect ask("TEXT 1").lines() == [`OK "Hi\n\nBye\n"`]
    expect files_of(1) is [file] and file.name == "with a saving:"
    expect ask("FILE 1 1").starts_with("ERR damaged ")
  })
}

test "flowed prose that begins like a block is still unwrapped" {
  prose = "begin 2027 with a saving:\r\n$20 OFF\r\nUse \r\nit.\r\n"
  with_clients(() => {
    send_mail(samples.leaf("Content-Type: text/plain; format=flowed", prose))
    expect ask("TEXT 1\r\nFILES 1").lines()
      == [`OK "begin 2027 with a saving:\n$20 OFF\nUse it.\n"`, "OK []"]
  })
}
