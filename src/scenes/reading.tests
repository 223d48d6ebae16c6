// The requests that show one message.
import server/scenarios { write_bytes }
import ../samples
import ./clients { ask, found_by, send_mail, with_clients }

with scenarios

test "SHOW has a message's envelope, headers and parts" {
  with_clients(() => {
    send_mail("Subject: Hello\r\n there\r\nContent-Transfer-Encoding: base64\r\n\r\nSGk=\r\n")
    expect ask("LIST").contains(`"subject":"Hello there"`)

    answer = ask("SHOW 1")
    expect answer.starts_with(
      `OK {"id":1,"sender":"app@x","recipients":["ann@x"],"subject":"Hello there",`
    )
    expect answer.contains(`"headers":[{"name":"Subject","value":"Hello there"},`)
    expect answer.contains(
      `"parts":[{"number":1,"depth":0,"content_type":"text/plain","name":null}],"problems":[]}`
    )
    expect ask("PART 1 1") == "BYTES 2\r\nHi"
    expect ask("PART 1 2").starts_with("ERR no_part ")
  })
}

test "a file comes back as it was before it was encoded and its dots were doubled" {
  with_clients(() => {
    file = samples.attachment("a.bin", "quoted-printable", "=00=\r\n..=FF")
    send_mail(samples.multipart("mixed", [samples.plain("Hi"), file]))
    expect ask("FILES 1")
      == `OK [{"number":1,"name":"a.bin","content_type":"application/octet-stream","content_id":null,"size":3}]`
        + "\r\n"
    expect write_bytes("test", "FILE 1 1\r\n", 1s).bytes() == concat(["BYTES 3\r\n", [0, '.', 255]])
  })
}

test "TEXT and HTML are JSON strings" {
  with_clients(() => {
    send_mail(samples.page("<p>\"Hi\"</p><p>Zoë</p>\r\n"))
    send_mail(samples.plain("Hi\r\n"))
    expect ask("TEXT 1\r\nHTML 1\r\nHTML 2").lines()
      == [`OK "\"Hi\"\nZoë"`, `OK "<p>\"Hi\"</p><p>Zoë</p>\n"`, "OK null"]
  })
}

test "LINKS says where each link goes and what it looks like" {
  with_clients(() => {
    send_mail(samples.page("<a href='https://x/?a&amp;b'>Reset</a>\r\n"))
    expect ask("LINKS 1").lines()
      == [`OK [{"url":"https://x/?a&b","text":"Reset","version":"html"}]`]
  })
}

fn send_lines(lines: [Str]) { send_mail("\r\n{lines.join("\r\n")}\r\n") }

test "prose that begins like a uuencoded file keeps its words and its links" {
  with_clients(() => {
    send_lines(["Here is a way to", "begin 2027 with a saving:", "$20 OFF", "Use it."])
    expect ask("TEXT 1\r\nFILES 1").lines()
      == [`OK "Here is a way to\nbegin 2027 with a saving:\n$20 OFF\nUse it.\n"`, "OK []"]
    expect found_by(`{"text":"begin 2027"}`) == [1]

    url = "https://x.test/plan?t=1"
    send_lines(["You can", "begin 2027 at {url}", "-".repeat(20)])
    expect ask("LINKS 2\r\nFILES 2").lines()
      == [`OK [{"url":"URL","text":"URL","version":"plain"}]`.replace("URL", url), "OK []"]
  })
}

test "only a block that has its end is a file, even beside one that hasn't" {
  prose = "begin 2027 with a saving:\r\n$20 OFF\r\nUse it."
  with_clients(() => {
    for line in ["#86)C", "#86)"] {
      send_lines([prose, "begin 644 a.txt", line, "`", "end", "Bye"])
    }

    expect ask("TEXT 1").lines() == [`OK "begin 2027 with a saving:\n$20 OFF\nUse it.\n\nBye\n"`]
    expect ask("FILES 1").starts_with(`OK [{"number":1,"name":"a.txt",`)
    expect ask("FILES 1").count(`"number"`) == 1 and ask("FILE 1 1") == "BYTES 3\r\nabc"
    expect ask("FILE 2 1").starts_with("ERR damaged ")

    send_lines(["Hi", "begin 644 a.txt", "#86)C"])
    expect ask("TEXT 3\r\nFILES 3").lines() == [`OK "Hi\nbegin 644 a.txt\n#86)C\n"`, "OK []"]
  })
}

const earlier_body = "--b\r\n\r\nOld code 1111\r\n--b\r\nContent-Type: text/html\r\n\r\n"
  + "<a href=\"https://x.test/old\">Old</a>\r\n--b--"

fn send_with_earlier(disposition: Str) {
  earlier = samples.leaf(
    "Content-Type: multipart/alternative; boundary=b\nContent-Disposition: {disposition}",
    earlier_body,
  )
  send_mail(
    samples.leaf(
      "Content-Type: multipart/mixed; boundary=a",
      "--a\r\n\r\nSee the attached.\r\n--a\r\n{earlier}\r\n--a--\r\n",
    )
  )
}

test "a multipart that's marked as an attachment is one file, and not the message's text" {
  with_clients(() => {
    send_with_earlier(`attachment; filename="earlier.eml"`)
    expect ask("TEXT 1\r\nHTML 1\r\nLINKS 1\r\nFILES 1").lines() == [
      `OK "See the attached."`,
      "OK null",
      "OK []",
      `OK [{"number":1,"name":"earlier.eml","content_type":"multipart/alternative","content_id":null,"size":97}]`,
    ]
    for request in ["FILE 1 1", "PART 1 3"] { expect ask(request) == "BYTES 97\r\n{earlier_body}" }
    expect ask("PART 1 4") == "BYTES 13\r\nOld code 1111"
    expect found_by(`{"file":"earlier.eml"}`) == [1]
    expect found_by(`{"text":"old code"}`) == [] and found_by(`{"link":"/old"}`) == []
  })
}

test "a multipart that's marked as inline is part of the message's text" {
  with_clients(() => {
    send_with_earlier("inline")
    expect ask("TEXT 1\r\nLINKS 1\r\nFILES 1").lines() == [
      `OK "See the attached.\nOld code 1111"`,
      `OK [{"url":"https://x.test/old","text":"Old","version":"html"}]`,
      "OK []",
    ]
  })
}
