import bitset { BitSet }
import ./envelope { Envelope }
import ./samples { attachment, leaf, multipart, nested, page, plain }

fn meets(content: Str, conditions: Str) -> Bool {
  some(:find(query)) = requests.parse("FIND {conditions}") else panic("that isn't a query")
  are_met(query, Mail {
    envelope: Envelope { sender: "app@x", recipients: ["ann@x"] },
    received: Moment.epoch(),
    accepted: Clock.monotonic(),
    subject: letter.subject_of(content),
    content: Frozen.of(copy content.bytes),
    memory_to_read: 0,
    ambiguous_dots: BitSet.new(),
  })
}

test "each version is searched with the text around it, and no phrase runs from one to the other" {
  versions = multipart("alternative", [plain("One"), multipart("related", [page("<p>Two</p>")])])
  content = multipart("mixed", [versions, plain("Footer")])
  expect meets(content, each(`{"text":"one footer"}`, `{"text":"two footer"}`))
  expect not meets(content, each(`{"text":"one two"}`, `{"text":"footer two"}`))
}

test "HTML's words are searched, and not its markup" {
  content = page(`<title>Hidden</title><a href="/token">Fish &amp;<br>chips</a><img alt="Logo">`)
  expect meets(content, `{"text":"fish & chips logo"}`)
  expect not meets(content, each(`{"text":"hidden"}`, `{"text":"token"}`, `{"text":"&amp;"}`))
  expect meets(content, `{"link":"/token"}`) and not meets(content, `{"link":"chips"}`)
}

test "text and links are decoded before they're searched" {
  content = leaf(
    "Content-Type: text/plain; charset=iso-8859-1\nContent-Transfer-Encoding: quoted-printable",
    "Caf=E9=A0o=\r\nl=E9 https://x/?t=3Dab=\r\ncd",
  )
  expect meets(content, `{"text":"café olé","link":"t=abcd"}`)
}

test "nothing in a file or a forwarded message is searched" {
  earlier = multipart("related", [plain("Secret https://x/a"), attachment("in.bin", "7bit", "")])
  content = multipart("mixed", [
    plain("Hi"),
    leaf("Content-Type: message/rfc822", "X-Tag: a\r\n{earlier}"),
    leaf("Content-Type: text/html\nContent-Disposition: attachment", "Secret https://x/a"),
  ])
  expect not meets(
    content,
    each(`{"text":"secret"}`, `{"link":"x/a"}`, `{"file":"in.bin"}`, `{"headers":{"x-tag":"a"}}`),
  )
}

test "a file is found by just the name that's listed, even if it's damaged" {
  content = multipart("mixed", [plain("Hi"), attachment("out/a.bin", "base64", "A*")])
  expect meets(content, `{"file":"a.bin"}`)
  expect not meets(content, each(`{"file":"A.bin"}`, `{"file":"a"}`, `{"file":"out/a.bin"}`))
}

test "each header that's asked for has to be there, and any of a repeated one will do" {
  content = leaf("X-Tag: a\nX-Tag: =?utf-8?Q?=C3=A9?=\n b\nX-Empty:", "X-Body: a")
  expect meets(content, `{"headers":{"x-tag":"a","X-TAG":"é b","x-empty":""}}`)
  expect not meets(
    content,
    each(
      `{"headers":{"x-tag":"A"}}`,
      `{"headers":{"x-tag":"a","x-empty":"a"}}`,
      `{"headers":{"x-missing":""}}`,
      `{"headers":{"x-body":"a"}}`,
    ),
  )
}

test "a message that's too complex is only refused if it has to be taken apart" {
  content = "Subject: Deep\r\n{nested(101)}"
  inside = each(
    `"text":"a"`,
    `"link":"a"`,
    `"file":"a"`,
    `"headers":{"subject":"Deep"}`,
    `"headers":{"a":"a"}`,
  )
  expect meets(content, "\{{inside},\"subject\":\"deep\"}") fails :too_complex(none)
  expect not meets(content, "\{{inside},{each(`"subject":"other"`, `"sender":""`)}}")
  expect meets(content, `{"subject":"deep","headers":{}}`)
}

test "too many links only matter to `link`, in a message that meets the rest" {
  content = plain("http://a ".repeat(100_001))
  expect meets(content, `{"link":"a"}`) fails :too_complex(none)
  expect meets(content, `{"text":"a"}`) and not meets(content, `{"link":"a","text":"b"}`)
}
