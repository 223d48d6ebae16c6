import ../samples { leaf, multipart }

test "headers are unfolded and decoded, and a repeated one keeps its place" {
  content = leaf(
    "X-Tag: a\nSubject: =?utf-8?Q?Caf=C3=A9?=\n =?iso-8859-1?B?IG9s6Q==?= and\n\tmore\nX-Tag: b",
    "Body: no",
  )
  expect subject_of(content) == "Café olé and\tmore"
  expect open(content).headers() == [
    Header { name: "X-Tag", value: "a" },
    Header { name: "Subject", value: "Café olé and\tmore" },
    Header { name: "X-Tag", value: "b" },
  ]
}

test "an unencoded subject is read in the charset of the message's text" {
  text = leaf("Content-Type: text/plain; charset=koi8-r", "")
  content = concat(["Subject: ", [0xe4, 0xc1], "\r\n", multipart("mixed", [text])])
  expect subject_of(content) == "Да"
  expect open(content).headers()[0].value == "Да"
}

fn spellings() -> List<(Text, List<u8>, Text)> {
  [
    ("koi8-r", [0xe4, 0xc1], "Да"),
    ("windows-1251", [0xc4, 0xe0], "Да"),
    ("shift_jis", [0x93, 0xfa], "日"),
    ("iso-2022-jp", concat([[0x1b], "$BF|", [0x1b], "(B"]), "日"),
    ("iso-8859-1", [0xe9], "é"),
    ("utf-8", concat(["é"]), "é"),
    ("koi8-r", concat(["é"]), "é"),
    ("koi8-r", concat(["=?utf-8?Q?=C3=A9?="]), "é"),
  ]
}

data Written { is_subject: Bool, is_in_capitals: Bool, is_ascii: Bool }

test "every header reads as it was written, and the first subject is the one that's listed" (
  fields: List<Written>,
  is_multipart: Bool,
) {
  (charset, bytes, word) = each(spellings())
  var content = List<u8>(), expected = List<Header>()
  for at, field in fields {
    lower: Text = if field.is_subject { "subject" } else { "x-note" }
    name = if field.is_in_capitals { lower.upper_ascii() } else { lower }
    content.extend(concat([
      name,
      ": {at}\r\n ",
      if field.is_ascii { "a".bytes } else { bytes },
      "\r\n",
    ]))
    expected.push(Header { name, value: "{at} {if field.is_ascii { "a" } else { word }}" })
  }

  text = leaf("Content-Type: text/plain; charset={charset}", "Hi")
  content.extend(if is_multipart { multipart("mixed", [text]) } else { text })
  expect open(content).headers()[..fields.size] == expected
  expect subject_of(content)
    == expected.first_where(header => header.name.equals_no_case_ascii("subject"))?.value
}

expect subject_of("To: ann@x\r\n\r\nSubject: in the body\r\n") is none
