import ./samples { attachment, leaf, multipart, page, plain }

// ## Headers and parts

test "headers are unfolded and decoded, and a repeated one keeps its place" {
  content = leaf(
    "X-Tag: a\nSubject: =?utf-8?Q?Caf=C3=A9?=\n =?iso-8859-1?B?IG9s6Q==?= and\n\tmore\nX-Tag: b",
    "Body: no",
  )
  expect subject_of(content) == "Café olé and\tmore"
  expect open(content).headers() == [
    Header { name: "X-Tag", value: "a" },
    Header { name: "Subject", value: "Café olé and\tmore" },
    Header { name: "X-Tag", value: "b" },
  ]
}

expect subject_of("To: ann@x\r\n\r\nSubject: in the body\r\n") is none

test "every nested part can be reached, even inside a forwarded message" {
  forwarded = multipart("related", [attachment("a.bin", "base64", "AP8=")])
  content = multipart("mixed", [
    multipart("alternative", [plain("Hi"), page("<b>Hi</b>")]),
    leaf("Content-Type: message/rfc822", forwarded),
  ])
  letter = open(content)
  expect letter.outline().map(part => "{part.number} {part.depth} {part.content_type}") == [
    "1 0 multipart/mixed",
    "2 1 multipart/alternative",
    "3 2 text/plain",
    "4 2 text/html",
    "5 1 message/rfc822",
    "6 2 multipart/related",
    "7 3 application/octet-stream",
  ]
  expect letter.problem_names() == []
  expect letter.part_bytes(4) == "<b>Hi</b>"
  expect letter.part_bytes(5) == forwarded
  expect letter.part_bytes(7) == [0, 255]
  expect letter.part_bytes(each(0, 8)) fails :no_part
}

test "a part that can't be decoded exactly is refused" {
  (encoding, body) =
    each(("base64", "AP8*AP8="), ("base64", "AAAAA"), ("quoted-printable", "a=ZZ"), ("rot13", "a"))
  content = attachment("a.bin", encoding, body)
  expect open(content).part_bytes(1) fails :damaged
}

test "with no closing boundary, the last part is refused and the others aren't" {
  whole = multipart("mixed", [plain("Hi"), attachment("a.bin", "base64", "AAAA")])
  letter = open(whole.trim_suffix("--mixed--\r\n"))
  expect letter.problem_names() == ["missing_final_boundary"]
  expect letter.part_bytes(2) == "Hi"
  expect letter.part_bytes(3) fails :damaged
}

fn nested(depth: Int) -> Text {
  if depth == 0 { plain("Hi") } else { multipart("level{depth}x", [nested(depth - 1)]) }
}

test "a message that's nested too deeply to read in full says so" {
  expect open(nested(100)).part_bytes(101) == "Hi"
  expect open(nested(101)).problem_names() == ["too_deep"]
  expect open(nested(101)).part_bytes(1) fails :too_complex
}
