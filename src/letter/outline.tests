import ../samples { attachment, leaf, multipart, nested, page, plain }

test "every nested part can be reached, even inside a forwarded message" {
  forwarded = multipart("related", [attachment("a.bin", "base64", "AP8=")])
  content = multipart("mixed", [
    multipart("alternative", [plain("Hi"), page("<b>Hi</b>")]),
    leaf("Content-Type: message/rfc822", forwarded),
  ])
  letter = open(content)
  expect letter.outline().map(part => "{part.number} {part.depth} {part.content_type}") == [
    "1 0 multipart/mixed",
    "2 1 multipart/alternative",
    "3 2 text/plain",
    "4 2 text/html",
    "5 1 message/rfc822",
    "6 2 multipart/related",
    "7 3 application/octet-stream",
  ]
  expect letter.problem_names() == []
  expect letter.part_bytes(4) == "<b>Hi</b>"
  expect letter.part_bytes(5) == forwarded
  expect letter.part_bytes(7) == [0, 255]
  expect letter.part_bytes(each(0, 8)) fails :no_part
}

test "a message that's nested too deeply to read in full says so" {
  expect open(nested(100)).part_bytes(101) == "Hi"
  expect open(nested(101)).problem_names() == ["too_deep"]
  expect open(nested(101)).part_bytes(1) fails :too_complex(none)
  expect open(nested(101)).files() fails :too_complex(none)
  expect open(nested(101)).links() fails :too_complex(none)
  expect open(nested(101)).text() fails :too_complex(none)
}

test "a message can have 10,000 parts, counting itself" {
  part = "\r\nHi"
  expect open(multipart("mixed", List.filled(9999, part))).part_bytes(10_000) == "Hi"
  expect open(multipart("mixed", List.filled(10_000, part))).part_bytes(2) fails :too_complex(none)
  expect open(multipart("mixed", List.filled(10_002, part))).problem_names() == ["too_many_parts"]
}
