import codec
import ./samples { Piece, attachment, leaf, multipart, multipart_header, plain }

fn in_base64(bytes: [u8], line_size: Int) -> Text {
  codec.base64(bytes).bytes.chunks(line_size).map(line => line.utf8_lossy()).join("\r\n")
}

fn in_quoted_printable(bytes: [u8], line_size: Int) -> Text {
  escape_lines = bytes.chunks(line_size).map(line => line.map(byte => escaped(byte)).join(""))
  escape_lines.join("=\r\n")
}

fn escaped(byte: u8) -> Text {
  if byte is ('.' | 'a'..='z') { "{Char(byte)}" } else { "={codec.hex([byte]).upper_ascii()}" }
}

// ## Parts whose bytes are in doubt

test "a part that can't be decoded exactly is refused" {
  (encoding, body) =
    each(("base64", "AP8*AP8="), ("base64", "AAAAA"), ("quoted-printable", "a=ZZ"), ("rot13", "a"))
  content = attachment("a.bin", encoding, body)
  expect open(content).part_bytes(1) fails :damaged
  expect open(content).file_bytes(1) fails :damaged
  expect open(content).files() is [file] and file.size is none
}

test "with no closing boundary, the last part is refused and the others aren't" {
  whole = multipart("mixed", [plain("Hi"), attachment("a.bin", "base64", "AAAA")])
  letter = open(whole.trim_suffix("--mixed--\r\n"))
  expect letter.problem_names() == ["missing_final_boundary"]
  expect letter.part_bytes(2) == "Hi"
  expect letter.part_bytes(3) fails :damaged
  expect letter.file_bytes(1) fails :damaged
}

test "a file that runs to the end of a cut-off message is refused, even if it's a forwarded one" {
  file = leaf("Content-Type: text/csv\nContent-Disposition: attachment; filename=a.csv", "1,2\r\n")
  cut = leaf("Content-Type: multipart/mixed; boundary=b", "--b\r\n{file}")
  letter = open(each(cut, leaf("Content-Type: message/rfc822", cut)))
  expect letter.file_bytes(1) fails :damaged
  expect letter.files() is [listed] and listed.size is none
}

test "a file that's cut off in a forwarded message is refused, and that message isn't" {
  whole = multipart("related", [plain("Hi"), attachment("a.bin", "base64", "AAAA\r\nBBBB")])
  cut = whole.trim_suffix("BBBB\r\n--related--\r\n")
  bounce = multipart("report", [leaf("Content-Type: message/rfc822", cut)])
  letter = open(bounce)
  expect letter.file_bytes(1) == cut and letter.part_bytes(2) == cut
  expect letter.part_bytes(4) == "Hi"
  expect letter.part_bytes(5) fails :damaged
}

test "a file that's cut off in an inner multipart is refused, though the outer one is closed" {
  whole = multipart("related", [plain("Hi"), attachment("a.bin", "base64", "AAAA\r\nBBBB")])
  cut = whole.trim_suffix("BBBB\r\n--related--\r\n")
  letter = open(multipart("mixed", [cut, attachment("b.bin", "base64", "AP8=")]))
  expect letter.file_bytes(1) fails :damaged
  expect letter.files()[0].size is none
  expect letter.part_bytes(3) == "Hi" and letter.file_bytes(2) == [0, 255]
}

test "a forwarded message that has the same boundary as the one around it is refused" {
  earlier = multipart("mixed", [plain("Your invoice"), attachment("a.bin", "base64", "AP8=")])
  forward = leaf("Content-Type: message/rfc822", earlier)
  letter = open(multipart("mixed", [plain("Hi"), forward, plain("Footer")]))
  expect letter.file_bytes(1) fails :damaged

  // Base64 has no hyphens, so no boundary can have cut this file short.
  expect letter.file_bytes(2) == [0, 255]
}

test "a file with no blank line before it is refused" {
  header = "Content-Disposition: attachment; filename=totals.txt\r\n"
  letter = open(multipart("mixed", [plain("Hi"), "{header}Totals\r\nMay: 12\r\n\r\nThanks"]))
  expect letter.file_bytes(1) fails :damaged
  expect letter.text() == "Hi"
}

test "a bounce names the boundary that its copy of the message lacks" {
  cut = multipart("mixed", [plain("Hi")]).trim_suffix("--mixed--\r\n")
  bounce = multipart("report", [leaf("Content-Type: message/rfc822", cut)])
  expect open(bounce).problem_names() == ["missing_final_boundary"]
}

// The message is read again for each of its lines, so its files are kept small.
type SmallFile = List<u8> where it.size <= 12

// What may be put around a message after it has been cut.
type Wrapper = forward | multipart | multipart_with_footer
type Wrappers = List<Wrapper> where it.size <= 3

fn wrapped(message: Str, wrappers: [Wrapper]) -> Text {
  var content: Text = message
  for level, wrapper in wrappers {
    content = match wrapper {
      :forward => leaf("Content-Type: message/rfc822", content)
      :multipart => multipart("level{level}x", [content])
      :multipart_with_footer => multipart("level{level}x", [content, plain("Footer")])
    }
  }

  content
}

// Each part that has a name must come back as its original, or else be refused. So must each file.
// A refusal must have a problem to explain it. Returns how many of those parts came back.
fn count_exact(content: Str, original_of: fn(Str) -> List<u8>) -> Int {
  letter = open(content)
  for file in letter.files() {
    name = file.name else continue
    bytes = letter.file_bytes(file.number) catch refusal {
      expect refusal is :damaged and file.size is none
      continue
    }

    expect bytes == original_of(name)
  }

  var count = 0
  for part in letter.outline() {
    name = part.name else continue
    bytes = letter.part_bytes(part.number) catch refusal {
      expect refusal is :damaged and not letter.problem_names().is_empty()
      continue
    }

    expect bytes == original_of(name)
    count += 1
  }

  count
}

test "wherever a message is cut, and whatever is around it, a file comes back whole or not at all" (
  first: SmallFile,
  second: SmallFile,
  wrappers: Wrappers,
) {
  whole = multipart("related", [
    attachment("first", "base64", in_base64(first, 4)),
    multipart("parallel", [
      attachment("second", "quoted-printable", in_quoted_printable(second, 4)),
    ]),
  ])
  forwards = List.filled(each(0, 1, 2), [Wrapper.forward, :multipart]).flat_map(pair => pair)
  var sent = ""
  for line in whole.lines() {
    sent.add("{line}\r\n")
    content = wrapped(sent, wrappers + forwards)
    count = count_exact(content, name => if name == "first" { first } else { second })

    // A file is only refused until the boundary after it has been sent.
    expect count
      == [sent.count("--related\r\n") == 2, sent.contains("--parallel--")].count(it => it)
  }
}

type QuotedLine = text | blank | header | opening | closing
type QuotedLines = List<QuotedLine> where it.size <= 6

test "a file that quotes a multipart comes back whole or not at all, whatever its boundary" (
  start: QuotedLines,
  end: List<Bool>,
  is_last: Bool,
  wrappers: Wrappers,
) {
  boundary = each("related", "mixed", "other")
  lines = (start + [:closing]).map(line => match line {
    :text => "text"
    :blank => ""
    :header => "Content-Type: text/plain"
    :opening => "--{boundary}"
    :closing => "--{boundary}--"
  })

  original =
    lines.join("\r\n") + end.map(is_text => if is_text { "\r\nend" } else { "\r\n" }).join("")
  parts = [plain("Hi"), attachment("log", "7bit", original), plain("Bye")]
  message = multipart("mixed", [multipart("related", parts[..if is_last { 2 } else { 3 }])])
  count = count_exact(wrapped(message, wrappers), _ => copy original.bytes)
  expect count == if boundary == "other" { 1 } else { 0 }
  expect open(message).problem_names().is_empty() == (boundary == "other")
}

type TextLine = words | blank | like_a_header
type TextLines = List<TextLine> where it.size <= 6

test "whichever line of its header is broken, a file comes back whole or not at all" (
  rest: TextLines,
  wrappers: Wrappers,
) {
  // If it began like a header, then without the blank line it would be another well-formed part.
  lines = ([TextLine.words] + rest).map(line => match line {
    :words => "Some words"
    :blank => ""
    :like_a_header => "Total: 12"
  })

  original = lines.join("\r\n")
  header =
    "Content-Type: text/csv; name=a;\r\n header=absent\r\nX-A: b\r\n c\r\nX-D: e\r\n f\r\n\r\n"
  (written, mistake) = each(
    ("\r\n\r\n", "\r\n\r\n"),
    ("\r\n\r\n", "\r\n"),
    ("\r\n\r\n", "\r\r\n"),
    (" header", "header"),
    ("\n c", "\nc"),
    ("\n f", "\nf"),
    ("X-D:", "X-D"),
  )
  file = "{header.replace(written, mistake)}{original}"
  count = count_exact(wrapped(file, wrappers), _ => copy original.bytes)
  expect count == if written == mistake { 1 } else { 0 }
}

test "an ambiguous dot damages just the parts that it's inside" {
  block = "begin 644 b\r\n.{"86)C".repeat(5)}\r\n`\r\nend\r\n"
  forwarded = multipart("related", [attachment("c", "7bit", ".c"), attachment("d", "7bit", "d")])
  content = multipart("mixed", [
    attachment("a", "quoted-printable", ".a\r\n."),
    plain(".Hi\r\n{block}.Bye"),
    leaf("Content-Type: message/rfc822", forwarded),
    leaf("Content-Type: image/png\n.X: y", "PNG"),
  ])
  (text, files, parts): (Str, List<Int>, List<Int>) = each(
    (".a", [1], [1, 2]),
    (".\r\n--mixed", [1], [1, 2]),
    (".Hi", [], [1, 3]),
    (".86)C", [2], [1, 3]),
    (".Bye", [], [1, 3]),
    (".c", [3], [1, 4, 5, 6]),
    (".X", [4], [1, 8]),
  )
  letter = open(content, BitSet.of([content.bytes.find_bytes(text) else panic("it's there")]))
  expect letter.problem_names() == ["ambiguous_dots"]
  expect letter.text() == open(content).text()
  expect letter.files().filter(file => file.size is none).map(file => file.number) == files
  for number in 1..=8 {
    if parts.has(number) {
      expect letter.part_bytes(number) fails :damaged
    } else {
      expect letter.part_bytes(number) == open(content).part_bytes(number)
    }
  }
}

// ## Malformed mail

// Whether some boundary couldn't be written on one line, so that its parts can't be found.
fn has_impossible_boundary(part: mime.Part) -> Bool {
  boundary = part.headers.param_lossy("content-type", "boundary") else ""
  boundary.size > 998
    or boundary.has('\n')
    or part.parts.any(inner => has_impossible_boundary(inner))
}

test "a boundary that's longer than a line can be is refused" {
  start = "Content-Type: multipart/mixed; boundary=b\r\n"
  content = "{start}{"\0".repeat(964)}Content-Transfer-Encoding: base64\r\n{start}"
  expect has_impossible_boundary(open(content).root)
  expect open(content).text() fails :too_complex(none)
}

test "a boundary can have 998 bytes" {
  boundary = "b".repeat(998)
  expect open("{multipart_header(998)}--{boundary}\r\n\r\nHi\r\n--{boundary}--\r\n").text() == "Hi"
  expect open("{multipart_header(999)}--{boundary}b\r\n\r\nHi\r\n--{boundary}b--\r\n")
    .text() fails :too_complex(none)
}

test "any message can be taken apart" (pieces: List<Piece>) {
  content = samples.put_together(pieces)
  letter = open(content)
  subjects = letter.headers().filter(header => header.name.equals_no_case_ascii("subject"))
  expect (subject_of(content) is none) == subjects.is_empty()
  expect letter.outline().size >= 1
  if letter.problem_names().has("header_too_long") {
    expect has_impossible_boundary(letter.root)
    expect letter.text() fails :too_complex(none)
    return
  }

  _ = (letter.text(), letter.html())
  for file in letter.files() {
    if file.size is some(size) { expect letter.file_bytes(file.number).size == size }
  }
}
