import codec
import ../samples { attachment, leaf, multipart, page, plain }

test "files are listed in order, with inline images and without the message's own text" {
  logo = leaf("Content-Type: image/png\nContent-ID: <logo@app>", "PNG")
  report = leaf(
    "Content-Type: text/csv; charset=iso-8859-1\nContent-Transfer-Encoding: quoted-printable\n"
      + "Content-Disposition: attachment;\n filename*0*=utf-8''r%C3%A9;\n filename*1=sume.csv",
    "caf=E9",
  )
  body = multipart("alternative", [plain("Hi"), multipart("related", [page("Hi"), logo])])
  content = multipart("mixed", [body, report, attachment("../../empty", "base64", "")])
  letter = open(content)
  expect letter.files() == [
    File { number: 1, name: none, content_type: "image/png", content_id: "logo@app", size: 3 },
    File { number: 2, name: "résume.csv", content_type: "text/csv", content_id: none, size: 4 },
    File {
      number: 3,
      name: "empty",
      content_type: "application/octet-stream",
      content_id: none,
      size: 0,
    },
  ]

  // A text file stays in its own charset.
  expect letter.file_bytes(2) == ['c', 'a', 'f', 0xe9]
  expect letter.file_bytes(each(0, 4)) fails :no_part
}

table Disposition | header: Str                           | is_attachment: Bool {
  unmarked        | ""                                    | false
  inline          | "Content-Disposition: inline; filename=attachment\r\n" | false
  named           | "Content-Disposition: attachment; filename=a.eml\r\n" | true
  unnamed         | "Content-Disposition: attachment\r\n" | true
  oddly_written   | "content-disposition:\r\n (kept) ATTACHMENT\r\n" | true
}

type Subtype = mixed | alternative | related | signed
type Shape = words | page | image | forward(Shape) | group(Disposition, Subtype, List<Shape>)

// Has the numbers that SHOW will give to the multiparts that are attached to the message itself.
type Composer { part_count: Int = 0, attached: List<Int> = [] }

// Every word, link and name inside an attachment or a forward says "theirs".
fn Composer.write(edit self, shape: Shape, owner: Str) -> Text {
  @part_count += 1
  number = @part_count
  match shape {
    :words => plain("https://{owner}")
    :page => page("<a href=https://{owner}>{owner}</a>")
    :image => leaf("Content-Type: image/png; name={owner}", "PNG")
    :forward(inner) => leaf("Content-Type: message/rfc822", @write(inner, "theirs"))
    :group(disposition, subtype, shapes) => {
      is_attached = disposition.is_attachment and number > 1
      if is_attached and owner == "ours" { @attached.push(number) }
      var body = ""
      for inner in shapes + [:words] {
        body.add("--{number}x\r\n{@write(inner, if is_attached { "theirs" } else { owner })}\r\n")
      }

      header = "{disposition.header}Content-Type: multipart/{subtype.name}; boundary={number}x"
      "{header}\r\n\r\n{body}--{number}x--"
    }
  }
}

test "nothing in an attachment is the message's text, link or file, wherever it's attached" (
  disposition: Disposition,
  shapes: List<Shape>,
) {
  var composer = Composer {}
  letter = open(composer.write(:group(disposition, :mixed, [Shape.words] + shapes), "ours"))
  expect letter.text().starts_with("https://ours")
  shown = letter.text_versions() + [letter.html() else ""] + letter.links().map(link => link.url)
  expect not (shown + letter.file_names()).any(text => text.contains("theirs"))

  outline = letter.outline()
  expect outline.size == composer.part_count
  files = letter.files().filter(file => file.content_type.starts_with("multipart/"))
  expect files.size == composer.attached.size
  for at, number in composer.attached {
    expect files[at].name == outline[number - 1].name
    expect files[at].content_type == outline[number - 1].content_type
    expect letter.file_bytes(files[at].number) == letter.part_bytes(number)
  }
}

test "a file's content id is what its page's cid: URL would say" {
  (written, id): (Str, Text?) = each(
    ("<logo@app>", "logo@app"),
    ("\n <logo@app> (our logo)", "logo@app"),
    ("logo", "logo"),
    ("<our logo.png>", "our logo.png"),
    ("", none),
    ("<>", none),
  )
  logo = leaf("Content-Type: image/png\nContent-ID: {written}", "PNG")
  expect open(multipart("related", [page("Hi"), logo])).files()[0].content_id == id
}

test "an unencoded file keeps its line endings, and lines that look like something else" {
  original = each(
    "",
    "a",
    "a\r\n",
    "\r\n\r\n",
    "a\nb\n",
    "a\r",
    " a \t",
    "--mixe\r\n-- \r\n",
    "a--mixed\r\n",
    "=41",
    "begin 644 a\r\n#86)C\r\n`\r\nend\r\n",
  )
  file = leaf("Content-Type: text/plain\nContent-Disposition: attachment; filename=a.txt", original)
  content = multipart("mixed", [plain("Hi"), file])
  expect open(content).files().size == 1
  expect open(content).file_bytes(1) == original
}

type LineSize = Int where 1 <= it <= 76

test "any files come back byte for byte" (originals: List<List<u8>>, line_size: LineSize) {
  encoded = originals.map(original => attachment("a", "base64", in_base64(original, line_size)))
  quoted = originals.map(
    original => attachment("b", "quoted-printable", in_quoted_printable(original, line_size))
  )
  content =
    multipart("mixed", [plain("Hi")] + encoded + [multipart("parallel", [plain("Hi")] + quoted)])
  letter = open(content)
  expect letter.problem_names() == []
  files = letter.files()
  expect files.size == 2 * originals.size
  for at, original in originals + originals {
    expect letter.file_bytes(at + 1) == original
    expect files[at].size is some(size) and size == original.size
  }
}

// ## Uuencoded files

test "a uuencoded block in the text is a file, unless it has no end" {
  start = plain("Hi\r\nbegin 644 a.txt\r\n#86)C\r\n")
  expect open("{start}`\r\nend\r\n").file_bytes(1) == "abc"
  expect open(start).file_bytes(1) fails :no_part
  expect open(start).text() == "Hi\nbegin 644 a.txt\n#86)C\n"
}

table Passage | lines: Str {
  prose       | "See https://x/prose\n"
  blank       | "\n"
  offer       | "begin 2027 with a saving:\n$20 OFF\n"
  ruled_off   | "begin 100 days at https://x/plan\n--------------------\n"
  only_begun  | "begin 644 a\n"
  cut_off     | "begin 644 a\n#86)C\n`\n"
  almost_file | "begin 644 a\n#86)C\nend of it\n"
  file        | "begin 644 a\n#86)C\n`\nend\n"
}

test "every line of a text is read as it was written, unless it's in a block that has its end" (
  passages: List<Passage>,
) {
  ending = each("\r\n", "\n")
  text = plain(passages.map(passage => passage.lines).join("").replace("\n", ending))
  (content, other_files) = each(
    (text, 0),
    (multipart("mixed", [text, attachment("b", "x-uuencode", Passage.cut_off.lines)]), 1),
    (multipart("alternative", [text, page("")]), 0),
  )

  // A file parts the text around it, and what's only blank there isn't shown.
  file_count = passages.count(passage => passage is :file)
  written = passages.map(passage => passage.lines).join("")
  pieces = written.split_text(Passage.file.lines).list()
  shown = if file_count == 0 { pieces } else { pieces.filter(piece => not piece.is_blank()) }

  letter = open(content)
  expect letter.text() == shown.join("\n") and letter.text_versions()[0] == letter.text()
  expect letter.links().size == written.count("https://")
  expect letter.files().size == file_count + other_files
  for number in 1..=file_count { expect letter.file_bytes(number) == "abc" }
}

test "a uuencoded file with a line that's too short is refused" {
  block = "begin 644 a.txt\r\n#86)\r\n`\r\nend\r\n"
  letter = open(each(plain(block), attachment("a.txt", "x-uuencode", block)))
  expect letter.file_bytes(1) fails :damaged
  expect letter.files() is [file] and file.size is none
}

// Old encoders write a zero as a space, and some leave out the padding of the last three bytes.
data UuStyle { has_spaces: Bool, is_padded: Bool, has_bare_lf: Bool }
type UuLine = List<u8> where 1 <= it.size <= 45
type UuLines = List<UuLine> where 1 <= it.size <= 3

// After its length, a line is Base64 in another alphabet.
fn uuencoded(bytes: [u8], style: UuStyle) -> Text {
  alphabet = "ABCDEFGHIJKLMNOPQRSTUVWXYZabcdefghijklmnopqrstuvwxyz0123456789+/"
  digits = codec.base64(bytes).replace("=", if style.is_padded { "A" } else { "" })
  values = [bytes.size] + digits.bytes.filter_map(digit => alphabet.bytes.find(digit))
  line = values.map(value => u8(value + 32)).utf8_lossy()
  if style.has_spaces { line } else { line.replace(" ", "`") }
}

test "wherever a uuencoded line is cut, its file comes back whole or not at all" (
  original: UuLines,
  style: UuStyle,
) {
  lines = original.map(bytes => uuencoded(bytes, style))
  ending: Str = if style.has_bare_lf { "\n" } else { "\r\n" }
  (is_in_text, filler) = (each(true, false), each("", "\t "))
  for at, line in lines {
    for size in 1..=line.size {
      cut = lines[..at] + ["{line[..size]}{filler}"] + lines[at + 1..]
      block = ["begin here", "Hi", "begin 644 a", cut.join(ending), "`", "end", "Bye"].join(ending)
      letter = open(if is_in_text { plain(block) } else { attachment("a", "x-uuencode", block) })

      // Each character after the length has six of the bytes' bits.
      if 6 * (size - 1) >= 8 * original[at].size {
        expect letter.file_bytes(1) == original.flat_map(bytes => copy bytes)
      } else {
        expect letter.file_bytes(1) fails :damaged
        expect letter.files()[0].size is none
        if not is_in_text { expect letter.part_bytes(1) fails :damaged }
      }
    }
  }
}
