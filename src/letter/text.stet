// A message's own text, in its plain version and in HTML.
part of letter

// What a reader who prefers plain text would see. Where there's only HTML, it's that HTML's words.
pub fn Letter.text(self) -> Text fails Refusal {
  @check_fully_read()
  words_of(contents.texts(@root, :plain))
}

// What `text` gives, and then what it would give with no plain version, unless that's the same.
pub fn Letter.text_versions(self) -> List<Text> fails Refusal {
  @check_fully_read()
  both = Versions.of(@root)
  if both.html.all(part => both.shares(part)) { return [words_of(both.plain)] }
  [words_of(both.plain), words_of(both.html)]
}

fn words_of(parts: [mime.Part]) -> Text {
  parts
    .map(part => if is_html(part) { reading.text_of_html(text_of(part)) } else { text_of(part) })
    .join("\n")
}

pub fn Letter.html(self) -> Text? fails Refusal {
  @check_fully_read()
  pages = contents.texts(@root, :html)
    .filter_map(part => if is_html(part) { text_of(part) } else { none })
  if pages.is_empty() { none } else { pages.join("\n") }
}

// A part that the two versions share, such as a footer, is here once.
pub fn Letter.parts_of_both_versions(self) -> List<mime.Part> {
  both = Versions.of(@root)
  both.plain + both.html.filter(part => not both.shares(part))
}

// The parts that a reader sees who prefers plain text, and those for one who prefers HTML.
type Versions { plain: List<mime.Part>, html: List<mime.Part> }

fn Versions.of(root: mime.Part) -> Versions {
  Versions { plain: contents.texts(root, :plain), html: contents.texts(root, :html) }
}

// Whether this part of the HTML version is in the plain one too. Each is in the message's order.
fn Versions.shares(self, part: mime.Part) -> Bool {
  place = @plain.partition_point(earlier => earlier.start < part.start)
  @plain.get(place)?.start == part.start
}

fn is_html(part: mime.Part) -> Bool { part.headers.content_type() == Version.html.content_type }

// Decodes as much as it can, as a mail program does. Lines end with LF.
fn text_of(part: mime.Part) -> Text {
  text = part.text_lossy().replace("\r\n", "\n")
  if is_html(part) or not has_type_parameter(part, "format", "flowed") { return text }
  reading.unwrap_flowed(text, deletes_space: has_type_parameter(part, "delsp", "yes"))
}

fn has_type_parameter(part: mime.Part, name: Str, value: Str) -> Bool {
  part.headers.param_lossy("content-type", name) is some(found)
    and found.equals_no_case_ascii(value)
}
