// Takes a message apart. It's done when a test asks, so no mail is ever lost for being malformed.
part letter/headers, letter/outline, letter/text, letter/links

import bitset { BitSet }
import json { Json }
import extra/mime
import ./contents
import ./framing { Framing }
import ./reading { Link, Version }
import ./requests { Refusal }
import ./uuencode

pub const max_parts = 10_000
const limits = mime.Limits { max_depth: 100, max_header_bytes: 1 << 20, max_parts }

// `ambiguous_dots` has the offset of each dot that the sender may have meant as two, if there are
// any.
pub type Letter {
  root: mime.Part,
  problems: List<mime.RecoverableError>,
  framing: Framing,
  ambiguous_dots: BitSet?,
}
  claim if @problems.has(:missing_final_boundary) { @framing.doubts(0, @root.end) }
  claim every start: Size, end: Size {
    if framing.ends_unclosed(@root, start, end) { @framing.doubts(start, end) }
  }

// Files are numbered from 1. A damaged one has no size. HTML shows one by its `content_id`.
pub data File { number: Size, name: Text?, content_type: Text, content_id: Text?, size: Size? }

pub File is Json { writes_null = true }

pub fn open(content: [u8], ambiguous_dots: BitSet = BitSet.new()) -> Letter {
  // No problem that the library finds is left out.
  claim last mime.parse(content, _) returned parsed
    and identical(result.root, parsed.0)
    and result.problems == parsed.1

  claim every at: Size { result.has_ambiguous_dot_at(at) == ambiguous_dots.has(at) }

  (root, problems) = mime.parse(content, limits)
  Letter {
    framing: Framing.of(root, problems),
    root,
    problems,
    ambiguous_dots: if ambiguous_dots.first_from(0) is none { none } else { ambiguous_dots },
  }
}

spec fn Letter.has_ambiguous_dot_at(self, at: Int) -> Bool {
  @ambiguous_dots is some(dots) and dots.has(at)
}

pub fn Letter.problem_names(self) -> List<Text> {
  var names = @problems.map(problem => "{problem.name}")
  if @ambiguous_dots is not none { names.push("ambiguous_dots") }

  // With some parts left out, a multipart may only seem to be faulty.
  if @problems.has(:too_many_parts) { return names }
  for fault in @framing.faults { _ = names.push_unique("{fault.name}") }
  names
}

// The attachments, inline images and forwarded messages, in order.
pub fn Letter.files(self) -> List<File> fails Refusal {
  @check_fully_read()
  var files = List<File>()
  for at, part in contents.files(@root) {
    files.push(File {
      number: at + 1,
      name: part.headers.file_name(),
      content_type: part.headers.content_type(),
      content_id: content_id_of(part),
      size: @exact_bytes(part)?.size,
    })
  }

  files
}

// The names that `files` gives, without the work of decoding each file.
pub fn Letter.file_names(self) -> List<Text> fails Refusal {
  @check_fully_read()
  contents.files(@root).filter_map(part => part.headers.file_name())
}

// Applications often leave out the brackets, or put a file's name in them, so it isn't parsed as a
// message id.
fn content_id_of(part: mime.Part) -> Text? {
  value = (try part.headers.get("content-id")).utf8_lossy()
  id = if value.cut('<').1 is some(inside) { inside.cut('>').0.trim() } else { value[..] }
  if id.is_empty() { none } else { id }
}

pub fn Letter.file_bytes(self, number: Int) -> List<u8> fails Refusal {
  // The bytes are what the strict decoder made of that file, after its edges were checked.
  claim if succeeds {
    1 <= number
      and last contents.files(@root) returned files
      and files.get(number - 1) is some(file)
      and last mime.Part.decoded_body_strict(file) returned result
      and last Framing.is_certain(@framing, file) returned true
      and not (@problems.has(:missing_final_boundary) and file.end == @root.end)
      and not framing.ends_unclosed(@root, file.start, file.end)
      and every at in file.start..file.end { not @has_ambiguous_dot_at(at) }
  }

  @check_fully_read()
  attachments = contents.files(@root)
  if not (1 <= number <= attachments.size) { fail Refusal.no_part }
  @exact_bytes(attachments[number - 1]) else fail Refusal.damaged
}

// An answer from only some of a message would pass for the whole, so there's none.
pub fn Letter.check_fully_read(self) fails Refusal {
  if @problems.any(problem => problem is (:too_deep | :too_many_parts | :header_too_long)) {
    fail Refusal.too_complex
  }
}

// Returns none where a mail program would guess at the bytes.
fn Letter.exact_bytes(self, part: mime.Part) -> List<u8>? {
  claim if result is not none {
    every at in part.start..part.end { not @has_ambiguous_dot_at(at) }
  }

  if not @framing.is_certain(part) or @has_ambiguous_dot_in(part) { return none }
  if part.headers.transfer_encoding() is :uuencode and uuencode.has_short_line(part.body) {
    return none
  }

  part.decoded_body_strict() catch _ { return none }
}

// `first_from` would search on past the part's end, and do so again for each of many files.
fn Letter.has_ambiguous_dot_in(self, part: mime.Part) -> Bool {
  dots = @ambiguous_dots else return false
  for at in part.start..part.end {
    if dots.has(at) { return true }
  }

  false
}
