// Takes a message apart. It's done when a test asks, so no mail is ever lost for being malformed.
// This file opens it and says which bytes are certain. Each file in letter/ reads one thing.
part letter/headers, letter/outline, letter/text, letter/links, letter/files

import bitset { BitSet }
import json { Json }
import extra/mime
import ./contents
import ./framing { Framing }
import ./reading { Link, Version }
import ./refusals { Refusal }
import ./uuencode

pub const max_parts = 10_000
const limits = mime.Limits { max_depth: 100, max_header_bytes: 1 << 20, max_parts }

// `ambiguous_dots` has the offset of each dot that the sender may have meant as two, if there are
// any.
pub type Letter {
  root: mime.Part,
  problems: List<mime.RecoverableError>,
  framing: Framing,
  ambiguous_dots: BitSet?,
}
  claim if @problems.has(:missing_final_boundary) { @framing.doubts(0, @root.end) }
  claim every start: Size, end: Size {
    if framing.ends_unclosed(@root, start, end) { @framing.doubts(start, end) }
  }

pub fn open(content: [u8], ambiguous_dots: BitSet = BitSet.new()) -> Letter {
  // No problem that the library finds is left out.
  claim last mime.parse(content, _) returned parsed
    and identical(result.root, parsed.0)
    and result.problems == parsed.1

  claim every at: Size { result.has_ambiguous_dot_at(at) == ambiguous_dots.has(at) }

  (root, problems) = mime.parse(content, limits)
  Letter {
    framing: Framing.of(root, problems),
    root,
    problems,
    ambiguous_dots: if ambiguous_dots.first_from(0) is none { none } else { ambiguous_dots },
  }
}

spec fn Letter.has_ambiguous_dot_at(self, at: Int) -> Bool {
  @ambiguous_dots is some(dots) and dots.has(at)
}

pub fn Letter.problem_names(self) -> List<Text> {
  var names = @problems.map(problem => "{problem.name}")
  if @ambiguous_dots is not none { names.push("ambiguous_dots") }

  // With some parts left out, a multipart may only seem to be faulty.
  if @problems.has(:too_many_parts) { return names }
  for fault in @framing.faults { _ = names.push_unique("{fault.name}") }
  names
}

// An answer from only some of a message would pass for the whole, so there's none.
pub fn Letter.check_fully_read(self) fails Refusal {
  if @problems.any(problem => problem is (:too_deep | :too_many_parts | :header_too_long)) {
    fail Refusal.too_complex(none)
  }
}

// Returns none where a mail program would guess at the bytes.
fn Letter.exact_bytes(self, part: mime.Part) -> List<u8>? {
  claim if result is not none {
    every at in part.start..part.end { not @has_ambiguous_dot_at(at) }
  }

  if not @framing.is_certain(part) or @has_ambiguous_dot_in(part) { return none }
  if part.headers.transfer_encoding() is :uuencode and uuencode.has_short_line(part.body) {
    return none
  }

  part.decoded_body_strict() catch _ { return none }
}

// `first_from` would search on past the part's end, and do so again for each of many files.
fn Letter.has_ambiguous_dot_in(self, part: mime.Part) -> Bool {
  dots = @ambiguous_dots else return false
  for at in part.start..part.end {
    if dots.has(at) { return true }
  }

  false
}
