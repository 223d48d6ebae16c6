// Tells a uuencoded file from prose, and finds the damage that the library's decoder lets through.
import extra/mime { Part }

const alphabet = ascii_set_where(character => character is ' '..='`')

// Whether the library found this file in a text, and so it has no header of its own.
fn is_block(file: Part) -> Bool {
  file.start == file.body_start and file.headers.transfer_encoding() is :uuencode
}

// The library ends a block at its `end` line, if that comes before the next block. Without one it
// may well be prose, such as "begin 2027 with a saving:" above "$20 OFF".
pub fn is_unended_block(file: Part) -> Bool {
  is_block(file) and not file.body.trim_end().ends_with("\nend")
}

pub fn has_unended_block(text: Part) -> Bool {
  text.body.contains("begin ") and text.attachments().any(file => is_unended_block(file))
}

// The pieces of a text between the blocks that have their end. As in the library, none is blank.
pub fn text_around_files(take text: Part) -> List<Part> {
  var stretches = List<(Size, Size)>(), start = text.body_start
  for file in text.attachments() {
    if not is_block(file) or is_unended_block(file) { continue }
    stretches.push((start, file.start))
    start = file.end
  }

  stretches.push((start, text.end))
  stretches.filter_map(((from, end)) => {
    body = text.body[from - text.body_start..end - text.body_start]
    if body.trim().is_empty() { return none }
    Part { ..text, body, start: from, body_start: from, end }
  })
}

// Whether some line has too few characters for the bytes that it announces. The strict decoder
// takes the missing ones for trailing spaces, which stand for zeros.
pub fn has_short_line(body: [u8]) -> Bool {
  // The decoder knows which lines are data, and gives all that one announces as soon as it ends.
  var decoder = mime.Decoder.new(:uuencode), announced = List<u8>()
  for line in body.split('\n') {
    announced.clear()
    decoder.push(line, edit announced)
    decoder.push("\n", edit announced)
    if announced.size > capacity_of(line) { return true }
  }

  false
}

// The first character is the line's length, and each of the others has six bits.
fn capacity_of(line: [u8]) -> Int { max(line.skip(0, alphabet) - 1, 0) * 6 / 8 }
