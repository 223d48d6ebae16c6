// Finds the damage that the library's strict decoder lets through. It takes the characters that a
// line lacks for trailing spaces, which stand for zeros.
import extra/mime

const alphabet = ascii_set_where(character => character is ' '..='`')

// Whether some line has too few characters for the bytes that it announces.
pub fn has_short_line(body: [u8]) -> Bool {
  // The decoder knows which lines are data, and gives all that one announces as soon as it ends.
  var decoder = mime.Decoder.new(:uuencode), announced = List<u8>()
  for line in body.split('\n') {
    announced.clear()
    decoder.push(line, edit announced)
    decoder.push("\n", edit announced)
    if announced.size > capacity_of(line) { return true }
  }

  false
}

// The first character is the line's length, and each of the others has six bits.
fn capacity_of(line: [u8]) -> Int { max(line.skip(0, alphabet) - 1, 0) * 6 / 8 }
