// Removes the dots that a sender added to a body's lines (RFC 5321, section 4.5.2).
must not panic

import ./body { Body }
import ./lines { Piece }

// Of two dots after a bare LF, the first is removed.
pub spec fn undoubled(text: [u8]) -> [u8] { text.replace("\n..", "\n.") }

// RFC 5321: "If the first character is a period and there are other characters on the line, the
// first character is deleted."
pub spec fn as_written(line: [u8]) -> [u8] {
  undoubled(if line.size > 1 and line[0] == '.' { line[1..] } else { line })
}

// What the application wrote, given the lines that it sent before the closing dot.
pub spec fn content_in(lines: [List<u8>]) -> [u8] {
  lines.flat_map(line => as_written(line) + ['\r', '\n'])
}

spec fn without_leading_dot(line: [u8]) -> [u8] {
  if line.first() == '.' { line[1..] } else { line }
}

// The end of a piece that can't be copied yet, since the next piece may double a dot after its LF.
table Tail   | text: Str {
  nothing    | ""
  lf         | "\n"
  lf_and_dot | "\n."
}

// A line that's being copied to the end of a body, a piece at a time.
pub type Line {
  pub readonly has_ended: Bool = false,
  has_begun: Bool = false,
  held_back: Tail = :nothing,

  // What the body had before this line, the pieces so far, and how much of those has been copied.
  pub readonly earlier: ProofOnly<List<u8>>,
  pub readonly sent: ProofOnly<List<u8>> = proof_only([]),
  pub readonly copied: ProofOnly<List<u8>> = proof_only([]),
}
  claim @has_begun == not @sent.is_empty()
  claim @copied + @held_back.text.bytes == without_leading_dot(@sent)
  claim if @has_ended { @held_back is :nothing } else { is_safe_cut(@copied, @held_back.text) }

pub spec fn Line.is_last_in(self, collected: Body) -> Bool {
  collected.written == @earlier + undoubled(@copied) + if @has_ended { ['\r', '\n'] } else { [] }
}

pub fn Line.new(collected: Body) -> Line { Line { earlier: collected.written } }

// Takes the next piece of any line but the closing dot.
pub fn Line.copy_piece(edit self, piece: Piece, edit collected: Body) {
  proved require not @has_ended and @is_last_in(collected)
  claim @is_last_in(collected) and @earlier == old @earlier
  claim @sent == old @sent + piece.bytes and @has_ended == piece.ends_line
  claim collected.is_dropped == (old collected.is_dropped or collected.is_too_large)

  bytes = if @has_begun { piece.bytes[..] } else { piece.bytes.strip_prefix(".") else piece.bytes }
  spec text = @held_back.text.bytes + bytes
  @held_back = if @held_back is :nothing {
    append_all_but_tail(edit collected, bytes, piece.ends_line)
  } else {
    append_all_but_tail(edit collected, concat([@held_back.text, bytes]), piece.ends_line)
  }

  spec newly_copied = text[..text.size - @held_back.text.size]
  proof undoubles_apart(@copied, newly_copied)
  @copied = proof_only(@copied + newly_copied)
  @sent = proof_only(@sent + piece.bytes)
  @has_begun = @has_begun or not piece.bytes.is_empty()
  @has_ended = piece.ends_line
}

// Returns what it left out. The end of a line is appended whole, with its CR LF.
fn append_all_but_tail(edit collected: Body, text: [u8], ends_line: Bool) -> Tail {
  tail = if ends_line { Tail.nothing } else { tail_of(text) }
  append_undoubled(edit collected, text[..text.size - tail.text.size])
  if ends_line { collected.append("\r\n") }
  tail
}

fn append_undoubled(edit collected: Body, text: [u8]) {
  claim collected.written == old collected.written + undoubled(text)
  claim collected.is_dropped == (old collected.is_dropped or collected.is_too_large)

  // Most lines have no bare LF, and one byte is quicker to look for than three.
  if not text.has('\n') { return collected.append(text) }

  var rest = text
  while rest.find_bytes("\n..") is some(at) {
    invariant collected.written + undoubled(rest) == old collected.written + undoubled(text)

    collected.append(rest[..at + 2])
    collected.mark_ambiguous_dot()
    rest = rest[at + 3..]
  }

  collected.append(rest)
}

// Whether a line can be cut between these without parting a bare LF from the dots after it.
spec fn is_safe_cut(start: [u8], rest: [u8]) -> Bool {
  rest.first() == '\n' or not (start.ends_with("\n") or start.ends_with("\n."))
}

fn tail_of(text: [u8]) -> Tail {
  claim text.ends_with(result.text)
  claim is_safe_cut(text[..text.size - result.text.size], result.text)

  if text.ends_with("\n.") { :lf_and_dot } else if text.ends_with("\n") { :lf } else { :nothing }
}

// A line comes to the same whether it's added whole or in pieces.
proof fn undoubles_apart(start: [u8], rest: [u8]) {
  require rest.is_empty() or is_safe_cut(start, rest)
  claim undoubled(start + rest) == undoubled(start) + undoubled(rest)
  decreases start.size

  // The first LF with two dots is in the same place, whether or not the halves are joined.
  if start.find_bytes("\n..") is some(at) {
    prove every before in 0..=at {
      appears_at(start + rest, "\n..", before) == appears_at(start, "\n..", before)
    }

    prove (start + rest).find_bytes("\n..") == at
    undoubles_apart(start[at + 3..], rest)
  } else if rest.find_bytes("\n..") is some(at) {
    prove every before in start.size..=start.size + at {
      appears_at(start + rest, "\n..", before) == appears_at(rest, "\n..", before - start.size)
    }
  }
}
