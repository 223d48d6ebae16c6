// Collects the lines that follow DATA into a message's content (RFC 5321, section 4.5.2).
must not panic

import bitset { BitSet }

// The content is set aside in chunks of about this size. Those count as the server's memory and not
// the connection's, so every sender sees them, and the runtime has no cause to stop this one.
const chunk_size = 12 << 10

// `written` is all that has been added. A body that's dropped is still measured, since it may turn
// out to be too large as well.
pub type Body {
  pub readonly max_size: Size,
  pub readonly written: ProofOnly<List<u8>> = proof_only([]),
  pub readonly size: Size = 0,
  pub readonly is_too_large: Bool = false,
  pub readonly is_dropped: Bool = false,
  chunks: List<Frozen<List<u8>>> = [],
  last_chunk: List<u8> = [],

  // Senders disagree about whether a bare LF begins a line, so two dots after one may stand for one
  // dot or for two. One is kept, and this has its offset.
  pub readonly ambiguous_dots: BitSet = BitSet.new(),
}
  claim @is_too_large == (@written.size > @max_size)
  claim if @is_too_large { @is_dropped } else { @size == @written.size }
  claim @is_dropped or joined(@chunks) + @last_chunk == @written
  claim every method { @max_size == old @max_size }

spec fn joined(chunks: [Frozen<List<u8>>]) -> [u8] { chunks.flat_map(chunk => chunk.value) }

// Of two dots after a bare LF, the first is removed.
pub spec fn undoubled(text: [u8]) -> [u8] { text.replace("\n..", "\n.") }

// RFC 5321: "If the first character is a period and there are other characters on the line, the
// first character is deleted."
pub spec fn as_written(line: [u8]) -> [u8] {
  undoubled(if line.size > 1 and line[0] == '.' { line[1..] } else { line })
}

// What the application wrote, given the lines that it sent before the closing dot.
pub spec fn content_in(lines: [List<u8>]) -> [u8] {
  lines.flat_map(line => as_written(line) + ['\r', '\n'])
}

// Whether a line can be cut between these without parting a bare LF from the dots after it.
pub spec fn is_safe_cut(start: [u8], rest: [u8]) -> Bool {
  rest.first() == '\n' or not (start.ends_with("\n") or start.ends_with("\n."))
}

// How much of a line's start can be added before more of the line is known.
pub fn last_safe_cut(start: [u8]) -> Size {
  claim result <= start.size and is_safe_cut(start[..result], start[result..])

  start.size - if start.ends_with("\n.") { 2 } else if start.ends_with("\n") { 1 } else { 0 }
}

// A line comes to the same whether it's added whole or in pieces.
pub proof fn undoubles_apart(start: [u8], rest: [u8]) {
  require rest.is_empty() or is_safe_cut(start, rest)
  claim undoubled(start + rest) == undoubled(start) + undoubled(rest)
  decreases start.size

  // The first LF with two dots is in the same place, whether or not the halves are joined.
  if start.find_bytes("\n..") is some(at) {
    prove every before in 0..=at {
      appears_at(start + rest, "\n..", before) == appears_at(start, "\n..", before)
    }

    prove (start + rest).find_bytes("\n..") == at
    undoubles_apart(start[at + 3..], rest)
  } else if rest.find_bytes("\n..") is some(at) {
    prove every before in start.size..=start.size + at {
      appears_at(start + rest, "\n..", before) == appears_at(rest, "\n..", before - start.size)
    }
  }
}

pub fn Body.new(max_size: Size) -> Body { Body { max_size } }

// Adds the last piece of a line, or all of it, less its leading dot and its CR LF.
pub fn Body.end_line(edit self, piece: [u8]) {
  claim @written == old @written + undoubled(piece) + ['\r', '\n']
  claim @is_dropped == (old @is_dropped or @is_too_large)

  @add(piece)
  @append("\r\n")
}

// Adds a piece of a line, up to a safe cut.
pub fn Body.add(edit self, text: [u8]) {
  claim @written == old @written + undoubled(text)
  claim @is_dropped == (old @is_dropped or @is_too_large)

  var rest = text
  while rest.find_bytes("\n..") is some(at) {
    invariant @written + undoubled(rest) == old @written + undoubled(text)

    @append(rest[..at + 2])
    if not @is_dropped { @ambiguous_dots.add(@size - 1) }
    rest = rest[at + 3..]
  }

  @append(rest)
}

fn Body.append(edit self, bytes: [u8]) {
  claim @written == old @written + bytes
  claim @is_dropped == (old @is_dropped or @is_too_large)

  if @is_too_large or @size + bytes.size > @max_size {
    @drop()
    @is_too_large = true
  } else {
    @size += bytes.size
    if not @is_dropped { @last_chunk.extend(bytes) }
  }

  @written = proof_only(@written + bytes)
}

pub fn Body.has_full_chunk(self) -> Bool { @last_chunk.size >= chunk_size }

pub fn Body.set_chunk_aside(edit self) {
  claim @written == old @written and @is_dropped == old @is_dropped

  @chunks.push(Frozen.of(replace(edit @last_chunk, [])))
}

// Frees the content, and keeps none that's added later.
pub fn Body.drop(edit self) {
  claim @written == old @written and @is_dropped

  @is_dropped = true
  @chunks = []
  @last_chunk = []
  @ambiguous_dots = BitSet.new()
}

pub fn Body.content(self) -> List<u8> {
  proved require not @is_dropped
  claim result == @written

  var content = List<u8>()
  content.reserve_exact(@size)
  for at, chunk in @chunks {
    invariant content == joined(@chunks[..at])

    content.extend(chunk.value)
  }

  content.extend(@last_chunk)
  content
}
