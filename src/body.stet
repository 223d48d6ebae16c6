// Holds a message's content while it's arriving.
must not panic

import bitset { BitSet }

// The content is set aside in chunks of about this size. Those count as the server's memory and not
// the connection's, so every sender sees them, and the runtime has no cause to stop this one.
const chunk_size = 12 << 10

// `written` is all that has been appended. A body that's dropped is still measured, since it may
// turn out to be too large as well.
pub type Body {
  pub readonly max_size: Size,
  pub readonly written: ProofOnly<List<u8>> = proof_only([]),
  pub readonly size: Size = 0,
  pub readonly is_too_large: Bool = false,
  pub readonly is_dropped: Bool = false,
  chunks: List<Frozen<List<u8>>> = [],
  last_chunk: List<u8> = [],

  // Senders disagree about whether a bare LF begins a line, so two dots after one may stand for one
  // dot or for two. One is kept, and this has its offset.
  pub readonly ambiguous_dots: BitSet = BitSet.new(),
}
  claim @is_too_large == (@written.size > @max_size)
  claim if @is_too_large { @is_dropped } else { @size == @written.size }
  claim @is_dropped or joined(@chunks) + @last_chunk == @written
  claim every method { @max_size == old @max_size }

spec fn joined(chunks: [Frozen<List<u8>>]) -> [u8] { chunks.flat_map(chunk => chunk.value) }

pub fn Body.new(max_size: Size) -> Body { Body { max_size } }

pub fn Body.append(edit self, bytes: [u8]) {
  claim @written == old @written + bytes
  claim @is_dropped == (old @is_dropped or @is_too_large)

  if @is_too_large or @size + bytes.size > @max_size {
    @drop()
    @is_too_large = true
  } else {
    @size += bytes.size
    if not @is_dropped { @last_chunk.extend(bytes) }
  }

  @written = proof_only(@written + bytes)
}

// Notes that the dot which was just appended may have been meant as two.
pub fn Body.mark_ambiguous_dot(edit self) {
  proved require not @written.is_empty()
  claim @written == old @written and @is_dropped == old @is_dropped

  if not @is_dropped { @ambiguous_dots.add(@size - 1) }
}

pub fn Body.has_full_chunk(self) -> Bool { @last_chunk.size >= chunk_size }

pub fn Body.set_chunk_aside(edit self) {
  claim @written == old @written and @is_dropped == old @is_dropped

  @chunks.push(Frozen.of(replace(edit @last_chunk, [])))
}

// Frees the content, and keeps none that's appended later.
pub fn Body.drop(edit self) {
  claim @written == old @written and @is_dropped

  @is_dropped = true
  @chunks = []
  @last_chunk = []
  @ambiguous_dots = BitSet.new()
}

pub fn Body.content(self) -> List<u8> {
  proved require not @is_dropped
  claim result == @written

  var content = List<u8>()
  content.reserve_exact(@size)
  for at, chunk in @chunks {
    invariant content == joined(@chunks[..at])

    content.extend(chunk.value)
  }

  content.extend(@last_chunk)
  content
}
