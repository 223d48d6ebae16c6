// Collects the lines that follow DATA into a message's content (RFC 5321, section 4.5.2).
must not panic

import bitset { BitSet }
import ./replies { Reply }

// Senders disagree about whether a bare LF begins a line, so two dots after one may stand for one
// dot or for two. One is kept, and `ambiguous_dots` has its offset in `content`.
pub data Written { content: List<u8>, ambiguous_dots: BitSet }

// After a refusal, the remaining lines are dropped.
pub type Body {
  pub readonly max_size: Size,
  pub readonly content: List<u8> = [],
  pub readonly ambiguous_dots: BitSet = BitSet.new(),
  pub readonly refusal: Reply? = none,
}
  claim @content.size <= @max_size
  claim if @refusal is some(refusal) { refusal.code >= 400 }

// RFC 5321: "If the first character is a period and there are other characters on the line, the
// first character is deleted." So is the first of two dots after a bare LF.
pub spec fn as_written(line: [u8]) -> [u8] {
  (if line.size > 1 and line[0] == '.' { line[1..] } else { line }).replace("\n..", "\n.")
}

// A line that's longer than this can't fit, even if every third byte is a dot that's removed.
pub fn longest_line(max_size: Size) -> Int { max_size + max_size / 2 }

// What the application wrote, given the lines that it sent before the closing dot.
pub spec fn content_in(lines: [List<u8>]) -> [u8] {
  lines.flat_map(line => as_written(line) + ['\r', '\n'])
}

pub fn Body.new(max_size: Size) -> Body { Body { max_size } }

// `line` is without its CR LF. The sender doubles a line's leading dot.
pub fn Body.add_line(edit self, line: [u8]) {
  proved require line != "."

  // Either the whole line is added, or the whole message is refused for good.
  claim if @refusal is none { @content == old @content + as_written(line) + ['\r', '\n'] }
  claim (@refusal is none)
    == (old @refusal is none and old @content.size + as_written(line).size + 2 <= @max_size)

  if @refusal is not none { return }
  var rest = if line.first() == '.' { line[1..] } else { line }
  while rest.find_bytes("\n..") is some(at) {
    invariant @content + rest.replace("\n..", "\n.") == old @content + as_written(line)

    if @content.size + at + 2 > @max_size { return @refuse(:too_large) }
    @content.extend(rest[..at + 2])
    @ambiguous_dots.add(@content.size - 1)
    rest = rest[at + 3..]
  }

  if @content.size + rest.size + 2 > @max_size { return @refuse(:too_large) }
  @content.extend(rest)
  @content.extend("\r\n")
}

pub fn Body.refuse(edit self, refusal: Reply) {
  proved require refusal.code >= 400
  claim @refusal is not none

  @refusal = @refusal else refusal
  @content = []
  @ambiguous_dots = BitSet.new()
}

pub fn Body.finish(take self) -> Written fails Reply {
  claim fails == (old @refusal is not none)
  claim if succeeds {
    result.content == old @content and identical(result.ambiguous_dots, old @ambiguous_dots)
  }

  claim if fails Reply(refusal) { refusal.code >= 400 }

  if @refusal is some(refusal) { fail refusal }
  Written { content: @content, ambiguous_dots: @ambiguous_dots }
}
