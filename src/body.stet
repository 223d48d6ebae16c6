// Collects the lines that follow DATA into a message's content (RFC 5321, section 4.5.2).
must not panic

import ./replies { Reply }

// After a refusal, the remaining lines are dropped.
pub type Body {
  pub readonly max_size: Size,
  pub readonly content: List<u8> = [],
  pub readonly refusal: Reply? = none,
}
  claim @content.size <= @max_size
  claim if @refusal is some(refusal) { refusal.code >= 400 }

// RFC 5321: "If the first character is a period and there are other characters on the line, the
// first character is deleted."
pub spec fn as_written(line: [u8]) -> [u8] {
  if line.size > 1 and line[0] == '.' { line[1..] } else { line }
}

// What the application wrote, given the lines that it sent before the closing dot.
pub spec fn content_in(lines: [List<u8>]) -> [u8] {
  lines.flat_map(line => as_written(line) + ['\r', '\n'])
}

pub fn Body.new(max_size: Size) -> Body { Body { max_size } }

// `line` is without its CR LF. The sender doubles a line's leading dot.
pub fn Body.add_line(edit self, line: [u8]) {
  proved require line != "."

  // Either the whole line is added, or the whole message is refused for good.
  claim if @refusal is none { @content == old @content + as_written(line) + ['\r', '\n'] }
  claim (@refusal is none)
    == (old @refusal is none
      and old @content.size + as_written(line).size + 2 <= @max_size
      and not line.contains("\n.."))

  if @refusal is not none { return }
  written = if line.first() == '.' { line[1..] } else { line }
  if @content.size + written.size + 2 > @max_size { return @refuse(:too_large) }

  // Senders disagree about whether a bare LF begins a line, so this may be one dot or two.
  if line.contains("\n..") { return @refuse(:ambiguous_dots) }

  @content.extend(written)
  @content.extend("\r\n")
}

pub fn Body.refuse(edit self, refusal: Reply) {
  proved require refusal.code >= 400
  claim @refusal is not none

  @refusal = @refusal else refusal
  @content = []
}

pub fn Body.finish(take self) -> List<u8> fails Reply {
  claim fails == (old @refusal is not none)
  claim if succeeds { result == old @content }
  claim if fails Reply(refusal) { refusal.code >= 400 }

  if @refusal is some(refusal) { fail refusal }
  @content
}
