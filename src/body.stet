// Collects the lines that follow DATA into a message's content (RFC 5321, section 4.5.2).
must not panic

import ./replies { Reply }

// After a refusal, the remaining lines are dropped.
pub type Body { max_size: Size, content: List<u8> = [], refusal: Reply? = none }

pub fn Body.new(max_size: Size) -> Body { Body { max_size } }

// `line` is without its CR LF, and isn't the closing dot. The sender doubles a line's leading dot.
pub fn Body.add_line(edit self, line: [u8]) {
  if @refusal is not none { return }
  written = if line.first() == '.' { line[1..] } else { line }
  if @content.size + written.size + 2 > @max_size { return @refuse(:too_large) }

  // Senders disagree about whether a bare LF begins a line, so this may be one dot or two.
  if line.contains("\n..") { return @refuse(:ambiguous_dots) }

  @content.extend(written)
  @content.extend("\r\n")
}

pub fn Body.refuse(edit self, refusal: Reply) {
  @refusal = @refusal else refusal
  @content = []
}

pub fn Body.finish(take self) -> List<u8> fails Reply {
  if @refusal is some(refusal) { fail refusal }
  @content
}
