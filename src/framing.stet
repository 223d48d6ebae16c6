// Finds the parts whose bytes aren't known, because a line that marks their edge is missing or
// misplaced. A mail program shows such a part as if it were whole.
import extra/mime

pub type Fault = missing_final_boundary | early_final_boundary

// `doubtful_ends` has each offset where a part may have been cut short. It gives the start of the
// outermost such part, since a message that forwards a cut-off one is itself whole.
pub type Framing { pub readonly faults: List<Fault> = [], doubtful_ends: Map<Size, Size> = Map() }

// Whether a part at these offsets is known to be in doubt.
pub spec fn Framing.doubts(self, start: Int, end: Size) -> Bool {
  @doubtful_ends.get(end) is some(earliest) and earliest <= start
}

// Whether a part at these offsets runs to the end of a multipart that has nothing after its last
// part, and so no closing boundary. That multipart is `outer`, or is at any depth inside it.
pub spec fn ends_unclosed(outer: mime.Part, start: Int, end: Size) -> Bool {
  is_unclosed = outer.is_multipart and outer.parts.last() is some(last) and last.end == outer.end
  (is_unclosed and outer.start <= start and outer.end == end)
    or any inner in outer.parts { ends_unclosed(inner, start, end) }
}

pub fn Framing.of(root: mime.Part, problems: [mime.RecoverableError]) -> Framing {
  claim every start: Size, end: Size {
    if ends_unclosed(root, start, end) { result.doubts(start, end) }
  }

  claim if problems.has(:missing_final_boundary) { result.doubts(0, root.end) }

  var framing = Framing {}
  framing.check(root)

  // Here even a forward may be cut off, since no boundary comes after it.
  if problems.has(:missing_final_boundary) { framing.doubtful_ends[root.end] = 0 }
  framing
}

pub fn Framing.is_certain(self, part: mime.Part) -> Bool {
  claim if @doubts(part.start, part.end) { not result }

  may_be_cut_off = @doubtful_ends.get(part.end) is some(start) and start <= part.start
  has_certain_start(part) and not may_be_cut_off
}

// After a line that isn't a field, the library has to guess where the header ends.
fn has_certain_start(part: mime.Part) -> Bool {
  header = part.headers.raw
  if header.trim().is_empty() { return true }
  has_blank_line = header.ends_with("\n\r\n") or header.ends_with("\n\n")
  (_, problems) = mime.parse(header, mime.Limits {})
  (has_blank_line or part.body.is_empty()) and not problems.has(:stray_line)
}

fn Framing.check(edit self, part: mime.Part) {
  claim every start: Size, end: Size {
    if (old self).doubts(start, end) or ends_unclosed(part, start, end) { @doubts(start, end) }
  }

  fault = fault_of(part)
  if fault is some(found) { _ = @faults.push_unique(found) }
  match fault {
    some(:missing_final_boundary) => @doubt(part)

    // The boundary may be in some part's own content, and then any use of it may be.
    some(:early_final_boundary) => for inner in part.parts {
      invariant every start: Size, end: Size {
        if (old self).doubts(start, end) { @doubts(start, end) }
      }

      if can_contain_boundary(inner) { @doubt(inner) }
    }
    none => {}
  }

  spec before = self
  for at, inner in part.parts {
    invariant every start: Size, end: Size {
      if before.doubts(start, end)
          or any done in part.parts[..at] { ends_unclosed(done, start, end) } {
        @doubts(start, end)
      }
    }

    @check(inner)
  }
}

// The library reports these too, but not in every multipart, and it doesn't say which has them.
fn fault_of(part: mime.Part) -> Fault? {
  if not part.is_multipart { return none }
  last = try part.parts.last()
  if last.end == part.end { return :missing_final_boundary }

  (closing_line, epilogue) = part.body[last.end - part.body_start..].trim_start().cut('\n')
  closing = closing_line.trim_end()
  opening = try closing.strip_suffix("--")
  is_used_again = (try epilogue).split('\n')
    .any(line => { line.trim_end() == opening or line.trim_end() == closing })

  if is_used_again { :early_final_boundary } else { none }
}

// Base64 has no hyphens.
fn can_contain_boundary(part: mime.Part) -> Bool {
  part.is_multipart or part.headers.transfer_encoding() is not :base64
}

fn Framing.doubt(edit self, part: mime.Part) {
  claim every start: Size, end: Size {
    @doubts(start, end)
      == ((old self).doubts(start, end) or (part.start <= start and part.end == end))
  }

  @doubtful_ends[part.end] = min(@doubtful_ends.get(part.end) else part.start, part.start)
}
