// Finds the parts whose bytes aren't known, because a line that should mark their edge is missing.
// A mail program shows such a part as if it were whole.
import extra/mime

// `doubtful_ends` has each offset where a part may have been cut short. It gives the start of the
// outermost such part, since a message that forwards a cut-off one is itself whole.
pub type Framing { doubtful_ends: Map<Size, Size> = Map() }

pub fn Framing.of(root: mime.Part) -> Framing {
  var framing = Framing {}
  framing.check(root)
  framing
}

pub fn Framing.is_certain(self, part: mime.Part) -> Bool {
  not (@doubtful_ends.get(part.end) is some(start) and start <= part.start)
}

fn Framing.check(edit self, part: mime.Part) {
  if part.is_multipart and part.parts.last() is some(last) and last.end == part.end {
    @doubt(part)  // It has no closing boundary.
  }

  for inner in part.parts { @check(inner) }
}

// Outer parts come first, so an earlier start is kept.
fn Framing.doubt(edit self, part: mime.Part) {
  _ = @doubtful_ends.get_or_insert(part.end, part.start)
}
