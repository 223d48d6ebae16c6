// Sorts a message's parts into its own text and its files. The library does that, but it also takes
// prose for a uuencoded file, so it's shown a tree that it can't misread.
import extra/mime { Part }
import ./uuencode

// The parts of the message's own text, in order. `prefer` is "text/plain" or "text/html".
pub fn texts(root: Part, prefer: Str) -> List<Part> {
  var tree = copy root, texts = List<Part>()
  put_stand_ins(edit tree)
  for chosen in tree.body_parts(prefer) {
    text = with_real_body(chosen, root)
    is_stand_in = chosen.body.size != text.body.size
    if is_stand_in { texts += uuencode.text_around_files(text) } else { texts.push(text) }
  }

  texts
}

// The attachments, inline images and forwarded messages, in order.
pub fn files(root: Part) -> List<Part> {
  root.attachments().filter(file => not uuencode.is_unended_block(file))
}

// A text that has a block with no end gets a shorter stand-in for its body. The library would cut
// that block out, and pass over a version that had nothing else.
fn put_stand_ins(edit part: Part) {
  if part.is_multipart {
    for edit inner in part.parts { put_stand_ins(edit inner) }
  } else if uuencode.has_unended_block(part) {
    part.body = "-"
  }
}

fn with_real_body(text: Part, root: Part) -> Part {
  from root

  Part {
    headers: text.headers,
    body: root.body[text.body_start - root.body_start..text.end - root.body_start],
    start: text.start,
    body_start: text.body_start,
    end: text.end,
    is_multipart: false,
    parts: [],
  }
}
