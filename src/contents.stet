// Sorts a message's parts into its own text and its files. The library does that, but it reads an
// attached multipart as text, and prose as a uuencoded file. So it's shown a tree that it can't
// misread.
import extra/mime { Part }
import ./uuencode

// The parts of the message's own text, in order. `prefer` is "text/plain" or "text/html".
pub fn texts(root: Part, prefer: Str) -> List<Part> {
  if not may_be_misread(root) { return root.body_parts(prefer) }
  var tree = copy root, texts = List<Part>()
  close_attachments(edit tree)
  put_stand_ins(edit tree)
  for chosen in tree.body_parts(prefer) {
    text = with_real_body(chosen, root)
    is_stand_in = chosen.body.size != text.body.size
    if is_stand_in { texts += uuencode.text_around_files(text) } else { texts.push(text) }
  }

  texts
}

// The attachments, inline images and forwarded messages, in order.
pub fn files(root: Part) -> List<Part> {
  if not may_be_misread(root) { return root.attachments() }
  var tree = copy root, files = List<Part>()
  close_attachments(edit tree)
  for file in tree.attachments() {
    if not uuencode.is_unended_block(file) { files.push(with_real_body(file, root)) }
  }

  files
}

// Most mail has neither fault, and a search of it would be slowed by copying each tree.
fn may_be_misread(part: Part) -> Bool {
  if is_attached_multipart(part) { return true }
  if not part.is_multipart { return uuencode.has_unended_block(part) }
  part.parts.any(inner => may_be_misread(inner))
}

// Makes each multipart inside `outer` that's marked as an attachment into a single part.
fn close_attachments(edit outer: Part) {
  for edit inner in outer.parts {
    if is_attached_multipart(inner) {
      inner.is_multipart = false
      inner.parts = []
    } else if inner.is_multipart {
      // allow(may-not-terminate): it goes down a tree that has at most 100 levels.
      close_attachments(edit inner)
    }
  }
}

// The mark can have comments and quotes, so this asks the library about a text that's marked alike.
fn is_attached_multipart(part: Part) -> Bool {
  if not part.is_multipart { return false }
  disposition = part.headers.get("content-disposition") else return false
  marked_text = concat(["Content-Disposition: ", disposition, "\r\n\r\n-"])
  mime.parse(marked_text, mime.Limits {}).0.body_parts("text/plain").is_empty()
}

// A text that has a block with no end gets a shorter stand-in for its body. The library would cut
// that block out, and pass over a version that had nothing else.
fn put_stand_ins(edit part: Part) {
  if part.is_multipart {
    // allow(may-not-terminate): it goes down a tree that has at most 100 levels.
    for edit inner in part.parts { put_stand_ins(edit inner) }
  } else if uuencode.has_unended_block(part) {
    part.body = "-"
  }
}

// Returns a part of the altered tree, with the bytes that the message has there.
fn with_real_body(part: Part, root: Part) -> Part {
  from root

  Part {
    headers: part.headers,
    body: root.body[part.body_start - root.body_start..part.end - root.body_start],
    start: part.start,
    body_start: part.body_start,
    end: part.end,
    is_multipart: false,
    parts: [],
  }
}
