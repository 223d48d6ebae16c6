// Sorts a message's parts into its own text and its files. The library does that, but it misreads
// two things, and each has its own repair here. Most mail needs neither, so a tree is only copied
// for one that does.
import extra/mime { Part }
import ./reading { Version }
import ./uuencode

// The parts of the message's own text, in order. Where it has both versions, they're from `prefer`.
pub fn texts(root: Part, prefer: Version) -> List<Part> {
  if not has_attached_multipart(root) { return texts_in(root, prefer) }
  var tree = copy root, texts = List<Part>()
  close_attachments(edit tree)
  for text in take texts_in(tree, prefer) { texts.push(with_real_body(text, root)) }
  texts
}

// The attachments, inline images and forwarded messages, in order.
pub fn files(root: Part) -> List<Part> {
  if not has_attached_multipart(root) { return files_in(root) }
  var tree = copy root, files = List<Part>()
  close_attachments(edit tree)
  for file in take files_in(tree) { files.push(with_real_body(file, root)) }
  files
}

// Returns a part of an altered copy of `root`, with the bytes that the message has there.
fn with_real_body(take part: Part, root: Part) -> Part {
  from root

  Part {
    headers: take part.headers,
    body: root.body[part.body_start - root.body_start..part.end - root.body_start],
    start: part.start,
    body_start: part.body_start,
    end: part.end,
    is_multipart: false,
    parts: [],
  }
}

// ## Attached multiparts, which the library reads as the message's own text

fn has_attached_multipart(outer: Part) -> Bool {
  outer.is_multipart
    and outer.parts.any(inner => is_attached_multipart(inner) or has_attached_multipart(inner))
}

// Makes each multipart inside `outer` that's marked as an attachment into a single part.
fn close_attachments(edit outer: Part) {
  for edit inner in outer.parts {
    if is_attached_multipart(inner) {
      inner.is_multipart = false
      inner.parts = []
    } else if inner.is_multipart {
      // allow(may-not-terminate): it goes down a tree that has at most 100 levels.
      close_attachments(edit inner)
    }
  }
}

// The mark can have comments and quotes, so this asks the library about a text that's marked alike.
fn is_attached_multipart(part: Part) -> Bool {
  if not part.is_multipart { return false }
  disposition = part.headers.get("content-disposition") else return false
  marked_text = concat(["Content-Disposition: ", disposition, "\r\n\r\n-"])
  mime.parse(marked_text, mime.Limits {}).0.body_parts(Version.plain.content_type).is_empty()
}

// ## Blocks with no end, which the library takes for uuencoded files

fn files_in(root: Part) -> List<Part> {
  var files = root.attachments()
  files.retain(file => not uuencode.is_unended_block(file))
  files
}

// The library would cut such a block out of its text, and pass over a version that had nothing
// else. So it chooses among stand-ins for those texts, and the ones that it picks are cut here.
fn texts_in(root: Part, prefer: Version) -> List<Part> {
  var stood_in_for = Set<Size>()
  find_unended(root, edit stood_in_for)
  if stood_in_for.is_empty() { return root.body_parts(prefer.content_type) }

  var tree = copy root, texts = List<Part>()
  put_stand_ins(edit tree, stood_in_for)
  for chosen in take tree.body_parts(prefer.content_type) {
    text = with_real_body(chosen, root)
    if stood_in_for.has(text.start) {
      texts += uuencode.text_around_files(text)
    } else {
      texts.push(text)
    }
  }

  texts
}

// Adds the start of each text that has a block with no end.
fn find_unended(part: Part, edit starts: Set<Size>) {
  if part.is_multipart {
    for inner in part.parts { find_unended(inner, edit starts) }
  } else if uuencode.has_unended_block(part) {
    starts.add(part.start)
  }
}

// Any body will do as a stand-in, if it isn't blank and has no block.
fn put_stand_ins(edit part: Part, starts: Set<Size>) {
  if part.is_multipart {
    // allow(may-not-terminate): it goes down a tree that has at most 100 levels.
    for edit inner in part.parts { put_stand_ins(edit inner, starts) }
  } else if starts.has(part.start) {
    part.body = "-"
  }
}
