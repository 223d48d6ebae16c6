// All of a message's parts, even those inside a file.
part of letter

// Parts are numbered from 1, which is the message itself. Each is followed by the parts inside it.
pub data PartOutline { number: Size, depth: Size, content_type: Text, name: Text? }

pub PartOutline is Json { writes_null = true }

pub fn Letter.outline(self) -> List<PartOutline> {
  var outline = List<PartOutline>()
  visit_parts(@root, 0, (part, depth) => outline.push(PartOutline {
    number: outline.size + 1,
    depth,
    content_type: part.headers.content_type(),
    name: part.headers.file_name(),
  }))

  outline
}

pub fn Letter.part_bytes(self, number: Int) -> List<u8> fails Refusal {
  @check_fully_read()
  var count = 0, found: List<u8>? = none
  visit_parts(@root, 0, (part, _) => {
    count += 1
    if count != number { return }
    found = @exact_bytes(part) else fail Refusal.damaged
  })

  found else fail Refusal.no_part
}

fn visit_parts<E>(part: mime.Part, depth: Size, visit: fn(mime.Part, Size) fails E) fails E {
  visit(part, depth)
  for inner in part.parts { visit_parts(inner, depth + 1, visit) }
}
