// A message's files.
part of letter

// Files are numbered from 1. A damaged one has no size. HTML shows one by its `content_id`.
pub data File { number: Size, name: Text?, content_type: Text, content_id: Text?, size: Size? }

pub File is Json { writes_null = true }

// The attachments, inline images and forwarded messages, in order.
pub fn Letter.files(self) -> List<File> fails Refusal {
  @check_fully_read()
  var files = List<File>()
  for at, part in contents.files(@root) {
    files.push(File {
      number: at + 1,
      name: part.headers.file_name(),
      content_type: part.headers.content_type(),
      content_id: content_id_of(part),
      size: @exact_bytes(part)?.size,
    })
  }

  files
}

// The names that `files` gives, without the work of decoding each file.
pub fn Letter.file_names(self) -> List<Text> fails Refusal {
  @check_fully_read()
  contents.files(@root).filter_map(part => part.headers.file_name())
}

// Applications often leave out the brackets, or put a file's name in them, so it isn't parsed as a
// message id.
fn content_id_of(part: mime.Part) -> Text? {
  value = (try part.headers.get("content-id")).utf8_lossy()
  id = if value.cut('<').1 is some(inside) { inside.cut('>').0.trim() } else { value[..] }
  if id.is_empty() { none } else { id }
}

pub fn Letter.file_bytes(self, number: Int) -> List<u8> fails Refusal {
  // The bytes are what the strict decoder made of that file, after its edges were checked.
  claim if succeeds {
    1 <= number
      and last contents.files(@root) returned files
      and files.get(number - 1) is some(file)
      and last mime.Part.decoded_body_strict(file) returned result
      and last Framing.is_certain(@framing, file) returned true
      and not (@problems.has(:missing_final_boundary) and file.end == @root.end)
      and not framing.ends_unclosed(@root, file.start, file.end)
      and every at in file.start..file.end { not @has_ambiguous_dot_at(at) }
  }

  @check_fully_read()
  attachments = contents.files(@root)
  if not (1 <= number <= attachments.size) { fail Refusal.no_part }
  @exact_bytes(attachments[number - 1]) else fail Refusal.damaged
}
