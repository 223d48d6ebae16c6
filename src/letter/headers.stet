// A message's own headers.
part of letter

pub data Header { name: Text, value: Text }

pub Header is Json

// This reads only the message's start, so it's quick enough to call for every one that arrives. It
// looks past the header because an unencoded subject is in the charset that a later part names.
pub fn subject_of(content: [u8]) -> Text? {
  (root, _) = mime.parse(content.first_items(limits.max_header_bytes), limits)
  root.headers.get_text("subject")
}

// The message's own headers, in order, unfolded and decoded.
pub fn Letter.headers(self) -> List<Header> {
  fields = @root.headers.fields()

  // Only a lookup by name converts a value from the message's charset. Each one searches the whole
  // header, so it's done once for a name, and only where it could matter. The last value is first.
  var converted = Map<Text, List<List<u8>>>()
  for field in fields {
    if is_ordinary_utf8(field.value) { continue }
    name = field.name.lower_ascii()
    _ = converted.get_or_insert_by(name, () => @root.headers.get_all(name).reversed())
  }

  fields.map(field => {
    value = if edit converted.get(field.name.lower_ascii()) is some(values) {
      values.pop() else panic("get_all has a value for each field of that name")
    } else {
      field.unfolded_value()
    }

    Header { name: field.name, value: mime.decode_header_text(value) }
  })
}

// A charset such as ISO-2022-JP is also valid UTF-8, but it shifts with control characters.
fn is_ordinary_utf8(value: [u8]) -> Bool {
  value.utf8() is not none and value.all(byte => byte >= ' ' or byte.is_space())
}
