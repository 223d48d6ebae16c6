// Parses a line from a connection that's in inspection mode.
import json
import unicode
import ./phrases { Phrase }

// A client that leaves during a wait keeps its connection's slot until the wait ends.
pub type Seconds = Int where 0 <= it <= 600

pub type Request =
  | list(address: Text?)
  | wait(seconds: Seconds, count: Size, address: Text)
  | read(id: Int, view: View)
  | mark
  | find(Query)
  | clear(address: Text?)
  | quit

// What to show of one message.
pub type View = raw | details | part(number: Int) | text | html | links | files | file(number: Int)

// The conditions of a FIND, as README.md gives them. The empty sender is "".
pub data Query {
  to: Text? = none,
  sender: Text? = none,
  after: Int = 0,
  subject: Phrase? = none,
  text: Phrase? = none,
  link: Text? = none,
  file: Text? = none,
  headers: List<(Text, Text)> = [],

  // How long to wait for `count` matches. A FIND that doesn't wait is content with none.
  wait: Seconds = 0,
  count: Int = 0,
}

// Whether a message has to be taken apart to see if it matches.
pub fn Query.needs_opening(self) -> Bool {
  @text is not none or @link is not none or @file is not none or not @headers.is_empty()
}

// Whether the line is that word, with nothing at all after it.
pub spec fn says_only(line: [u8], word: Str) -> Bool {
  line.utf8() is some(text) and text.trim_start().upper_ascii() == word
}

pub spec fn says_clear_inbox(line: [u8], address: Str) -> Bool {
  line.utf8() is some(text)
    and cut_word(text).0.upper_ascii() == "CLEAR"
    and address_in(cut_word(text).1) == address
}

pub fn parse(line: [u8]) -> Request? {
  claim if result is some(:list(none)) { says_only(line, "LIST") }
  claim if result is some(:clear(none)) { says_only(line, "CLEAR") }
  claim if result is some(:clear(some(address))) { says_clear_inbox(line, address) }

  text = try line.utf8()
  (verb, arguments) = cut_word(text)

  // A word with only blanks after it is neither of these, so an empty address isn't everyone's.
  is_bare = text.trim_start() == verb
  has_arguments = not unicode.trim(arguments).is_empty()
  match (verb.upper_ascii()[..], arguments.words().list()) {
    ("LIST", _) if is_bare => :list(none)
    ("LIST", _) if has_arguments => :list(address_in(arguments))
    ("WAIT", [seconds, count, _, ..]) => :wait(
      try Seconds.of(try seconds.to_int()),
      try Size.of(try count.to_int()),
      address_in(cut_word(cut_word(arguments).1).1),
    )
    ("RAW", [id]) => :read(try id.to_int(), :raw)
    ("SHOW", [id]) => :read(try id.to_int(), :details)
    ("PART", [id, number]) => :read(try id.to_int(), :part(try number.to_int()))
    ("TEXT", [id]) => :read(try id.to_int(), :text)
    ("HTML", [id]) => :read(try id.to_int(), :html)
    ("LINKS", [id]) => :read(try id.to_int(), :links)
    ("FILES", [id]) => :read(try id.to_int(), :files)
    ("FILE", [id, number]) => :read(try id.to_int(), :file(try number.to_int()))
    ("MARK", []) => :mark
    ("FIND", _) => :find(try parse_query(arguments))
    ("CLEAR", _) if is_bare => :clear(none)
    ("CLEAR", _) if has_arguments => :clear(address_in(arguments))
    ("QUIT", []) => :quit
    else => none
  }
}

// Words end where `words` would end them, at any whitespace.
fn cut_word(text: Str) -> (Str, Str) {
  trimmed = text.trim()
  end = trimmed.bytes.find_where(byte => byte.is_space()) else return (trimmed, "")
  (trimmed[..end], trimmed[end..].trim_start())
}

// An address takes the rest of its line, since a quoted one can have spaces. Brackets are optional.
fn address_in(text: Str) -> Text { text.strip_prefix("<")?.strip_suffix(">") else text }

fn parse_query(text: Str) -> Query? {
  object = try json.parse_object(text)  // This refuses a repeated key.
  :object(members) = object.root().value() else return none
  var query = Query {}, wait: Seconds? = none, count: Int? = none
  for member in members {
    match member.name {
      "to" => query.to = address_in(try nonempty_text(member.value))
      "sender" => query.sender = address_in(try member.value.as_text())
      "after" => query.after = try whole_number(member.value)
      "subject" => query.subject = Phrase.new(try nonempty_text(member.value))
      "text" => query.text = Phrase.new(try nonempty_text(member.value))
      "link" => query.link = try nonempty_text(member.value)
      "file" => query.file = try nonempty_text(member.value)
      "headers" => query.headers = try named_texts(member.value)
      "wait" => wait = try Seconds.of(try whole_number(member.value))
      "count" => count = try whole_number(member.value)
      else => return none
    }
  }

  match (wait, count) {
    (none, none) => query
    (none, some(_)) | (_, some(0)) => none
    (some(seconds), _) => Query { ..query, wait: seconds, count: count else 1 }
  }
}

fn nonempty_text(value: json.Node) -> Str? {
  text = try value.as_text()
  if text.is_empty() { none } else { text }
}

fn named_texts(value: json.Node) -> List<(Text, Text)>? {
  :object(members) = value.value() else return none
  var pairs = List<(Text, Text)>()
  for member in members { pairs.push((member.name, try member.value.as_text())) }
  pairs
}

// No id or count of messages reaches the largest Int, so any larger number means the same.
fn whole_number(value: json.Node) -> Int? {
  :number(digits) = value.value() else return none
  if not digits.bytes.all(byte => byte.is_digit()) { return none }
  digits.to_int() else Int.max_value()
}
