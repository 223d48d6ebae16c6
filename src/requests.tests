import ./commands

// The characters that mean something in a path or a request, and some that don't.
table Symbol | text: Str {
  letter     | "a"
  capital    | "B"
  accented   | "é"
  digit      | "1"
  at         | "@"
  colon      | ":"
  space      | " "
  backslash  | "\\"
  opening    | "<"
  closing    | ">"
}

type Chunk = bare(Symbol) | quoted(List<Symbol>)

test "any recipient that's accepted can be asked about" (chunks: List<Chunk>) {
  path = chunks
    .map(chunk => match chunk {
      :bare(symbol) => "{symbol.text}"
      :quoted(symbols) => "\"{symbols.map(symbol => symbol.text).join("")}\""
    })
    .join("")
  command = commands.parse("RCPT TO:<{path}>") catch _ { return }
  :recipient(address) = command else panic("RCPT names a recipient")

  // After a source route there can be a space or a bracket at the start, which needs brackets.
  spellings: List<Text> = if address == path { ["<{address}>", path] } else { ["<{address}>"] }
  for spelling in spellings {
    expect parse("LIST {spelling}") is some(:list(some(listed))) and listed == address
    expect parse("CLEAR {spelling}") is some(:clear(some(cleared))) and cleared == address
    expect parse("wait  5  2  {spelling} ") is some(:wait(5, 2, awaited)) and awaited == address
  }
}

test "each request about a message names its id and its view" {
  expect parse("RAW 7") == :read(7, :raw)
  expect parse("SHOW 7") == :read(7, :details)
  expect parse("PART 7 2") == :read(7, :part(2))
  expect parse("TEXT 7") == :read(7, :text)
  expect parse("HTML 7") == :read(7, :html)
  expect parse("LINKS 7") == :read(7, :links)
  expect parse("FILES 7") == :read(7, :files)
  expect parse("FILE 7 2") == :read(7, :file(2))
}

// An empty address mustn't be taken for everyone's.
expect parse("LIST <>") == :list("")
expect parse("CLEAR <>") == :clear("")

test "LIST and CLEAR mean everyone's mail by themselves, and nothing before a blank" {
  (verb, everyone): (Str, Request) = each(("LIST", :list(none)), ("clear", :clear(none)))
  expect parse(verb) == everyone and parse(" {verb}") == everyone
  blanks = [" ", "\t", "\r", "\u{B}", "\u{C}", "\u{A0}", "\u{3000}"]
  for first in blanks {
    for second in blanks[..] + [""] { expect parse("{verb}{first}{second}") is none }
  }
}

expect parse("WAIT 5 1\tann@x") == :wait(5, 1, "ann@x")

type Blank = u8 where it is (' ' | '\t')
type Gap = List<Blank> where 1 <= it.size <= 3

test "a request means the same whatever blanks are between its words" (gaps: [Gap; 4]) {
  words: List<Text> = each(
    ["WAIT", "5", "1", `"a b"@x`],
    ["LIST", "<ann@x>"],
    ["FILE", "7", "2"],
    ["MARK"],
    ["CLEAR", `"a b"@x`],
  )
  var line = List<u8>()
  for at, word in words {
    line.extend(concat([word, gaps[at].map(blank => u8(blank))]))
  }

  expect parse(line) is some(request) and parse(words.join(" ")) == request
}

// ## FIND

expect parse("FIND \{}") == :find(Query {})

expect parse(`find { "to": "<a  b@x>", "sender": "<>", "after": 7, "subject": "\u00e9" } `)
  == :find(Query { to: "a  b@x", sender: "", after: 7, subject: Phrase.new("é") })

expect parse(`FIND {"after":99999999999999999999}`) == :find(Query { after: Int.max_value() })

expect parse(`FIND {"wait":0}`) == :find(Query { wait: 0, count: 1 })
expect parse(`FIND {"count":3,"wait":600}`) == :find(Query { wait: 600, count: 3 })

test "a wait is up to 600 whole seconds, and a count is 1 or more and needs a wait" {
  for wait in ["601", "-1", "1.5", `"1"`, "null"] {
    expect parse("FIND \{\"wait\":{wait}}") is none
  }

  for count in ["0", "-1", "1.5", `"1"`, "null"] {
    expect parse("FIND \{\"wait\":1,\"count\":{count}}") is none
  }

  for count in 0..=2 { expect parse("FIND \{\"count\":{count}}") is none }
}

test "FIND takes just one JSON object, whose keys are known and aren't repeated" {
  arguments = each(
    "",
    "[]",
    "null",
    `"to"`,
    `{`,
    `{} {}`,
    `{} x`,
    `{"after":1,}`,
    `{"subjet":"a"}`,
    `{"To":"a@x"}`,
    `{"to":"a@x","to":"a@x"}`,
    `{"to":"a@x","t\u006f":"b@x"}`,
    `{"subject":"\ud83d"}`,
  )
  expect parse("FIND {arguments}") is none
}

test "a value of the wrong type or out of range is refused" {
  not_text = ["null", "1", "true", `["a"]`, `{}`]
  not_whole = ["null", "-1", "1.5", "1.0", "1e2", `"1"`, `"9007199254740993"`, "true", "[1]"]
  wrong_values: List<(Text, List<Str>)> = [
    ("to", not_text + [`""`]),
    ("sender", not_text),
    ("after", not_whole),
    ("subject", not_text + [`""`]),
    ("text", not_text + [`""`]),
    ("link", not_text + [`""`]),
    ("file", not_text + [`""`]),
    ("headers", ["null", `"a"`, "[]", `{"a":1}`, `{"a":null}`, `{"a":{}}`, `{"a":"b","a":"b"}`]),
  ]
  for (key, values) in wrong_values {
    for value in values { expect parse("FIND \{\"{key}\":{value}}") is none }
  }
}
