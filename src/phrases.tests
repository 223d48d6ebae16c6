expect Phrase.new("CAFé ORDER").is_in("Café order")
expect not Phrase.new("CAFÉ").is_in("Café order")
expect not Phrase.new(each("a*c", "a?c", "a.c", "a%c", "a_c", "[a]bc")).is_in("abc")
expect not Phrase.new("a b").is_in("ab") and not Phrase.new("ab").is_in("a b")
expect Phrase.new(" 48 ").is_in("is\n48\n") and not Phrase.new(" 48 ").is_in("1482")

table Blank             | text: Str {
  space                 | " "
  tab                   | "\t"
  carriage_return       | "\r"
  line_feed             | "\n"
  no_break_space        | "\u{a0}"
  narrow_no_break_space | "\u{202f}"
  line_separator        | "\u{2028}"
}

type Gap = List<Blank> where 1 <= it.size <= 3

// No word is part of another. The last byte of "à" is also that of a no-break space.
table Word | spelling: Str | other_spelling: Str {
  code     | "code"        | "CODE"
  accented | "voilà"       | "VOILà"
  number   | "48"          | "48"
}

data Written { word: Word, is_respelled: Bool, gap: Gap }
type Wanted = List<Written> where 1 <= it.size <= 3

fn write(words: [Written]) -> Text {
  words
    .map(written => {
      spelling = if written.is_respelled {
        written.word.other_spelling
      } else {
        written.word.spelling
      }

      "{spelling}{written.gap.map(blank => blank.text).join("")}"
    })
    .join("")
}

test "a phrase is found just where its words follow one another, however they're spaced" (
  phrase: Wanted,
  text: List<Written>,
) {
  (wanted, words) = (phrase.map(written => written.word), text.map(written => written.word))
  is_there =
    List.filled_by(words.size, at => at).any(at => words[at..].first_items(wanted.size) == wanted)
  expect Phrase.new(write(phrase)).is_in(write(text)) == is_there
}
