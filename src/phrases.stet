// Finds a phrase in a text, whatever its ASCII case and wherever its lines wrap.

pub type Phrase { folded: Text }

pub fn Phrase.new(text: Str) -> Phrase { Phrase { folded: fold(text) } }

pub fn Phrase.is_in(self, text: Str) -> Bool { fold(text).contains(@folded) }

// Lowers ASCII letters, and makes each run of whitespace one space.
fn fold(text: Str) -> Text {
  var folded = "", is_after_space = false
  for character in text.chars {
    is_space = character.is_space()
    if not is_space {
      folded.push_char(character.lower_ascii())
    } else if not is_after_space {
      folded.push(' ')
    }

    is_after_space = is_space
  }

  folded
}
