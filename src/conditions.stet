// Decides whether a message is one that a FIND means.
import ./letter { Letter }
import ./mailroom { Mail }
import ./refusals { Refusal }
import ./requests { Query }

// `to` and `after` aren't tested here, since the mailroom picks messages by those.
pub fn are_met(query: Query, mail: Mail) -> Bool fails Refusal {
  if not are_met_unopened(query, mail) { return false }
  if not query.needs_opening() { return true }
  are_met_inside(query, letter.open(mail.content.value, mail.ambiguous_dots))
}

fn are_met_unopened(query: Query, mail: Mail) -> Bool {
  if query.sender is some(sender)
      and not sender.equals_no_case_ascii(mail.envelope.sender else "") {
    return false
  }

  phrase = query.subject else return true
  mail.subject is some(subject) and phrase.is_in(subject)
}

fn are_met_inside(query: Query, opened: Letter) -> Bool fails Refusal {
  opened.check_fully_read()
  if not query.headers.is_empty() and not has_headers(opened.headers(), query.headers) {
    return false
  }

  if query.file is some(name) and not opened.file_names().has(name) { return false }
  if query.text is some(phrase) and not opened.text_versions().any(text => phrase.is_in(text)) {
    return false
  }

  // This is last, since too many links only matter in a message that meets all the rest.
  url_part = query.link else return true
  opened.links().any(link => link.url.contains(url_part))
}

fn has_headers(headers: [letter.Header], wanted: [(Text, Text)]) -> Bool {
  wanted.all(((name, value)) => {
    headers.any(header => header.name.equals_no_case_ascii(name) and header.value == value)
  })
}
