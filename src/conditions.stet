// Decides whether a message is one that a FIND means.
import ./mailroom { Mail }
import ./requests { Query }

// `to` and `after` aren't tested here, since the mailroom picks messages by those.
pub fn are_met(query: Query, mail: Mail) -> Bool {
  if query.sender is some(sender)
      and not sender.equals_no_case_ascii(mail.envelope.sender else "") {
    return false
  }

  phrase = query.subject else return true
  mail.subject is some(subject) and phrase.is_in(subject)
}
