// What a test is shown of a message.
import format
import json { Json }
import ./envelope { Address }
import ./letter
import ./mailroom { Message }
import ./requests { View }

pub type Answer = json(Text) | bytes(List<u8>)

// The sender and recipients are the envelope's.
pub data Summary {
  id: Int,
  sender: Address?,
  recipients: List<Address>,
  subject: Text?,
  received: Moment,
  size: Size,
}

pub Summary is Json { writes_null = true }

data Details is Json {
  summary: format.Flat<Summary>,
  headers: List<letter.Header>,
  parts: List<letter.PartOutline>,
  problems: List<Text>,
}

pub fn summarize(message: Message) -> Summary {
  Summary {
    id: message.id,
    sender: message.mail.envelope.sender,
    recipients: message.mail.envelope.recipients,
    subject: message.mail.subject,
    received: message.mail.received,
    size: message.mail.content.size,
  }
}

pub fn show(message: Message, view: View) -> Answer {
  // Nothing is added to a message's bytes or a file's, or taken from them.
  claim if view is :raw { succeeds and result == :bytes(message.mail.content.value) }
  claim if succeeds and view is :file(number) {
    last letter.open(message.mail.content.value, message.mail.ambiguous_dots) returned opened
      and last letter.Letter.file_bytes(source, number) returned bytes
      and identical(source, opened)
      and result == :bytes(bytes)
  }

  match view {
    :raw => :bytes(message.mail.content.value)
    :details => :json(json.encode(details_of(message)))
    :part(number) => :bytes(open(message).part_bytes(number))
    :text => :json(json.encode(open(message).text()))
    :html => :json(json.encode(open(message).html()))
    :links => :json(json.encode(open(message).links()))
    :files => :json(json.encode(open(message).files()))
    :file(number) => :bytes(open(message).file_bytes(number))
  }
}

fn open(message: Message) -> letter.Letter {
  letter.open(message.mail.content.value, message.mail.ambiguous_dots)
}

fn details_of(message: Message) -> Details {
  opened = open(message)
  Details {
    summary: format.Flat(summarize(message)),
    headers: opened.headers(),
    parts: opened.outline(),
    problems: opened.problem_names(),
  }
}
