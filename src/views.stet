// What a test is shown of a message.
import json { Json }
import ./envelope { Address }
import ./mailroom { Message }
import ./requests { View }

pub type Answer = json(Text) | bytes(List<u8>)

// The sender and recipients are the envelope's.
pub data Summary {
  id: Int,
  sender: Address?,
  recipients: List<Address>,
  received: Moment,
  size: Size,
}

pub Summary is Json { writes_null = true }

pub fn summarize(message: Message) -> Summary {
  Summary {
    id: message.id,
    sender: message.mail.envelope.sender,
    recipients: message.mail.envelope.recipients,
    received: message.mail.received,
    size: message.mail.content.size,
  }
}

pub fn show(message: Message, view: View) -> Answer {
  match view {
    :raw => :bytes(message.mail.content)
  }
}
