// The kept messages, and each recipient's inbox. All connections share them, so a panic here would
// end the server.
must only panic explicitly

import tasks
import ./envelope { Envelope }

// What a message is charged for its own records, and again for each recipient's.
const overhead = 1024

pub const mail_arrived = tasks.Notify.new()

pub shared port Kept = Mailroom { deliver, find, inbox, inbox_size, all, clear }

// A message's content is exactly what the application wrote.
pub data Mail { envelope: Envelope, received: Moment, subject: Text?, content: List<u8> }
pub data Message { id: Int, mail: Frozen<Mail> }
pub data Full {}

// Messages are in order of arrival, and their ids count up to `last_id`. An inbox is stored
// under its `mailbox_of`.
pub type Mailroom {
  room: Size,
  capacity: Size,
  last_id: Size = 0,
  messages: List<Message> = [],
  inboxes: Map<Text, List<Message>> = Map(),
}

pub fn Mailroom.new(capacity: Size) -> Mailroom { Mailroom { room: capacity, capacity } }

// Addresses that differ only in case share an inbox.
fn mailbox_of(address: Str) -> Text { address.lower_ascii() }

fn Mail.cost(self) -> Int {
  @content.size + (@subject?.size else 0) + overhead * (1 + @envelope.recipients.size)
}

// Returns the message's id. Older mail is never dropped to make room.
pub fn Mailroom.deliver(edit self, take mail: Frozen<Mail>) -> Int fails Full {
  cost = mail.cost()
  if cost > @room { fail Full {} }
  @room -= cost

  @last_id += 1
  message = Message { id: @last_id, mail }
  for mailbox in Set.of(mail.envelope.recipients.map(address => mailbox_of(address))) {
    @inboxes.get_or_insert(mailbox, []).push(message)
  }

  @messages.push(message)
  mail_arrived.wake_all()
  message.id
}

pub fn Mailroom.find(self, id: Int) -> Message? {
  if not (1 <= id <= @last_id) { return none }
  newer_count = @last_id - id
  @messages.get(@messages.size - 1 - newer_count)
}

pub fn Mailroom.inbox(self, address: Str) -> List<Message> {
  @inboxes.get(mailbox_of(address)) else []
}

pub fn Mailroom.inbox_size(self, address: Str) -> Size {
  @inboxes.get(mailbox_of(address))?.size else 0
}

pub fn Mailroom.all(self) -> List<Message> { @messages }

// Returns how many messages there were. Their ids aren't used again, so a test that still holds one
// can't read someone else's mail by it.
pub fn Mailroom.clear(edit self) -> Size {
  count = @messages.size
  @messages = []
  @inboxes = Map()
  @room = @capacity
  count
}
