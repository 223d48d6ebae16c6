// The kept messages, and each recipient's inbox. All connections share them, so a panic here would
// end the server.
must only panic explicitly

import bitset { BitSet }
import sorted { Entry, SortedMap }
import tasks
import ./envelope { Envelope }

// What a message is charged for its own records, and again for each recipient's.
const overhead = 1024

pub const mail_arrived = tasks.Notify.new()

pub shared port Kept = Mailroom {
  deliver,
  find,
  has,
  inbox,
  inbox_size,
  all,
  newer_than,
  has_newer_than,
  mark,
  reading_ceiling,
  recount_reading_ceiling,
  clear,
  clear_inbox,
}

// A message's content is exactly what the application wrote, except that it may have meant two dots
// at each offset in `ambiguous_dots`.
pub data Mail {
  envelope: Envelope,
  received: Moment,
  accepted: MonotonicTime,  // A wait goes by this, since the time of day can be changed.
  subject: Text?,
  content: Frozen<List<u8>>,
  ambiguous_dots: BitSet,
  memory_to_read: Size,
} where not envelope.recipients.is_empty()

pub data Message { id: Int, mail: Frozen<Mail> }
pub data Full {}

// A message is stored under its id, and an inbox under its `mailbox_of`.
pub type Mailroom {
  room: Size,
  capacity: Size,
  last_id: Size = 0,
  messages: SortedMap<Int, Message> = SortedMap.new(),
  inboxes: Map<Text, List<Message>> = Map(),
  holders: Map<Int, Set<Text>> = Map(),  // The mailboxes that still have each message.
  reading_ceiling: Size = 0,
}
  // Each id names one message.
  claim are_stored_by_id(@messages) and is_oldest_first(@kept())
  claim every message in @kept() { 1 <= message.id <= @last_id }

  // An inbox has each kept message that it's a holder of, once and in order, and no others.
  claim every mailbox: Text {
    filed(@inboxes, mailbox) == @kept().filter(message => holds(@holders, mailbox, message.id))
  }

  // Only the envelope's recipients hold a message, and it's only kept while one of them does.
  claim every message in @kept(), mailbox: Text {
    if holds(@holders, mailbox, message.id) { goes_to(mailbox, message.mail.value) }
  }

  claim every id: Int { @holders.has(id) == @messages.has(id) }
  claim every _, mailboxes in @holders { not mailboxes.is_empty() }

  // Nothing but clearing removes or changes a message, or takes it from an inbox.
  claim every method except [clear, clear_inbox] { (old self).kept().is_prefix_of(@kept()) }
  claim every method except [clear, clear_inbox] {
    every mailbox: Text {
      filed(old @inboxes, mailbox).is_prefix_of(filed(@inboxes, mailbox))
    }
  }

  // The room that's left is exactly what the kept messages don't take up.
  claim @room + @kept().sum(message => charge_for(message.mail.value)) == @capacity
  claim every method { @capacity == old @capacity }

  claim every message in @kept() { message.mail.memory_to_read <= @reading_ceiling }

// The kept messages, in order of arrival.
spec fn Mailroom.kept(self) -> [Message] { values_of(@messages) }

spec fn values_of(messages: SortedMap<Int, Message>) -> [Message] {
  messages.entries().map(entry => entry.value)
}

spec fn are_stored_by_id(messages: SortedMap<Int, Message>) -> Bool {
  messages.is_valid() and every entry in messages.entries() { entry.key == entry.value.id }
}

// A message counts its bytes, its subject, 1 KiB, and 1 KiB for each recipient.
spec fn charge_for(mail: Mail) -> Int {
  subject_size = if mail.subject is some(subject) { subject.size } else { 0 }
  mail.content.size + subject_size + 1024 + 1024 * mail.envelope.recipients.size
}

spec fn filed(inboxes: Map<Text, List<Message>>, mailbox: Str) -> [Message] {
  if inboxes.get(mailbox) is some(messages) { messages } else { [] }
}

spec fn holds(holders: Map<Int, Set<Text>>, mailbox: Str, id: Int) -> Bool {
  holders.get(id) is some(mailboxes) and mailboxes.has(mailbox)
}

spec fn Mailroom.received_by(self, address: Str) -> [Message] {
  filed(@inboxes, address.lower_ascii())
}

spec fn goes_to(mailbox: Str, mail: Mail) -> Bool {
  any recipient in mail.envelope.recipients { recipient.lower_ascii() == mailbox }
}

spec fn is_recipient(address: Str, mail: Mail) -> Bool { goes_to(address.lower_ascii(), mail) }

spec fn is_oldest_first(messages: [Message]) -> Bool {
  every later in 0..messages.size, earlier in 0..later { messages[earlier].id < messages[later].id }
}

pub fn Mailroom.new(capacity: Size) -> Mailroom {
  claim result.kept().is_empty() and result.room == capacity and result.last_id == 0
  claim every address: Text { result.received_by(address).is_empty() }

  Mailroom { room: capacity, capacity }
}

// Addresses that differ only in case share an inbox.
fn mailbox_of(address: Str) -> Text { address.lower_ascii() }

pub fn Mail.cost(self) -> Int {
  @content.size + (@subject?.size else 0) + overhead * (1 + @envelope.recipients.size)
}

// Returns the message's id. Older mail is never dropped to make room.
pub fn Mailroom.deliver(edit self, take mail: Frozen<Mail>) -> Int fails Full {
  claim fails == (charge_for(mail.value) > old @room)
  claim if succeeds { @room == old @room - charge_for(mail.value) }
  claim if fails { identical(self, old self) }

  // Each of the envelope's recipients gets one copy, nobody else gets any, and no inbox loses any.
  claim if succeeds {
    every address: Text {
      if is_recipient(address, mail.value) {
        @received_by(address) == (old self).received_by(address) + [Message { id: result, mail }]
      } else {
        @received_by(address) == (old self).received_by(address)
      }
    }
  }

  // The message is kept as it came, under an id that has never been used.
  claim if succeeds {
    @kept() == (old self).kept() + [Message { id: result, mail }]
  }

  claim if succeeds { result == @last_id and result == old @last_id + 1 }

  cost = mail.cost()
  if cost > @room { fail Full {} }
  @room -= cost
  @reading_ceiling = max(@reading_ceiling, mail.memory_to_read)

  @last_id += 1
  message = Message { id: @last_id, mail }
  mailboxes = mailboxes_of(mail.envelope)
  file_under(edit @inboxes, mailboxes, message)
  @holders[message.id] = mailboxes
  store(edit @messages, message)
  prove every name: Text {
    filed(@inboxes, name) == values_of(@messages).filter(other => holds(@holders, name, other.id))
  } by {
    joins_inbox((old self).kept(), message, old @holders, @holders, name)
  }

  mail_arrived.wake_all()
  message.id
}

proof fn joins_inbox(
  older: [Message],
  message: Message,
  before: Map<Int, Set<Text>>,
  after: Map<Int, Set<Text>>,
  mailbox: Str,
) {
  require every other in older {
    holds(after, mailbox, other.id) == holds(before, mailbox, other.id)
  }

  claim identical(
    (older + [message]).filter(other => holds(after, mailbox, other.id)),
    older.filter(other => holds(before, mailbox, other.id))
      + if holds(after, mailbox, message.id) { [message] } else { [] },
  )

  filter_same(
    older,
    other => holds(after, mailbox, other.id),
    other => holds(before, mailbox, other.id),
  )
}

fn store(edit messages: SortedMap<Int, Message>, message: Message) {
  proved require are_stored_by_id(messages)
  proved require every older in values_of(messages) { older.id < message.id }
  claim are_stored_by_id(messages) and values_of(messages) == values_of(old messages) + [message]
  claim values_of(old messages).is_prefix_of(values_of(messages))
  claim every id: Int {
    messages.has(id) == (id == message.id or (old messages).has(id))
  }

  proof counts_below(messages.entries(), message.id, messages.entries().size)
  _ = messages.put(message.id, message)
}

// The map's claims give a key's place as `count_below`.
proof fn counts_below(entries: [Entry<Int, Message>], id: Int, place: Int) {
  require 0 <= place <= entries.size
  require every at in 0..place { entries[at].key < id }
  require place == entries.size or entries[place].key >= id
  claim sorted.count_below(entries, id) == place

  if place > 0 { counts_below(entries[1..], id, place - 1) }
}

fn mailboxes_of(addressed: Envelope) -> Set<Text> {
  claim every mailbox: Text {
    result.has(mailbox)
      == any recipient in addressed.recipients { recipient.lower_ascii() == mailbox }
  }

  Set.of(addressed.recipients.map(address => mailbox_of(address)))
}

fn file_under(edit inboxes: Map<Text, List<Message>>, mailboxes: Set<Text>, message: Message) {
  claim every name: Text {
    filed(inboxes, name)
      == filed(old inboxes, name) + if mailboxes.has(name) { [message] } else { [] }
  }

  claim every name: Text { filed(old inboxes, name).is_prefix_of(filed(inboxes, name)) }

  for mailbox in mailboxes {
    invariant every name: Text {
      filed(inboxes, name)
        == filed(old inboxes, name)
          + if mailboxes.has(name) and not _rest.has(name) { [message] } else { [] }
    }

    inboxes.get_or_insert(mailbox, []).push(message)
  }
}

pub fn Mailroom.find(self, id: Int) -> Message? {
  claim if result is some(found) { found.id == id and @kept().has(found) }
  claim if result is none {
    every message in @kept() { message.id != id }
  }

  @messages.get(id)
}

// Whether the message is in that address's inbox, or else is kept at all.
pub fn Mailroom.has(self, id: Int, address: Text?) -> Bool {
  claim result == match address {
    some(asked) => any message in @received_by(asked) { message.id == id }
    none => @find(id) is not none
  }

  mailboxes = @holders.get(id) else return false
  recipient = address else return true
  mailboxes.has(mailbox_of(recipient))
}

pub fn Mailroom.inbox(self, address: Str) -> List<Message> {
  claim result == @received_by(address)
  claim every message in result {
    @kept().has(message) and is_recipient(address, message.mail.value)
  }

  claim is_oldest_first(result)

  @inboxes.get(mailbox_of(address)) else []
}

pub fn Mailroom.inbox_size(self, address: Str) -> Size {
  claim result == @received_by(address).size

  @inboxes.get(mailbox_of(address))?.size else 0
}

pub fn Mailroom.all(self) -> List<Message> {
  claim result == @kept()

  @messages.values()
}

// Returns the messages whose ids are greater than `id`, in that address's inbox or else in all
// mail.
pub fn Mailroom.newer_than(self, id: Int, address: Text?) -> List<Message> {
  claim result == match address {
    some(asked) => @received_by(asked).filter(message => message.id > id)
    none => @kept().filter(message => message.id > id)
  }

  claim is_oldest_first(result)

  recipient = address else return stored_after(@messages, id)
  newer_in(@inboxes.get(mailbox_of(recipient)) else return [], id)
}

pub fn Mailroom.has_newer_than(self, id: Int, address: Text?) -> Bool {
  claim result == not @newer_than(id, address).is_empty()

  recipient = address else return @messages.last() is some(newest) and newest.key > id
  @inboxes.get(mailbox_of(recipient)) is some(messages) and ends_after(messages, id)
}

fn stored_after(messages: SortedMap<Int, Message>, id: Int) -> List<Message> {
  proved require are_stored_by_id(messages)
  claim result == values_of(messages).filter(message => message.id > id)

  proof splits_at(messages.entries(), id)
  messages.iter().greater_than(id).map((_, message) => message)
}

proof fn splits_at(entries: [Entry<Int, Message>], id: Int) {
  require sorted.is_ascending(entries)
  require every entry in entries { entry.key == entry.value.id }
  claim sorted.entries_above(entries, id).map(entry => entry.value)
    == entries.map(entry => entry.value).filter(message => message.id > id)

  sorted.ranges_split_at_key(entries, sorted.WrappedKey { key: id })
}

fn ends_after(messages: [Message], id: Int) -> Bool {
  messages.last() is some(newest) and newest.id > id
}

fn newer_in(messages: [Message], id: Int) -> List<Message> {
  proved require is_oldest_first(messages)
  claim result == messages.filter(message => message.id > id)

  messages[messages.partition_point(message => message.id <= id)..]
}

// Returns the id of the last message that was accepted, even if it has been cleared, or else 0.
pub fn Mailroom.mark(self) -> Size {
  // No kept message is after the mark, and `deliver` gives the next one the id that follows it.
  claim result == @last_id
  claim every message in @kept() { message.id <= result }

  @last_id
}

// No kept message takes more memory than this to read. Clearing an inbox doesn't lower it, since
// that would mean going through all the other mail.
pub fn Mailroom.reading_ceiling(self) -> Size {
  claim every message in @kept() { message.mail.memory_to_read <= result }

  @reading_ceiling
}

// Makes `reading_ceiling` exact.
pub fn Mailroom.recount_reading_ceiling(edit self) {
  claim @reading_ceiling == 0
    or any message in @kept() { message.mail.memory_to_read == @reading_ceiling }

  @reading_ceiling = @all().map(message => message.mail.memory_to_read).max() else 0
}

// Returns how many messages there were. Their ids aren't used again, so a test that still holds one
// can't read someone else's mail by it.
pub fn Mailroom.clear(edit self) -> Size {
  claim result == (old self).kept().size
  claim @kept().is_empty() and @last_id == old @last_id and @room == @capacity
  claim every address: Text { @received_by(address).is_empty() }

  count = @messages.size
  @messages = SortedMap.new()
  @inboxes = Map()
  @holders = Map()
  @room = @capacity
  @reading_ceiling = 0
  count
}

// Returns how many messages that inbox had.
pub fn Mailroom.clear_inbox(edit self, address: Str) -> Size {
  claim result == (old self).received_by(address).size
  claim @received_by(address).is_empty() and @last_id == old @last_id

  // Nobody else loses any mail, even a message that they shared with this address.
  claim every other: Text {
    if other.lower_ascii() != address.lower_ascii() {
      @received_by(other) == (old self).received_by(other)
    }
  }

  mailbox = mailbox_of(address)
  cleared = @inboxes.swap_remove(mailbox) else return 0
  prove is_oldest_first(cleared)  // So discarding one leaves the later ones.
  for at, message in cleared {
    // The mailroom's claims hold throughout, except that this mailbox still holds the later ones.
    invariant are_stored_by_id(@messages) and is_oldest_first(values_of(@messages))
    invariant every other in values_of(@messages) { (old self).kept().has(other) }
    invariant every later in at..cleared.size { values_of(@messages).has(cleared[later]) }
    invariant @room + values_of(@messages).sum(other => charge_for(other.mail.value)) == @capacity
    invariant every id: Int { @holders.has(id) == @messages.has(id) }
    invariant every _, mailboxes in @holders { not mailboxes.is_empty() }
    invariant every done in 0..at { not holds(@holders, mailbox, cleared[done].id) }
    invariant every name: Text, id: Int {
      if holds(@holders, name, id) {
        holds(old @holders, name, id)
      } else {
        name == mailbox or not holds(old @holders, name, id)
      }
    }

    invariant every name: Text {
      name == mailbox
        or filed(old @inboxes, name)
          == values_of(@messages).filter(other => holds(old @holders, name, other.id))
    }

    if release(edit @holders, mailbox, message.id) {
      spec before = values_of(@messages)
      discard(edit @messages, message)

      // The rest of this inbox is still kept, and no other inbox had this message.
      prove every later in at + 1..cleared.size {
        cleared[later].id != message.id and before.has(cleared[later])
      }

      prove every later in at + 1..cleared.size { values_of(@messages).has(cleared[later]) }
      prove every name: Text {
        if name != mailbox {
          before
              .filter(other => other.id != message.id)
              .filter(other => holds(old @holders, name, other.id))
            == before.filter(other => holds(old @holders, name, other.id))
        }
      } by {
        leaves_inbox(before, old @holders, name, message.id)
      }

      @room += message.mail.cost()
    }
  }

  prove every other in values_of(@messages) { not holds(@holders, mailbox, other.id) }
  proof filter_none(values_of(@messages), other => holds(@holders, mailbox, other.id))
  prove every name: Text {
    if name != mailbox {
      values_of(@messages).filter(other => holds(@holders, name, other.id))
        == values_of(@messages).filter(other => holds(old @holders, name, other.id))
    }
  } by {
    filter_same(
      values_of(@messages),
      other => holds(@holders, name, other.id),
      other => holds(old @holders, name, other.id),
    )
  }

  cleared.size
}

proof fn leaves_inbox(messages: [Message], holders: Map<Int, Set<Text>>, mailbox: Str, id: Int) {
  claim if not holds(holders, mailbox, id) {
    messages.filter(other => other.id != id).filter(other => holds(holders, mailbox, other.id))
      == messages.filter(other => holds(holders, mailbox, other.id))
  }
}

fn discard(edit messages: SortedMap<Int, Message>, message: Message) {
  proved require are_stored_by_id(messages) and is_oldest_first(values_of(messages))
  proved require values_of(messages).has(message)
  claim are_stored_by_id(messages) and is_oldest_first(values_of(messages))
  claim identical(
    values_of(messages),
    values_of(old messages).filter(other => other.id != message.id),
  )
  claim every id: Int {
    messages.has(id) == (id != message.id and (old messages).has(id))
  }

  claim values_of(messages).sum(other => charge_for(other.mail.value))
      + charge_for(message.mail.value)
    == values_of(old messages).sum(other => charge_for(other.mail.value))

  spec before = values_of(messages)
  spec place = before.find(message) else 0

  // The map removes the entry at that same place.
  prove messages.entries()[place].key == message.id
  proof messages.is_ascending_when_valid()  // So each key before that place is smaller.
  proof counts_below(messages.entries(), message.id, place)  // So the map looks there.
  _ = messages.remove(message.id)

  // Only that entry is gone.
  prove identical(
    messages.entries(),
    (old messages).entries()[..place] + (old messages).entries()[place + 1..],
  )
  prove identical(values_of(messages), before[..place] + before[place + 1..])
  proof leaves_rest(before, place)
}

proof fn leaves_rest(messages: [Message], place: Int) {
  require is_oldest_first(messages) and 0 <= place < messages.size
  claim identical(
    messages.filter(other => other.id != messages[place].id),
    messages[..place] + messages[place + 1..],
  )
}

// Takes the mailbox off a message's holders, and returns true if it was the last.
fn release(edit holders: Map<Int, Set<Text>>, mailbox: Str, id: Int) -> Bool {
  proved require every _, mailboxes in holders { not mailboxes.is_empty() }
  claim every _, mailboxes in holders { not mailboxes.is_empty() }
  claim every other: Int {
    holders.has(other) == ((old holders).has(other) and not (result and other == id))
  }

  claim every name: Text, other: Int {
    holds(holders, name, other)
      == (holds(old holders, name, other) and not (name == mailbox and other == id))
  }

  edit mailboxes = holders.get(id) else panic("a message in an inbox has holders")
  mailboxes.swap_remove(mailbox)
  if not mailboxes.is_empty() { return false }
  holders.swap_remove(id)
  true
}
