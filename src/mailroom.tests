fn mail_for(recipients: List<envelope.Address>, content: Str = "") -> Frozen<Mail> {
  Frozen.of(Mail {
    envelope: Envelope { sender: "app@x", recipients },
    received: Moment.epoch(),
    accepted: Clock.monotonic(),
    subject: none,
    content: Frozen.of(copy content.bytes),
    ambiguous_dots: BitSet.new(),
    memory_to_read: 4 * content.size,
  })
}

fn Mailroom.ids_for(self, address: Str) -> List<Int> { @inbox(address).map(message => message.id) }

test "a recipient who's named twice, in any case, gets one copy" {
  var mailroom = Mailroom.new(1 << 20)
  expect mailroom.deliver(mail_for(["ann@x", "bob@x", "ANN@X", "ann@x"])) == 1
  expect mailroom.deliver(mail_for(["ann+tag@x", "Bob@x"])) == 2
  expect mailroom.ids_for("Ann@x") == [1]
  expect mailroom.ids_for("bob@x") == [1, 2]
  expect mailroom.ids_for("app@x") == []
}

test "a full mailroom refuses new mail and keeps the old, until it's cleared" {
  var mailroom = Mailroom.new(4100)
  expect mailroom.deliver(mail_for(["ann@x"], "ab")) == 1
  expect mailroom.deliver(mail_for(["ann@x"], "abc")) fails Full {}
  expect mailroom.deliver(mail_for(["ann@x"], "ab")) == 2
  expect mailroom.ids_for("ann@x") == [1, 2]

  expect mailroom.clear() == 2
  expect mailroom.deliver(mail_for(["ann@x"], "abc")) == 3
  expect mailroom.ids_for("ann@x") == [3]
  expect mailroom.find(each(Int.min_value(), 0, 1, 2, 4, Int.max_value())) is none
}

test "a shared message stays as it is, and takes its room, until its last recipient is cleared" {
  var mailroom = Mailroom.new(4096)
  shared_mail = mail_for(["ann@x", "bob@x", "BOB@x"])
  expect mailroom.deliver(shared_mail) == 1

  (first, last) = each(("ann@x", "Bob@x"), ("bob@x", "ANN@x"))
  expect mailroom.clear_inbox(first) == 1
  expect mailroom.clear_inbox(first) == 0
  expect mailroom.ids_for(first) == [] and mailroom.ids_for(last) == [1]
  expect mailroom.find(1) == Message { id: 1, mail: shared_mail }
  expect mailroom.room == 0

  expect mailroom.clear_inbox(last) == 1
  expect mailroom.find(1) is none and mailroom.room == 4096
  expect mailroom.inboxes.is_empty() and mailroom.holders.is_empty()
}

test "the memory that's kept for reading follows the mail that takes the most" {
  var mailroom = Mailroom.new(1 << 20)
  for (recipient, content) in [("ann@x", "abc"), ("bob@x", "a")] {
    _ = mailroom.deliver(mail_for([try envelope.Address.of(recipient)], content))
  }

  expect mailroom.reading_ceiling() == 12
  expect mailroom.clear_inbox("ann@x") == 1
  mailroom.recount_reading_ceiling()
  expect mailroom.reading_ceiling() == 4
  expect mailroom.clear() == 1 and mailroom.reading_ceiling() == 0
}

table Person | address: Str | owner: Int {
  ann        | "ann@x"      | 0
  loud_ann   | "ANN@X"      | 0
  bob        | "bob@x"      | 1
  other_bob  | "bob@y"      | 2
}

type Recipients = List<Person> where it.size >= 1
type Step = send(Recipients) | clear | clear_inbox(Person)

// `people` are the recipients who haven't been cleared since.
data Sent { id: Int, people: List<Person>, cost: Int }

fn Sent.is_for(self, reader: Person) -> Bool { @people.any(person => person.owner == reader.owner) }

test "inboxes agree with a plain list of what was sent" (steps: List<Step>) {
  var mailroom = Mailroom.new(1 << 40), sent = List<Sent>(), last_id = 0
  for step in steps {
    match step {
      :send(people) => {
        last_id += 1
        addresses = people.filter_map(person => envelope.Address.of(person.address))
        expect mailroom.deliver(mail_for(addresses, "{last_id}")) == last_id
        sent.push(Sent { id: last_id, people, cost: "{last_id}".size + 1024 + 1024 * people.size })
      }
      :clear => {
        expect mailroom.clear() == sent.size
        sent.clear()
      }
      :clear_inbox(reader) => {
        expect mailroom.clear_inbox(reader.address) == sent.count(mail => mail.is_for(reader))
        for edit mail in sent { mail.people.retain(person => person.owner != reader.owner) }
        sent.retain(mail => not mail.people.is_empty())
      }
    }
  }

  ids = sent.map(mail => mail.id)
  expect mailroom.all().map(message => message.id) == ids and mailroom.mark() == last_id
  expect mailroom.room == (1 << 40) - sent.sum(mail => mail.cost)
  for id in ids {
    expect mailroom.find(id) is some(found) and found.mail.content.value == "{id}"
  }

  for mark in 0..=last_id {
    expect (mailroom.find(mark) is not none) == ids.has(mark)
    expect mailroom.has(mark, none) == ids.has(mark)
    expect mailroom.newer_than(mark, none).map(message => message.id) == ids.filter(id => id > mark)
  }

  for reader in Person.all {
    theirs = sent.filter(mail => mail.is_for(reader)).map(mail => mail.id)
    expect mailroom.inbox_size(reader.address) == theirs.size
    expect mailroom.ids_for(reader.address) == theirs
    for mark in 0..=last_id {
      expect mailroom.has(mark, reader.address) == theirs.has(mark)
      expect mailroom.newer_than(mark, reader.address).map(message => message.id)
        == theirs.filter(id => id > mark)
    }
  }
}
