fn mail_for(recipients: List<envelope.Address>, content: Str = "") -> Frozen<Mail> {
  Frozen.of(Mail {
    envelope: Envelope { sender: "app@x", recipients },
    received: Moment.epoch(),
    accepted: Clock.monotonic(),
    subject: none,
    content: copy content.bytes,
    ambiguous_dots: BitSet.new(),
  })
}

fn Mailroom.ids_for(self, address: Str) -> List<Int> { @inbox(address).map(message => message.id) }

test "a recipient who's named twice, in any case, gets one copy" {
  var mailroom = Mailroom.new(1 << 20)
  expect mailroom.deliver(mail_for(["ann@x", "bob@x", "ANN@X", "ann@x"])) == 1
  expect mailroom.deliver(mail_for(["ann+tag@x", "Bob@x"])) == 2
  expect mailroom.ids_for("Ann@x") == [1]
  expect mailroom.ids_for("bob@x") == [1, 2]
  expect mailroom.ids_for("app@x") == []
}

test "a full mailroom refuses new mail and keeps the old, until it's cleared" {
  var mailroom = Mailroom.new(4100)
  expect mailroom.deliver(mail_for(["ann@x"], "ab")) == 1
  expect mailroom.deliver(mail_for(["ann@x"], "abc")) fails Full {}
  expect mailroom.deliver(mail_for(["ann@x"], "ab")) == 2
  expect mailroom.ids_for("ann@x") == [1, 2]

  expect mailroom.clear() == 2
  expect mailroom.deliver(mail_for(["ann@x"], "abc")) == 3
  expect mailroom.ids_for("ann@x") == [3]
  expect mailroom.find(each(Int.min_value(), 0, 1, 2, 4, Int.max_value())) is none
}

table Person | address: Str | owner: Int {
  ann        | "ann@x"      | 0
  loud_ann   | "ANN@X"      | 0
  bob        | "bob@x"      | 1
  other_bob  | "bob@y"      | 2
}

type Step = send(List<Person>) | clear

test "inboxes agree with a plain list of what was sent" (steps: List<Step>) {
  var mailroom = Mailroom.new(1 << 40), sent = List<(Int, List<Person>)>(), last_id = 0
  for step in steps {
    match step {
      :send(people) => {
        last_id += 1
        addresses = people.filter_map(person => envelope.Address.of(person.address))
        expect mailroom.deliver(mail_for(addresses, "{last_id}")) == last_id
        sent.push((last_id, people))
      }
      :clear => {
        expect mailroom.clear() == sent.size
        sent.clear()
      }
    }
  }

  expect mailroom.all().map(message => message.id) == sent.map(((id, _)) => id)
  for (id, _) in sent {
    expect mailroom.find(id) is some(found) and found.mail.content == "{id}"
  }

  for reader in Person.all {
    theirs = sent.filter(((_, people)) => people.any(person => person.owner == reader.owner))
    expect mailroom.inbox_size(reader.address) == theirs.size
    expect mailroom.ids_for(reader.address) == theirs.map(((id, _)) => id)
    for mark in 0..=last_id {
      expect mailroom.newer_than(mark, reader.address).map(message => message.id)
        == theirs.map(((id, _)) => id).filter(id => id > mark)
    }
  }
}
