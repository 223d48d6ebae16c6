// Carries out a FIND.
import server/listener { Connection }
import ./conditions
import ./limited
import ./mailroom { Kept, Message }
import ./requests { Query, Refusal }

// Going to another thread costs more than searching a small message, so several go together.
const batch_cost = 1 << 20

// A kept message that may match is too complex to take apart.
pub data TooComplex { id: Int }

// Returns the kept messages that match, oldest first, once there are enough. Each is searched once.
pub fn run(edit connection: Connection, query: Query) -> List<Message> {
  deadline = Clock.monotonic() + Duration.from_seconds(query.wait)
  connection.flush()
  var found = List<Message>(), last_seen = query.after
  loop {
    // Mail can arrive in time during a search that ends late, so the last look begins once the time
    // is up.
    is_last_look = Clock.monotonic() >= deadline
    unseen = Kept.newer_than(last_seen, query.to)
    if unseen.last() is some(newest) { last_seen = newest.id }
    in_time = unseen.filter(message => message.mail.accepted <= deadline)
    found += select(edit connection, query, in_time)
    drop_cleared(edit found)

    if found.size >= query.count { return found }
    if is_last_look { fail Refusal.timed_out }
    wait_for_newer(edit connection, last_seen, query.to, deadline)
  }
}

// If the oldest is still kept then they all are, so a long list isn't gone through for each
// arrival.
fn drop_cleared(edit messages: List<Message>) {
  if messages.first() is some(oldest) and not Kept.has(oldest.id) {
    messages.retain(message => Kept.has(message.id))
  }
}

// This returns within a second in any case, so that a wait notices a shutdown and lets go of
// cleared mail.
fn wait_for_newer(edit connection: Connection, id: Int, address: Text?, deadline: MonotonicTime) {
  if listener.is_draining() { fail listener.EndReason.draining }
  time_left = deadline - Clock.monotonic()
  if time_left <= 0s { return }

  // A client that has closed its sending side may still be waiting for the answer.
  _ = connection.wait_for(
    mailroom.mail_arrived,
    min(time_left, 1s),
    () => not Kept.newer_than(id, address).is_empty(),
  )
}

// Returns those that match. Other clients run meanwhile, and it stops if one clears the messages.
fn select(edit connection: Connection, query: Query, messages: [Message]) -> List<Message> {
  var found = List<Message>(), start: Size = 0, shares_batches_from: Size = 0
  while start < messages.size and Kept.has(messages[start].id) {
    if listener.is_draining() { fail listener.EndReason.draining }
    size = if start < shares_batches_from { 1 } else { batch_size(messages[start..]) }
    if select_batch(edit connection, query, messages[start..start + size]) is some(matching) {
      found += matching
      start += size
    } else if size > 1 {
      // The limits are for each message, so these are tried again one at a time.
      shares_batches_from = start + size
    } else if Kept.has(messages[start].id) {
      fail TooComplex { id: messages[start].id }
    }
  }

  found
}

// A message that's too large to share a batch has one to itself.
fn batch_size(messages: [Message]) -> Size {
  var cost = 0
  for at, message in messages {
    cost += message.mail.cost()
    if at > 0 and cost > batch_cost { return at }
  }

  messages.size
}

// Returns none if one of the messages is too complex, or they all are together.
fn select_batch(edit connection: Connection, query: Query, batch: [Message]) -> List<Message>? {
  if query.needs_opening() { connection.reserve_memory(4 * batch[0].mail.content.size) }
  matching: List<Message>? = limited.compute(
    () => batch.filter(message => conditions.are_met(query, message.mail.value))
  ) catch Refusal(_) {
    none
  }

  connection.send("")  // This gives back the memory that was reserved.
  matching
}
