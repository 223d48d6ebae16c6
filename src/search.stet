// Carries out a FIND.
import server/listener { Connection }
import ./conditions
import ./limited
import ./mailroom { Kept, Message }
import ./requests { Query, Refusal }

// Going to another thread costs more than searching a small message, so several go together.
const batch_cost = 1 << 20

// A kept message that may match is too complex to take apart.
pub data TooComplex { id: Int }

// Returns the kept messages that match, oldest first.
pub fn run(edit connection: Connection, query: Query) -> List<Message> {
  var found = select(edit connection, query, Kept.newer_than(query.after, query.to))
  found.retain(message => Kept.has(message.id))
  found
}

// Returns those that match. Other clients run meanwhile, and it stops if one clears the messages.
fn select(edit connection: Connection, query: Query, messages: [Message]) -> List<Message> {
  var found = List<Message>(), start: Size = 0, shares_batches_from: Size = 0
  while start < messages.size and Kept.has(messages[start].id) {
    if listener.is_draining() { fail listener.EndReason.draining }
    size = if start < shares_batches_from { 1 } else { batch_size(messages[start..]) }
    if select_batch(edit connection, query, messages[start..start + size]) is some(matching) {
      found += matching
      start += size
    } else if size > 1 {
      // The limits are for each message, so these are tried again one at a time.
      shares_batches_from = start + size
    } else if Kept.has(messages[start].id) {
      fail TooComplex { id: messages[start].id }
    }
  }

  found
}

// A message that's too large to share a batch has one to itself.
fn batch_size(messages: [Message]) -> Size {
  var cost = 0
  for at, message in messages {
    cost += message.mail.cost()
    if at > 0 and cost > batch_cost { return at }
  }

  messages.size
}

// Returns none if one of the messages is too complex, or they all are together.
fn select_batch(edit connection: Connection, query: Query, batch: [Message]) -> List<Message>? {
  if query.needs_opening() { connection.reserve_memory(4 * batch[0].mail.content.size) }
  matching: List<Message>? = limited.compute(
    () => batch.filter(message => conditions.are_met(query, message.mail.value))
  ) catch Refusal(_) {
    none
  }

  connection.send("")  // This gives back the memory that was reserved.
  matching
}
