// Carries out a FIND.
import server/listener
import ./conditions
import ./limited
import ./mailroom { Kept, Message }
import ./requests { Query }

// Going to another thread costs more than searching a small message, so several go together.
const batch_cost = 1 << 20

// Returns the kept messages that match, oldest first.
pub fn run(query: Query) -> List<Message> {
  var found = select(query, Kept.newer_than(query.after, query.to))
  found.retain(message => Kept.has(message.id))
  found
}

// Returns those that match. Other clients run meanwhile, and may clear them.
fn select(query: Query, messages: [Message]) -> List<Message> {
  var found = List<Message>(), start: Size = 0
  while start < messages.size and Kept.has(messages[start].id) {
    if listener.is_draining() { fail listener.EndReason.draining }
    batch = messages[start..start + batch_size(messages[start..])]
    found += limited.compute(
      () => batch.filter(message => conditions.are_met(query, message.mail.value))
    )
    start += batch.size
  }

  found
}

// A message that's too large to share a batch has one to itself.
fn batch_size(messages: [Message]) -> Size {
  var cost = 0
  for at, message in messages {
    cost += message.mail.cost()
    if at > 0 and cost > batch_cost { return at }
  }

  messages.size
}
