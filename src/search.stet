// Carries out a FIND.
import server/listener { Connection }
import ./conditions
import ./limited
import ./mailroom { Kept, Message }
import ./memory
import ./refusals { Refusal }
import ./requests { Query }
import ./waiting

// Going to another thread costs more than searching a small message, so several go together.
const batch_cost = 1 << 20

spec fn is_match(query: Query, message: Message) -> Bool {
  opaque
  conditions.are_met(query, message.mail.value) returns true
}

spec fn matches_in(query: Query, messages: [Message]) -> [Message] {
  messages.filter(message => is_match(query, message))
}

// Whether `select_batch`, which only returns matches, has returned this message.
spec fn was_picked(query: Query, message: Message) -> Bool {
  any select_batch(_, asked) returned some(matching) { asked == query and matching.has(message) }
}

// All that the mailroom has handed to this search so far, in order.
spec fn mail_seen() -> [Message] { Kept.newer_than.calls.flat_map(call => call.result else []) }

spec fn matches_by(query: Query, deadline: MonotonicTime) -> [Message] {
  matches_in(query, mail_seen().filter(message => message.mail.accepted <= deadline))
}

spec fn has_seen_clear() -> Bool { Kept.has returned false }

// Whether the search has found this message gone from the mail that it asked for.
spec fn was_cleared(address: Text?, message: Message) -> Bool {
  any Kept.has(id, asked) returned false { id == message.id and asked == address }
}

// Whether `found` has each of `matches`, apart from any that was cleared.
spec fn misses_none(query: Query, found: [Message], matches: [Message]) -> Bool {
  every message in matches { found.has(message) or was_cleared(query.to, message) }
}

// Returns the kept messages that match, oldest first, once there are enough.
pub fn run(edit connection: Connection, query: Query) -> List<Message> {
  // Searching never changes anyone's mail.
  claim never uses Kept except [Kept.newer_than, Kept.has_newer_than, Kept.has]

  // A test never gets too few messages, or one that it didn't mean.
  claim if succeeds { result.size >= query.count }
  claim if succeeds {
    every message in result { was_picked(query, message) }
  }

  connection.flush()
  run_until(edit connection, query, Clock.monotonic() + Duration.from_seconds(query.wait))
}

fn run_until(edit connection: Connection, query: Query, deadline: MonotonicTime) -> List<Message> {
  // Each look is at the inbox that was asked for, and begins where the one before it ended.
  claim before Kept.newer_than(id, address) {
    address == query.to and id == (mail_seen().last()?.id else query.after)
  }

  // Unless mail is cleared, it lists each match that came in time, once and in order.
  claim if succeeds and not has_seen_clear() { result == matches_by(query, deadline) }

  // Whatever else is cleared, a match is only left out if it was cleared itself.
  claim if succeeds { misses_none(query, result, matches_by(query, deadline)) }

  // It only times out if those are too few, after a look that began once the time was up.
  claim if fails Refusal(refusal) and refusal is not :too_complex(some(_)) {
    has_passed(deadline) returned true
      and (has_seen_clear() or matches_by(query, deadline).size < query.count)
  }

  claim after has_passed returned true { Kept.newer_than called }

  var found = List<Message>(), last_seen = query.after
  var next_sweep = Clock.monotonic() + waiting.interval
  loop {
    invariant last_seen == (mail_seen().last()?.id else query.after)
    invariant has_seen_clear() or found == matches_by(query, deadline)
    invariant misses_none(query, found, matches_by(query, deadline))
    invariant every message in found { was_picked(query, message) }

    // Mail can arrive in time during a search that ends late, so the last look begins once the time
    // is up.
    is_last_look = has_passed(deadline)
    spec earlier = matches_by(query, deadline)
    unseen = Kept.newer_than(last_seen, query.to)
    if unseen.last() is some(newest) { last_seen = newest.id }
    in_time = unseen.filter(message => message.mail.accepted <= deadline)
    prove identical(matches_by(query, deadline), earlier + matches_in(query, in_time))
    found += select(edit connection, query, in_time)
    prove misses_none(query, found, matches_by(query, deadline))

    // The matches are always checked before an answer, but a long list of them isn't gone through
    // for each arrival. Checking them during a wait lets go of cleared mail.
    if found.size >= query.count or Clock.monotonic() >= next_sweep {
      found = without_cleared(found, query.to)
      next_sweep = Clock.monotonic() + waiting.interval
    }

    prove misses_none(query, found, matches_by(query, deadline))
    if found.size >= query.count { return found }
    if is_last_look { fail Refusal.timed_out }
    wake_by = min(deadline, next_sweep)
    waiting.for_mail(edit connection, wake_by, () => Kept.has_newer_than(last_seen, query.to))
  }
}

fn has_passed(deadline: MonotonicTime) -> Bool { Clock.monotonic() >= deadline }

fn without_cleared(messages: [Message], address: Text?) -> List<Message> {
  claim has_seen_clear() or identical(result, messages)
  claim every message in messages { result.has(message) or was_cleared(address, message) }
  claim every message in result { messages.has(message) }

  var kept = List<Message>()
  for message in messages {
    if Kept.has(message.id, address) { kept.push(message) }
  }

  kept
}

// Returns those that match. Other clients run meanwhile, and it may skip the messages they clear.
fn select(edit connection: Connection, query: Query, messages: [Message]) -> List<Message> {
  claim if succeeds {
    every message in result { was_picked(query, message) }
  }

  claim if succeeds and not has_seen_clear() { result == matches_in(query, messages) }
  claim if succeeds { misses_none(query, result, matches_in(query, messages)) }
  claim if fails Refusal(refusal) { refusal is :too_complex(some(_)) }

  var found = List<Message>(), start: Size = 0, shares_batches_from: Size = 0
  while start < messages.size {
    invariant start <= messages.size
    invariant has_seen_clear() or found == matches_in(query, messages[..start])
    invariant misses_none(query, found, matches_in(query, messages[..start]))
    invariant every message in found { was_picked(query, message) }

    waiting.end_if_shutting_down()
    if not Kept.has(messages[start].id, query.to) {
      start += 1
      continue
    }

    size = if start < shares_batches_from { 1 } else { batch_size(messages[start..]) }
    if select_batch(edit connection, query, messages[start..start + size]) is some(matching) {
      found += matching
      start += size
    } else if size > 1 {
      // The limits are for each message, so these are tried again one at a time.
      shares_batches_from = start + size
    } else if Kept.has(messages[start].id, query.to) {
      fail Refusal.too_complex(messages[start].id)
    }
  }

  found
}

// A message that's too large to share a batch has one to itself.
fn batch_size(messages: [Message]) -> Size {
  var cost = 0
  for at, message in messages {
    cost += message.mail.cost()
    if at > 0 and cost > batch_cost { return at }
  }

  messages.size
}

// Returns none if one of the messages is too complex, or they all are together.
fn select_batch(edit connection: Connection, query: Query, batch: [Message]) -> List<Message>? {
  claim if succeeds and result is some(found) { found == matches_in(query, batch) }

  // A large message has a batch to itself. Those that share one come to `batch_cost` at most, and
  // are opened one at a time, so the first one's estimate stands for them all.
  if query.needs_opening() { memory.reserve(edit connection, batch[0].mail.value) }
  matching: List<Message>? = limited.compute(() => filter_matches(query, batch)) catch Refusal(_) {
    none
  }

  memory.release(edit connection)
  matching
}

fn filter_matches(query: Query, messages: [Message]) -> List<Message> fails Refusal {
  claim if succeeds { identical(result, matches_in(query, messages)) }

  messages.filter(message => conditions.are_met(query, message.mail.value))
}
