// Keeps enough of the process's memory limit free to read any kept message. Near that limit the
// runtime stops any task that holds much, and a client whose task is stopped gets no reply.
import runtime
import server/config
import server/listener { Connection }
import ./body { Body }
import ./letter { Letter }
import ./limited
import ./mailroom { Kept, Mail }
import ./refusals { Refusal }

// ## What's kept free

// Whether a message that takes `to_read` could be read, and so could each kept one, beside all the
// kept mail and the bodies that are arriving.
pub fn has_spare(to_read: Size) -> Bool {
  claim if result {
    last Kept.reading_ceiling returned kept
      and last config.has_memory_for_growth(free) returned true
      and free >= max(to_read, kept)
  }

  if leaves_free(max(to_read, Kept.reading_ceiling())) { return true }
  if not leaves_free(to_read) { return false }

  // The message that took the most may have been cleared.
  Kept.recount_reading_ceiling()
  leaves_free(max(to_read, Kept.reading_ceiling()))
}

fn leaves_free(bytes: Size) -> Bool {
  limit = process_limit() else return config.has_memory_for_growth(bytes)
  config.has_memory_for_growth(max(bytes, always_free(limit)) + margin(limit))
}

fn process_limit() -> Size? { Size.of(try runtime.read(:memory_limit)) }

// `has_memory_for_growth` lets what's kept reach this much of the limit.
const runtime_percent = 70

// The mail stays under this much. Past it, the runtime would blame other work whenever a crafted
// message ran out of memory, and the answer would be a 421 and not too_complex.
const mail_percent = 60

fn always_free(limit: Size) -> Size { limit * (runtime_percent - mail_percent) / 100 }

// Clients may connect after the server has filled up, and each takes about 15 KB. Under a small
// limit, the runtime counts the program's code too.
fn margin(limit: Size) -> Size { limit / 32 + (4 << 20) }

// ## What a connection holds

// The listener is told that each connection takes this, which it does in the middle of a body.
pub const per_connection = 96 << 10

// A body is dropped as soon as there's no memory for it, which leaves more for the other senders.
pub fn keep_or_drop(edit collected: Body) {
  if not collected.has_full_chunk() { return }
  if has_spare(to_copy(collected.size)) { collected.set_chunk_aside() } else { collected.drop() }
}

// Waits until there's memory to read this message, and holds it until the connection next sends.
pub fn reserve(edit connection: Connection, mail: Mail) {
  connection.reserve_memory(mail.memory_to_read)
}

// Gives back what `reserve` holds, when there's no answer to send yet. The listener has no call for
// just that, and `mark_idle` would also let a shutdown cancel the request.
pub fn release(edit connection: Connection) { connection.send("") }

// ## What a message takes

// What it takes to put a message of this size together, or to send back its bytes or a file's.
// That's a little over twice its size, and the rest allows for other clients.
fn to_copy(size: Size) -> Size { 4 * size }

// What has to be kept free for any request about this message, unless `always_free` is more. To
// save time, it's only taken apart if that might not be enough.
pub fn to_read(content: [u8]) -> Size {
  at_worst = to_take_apart(content.size, Bulk.at_worst(content.size))
  limit = process_limit() else return to_copy(content.size)
  if at_worst <= always_free(limit) { return to_copy(content.size) }
  bulk = limited.compute(() => Bulk.of(letter.open(content))) catch failure {
    match failure {
      Refusal(_) | listener.EndReason(:full) => return at_worst
      listener.EndReason(reason) => fail reason
    }
  }

  to_take_apart(content.size, bulk)
}

// These are measured, with a margin. test/reading_in_little_memory.py checks that they're enough.
const copies_of_text = 5
const bytes_per_link = 400
const bytes_per_part = 2048

fn to_take_apart(size: Size, bulk: Bulk) -> Size {
  max(to_copy(size), copies_of_text * bulk.text_size)
    + bytes_per_link * bulk.link_count
    + bytes_per_part * bulk.part_count
}

// What decides how much memory it takes to read a message. The text is in UTF-8, and a control
// character counts as three bytes, since JSON spells it out.
data Bulk { text_size: Size, link_count: Size, part_count: Size }

// This is quicker than finding the links, and may count too many.
fn Bulk.of(opened: Letter) -> Bulk {
  var text_size = 0, link_count = 0
  for part in opened.parts_of_both_versions() {
    text = part.text_lossy()
    text_size += text.size + 2 * text.bytes.count(byte => byte < ' ' and not byte.is_space())
    link_count += text.count("://") + text.count("<a") + text.count("<A")
  }

  Bulk {
    text_size,
    link_count: min(link_count, letter.max_links),
    part_count: opened.outline().size,
  }
}

// The most that `Bulk.of` gives for a message of this size. A byte can become three in UTF-8.
fn Bulk.at_worst(size: Size) -> Bulk {
  Bulk {
    text_size: 3 * size,
    link_count: min(size / 2, letter.max_links),
    part_count: min(1 + size / 4, letter.max_parts),
  }
}
