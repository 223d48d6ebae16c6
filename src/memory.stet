// Keeps enough of the process's memory limit free to read any kept message. Near that limit the
// runtime stops any task that holds much, and a client whose task is stopped gets no reply.
import runtime
import server/config
import server/listener
import ./letter { Bulk }
import ./limited
import ./mailroom { Kept }
import ./requests { Refusal }

// Whether a message that takes `to_read` could be read, and so could each kept one, beside all the
// kept mail and the bodies that are arriving.
pub fn has_spare(to_read: Size) -> Bool {
  claim if result {
    last Kept.most_to_read returned kept
      and last config.has_memory_for_growth(free) returned true
      and free >= max(to_read, kept)
  }

  if leaves_free(max(to_read, Kept.most_to_read())) { return true }
  if not leaves_free(to_read) { return false }

  // The message that took the most may have been cleared.
  Kept.recount_most_to_read()
  leaves_free(max(to_read, Kept.most_to_read()))
}

fn leaves_free(bytes: Size) -> Bool {
  limit = process_limit() else return config.has_memory_for_growth(bytes)
  config.has_memory_for_growth(max(bytes, always_free(limit)) + margin(limit))
}

fn process_limit() -> Size? { Size.of(try runtime.read(:memory_limit)) }

// This keeps the mail under three fifths of the limit. Past that, the runtime would blame other
// work whenever a crafted message ran out of memory, and the answer would be a 421 and not
// too_complex.
fn always_free(limit: Size) -> Size { limit / 10 }

// Clients may connect after the server has filled up, and each takes about 15 KB. Under a small
// limit, the runtime counts the program's code too.
fn margin(limit: Size) -> Size { limit / 32 + (4 << 20) }

// What it takes to put a message of this size together, or to send back its bytes or a file's.
// That's a little over twice its size, and the rest allows for other clients.
pub fn to_copy(size: Size) -> Size { 4 * size }

// What has to be kept free for any request about this message, unless `always_free` is more. To
// save time, it's only taken apart if that might not be enough.
pub fn to_read(content: [u8]) -> Size {
  at_worst = to_take_apart(content.size, Bulk.at_worst(content.size))
  limit = process_limit() else return to_copy(content.size)
  if at_worst <= always_free(limit) { return to_copy(content.size) }
  bulk = limited.compute(() => letter.open(content).bulk()) catch failure {
    match failure {
      Refusal(_) | listener.EndReason(:full) => return at_worst
      listener.EndReason(reason) => fail reason
    }
  }

  to_take_apart(content.size, bulk)
}

// These are measured, with a margin. test/reading_in_little_memory.py checks that they're enough.
fn to_take_apart(size: Size, bulk: Bulk) -> Size {
  max(to_copy(size), 5 * bulk.text_size) + 400 * bulk.link_count + 2048 * bulk.part_count
}
