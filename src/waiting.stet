// Waits for mail on behalf of a WAIT or a FIND, and watches for a shutdown meanwhile.
import server/listener { Connection }
import ./mailroom

// A shutdown doesn't wake a wait, so none lasts longer than this at a time.
pub const interval = 1s

// Returns once `has_come` is true, at the deadline, or after one interval. So the caller has to
// look again.
pub fn for_mail(
  edit connection: Connection,
  deadline: MonotonicTime,
  has_come: concurrent nonblocking fn() -> Bool,
) {
  end_if_shutting_down()
  time_left = deadline - Clock.monotonic()
  if time_left <= 0s { return }

  // A client that has closed its sending side may still be waiting for the answer.
  _ = connection.wait_for(mailroom.mail_arrived, min(time_left, interval), has_come)
}

pub fn end_if_shutting_down() {
  if listener.is_draining() { fail listener.EndReason.draining }
}
