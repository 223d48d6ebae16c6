// Reads mail on another thread and within limits, so that it doesn't hold up the other clients.
import cores
import tasks
import server/listener
import ./refusals { Refusal }

// The largest ordinary message needs far less. But a crafted one can take thousands of times its
// size, as when each of a million uuencoded files is given a copy of a long header.
const limits = tasks.Limits { cpu: :total(30s), memory: 1 << 30 }

pub inline fn compute<R: Copy + Owned>(work: pure fn() -> R fails Refusal) -> R {
  result = tasks.isolated(
    limits: limits,
    () => cores.compute(() => work()),
  ) catch tasks.StopReport(stop) {
    if stop.out_of_shared_memory { fail listener.EndReason.full }
    if stop.reason is (:memory | :cpu) { fail Refusal.too_complex(none) }
    fail listener.EndReason.stopped(stop.reason)
  }

  result else fail listener.EndReason.aborted
}
