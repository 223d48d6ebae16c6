// Keeps the process within its memory limit. Near that limit the runtime stops any task that holds
// much, and a client whose task is stopped gets no reply.
import server/config

// Whether `bytes` are free, beyond what the kept mail and the bodies that are arriving take up.
pub fn has_spare(bytes: Size) -> Bool { config.has_memory_for_growth(bytes) }

// What it takes to put a message of this size together, or to send its bytes back. That's a little
// over twice its size, and the rest allows for other clients.
pub fn to_copy(size: Size) -> Size { 4 * size }
