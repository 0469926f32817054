// Whether there's space to store more.
import error
import runtime

// Rooms and results stop growing once stored data takes half of memory. The store would go on to
// three quarters, which leaves too little to play or delete a large room, since those copy it.
//
// A change can't ask this, so a route asks first. It refuses inside the change, so that the repeat
// of a request that was saved still gets its first reply.
pub fn has_spare_memory() -> Bool {
  limit = runtime.read(:memory_limit) else return true
  stored = runtime.read(:memory_long_lived) else panic("a runtime with a limit counts its memory")
  stored < limit / 2
}

pub fn no_space() -> error.Error {
  refusal = error.new(507, "stored data takes half of the memory limit", code: "no_space")
  error.with_client_message(refusal, "there's no space for more pieces, so delete a room first")
}
