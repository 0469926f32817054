// Whether there's space to store more.
import error
import runtime
import server/http { Response }
import server/slots

// Each is refused once stored data takes this much of memory. The store would go on to 75%, but
// with 256M, the largest room can't be reopened past about 65%, nor played past about 67%.
//
// The gaps are wide because that room takes 2.5%, and the measure wavers by about as much.
// That's also why types stop first, or one could be saved just after a room had been refused.
pub table Addition | percent: Int | wording: Literal {
  puzzle_type      | 46           | "this puzzle type"
  room             | 52           | "a new room"
  piece            | 52           | "this piece"
  game             | 57           | "a new game"
  result           | 61           | "this game's result"
  solve            | 65           | "this game's solve"
  hint             | 65           | "this game's hint"
}

pub type Usage { percent: Int }

// A change can't ask this, so a route asks first. It refuses inside the change, so that the repeat
// of a request that was saved still gets its first reply.
pub fn usage() -> Usage {
  limit = runtime.read(:memory_limit) else return Usage { percent: 0 }
  stored = runtime.read(:memory_long_lived) else panic("a runtime with a limit counts its memory")
  Usage { percent: stored * 100 / limit }
}

// Fails with 507 if there's no space for it.
pub fn Usage.check_allows(self, addition: Addition) {
  if @percent < addition.percent { return }
  refusal = error.new(
    507,
    "there's no space for {addition.wording}, so a builder has to delete a room",
    code: "no_space",
  )

  // The client is told the reason, which a 5xx would otherwise hide. Only the log gets the context.
  fail error.with_context(
    error.with_public_reason(refusal),
    "stored data takes {@percent}% of the memory limit",
  )
}

// Large additions take turns to measure and save. Otherwise several could each find the same space
// free, and together use what's kept for games.
pub inline fn in_turn(save: fn(Usage) -> Response fails error.Error) -> Response {
  slots.run_when_free("large additions", () => 1, 20s, () => save(usage()))
    else fail error.unavailable("too many large additions are waiting")
}
