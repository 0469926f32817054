// A stored room, which is a draft until it's marked ready. Only this module can edit one.
import error
import server/store
import ./dead_ends
import ./design { Design, Piece }
import ./inspection
import ./names { Name }
import ./problem { Problem }
import ./puzzle_type { Catalog }

pub type Room { pub readonly design: Design, pub readonly is_ready: Bool = false }
  // No edit leaves a room ready with other pieces than it had.
  claim every method {
    if @is_ready { identical(@design, old @design) }
  }

pub Room is store.Row
pub Room is Equal

pub fn Room.new(take design: Design) -> Room {
  claim not result.is_ready

  Room { design }
}

pub fn Room.put_piece(edit self, name: Name, take piece: Piece) {
  @check_is_draft()
  @design[name] = piece
}

pub fn Room.remove_piece(edit self, name: Str) {
  @check_is_draft()
  if not @design.has(name) { fail error.not_found() }
  @design.retain((other, _) => other != name)
}

pub fn Room.check_is_draft(self) {
  claim fails == @is_ready

  if @is_ready {
    fail error.conflict("make the room a draft again first", code: "room_is_ready")
  }
}

// Returns the problems that keep it a draft, if there are any.
pub fn Room.mark_ready(edit self, types: Catalog) -> List<Problem> {
  claim @is_ready == result.is_empty()
  claim @is_ready == inspection.is_sound(@design, types) and identical(@design, old @design)
  claim dead_ends.reports_loops(@design, result) and dead_ends.reports_unreachable(@design, result)

  problems = inspection.problems(@design, types)
  @is_ready = problems.is_empty()
  problems
}

pub fn Room.reopen(edit self) { @is_ready = false }
