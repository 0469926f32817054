// A stored room, which is a draft until it's marked ready. Only this module can edit one.
import error
import server/store
import ./dead_ends
import ./design { Design, Piece }
import ./inspection
import ./names { Name }
import ./problem { Problem }
import ./puzzle_type { Catalog }

// Counts the sets of pieces that a room has been ready with.
pub type Edition = Int where it >= 0, "can't be negative"

pub type Room {
  // Copies of a room share this. The store copies a row to delete it, even when it's full.
  pub readonly design: Frozen<Design>,
  pub readonly is_ready: Bool = false,
  pub readonly edition: Edition = 0,
  is_revised: Bool = true,  // Whether marking it ready starts a new edition.
}
  claim not (@is_ready and @is_revised)

  // No edit leaves a room ready with other pieces than it had.
  claim every method {
    if @is_ready { identical(@design, old @design) }
  }

pub Room is Equal

pub Room is store.Row {
  version = 3
  fn upgrade(take old: RoomV2) -> Room {
    RoomV2 { design, is_ready, edition, is_revised } = take old
    Room { design: Frozen.of(design), is_ready, edition, is_revised }
  }
}

// A room as it was saved before its pieces were shared.
data RoomV2 {
  design: Design,
  is_ready: Bool = false,
  edition: Edition = 0,
  is_revised: Bool = true,
} where not (is_ready and is_revised)

pub RoomV2 is store.Row {
  version = 2
  fn upgrade(take old: RoomV1) -> RoomV2 {
    RoomV2 {
      design: old.design,
      is_ready: old.is_ready,
      edition: if old.is_ready { 1 } else { 0 },
      is_revised: not old.is_ready,
    }
  }
}

// A room as it was saved before there were editions.
data RoomV1 { design: Design, is_ready: Bool = false }
pub RoomV1 is store.Row

pub fn Room.new(take design: Design) -> Room {
  claim not result.is_ready

  Room { design: Frozen.of(design) }
}

// An edition's number is never used again, nor for other pieces, since a revised room isn't ready.
pub spec fn Room.follows(self, earlier: Room) -> Bool {
  @edition > earlier.edition
    or (@edition == earlier.edition
      and (@is_revised or (not earlier.is_revised and identical(@design, earlier.design))))
}

pub fn Room.put_piece(edit self, name: Name, take piece: Piece) {
  @check_is_draft()
  @design.edit_value(pieces => pieces[name] = piece)
  @is_revised = true
}

pub fn Room.remove_piece(edit self, name: Str) {
  @check_is_draft()
  if not @design.has(name) { fail error.not_found() }
  @design.edit_value(pieces => pieces.retain((other, _) => other != name))
  @is_revised = true
}

pub fn Room.check_is_draft(self) {
  claim fails == @is_ready

  if @is_ready {
    fail error.conflict("make the room a draft again first", code: "room_is_ready")
  }
}

// Returns the problems that keep it a draft, if there are any.
pub fn Room.mark_ready(edit self, types: Catalog) -> List<Problem> {
  claim @is_ready == result.is_empty()
  claim @edition == old @edition + if @is_ready and old @is_revised { 1 } else { 0 }
  claim @is_ready == inspection.is_sound(@design, types) and identical(@design, old @design)
  claim dead_ends.reports_loops(@design, result) and dead_ends.reports_unreachable(@design, result)

  problems = inspection.problems(@design, types)
  @is_ready = problems.is_empty()
  if @is_ready and @is_revised {
    @edition += 1
    @is_revised = false
  }

  problems
}

pub fn Room.reopen(edit self) { @is_ready = false }
