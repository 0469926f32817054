// The stored data, and the rules that it follows. All staff may read every row, so none is private.
import error
import server/saved_state { Tx }
import server/store
import ./access { Role }
import ./design { Design }
import ./puzzle_type { Catalog, PuzzleType }
import ./room { Room }

pub type State {
  pub types: store.Table<Text, PuzzleType> = store.Table(),
  pub rooms: store.Table<Text, Room> = store.Table(),
}

pub State is store.Tables

pub const database = saved_state.Database<State>.new()

// Fails with 404 if there's no such room.
pub fn State.room(self, name: Str) -> Room { error.found(@rooms.get(name)) }

// The types that these puzzles use, as far as they're defined.
pub fn State.types_for(self, pieces: Design) -> Catalog {
  Map.of_pairs(design.types_used(pieces).filter_map(name => (name, try @types.get(name))))
}

pub State is saved_state.Stored {
  keeps_members = true

  // This runs after every change. If a rule is broken, nothing is saved.
  fn rules(before: State, after: State, edit tx: Tx) {
    // A new table won't compile until it's listed here.
    State { types, rooms } = after

    by_lead = types.all_changes(before.types, (_, _, _) => tx.role >= Role.lead.rank)
    tx.guard_rule("only a lead designer changes a puzzle type", by_lead)

    tx.guard_rule(
      "there are at most 1,000 puzzle types",
      types.size() <= 1_000,
      message: "There are too many puzzle types.",
    )

    by_builder = rooms.all_changes(before.rooms, (_, _, _) => tx.role >= Role.builder.rank)
    tx.guard_rule("only a builder changes a room", by_builder)

    tx.guard_rule(
      "there are at most 1,000 rooms",
      rooms.size() <= 1_000,
      message: "There are too many rooms.",
    )

    within_limits = rooms.all_changes(before.rooms, (_, _, saved) => {
      room = saved else return true
      room.design.size <= 1_000 and design.count_puzzles(room.design) <= 200
    })

    tx.guard_rule(
      "a room isn't too large",
      within_limits,
      message: "A room can have at most 1,000 pieces, of which 200 can be puzzles.",
    )
  }
}
