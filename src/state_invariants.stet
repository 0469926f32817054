// What's true of the whole store between changes. It's proved of a new store, and `State.rules` has
// every change prove that it stays true. None of this runs.
part of state

spec fn State.plays_only_ready_rooms(self) -> Bool {
  every key: (Text, Text) {
    if @games.row(key) is not none { @rooms.row(key.0) is some(room) and room.is_ready }
  }
}

// This is said of each room by itself, since an earlier release may have left one ready that isn't
// sound by today's rules.
spec fn rooms_stay_sound(before: State, after: State) -> Bool {
  every name: Text {
    before.is_wrongly_ready(before.rooms.row(name))
      or not after.is_wrongly_ready(after.rooms.row(name))
  }
}

// It goes by the types that are stored now. This reads the table itself, and not `types_for` or the
// index.
spec fn State.is_wrongly_ready(self, row: Room?) -> Bool {
  row is some(room) and room.is_ready and not @is_sound(room.design)
}

spec fn State.is_sound(self, pieces: Design) -> Bool {
  dead_ends.is_clear(pieces) and every _, piece in pieces {
    if piece is :puzzle(puzzle) {
      @types.row(puzzle.type_name) is some(definition)
        and inspection.suits(pieces, definition, puzzle)
    }
  }
}

spec fn editions_follow_pieces(before: State, after: State) -> Bool {
  every name: Text {
    if before.rooms.row(name) is some(earlier) and after.rooms.row(name) is some(room) {
      room.follows(earlier)
    }
  }
}

// A game starts with nothing solved and no hints, and each change to it follows its own room.
spec fn games_follow_play(before: State, after: State) -> Bool {
  every key: (Text, Text) {
    if after.games.row(key) is some(game) {
      if before.games.row(key) is some(earlier) {
        identical(game, earlier)
          or before.rooms.row(key.0) is some(room)
            and game.follows(earlier, room.design)
            and game.keeps_time(earlier, room.design)
      } else {
        game.is_new()
      }
    }
  }
}

pub proof fn new_state_is_valid() {
  claim State {}.plays_only_ready_rooms()
  claim every name: Text { not State {}.is_wrongly_ready(State {}.rooms.row(name)) }
}
