// What's true of the whole store between changes. It's proved of a new store, and `State.rules` has
// every change prove that it stays true. None of this runs.
part of state

spec fn State.plays_only_ready_rooms(self) -> Bool {
  every key: (Text, Text) {
    if @games.row(key) is not none { @rooms.row(key.0) is some(room) and room.is_ready }
  }
}

pub proof fn new_state_is_valid() { claim State {}.plays_only_ready_rooms() }
