// These tests break each rule in `State.rules` on purpose. The routes never do, so nothing else
// would notice if a rule were weakened or removed.
import json
import ./design { Clue, Piece, Puzzle }
import ./names { Name }
import ./puzzle_type { Slot }
import ./samples { new_game }

// A room with one puzzle, which was ready when its type asked for nothing.
fn ready_room(type_name: Name) -> Room {
  var room = room_of(1, :puzzle(Puzzle { type_name }))
  expect room.mark_ready(Map.of_pairs([(type_name, PuzzleType {})])).is_empty()
  room
}

fn add_game(edit state: State, room: Str, number: Int) {
  state.games.put((room, "{number}"), new_game())
}

fn result_of(id: Str) -> GameResult {
  game_result.of(id, new_game(), ready_room("lock"), samples.after(0s))
}

fn sample_state() -> State {
  var state = State {}
  state.types.put("latch", PuzzleType {})
  state.rooms.put("draft", Room(Map()))
  state.types.put("lock", PuzzleType {})
  state.rooms.put("ready", ready_room("lock"))
  state.rooms.put("busy", ready_room("lock"))
  add_game(edit state, "busy", 0)
  state.rooms.put("retired", Room(Map()))
  state.results.put(("retired", "first"), Frozen.of(result_of("closed")))
  state
}

// Returns whether the rules let someone in this role make the edit.
fn is_allowed(role: Role, make_edit: fn(edit State)) -> Bool {
  is_allowed_in(sample_state(), role, make_edit)
}

fn is_allowed_in(before: State, role: Role, make_edit: fn(edit State)) -> Bool {
  var after = copy before, tx = saved_state.fake_tx("ann", Moment.epoch(), role.rank)
  make_edit(edit after)
  saved_state.run_rules(before, after, edit tx)
  tx.broken_rule is none
}

test "only a lead designer changes a puzzle type" {
  role = each(Role.all)
  may = role is :lead | :owner
  expect is_allowed(role, state => state.types.put("dial", PuzzleType {})) == may
  expect is_allowed(role, state => state.types.remove("latch")) == may
}

test "there are at most 1,000 puzzle types" {
  expect is_allowed(:lead, state => for i in 2..1_000 { state.types.put("t{i}", PuzzleType {}) })
  expect not is_allowed(
    :lead,
    state => for i in 1..1_000 { state.types.put("t{i}", PuzzleType {}) },
  )
}

test "only a builder changes a room" {
  role = each(Role.all)
  may = role is :builder | :lead | :owner
  expect is_allowed(role, state => state.rooms.put("new", Room(Map()))) == may
  expect is_allowed(role, state => state.rooms.remove("draft")) == may
}

test "there are at most 1,000 rooms" {
  for total in [1_000, 1_001] {
    is_saved = is_allowed(:builder, state => {
      for i in state.rooms.size()..total { state.rooms.put("r{i}", Room(Map())) }
    })

    expect is_saved == (total == 1_000)
  }
}

fn room_of(count: Int, piece: Piece) -> Room {
  var room = Room(Map())
  for i in 0..count { room.put_piece("p{i}", piece) }
  room
}

test "a room isn't too large" {
  (piece, limit) = each(
    (Piece.clue(Clue { kind: "key" }), 1_000),
    (Piece.puzzle(Puzzle { type_name: "latch" }), 200),
  )

  expect is_allowed(:builder, state => state.rooms.put("big", room_of(limit, piece)))
  expect not is_allowed(:builder, state => state.rooms.put("big", room_of(limit + 1, piece)))
}

test "a ready room has no problems" {
  expect is_allowed(:builder, state => state.rooms.put("new", ready_room("latch")))
  expect not is_allowed(:builder, state => state.rooms.put("new", ready_room("undefined")))
}

test "a ready room keeps its pieces" {
  expect is_allowed(:builder, state => { _ = state.rooms.update("ready", room => room.reopen()) })
  expect not is_allowed(:builder, state => state.rooms.put("ready", ready_room("latch")))
  expect not is_allowed(:builder, state => state.rooms.remove("ready"))
}

test "a ready room keeps its puzzle types" {
  stricter = PuzzleType { needs: Map.of_pairs([(Name("key"), Slot { kind: "key" })]) }
  expect is_allowed(:lead, state => state.types.put("latch", stricter))
  expect is_allowed(:lead, state => state.types.put("lock", PuzzleType { description: "A lock" }))
  expect not is_allowed(:lead, state => state.types.put("lock", stricter))
  expect not is_allowed(:lead, state => state.types.remove("lock"))
}

test "a mark stands for a whole symbol" {
  compass = `
    {"needs":{"card":{"kind":"card"}},"answer":
    {"symbols":"⬆️⬇️","min_length":1,"max_length":1,"spelled_by":"card","cipher":{"N":"NORTH"}}}
    `
  for (north, is_whole) in [("⬆️", true), ("\u{2b06}", false)] {
    definition = json.decode<PuzzleType>(compass.replace("NORTH", north))
    expect is_allowed(:lead, state => state.types.put("compass", definition)) == is_whole
  }
}

test "only a host changes a game" {
  role = each(Role.all)
  may = role is not :guest
  expect is_allowed(role, state => add_game(edit state, "busy", 1)) == may
  expect is_allowed(role, state => state.games.remove(("busy", "0"))) == may
}

test "a room has at most 1,000 games" {
  expect is_allowed(:host, state => for i in 0..1_000 { add_game(edit state, "ready", i) })
  expect not is_allowed(:host, state => for i in 0..1_001 { add_game(edit state, "ready", i) })
}

test "only a ready room has games" {
  expect not is_allowed(:host, state => add_game(edit state, each("draft", "missing"), 0))
  expect not is_allowed(:builder, state => {
    _ = state.rooms.update("busy", room => room.reopen())
  })
}

test "only a host closes a game, and only a builder deletes a result" {
  (role, kept) = (each(Role.all), result_of("0"))
  expect is_allowed(role, state => state.close_game("busy", "next", kept)) == (role is not :guest)
  expect is_allowed(role, state => state.results.remove(("retired", "first")))
    == (role is :builder | :lead | :owner)
}

test "a room keeps its newest 2,000 results" {
  var full = sample_state()
  kept = result_of("0")
  for i in 0..2_000 {
    full.results.put(("busy", i.zero_pad(4)), Frozen.of(GameResult { ..kept, id: "game{i}" }))
  }

  expect is_allowed_in(full, :host, state => state.close_game("busy", "2000", kept))
  expect not is_allowed_in(full, :host, state => state.results.remove(("busy", "0000")))
  expect not is_allowed_in(full, :host, state => {
    state.games.remove(("busy", "0"))
    state.results.put(("busy", "2000"), Frozen.of(kept))
  })

  full.close_game("busy", "2000", kept)
  expect full.results.all().keys().map(((_, id)) => id)
    == List.filled_by(2_000, i => (i + 1).zero_pad(4)) + ["first"]
}

test "a kept result never changes" {
  changed = Frozen.of(GameResult { ..result_of("closed"), puzzles: [] })
  expect not is_allowed(:owner, state => state.results.put(("retired", "first"), changed))
}

test "a new result ends its game" {
  kept = result_of("0")
  expect not is_allowed(:host, state => state.results.put(("busy", "next"), Frozen.of(kept)))
  expect not is_allowed(:host, state => state.close_game("ready", "next", kept))
  for wrong in [GameResult { ..kept, id: "1" }, GameResult { ..kept, edition: 2 }] {
    expect not is_allowed(:host, state => state.close_game("busy", "next", wrong))
  }
}

test "a deleted room leaves no results" {
  expect not is_allowed(:builder, state => state.rooms.remove("retired"))
}
