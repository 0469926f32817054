// The stored data, and the rules that it follows. All staff may read every row, so none is private.
part state_invariants

import error
import server/saved_state { Tx }
import server/store
import ./access { Role }
import ./design { Design }
import ./game { Game }
import ./game_result { GameResult }
import ./dead_ends
import ./inspection
import ./names { Name }
import ./puzzle_type { Catalog, PuzzleType }
import ./room { Edition, Room }
import ./statistics { Statistics }

pub data RoomIndexes { ready_with_type: store.Index<Text> }

pub RoomIndexes is store.Indexes<Text, Room> {
  fn add_keys(edit self, _name: Text, room: Room) {
    claim every name: Name {
      @ready_with_type.has(name)
        == ((old @ready_with_type).has(name)
          or (room.is_ready and design.uses_type(room.design, name)))
    }

    if not room.is_ready { return }

    used = design.types_used(room.design).keys()
    for at, type_name in used {
      invariant every name: Name {
        @ready_with_type.has(name) == ((old @ready_with_type).has(name) or used[..at].has(name))
      }

      @ready_with_type.add(type_name)
    }
  }
}

const max_results = 2_000  // For each room.

// A room, and an id that's made as the game is closed. So a room's results are in that order.
pub type ResultKey = (Text, Text)

pub data ResultIndexes { game: store.Index<(Text, Text)>, edition: store.Index<(Text, Int)> }

pub ResultIndexes is store.Indexes<ResultKey, Frozen<GameResult>> {
  fn add_keys(edit self, key: ResultKey, kept: Frozen<GameResult>) {
    @game.add_unique((key.0, kept.id))
    @edition.add((key.0, kept.edition))
  }
}

pub type State {
  pub types: store.Table<Text, PuzzleType> = store.Table(),
  pub rooms: store.Table<Text, Room, store.InMemory, RoomIndexes> = store.Table(),
  pub games: store.Table<(Text, Text), Game> = store.Table(),  // By room and id.
  pub results: store.Table<ResultKey, Frozen<GameResult>, store.InMemory, ResultIndexes> =
    store.Table(),
}

pub State is store.Tables

pub const database = saved_state.Database<State>.new()

// Fails with 404 if there's no such room.
pub fn State.room(self, name: Str) -> Room { error.found(@rooms.get(name)) }

// Fails with 404 if the room has no such game.
pub fn State.game(self, room: Str, id: Str) -> Game { error.found(@games.get((room, id))) }

// The types that these puzzles use, as far as they're defined.
pub fn State.types_for(self, pieces: Design) -> Catalog {
  claim every name: Name {
    if design.uses_type(pieces, name) { identical(result.get(name), @types.row(name)) }
  }

  Map.of_pairs(design.types_used(pieces).filter_map(name => (name, try @types.get(name))))
}

pub fn State.has_ready_room_with(self, type_name: Str) -> Bool {
  // The routes and the rules both ask this, so it mustn't miss a room.
  claim result or every name: Text {
    if @rooms.row(name) is some(room) and room.is_ready {
      every _, piece in room.design {
        if piece is :puzzle(puzzle) { puzzle.type_name != type_name }
      }
    }
  }

  @rooms.count_by(it => it.ready_with_type, type_name) > 0
}

pub fn State.has_games(self, room: Str) -> Bool { @games.count_under(room) > 0 }

// Ends a game and keeps its result. If the room then has too many, it loses its oldest.
pub fn State.close_game(edit self, room: Str, closing_id: Str, kept: GameResult) {
  claim @games.row((room, kept.id)) is none
  claim @results.row((room, closing_id)) is some(saved) and saved.value == kept

  // No other result is added, and only a full room's oldest is lost.
  claim every key: ResultKey {
    if key != (room, closing_id) and not identical(@results.row(key), (old @results).row(key)) {
      @results.row(key) is none
        and (old @results).count_under(room) >= 2_000
        and (old self).is_oldest_result(room, key)
    }
  }

  earlier = @results.keys_in(:under(room))
  @games.remove((room, kept.id))
  @results.insert((room, closing_id), Frozen.of(kept))
  if earlier.size >= max_results { @results.remove(earlier[0]) }
}

spec fn State.is_oldest_result(self, room: Str, key: ResultKey) -> Bool {
  key.0 == room and every other: ResultKey {
    if other.0 == room and @results.row(other) is not none { not (other < key) }
  }
}

pub fn State.statistics(self, room: Str, edition: Edition) -> Statistics {
  statistics.of(edition, @results_of(room, edition))
}

fn State.results_of(self, room: Str, edition: Edition) -> List<Frozen<GameResult>> {
  claim every kept in result {
    kept.edition == edition
      and any key: ResultKey { key.0 == room and identical(@results.row(key), some(kept)) }
  }

  claim every key: ResultKey {
    if key.0 == room and @results.row(key) is some(kept) and kept.edition == edition {
      result.has(kept)
    }
  }

  @results.all_with_key(it => it.edition, (room, edition)).values()
}

pub State is saved_state.Stored {
  keeps_members = true

  // This runs after every change. If a rule is broken, nothing is saved.
  fn rules(before: State, after: State, edit tx: Tx) {
    // A new table won't compile until it's listed here.
    State { types: _, rooms: _, games: _, results: _ } = after
    guard_roles(before, after, edit tx)
    guard_quotas(before, after, edit tx)
    tx.guard_rule("a room has at most 2,000 results", results_are_few(before, after))

    // These are also proved for every route, including any that's added later.
    are_sound = tx.keeps_rule("a ready room has no problems", ready_rooms_are_sound(before, after))
    proved require are_sound

    kept_pieces = tx.keeps_rule("a ready room keeps its pieces", keeps_pieces(before, after))
    proved require kept_pieces

    kept_types = tx.keeps_rule("a ready room keeps its puzzle types", keeps_types(before, after))
    proved require kept_types

    are_whole = tx.keeps_rule("a mark stands for a whole symbol", ciphers_are_whole(before, after))
    proved require are_whole

    kept_results = tx.keeps_rule("a kept result never changes", keeps_results(before, after))
    proved require kept_results

    end_games = tx.keeps_rule("a new result ends its game", results_end_games(before, after))
    proved require end_games

    have_rooms =
      tx.keeps_rule("a deleted room leaves no results", results_have_rooms(before, after))
    proved require have_rooms

    stay_ready = played_rooms_are_ready(before, after)
    tx.guard_rule("only a ready room has games", stay_ready)

    // These never run. Only tests skip them, and package.stet keeps routes from doing so.
    if not tx.skips_proof {
      proved require if before.plays_only_ready_rooms() {
        stay_ready and after.plays_only_ready_rooms()
      }

      proved require rooms_stay_sound(before, after)
      proved require editions_follow_pieces(before, after)
      proved require games_follow_play(before, after)
    }
  }
}

fn guard_roles(before: State, after: State, edit tx: Tx) {
  by_lead = after.types.all_changes(before.types, (_, _, _) => tx.role >= Role.lead.rank)
  tx.guard_rule("only a lead designer changes a puzzle type", by_lead)

  by_builder = after.rooms.all_changes(before.rooms, (_, _, _) => tx.role >= Role.builder.rank)
  tx.guard_rule("only a builder changes a room", by_builder)

  by_host = after.games.all_changes(before.games, (_, _, _) => tx.role >= Role.host.rank)
  tx.guard_rule("only a host changes a game", by_host)

  by_staff = after.results.all_changes(before.results, ((room, _), _, saved) => {
    is_closing = saved is not none or after.results.count_under(room) == max_results
    tx.role >= if is_closing { Role.host.rank } else { Role.builder.rank }
  })

  tx.guard_rule("only a host closes a game, and only a builder deletes a result", by_staff)
}

// These have messages, so a request that breaks one gets 409, and routes needn't test them.
fn guard_quotas(before: State, after: State, edit tx: Tx) {
  tx.guard_rule(
    "there are at most 1,000 puzzle types",
    after.types.size() <= 1_000,
    message: "There are too many puzzle types.",
  )

  tx.guard_rule(
    "there are at most 1,000 rooms",
    after.rooms.size() <= 1_000,
    message: "There are too many rooms.",
  )

  within_limits = after.rooms.all_changes(before.rooms, (_, _, saved) => {
    room = saved else return true
    design.is_within_limits(room.design)
  })

  tx.guard_rule(
    "a room isn't too large",
    within_limits,
    message: "A room can have at most 1,000 pieces, of which 200 can be puzzles.",
  )

  tx.guard_rule(
    "a room has at most 1,000 games",
    after.games.all_changes(
      before.games,
      ((room, _), _, _) => after.games.count_under(room) <= 1_000,
    ),
    message: "The room has too many games. End some of them.",
  )
}

fn results_are_few(before: State, after: State) -> Bool {
  after.results.all_changes(before.results, ((room, _), _, _) => {
    after.results.count_under(room) <= max_results
  })
}

fn ready_rooms_are_sound(before: State, after: State) -> Bool {
  after.rooms.all_changes(before.rooms, (_, _, saved) => {
    room = saved else return true
    not room.is_ready or inspection.problems(room.design, after.types_for(room.design)).is_empty()
  })
}

fn keeps_pieces(before: State, after: State) -> Bool {
  after.rooms.all_changes(before.rooms, (_, earlier, saved) => {
    room = earlier else return true
    not room.is_ready or saved is some(now) and now.design == room.design
  })
}

fn keeps_types(before: State, after: State) -> Bool {
  after.types.all_changes(before.types, (name, earlier, saved) => {
    definition = earlier else return true
    not after.has_ready_room_with(name) or saved is some(now) and definition.works_like(now)
  })
}

fn ciphers_are_whole(before: State, after: State) -> Bool {
  after.types.all_changes(before.types, (_, _, saved) => {
    definition = saved else return true
    definition.has_whole_symbols()
  })
}

fn keeps_results(before: State, after: State) -> Bool {
  after.results.all_changes(before.results, (_, earlier, saved) => earlier is none or saved is none)
}

// It's also kept under that game's room, and that room's edition.
fn results_end_games(before: State, after: State) -> Bool {
  after.results.all_changes(before.results, ((room, _), earlier, saved) => {
    kept = saved else return true
    earlier is not none
      or (before.games.has((room, kept.id))
        and not after.games.has((room, kept.id))
        and before.rooms.read(room, played => played.edition) == kept.edition)
  })
}

// Otherwise they'd count for the next room to have its name.
fn results_have_rooms(before: State, after: State) -> Bool {
  after.rooms.all_changes(before.rooms, (room, _, saved) => {
    saved is not none or after.results.count_under(room) == 0
  })
}

fn played_rooms_are_ready(before: State, after: State) -> Bool {
  after.games.all_changes(before.games, ((room, _), _, _) => after.is_ready_if_played(room))
    and after.rooms.all_changes(before.rooms, (room, _, _) => after.is_ready_if_played(room))
}

fn State.is_ready_if_played(self, name: Str) -> Bool {
  not @has_games(name) or @rooms.read(name, room => room.is_ready) == true
}
