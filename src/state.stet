// The stored tables, and their queries. All staff may read every row, so none is private.
part state_rules, state_invariants

import error
import server/saved_state { Tx }
import server/store
import ./access { Role }
import ./design { Design }
import ./game { Game }
import ./game_result { GameResult }
import ./dead_ends
import ./inspection
import ./names { Name }
import ./puzzle_type { Catalog, PuzzleType }
import ./room { Edition, Room }
import ./statistics { Statistics }

pub data RoomIndexes { ready_with_type: store.Index<Text> }

pub RoomIndexes is store.Indexes<Text, Room> {
  fn add_keys(edit self, _name: Text, room: Room) {
    claim every name: Name {
      @ready_with_type.has(name)
        == ((old @ready_with_type).has(name)
          or (room.is_ready and design.uses_type(room.design, name)))
    }

    if not room.is_ready { return }

    used = design.types_used(room.design).keys()
    for at, type_name in used {
      invariant every name: Name {
        @ready_with_type.has(name) == ((old @ready_with_type).has(name) or used[..at].has(name))
      }

      @ready_with_type.add(type_name)
    }
  }
}

const max_results = 2_000  // For each room.

// A room, and an id that's made as the game is closed. So a room's results are in that order.
pub type ResultKey = (Text, Text)

pub data ResultIndexes { game: store.Index<(Text, Text)>, edition: store.Index<(Text, Int)> }

pub ResultIndexes is store.Indexes<ResultKey, Frozen<GameResult>> {
  fn add_keys(edit self, key: ResultKey, kept: Frozen<GameResult>) {
    @game.add_unique((key.0, kept.id))
    @edition.add((key.0, kept.edition))
  }
}

pub type State {
  pub types: store.Table<Text, PuzzleType> = store.Table(),
  pub rooms: store.Table<Text, Room, store.InMemory, RoomIndexes> = store.Table(),
  pub games: store.Table<(Text, Text), Game> = store.Table(),  // By room and id.
  pub results: store.Table<ResultKey, Frozen<GameResult>, store.InMemory, ResultIndexes> =
    store.Table(),
}

pub State is store.Tables

pub const database = saved_state.Database<State>.new()

// Fails with 404 if there's no such room.
pub fn State.room(self, name: Str) -> Room { error.found(@rooms.get(name)) }

// Fails with 404 if the room has no such game.
pub fn State.game(self, room: Str, id: Str) -> Game { error.found(@games.get((room, id))) }

// The types that these puzzles use, as far as they're defined.
pub fn State.types_for(self, pieces: Design) -> Catalog {
  claim every name: Name {
    if design.uses_type(pieces, name) { identical(result.get(name), @types.row(name)) }
  }

  Map.of_pairs(design.types_used(pieces).filter_map(name => (name, try @types.get(name))))
}

pub fn State.has_ready_room_with(self, type_name: Str) -> Bool {
  // The routes and the rules both ask this, so it mustn't miss a room.
  claim result or every name: Text {
    if @rooms.row(name) is some(room) and room.is_ready {
      every _, piece in room.design {
        if piece is :puzzle(puzzle) { puzzle.type_name != type_name }
      }
    }
  }

  @rooms.count_by(it => it.ready_with_type, type_name) > 0
}

pub fn State.has_games(self, room: Str) -> Bool { @games.count_under(room) > 0 }

// Ends a game and keeps its result. If the room then has too many, it loses its oldest.
pub fn State.close_game(edit self, room: Str, closing_id: Str, kept: GameResult) {
  claim @games.row((room, kept.id)) is none
  claim @results.row((room, closing_id)) is some(saved) and saved.value == kept

  // No other result is added, and only a full room's oldest is lost.
  claim every key: ResultKey {
    if key != (room, closing_id) and not identical(@results.row(key), (old @results).row(key)) {
      @results.row(key) is none
        and (old @results).count_under(room) >= 2_000
        and (old self).is_oldest_result(room, key)
    }
  }

  earlier = @results.keys_in(:under(room))
  @games.remove((room, kept.id))
  @results.insert((room, closing_id), Frozen.of(kept))
  if earlier.size >= max_results { @results.remove(earlier[0]) }
}

spec fn State.is_oldest_result(self, room: Str, key: ResultKey) -> Bool {
  key.0 == room and every other: ResultKey {
    if other.0 == room and @results.row(other) is not none { not (other < key) }
  }
}

pub fn State.statistics(self, room: Str, edition: Edition) -> Statistics {
  statistics.of(edition, @results_of(room, edition))
}

fn State.results_of(self, room: Str, edition: Edition) -> List<Frozen<GameResult>> {
  claim every kept in result {
    kept.edition == edition
      and any key: ResultKey { key.0 == room and identical(@results.row(key), some(kept)) }
  }

  claim every key: ResultKey {
    if key.0 == room and @results.row(key) is some(kept) and kept.edition == edition {
      result.has(kept)
    }
  }

  @results.all_with_key(it => it.edition, (room, edition)).values()
}
