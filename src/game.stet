// One team's game in a ready room.
part game_solving, game_time, game_hints

import error
import json { Json }
import server/store
import ./dependence { Chain, depends_on }
import ./design { Design }
import ./game_clock { Ago, GameClock, TimeLimit }
import ./names { Name, Prose }
import ./play { Playthrough }
import ./progress
import ./real_time { Now }
import ./timing
import ./too_early { TooEarly }

pub type Team = Text where 1 <= it.size <= 200, "must be 1 to 200 bytes"

pub type Game {
  pub readonly team: Team,
  pub readonly started: Moment,
  pub readonly solved: List<Name> = [],   // In the order that they were recorded.
  hints_given: Map<Name, Size> = Map(),   // How many, for each puzzle.
  pub readonly clock: GameClock? = none,  // Earlier releases started games without one.
}

pub Game is store.Row
pub Game is Equal

// `started` is only shown, and the clock goes by `now`. It isn't `now.machine_time`, but the
// store's time for the write, which is in whole milliseconds and stands still through a small step
// back.
pub fn Game.new(team: Team, time_limit: TimeLimit, started: Moment, now: Now) -> Game {
  claim result.is_new()

  Game { team, started, clock: GameClock(time_limit, now) }
}

pub spec fn Game.is_new(self) -> Bool {
  @solved.is_empty()
    and @hints_given.is_empty()
    and @clock is some(clock)
    and clock.solves.is_empty()
}

// Since `earlier`, only puzzles that the team was at have been solved or had a hint, and none has
// had more than one. If its list of solved puzzles was possible, it still is.
pub spec fn Game.follows(self, earlier: Game, pieces: Design) -> Bool {
  (every puzzle in @solved { earlier.solved.has(puzzle) or earlier.is_at(pieces, puzzle) })
    and (if earlier.is_possible(pieces) { @is_possible(pieces) })
    and every puzzle: Name {
      @hints_had(puzzle) == earlier.hints_had(puzzle)
        or (@hints_had(puzzle) == earlier.hints_had(puzzle) + 1 and earlier.is_at(pieces, puzzle))
    }
}
