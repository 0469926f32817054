// What's kept of a game once it's closed. It names its own puzzles, so the room is free to change.
import json { Json }
import ./design { Design }
import ./game { Game }
import ./names { Name }
import ./progress
import ./real_time { Now }
import ./room { Edition, Room }

pub data GameResult {
  id: Text,  // The game's.
  team: Text,
  started: Moment,
  time_limit: Int,
  elapsed: Int,
  edition: Edition,
  outcome: Outcome,
  puzzles: List<PuzzleResult>,  // In the room's order.
}

pub GameResult is Json

pub type Outcome = escaped | overtime | unfinished

// It has `seconds` if it was solved or available.
pub data PuzzleResult { puzzle: Name, solved: Bool, seconds: Int?, hints: Size }
pub PuzzleResult is Json { writes_null = true }

// Fails with 409 if the game has no clock.
pub fn of(id: Str, game: Game, room: Room, now: Now) -> GameResult {
  claim fails == (game.clock is none)
  claim if succeeds and game.is_in_order(room.design) {
    every entry in result.puzzles {
      if entry.seconds is some(seconds) { 0 <= seconds <= result.elapsed }
    }
  }

  face = game.required_clock_face(room.design, now)
  GameResult {
    id,
    team: game.team,
    started: game.started,
    time_limit: face.time_limit,
    elapsed: face.elapsed,
    edition: room.edition,
    outcome: outcome(game.is_finished(room.design), face.remaining()),
    puzzles: puzzle_results(game, room.design, now),
  }
}

table outcome(is_finished: Bool, remaining: Int) -> Outcome {
  false | _ => :unfinished
  true  | 0 => :overtime
  true  | _ => :escaped
}

fn puzzle_results(game: Game, pieces: Design, now: Now) -> List<PuzzleResult> {
  seconds = game.seconds_on(pieces, game.solved + progress.available(pieces, game.solved), now)
  puzzles = pieces.keys().filter(name => pieces[name] is :puzzle(_))
  puzzles.map(puzzle => PuzzleResult {
    puzzle,
    solved: game.solved.has(puzzle),
    seconds: seconds.get(puzzle),
    hints: game.hint_count(puzzle),
  })
}
