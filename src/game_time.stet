// What a game's clock shows, the time spent on each puzzle, and how far back a solve can be put.
part of game

// Fails with 409 if the game has no clock.
pub fn Game.required_clock(self) -> GameClock {
  @clock else fail error.conflict("the game was started without a clock", code: "untimed")
}

pub fn Game.set_paused(edit self, is_paused: Bool, now: Now) {
  var clock = @required_clock()
  clock.set_paused(is_paused, now)
  @clock = clock
}

// What a game's clock shows.
pub data ClockFace { time_limit: TimeLimit, elapsed: Int }

pub fn ClockFace.remaining(self) -> Int { max(@time_limit - @elapsed, 0) }

pub fn Game.clock_face(self, pieces: Design, now: Now) -> ClockFace? {
  @face_of(try @clock, pieces, now)
}

// Fails with 409 if the game has no clock.
pub fn Game.required_clock_face(self, pieces: Design, now: Now) -> ClockFace {
  @face_of(@required_clock(), pieces, now)
}

// A finished game's clock seems to stop, though it runs on unseen.
fn Game.face_of(self, clock: GameClock, pieces: Design, now: Now) -> ClockFace {
  claim if @is_finished(pieces) { result.elapsed == clock.greatest_solve_reading() }
  claim if not @is_finished(pieces) { result.elapsed == clock.running_reading(now) }

  elapsed = if @is_finished(pieces) {
    clock.greatest_solve_reading()
  } else {
    clock.running_reading(now)
  }

  ClockFace { time_limit: clock.limit, elapsed }
}

// How long the team has spent on each of these puzzles. It's empty if the game has no clock.
pub fn Game.seconds_on(self, pieces: Design, puzzles: [Name], now: Now) -> Map<Name, Int> {
  claim if @is_in_order(pieces) {
    every _, seconds in result { @has_lasted(pieces, seconds, now) }
  }

  claim every puzzle, seconds in result {
    @clock is some(clock) and @clock_face(pieces, now) is some(face) and {
      end = clock.solves.get(puzzle) else face.elapsed
      timing.is_start(pieces, clock.solves, puzzle, end - seconds)
    }
  }

  clock = @clock else return Map()
  elapsed = @face_of(clock, pieces, now).elapsed
  starts = timing.starts(pieces, clock.solves)
  Map.of(puzzles, puzzle => (puzzle, (clock.solves.get(puzzle) else elapsed) - starts[puzzle]))
}

// Whether these seconds are neither negative nor more than the game's `elapsed`.
pub spec fn Game.has_lasted(self, pieces: Design, seconds: Int, now: Now) -> Bool {
  @clock_face(pieces, now) is some(face) and 0 <= seconds <= face.elapsed
}

// A solve from before the team could work on the puzzle would give it negative seconds.
fn Game.check_has_spent(self, pieces: Design, puzzle: Name, seconds: Ago, now: Now) {
  claim succeeds == @has_spent(pieces, puzzle, seconds, now)

  clock = @required_clock()
  elapsed = clock.running_reading(now)
  start = timing.starts(pieces, clock.solves)[puzzle]
  spent = elapsed - start
  if seconds <= spent { return }
  if seconds > elapsed {
    fail too_early("that's before the game's start, and ago can be at most {spent}")
  }

  awaited = timing.latest_awaited(pieces, clock.solves, @solved, puzzle)
    else panic("a start after 0 comes from a solve")

  // A Name has only letters, digits, - and _, so it's safe in a reply or a log.
  cause = error.any_text("that puzzle waits for {awaited}, which was solved at {start}")
  advice = error.any_text("If {awaited} was solved earlier, take it back and record it with ago")
  fail too_early("{cause}, so ago can be at most {spent}. {advice}")
}

fn too_early(take message: error.Sentence) -> error.Error {
  error.conflict(message, code: "too_early")
}

// Whether, that many seconds ago, the game had begun and all that the puzzle waits for was solved.
spec fn Game.has_spent(self, pieces: Design, puzzle: Name, seconds: Int, now: Now) -> Bool {
  @clock is some(clock) and {
    reading = clock.running_reading(now) - seconds
    reading >= 0 and every other, at in clock.solves {
      if depends_on(pieces, puzzle, other) { at <= reading }
    }
  }
}

// Just the solved puzzles have readings, and none is earlier than one that it waits for.
pub spec fn Game.is_in_order(self, pieces: Design) -> Bool {
  if @clock is some(clock) {
    (every name: Name { clock.solves.has(name) == @solved.has(name) })
      and every name, at in clock.solves {
        every other, earlier in clock.solves {
          if depends_on(pieces, name, other) { earlier <= at }
        }
      }
  }
}

// If its readings were in order, they still are, and it has kept any clock that it had.
pub spec fn Game.keeps_time(self, earlier: Game, pieces: Design) -> Bool {
  if earlier.is_possible(pieces) and earlier.is_in_order(pieces) {
    @is_in_order(pieces)
      and if earlier.clock is some(was) { @clock is some(clock) and clock.follows(was) }
  }
}

pub proof fn new_game_is_in_order(game: Game, pieces: Design) {
  claim if game.is_new() { game.is_possible(pieces) and game.is_in_order(pieces) }
}
