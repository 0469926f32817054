// What a game's clock shows, the time spent on each puzzle, and how far back a solve can be put.
part of game

// Fails with 409 if the game has no clock.
pub fn Game.required_clock(self) -> GameClock {
  @clock else fail error.conflict("the game was started without a clock", code: "untimed")
}

pub fn Game.set_paused(edit self, is_paused: Bool, now: Now) {
  var clock = @required_clock()
  clock.set_paused(is_paused, now)
  @clock = clock
}

// What a game's clock shows.
pub data ClockFace { time_limit: TimeLimit, elapsed: Int }

pub fn ClockFace.remaining(self) -> Int { max(@time_limit - @elapsed, 0) }

pub fn Game.clock_face(self, pieces: Design, now: Now) -> ClockFace? {
  @face_of(try @clock, pieces, now)
}

// Fails with 409 if the game has no clock.
pub fn Game.required_clock_face(self, pieces: Design, now: Now) -> ClockFace {
  @face_of(@required_clock(), pieces, now)
}

// A finished game's clock seems to stop, though it runs on unseen.
fn Game.face_of(self, clock: GameClock, pieces: Design, now: Now) -> ClockFace {
  claim if @is_finished(pieces) { result.elapsed == clock.greatest_solve_reading() }
  claim if not @is_finished(pieces) { result.elapsed == clock.running_reading(now) }

  elapsed = if @is_finished(pieces) {
    clock.greatest_solve_reading()
  } else {
    clock.running_reading(now)
  }

  ClockFace { time_limit: clock.limit, elapsed }
}

// How long the team has spent on each of these puzzles. It's empty if the game has no clock.
pub fn Game.seconds_on(self, pieces: Design, puzzles: [Name], now: Now) -> Map<Name, Int> {
  claim if @is_in_order(pieces) {
    every _, seconds in result { @has_lasted(pieces, seconds, now) }
  }

  claim every puzzle, seconds in result {
    @clock is some(clock) and @clock_face(pieces, now) is some(face) and {
      end = clock.solves.get(puzzle) else face.elapsed
      timing.is_start(pieces, clock.solves, puzzle, end - seconds)
    }
  }

  clock = @clock else return Map()
  elapsed = @face_of(clock, pieces, now).elapsed
  starts = timing.starts(pieces, clock.solves)
  Map.of(puzzles, puzzle => (puzzle, (clock.solves.get(puzzle) else elapsed) - starts[puzzle]))
}

// Whether these seconds are neither negative nor more than the game's `elapsed`.
pub spec fn Game.has_lasted(self, pieces: Design, seconds: Int, now: Now) -> Bool {
  @clock_face(pieces, now) is some(face) and 0 <= seconds <= face.elapsed
}

// A solve from before the team could work on the puzzle would give it negative seconds. Fails with
// 409 if the game has no clock.
fn Game.why_too_early(self, pieces: Design, puzzle: Name, ago: Ago, now: Now) -> TooEarly? {
  claim fails == (@clock is none)
  claim if succeeds { (result is none) == @allows_ago(pieces, puzzle, ago, now) }

  clock = @required_clock()
  reading = clock.running_reading(now)
  start = timing.starts(pieces, clock.solves)[puzzle]
  max_ago = reading - start
  if ago <= max_ago { return none }
  if ago > reading { return TooEarly { obstacle: :game_start, max_ago } }

  awaited = timing.latest_awaited(pieces, clock.solves, @solved, puzzle)
    else panic("a start after 0 comes from a solve")
  TooEarly { obstacle: :solve(awaited, start), max_ago }
}

// Whether, `ago` seconds before now, the game had begun and all that the puzzle waits for was
// solved.
spec fn Game.allows_ago(self, pieces: Design, puzzle: Name, ago: Int, now: Now) -> Bool {
  @clock is some(clock) and {
    reading = clock.running_reading(now) - ago
    reading >= 0 and every other, at in clock.solves {
      if depends_on(pieces, puzzle, other) { at <= reading }
    }
  }
}

// Just the solved puzzles have readings, and none is earlier than one that it waits for.
pub spec fn Game.is_in_order(self, pieces: Design) -> Bool {
  if @clock is some(clock) {
    (every name: Name { clock.solves.has(name) == @solved.has(name) })
      and every name, at in clock.solves {
        every other, earlier in clock.solves {
          if depends_on(pieces, name, other) { earlier <= at }
        }
      }
  }
}

// If its readings were in order, they still are, and it has kept any clock that it had.
pub spec fn Game.keeps_time(self, earlier: Game, pieces: Design) -> Bool {
  if earlier.is_possible(pieces) and earlier.is_in_order(pieces) {
    @is_in_order(pieces)
      and if earlier.clock is some(was) { @clock is some(clock) and clock.follows(was) }
  }
}

pub proof fn new_game_is_in_order(game: Game, pieces: Design) {
  claim if game.is_new() { game.is_possible(pieces) and game.is_in_order(pieces) }
}
