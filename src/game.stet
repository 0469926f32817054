// One team's game in a ready room.
import error
import json { Json }
import server/store
import ./dependence { Chain, depends_on }
import ./design { Design }
import ./game_clock { Ago, GameClock, TimeLimit }
import ./names { Name, Prose }
import ./play { Playthrough }
import ./progress
import ./real_time { Now }
import ./timing

pub type Team = Text where 1 <= it.size <= 200, "must be 1 to 200 bytes"

pub type Game {
  pub readonly team: Team,
  pub readonly started: Moment,
  pub readonly solved: List<Name> = [],   // In the order that they were recorded.
  hints_given: Map<Name, Size> = Map(),   // How many, for each puzzle.
  pub readonly clock: GameClock? = none,  // Earlier releases started games without one.
}

pub Game is store.Row
pub Game is Equal

// `started` is only shown, and the clock goes by `now`. It isn't `now.machine_time`, but the
// store's time for the write, which is in whole milliseconds and stands still through a small step
// back.
pub fn Game.new(team: Team, time_limit: TimeLimit, started: Moment, now: Now) -> Game {
  claim result.is_new()

  Game { team, started, clock: GameClock(time_limit, now) }
}

pub spec fn Game.is_new(self) -> Bool {
  @solved.is_empty()
    and @hints_given.is_empty()
    and @clock is some(clock)
    and clock.solves.is_empty()
}

// Since `earlier`, only puzzles that the team was at have been solved or had a hint, and none has
// had more than one. If its list of solved puzzles was possible, it still is.
pub spec fn Game.follows(self, earlier: Game, pieces: Design) -> Bool {
  (every puzzle in @solved { earlier.solved.has(puzzle) or earlier.is_at(pieces, puzzle) })
    and (if earlier.is_possible(pieces) { @is_possible(pieces) })
    and every puzzle: Name {
      @hints_had(puzzle) == earlier.hints_had(puzzle)
        or (@hints_had(puzzle) == earlier.hints_had(puzzle) + 1 and earlier.is_at(pieces, puzzle))
    }
}

// If its readings were in order, they still are, and it has kept any clock that it had.
pub spec fn Game.keeps_time(self, earlier: Game, pieces: Design) -> Bool {
  if earlier.is_possible(pieces) and earlier.is_in_order(pieces) {
    @is_in_order(pieces)
      and if earlier.clock is some(was) { @clock is some(clock) and clock.follows(was) }
  }
}

// Just the solved puzzles have readings, and none is earlier than one that it waits for.
pub spec fn Game.is_in_order(self, pieces: Design) -> Bool {
  if @clock is some(clock) {
    (every name: Name { clock.solves.has(name) == @solved.has(name) })
      and every name, at in clock.solves {
        every other, earlier in clock.solves {
          if depends_on(pieces, name, other) { earlier <= at }
        }
      }
  }
}

pub proof fn new_game_is_in_order(game: Game, pieces: Design) {
  claim if game.is_new() { game.is_possible(pieces) and game.is_in_order(pieces) }
}

// Whether these seconds are neither negative nor more than the game's `elapsed`.
pub spec fn Game.has_lasted(self, pieces: Design, seconds: Int, now: Now) -> Bool {
  @clock_face(pieces, now) is some(face) and 0 <= seconds <= face.elapsed
}

pub spec fn Game.hints_had(self, puzzle: Name) -> Int { @hints_given.get(puzzle) else 0 }

// Its list has only puzzles, has none twice, and has all the puzzles that each one waits for.
pub spec fn Game.is_possible(self, pieces: Design) -> Bool {
  @solved.all_distinct(name => name) and every name in @solved {
    pieces.get(name) is some(:puzzle(_)) and has_all_before(pieces, @solved, name)
  }
}

// Whether every puzzle that this one waits for is solved, however many pieces lie between them.
spec fn has_all_before(pieces: Design, solved: [Name], puzzle: Name) -> Bool {
  every other: Name {
    if depends_on(pieces, puzzle, other) {
      pieces.get(other) is not some(:puzzle(_)) or solved.has(other)
    }
  }
}

proof fn all_before_are_solved(pieces: Design, solved: [Name], puzzle: Name) {
  require progress.can_work_on(pieces, solved, puzzle)
  claim has_all_before(pieces, solved, puzzle)

  prove every other: Name {
    every chain: Chain {
      if chain.joins(pieces, puzzle, other) {
        pieces.get(other) is not some(:puzzle(_)) or solved.has(other)
      }
    }
  } by {
    progress.nothing_unsolved_is_skipped(pieces, solved, chain.links)
  }
}

// No change to a game lists a puzzle twice, or without one whose reward it needs.
pub proof fn none_is_repeated_or_skipped(earlier: Game, game: Game, pieces: Design) {
  require earlier.is_new() or earlier.is_possible(pieces), game.follows(earlier, pieces)
  claim every i, puzzle in game.solved { not game.solved[..i].has(puzzle) }
  claim every puzzle in game.solved {
    every reward: Name {
      every source: Name {
        if play.waits_for(pieces, puzzle, reward) and play.reveals(pieces, source, reward) {
          game.solved.has(source)
        }
      }
    }
  } by {
    prove Chain { links: [puzzle, reward, source] }.joins(pieces, puzzle, source)
  }
}

// Whether a team could have solved just these puzzles, without skipping one on the way.
pub spec fn could_have_solved(pieces: Design, solved: [Name]) -> Bool {
  any steps: Playthrough {
    progress.is_within_reach(pieces, solved, steps) and every name in solved { steps.has(name) }
  }
}

pub fn Game.is_finished(self, pieces: Design) -> Bool {
  @solved.size == design.count_puzzles(pieces)
}

pub fn Game.hint_count(self, puzzle: Name) -> Size { @hints_given.get(puzzle) else 0 }

// Fails with 409 if the game has no clock.
pub fn Game.required_clock(self) -> GameClock {
  @clock else fail error.conflict("the game was started without a clock", code: "untimed")
}

// What a game's clock shows.
pub data ClockFace { time_limit: TimeLimit, elapsed: Int }

pub fn ClockFace.remaining(self) -> Int { max(@time_limit - @elapsed, 0) }

pub fn Game.clock_face(self, pieces: Design, now: Now) -> ClockFace? {
  @face_of(try @clock, pieces, now)
}

// Fails with 409 if the game has no clock.
pub fn Game.required_clock_face(self, pieces: Design, now: Now) -> ClockFace {
  @face_of(@required_clock(), pieces, now)
}

// A finished game's clock seems to stop, though it runs on unseen.
fn Game.face_of(self, clock: GameClock, pieces: Design, now: Now) -> ClockFace {
  claim if @is_finished(pieces) { result.elapsed == clock.greatest_solve_reading() }
  claim if not @is_finished(pieces) { result.elapsed == clock.running_reading(now) }

  elapsed = if @is_finished(pieces) {
    clock.greatest_solve_reading()
  } else {
    clock.running_reading(now)
  }

  ClockFace { time_limit: clock.limit, elapsed }
}

pub fn Game.set_paused(edit self, is_paused: Bool, now: Now) {
  var clock = @required_clock()
  clock.set_paused(is_paused, now)
  @clock = clock
}

// Recording a puzzle again changes nothing, since two hosts may both see it solved.
pub fn Game.solve(edit self, pieces: Design, puzzle: Name, now: Now, ago: Ago? = none) {
  spec is_repeat = (old @solved).has(puzzle) and (ago is none or old @clock is not none)
  spec is_recorded = (old self).is_at(pieces, puzzle)
    and if ago is some(seconds) { (old self).has_spent(pieces, puzzle, seconds, now) }
  claim succeeds == (is_repeat or is_recorded)
  claim @solved == if is_recorded { old @solved + [puzzle] } else { old @solved }
  claim identical(self, Game { ..old self, solved: @solved, clock: @clock })
  claim if not is_recorded { identical(self, old self) }
  claim if is_recorded and old @clock is some(was) {
    @clock is some(clock) and clock.adds_solve_to(was, puzzle, now, ago else 0)
  }

  claim if (old self).is_possible(pieces) { @is_possible(pieces) }
  claim @keeps_time(old self, pieces)

  if ago is not none { _ = @required_clock() }
  if @solved.has(puzzle) { return }
  @check_is_available(pieces, puzzle)
  if ago is some(seconds) { @check_has_spent(pieces, puzzle, seconds, now) }
  proof all_before_are_solved(pieces, @solved, puzzle)
  prove if @is_possible(pieces) {
    every other in @solved { not depends_on(pieces, other, puzzle) }
  }

  @solved.push(puzzle)
  if edit @clock is some(clock) { clock.record_solve(puzzle, now, ago else 0) }
}

// Takes back a puzzle that was recorded by mistake.
pub fn Game.unsolve(edit self, pieces: Design, puzzle: Name) {
  spec others = (old @solved).filter(other => other != puzzle)
  claim succeeds == ((old @solved).has(puzzle) and could_have_solved(pieces, others))
  claim @solved == if succeeds { others } else { old @solved }
  claim identical(self, Game { ..old self, solved: @solved, clock: @clock })
  claim if fails { identical(self, old self) }
  claim if (old self).is_possible(pieces) { @is_possible(pieces) }
  claim @keeps_time(old self, pieces)

  if not @solved.has(puzzle) { fail error.not_found() }
  rest = @solved.filter(other => other != puzzle)
  steps = progress.reached(pieces, rest)
  if not rest.all(other => steps.has(other)) {
    fail error.conflict(
      "first take back the solved puzzles that wait for this one",
      code: "led_to_others",
    )
  }

  prove every other in rest { has_all_before(pieces, rest, other) } by {
    all_before_are_solved(pieces, rest, other)
  }

  @solved = rest
  if edit @clock is some(clock) { clock.forget_solve(puzzle) }
}

// How long the team has spent on each of these puzzles. It's empty if the game has no clock.
pub fn Game.seconds_on(self, pieces: Design, puzzles: [Name], now: Now) -> Map<Name, Int> {
  claim if @is_in_order(pieces) {
    every _, seconds in result { @has_lasted(pieces, seconds, now) }
  }

  claim every puzzle, seconds in result {
    @clock is some(clock) and @clock_face(pieces, now) is some(face) and {
      end = clock.solves.get(puzzle) else face.elapsed
      timing.is_start(pieces, clock.solves, puzzle, end - seconds)
    }
  }

  clock = @clock else return Map()
  elapsed = @face_of(clock, pieces, now).elapsed
  starts = timing.starts(pieces, clock.solves)
  Map.of(puzzles, puzzle => (puzzle, (clock.solves.get(puzzle) else elapsed) - starts[puzzle]))
}

// The hints that a team has had for one puzzle, and the one to give next, if any is left.
pub data Offer {
  puzzle: Name,
  given: List<Text>,
  next: Text?,
  seconds: Int? = none,
  usual: Int? = none,
}

pub Offer is Json { writes_null = true }

// One for each puzzle that the team can work on now, with the most overdue first if it's timed.
pub fn Game.offers(self, pieces: Design, usual: Map<Name, Int>, now: Now) -> List<Offer> {
  claim @is_offered(pieces, result)
  claim every offer in result {
    if @is_in_order(pieces) and offer.seconds is some(seconds) { @has_lasted(pieces, seconds, now) }
  }

  available = progress.available(pieces, @solved)
  seconds = @seconds_on(pieces, available, now)
  var offers = available.map(puzzle => {
    Offer { ..@offer(pieces, puzzle), seconds: seconds.get(puzzle), usual: usual.get(puzzle) }
  })

  if @clock is not none { offers.sort_by(offer => -offer.overdue()) }
  offers
}

fn Offer.overdue(self) -> Int { (@seconds else 0) - (@usual else 0) }

// Records that the puzzle's next hint was given, and returns it.
pub fn Game.give_hint(edit self, pieces: Design, puzzle: Name) -> Text {
  spec hints = hints_for(pieces, puzzle)
  spec had = (old self).hints_had(puzzle)
  claim succeeds == ((old self).is_at(pieces, puzzle) and had < hints.size)

  // It's the gentlest hint that the team hasn't had, so none is skipped or repeated.
  claim if succeeds { result == hints[had] and @hints_had(puzzle) == had + 1 }
  claim every other: Name {
    if fails or other != puzzle { @hints_had(other) == (old self).hints_had(other) }
  }

  claim identical(self, Game { ..old self, hints_given: @hints_given })

  @check_is_available(pieces, puzzle)
  offer = @offer(pieces, puzzle)
  hint = offer.next else fail error.conflict("that puzzle has no hints left", code: "no_more_hints")
  @hints_given[puzzle] = offer.given.size + 1
  hint
}

// No offer spoils anything, and each puzzle that the team is at has exactly one.
pub spec fn Game.is_offered(self, pieces: Design, offers: [Offer]) -> Bool {
  offers.all_distinct(offer => offer.puzzle)
    and (every offer in offers { @may_see(pieces, offer) })
    and every puzzle: Name {
      if @is_at(pieces, puzzle) {
        any offer in offers { offer.puzzle == puzzle }
      }
    }
}

// An offer spoils nothing if it's for a puzzle that the team is at, and has only the hints that the
// team has had for it and the one after those.
spec fn Game.may_see(self, pieces: Design, offer: Offer) -> Bool {
  (hints, had) = (hints_for(pieces, offer.puzzle), @hints_had(offer.puzzle))
  @is_at(pieces, offer.puzzle)
    and offer.given.size == had
    and had <= hints.size
    and (every i, hint in offer.given { hint == hints[i] })
    and if offer.next is some(hint) {
      had < hints.size and hint == hints[had]
    } else {
      had == hints.size
    }
}

spec fn Game.is_at(self, pieces: Design, puzzle: Name) -> Bool {
  progress.is_at(pieces, @solved, puzzle)
}

// Whether, that many seconds ago, the game had begun and all that the puzzle waits for was solved.
spec fn Game.has_spent(self, pieces: Design, puzzle: Name, seconds: Int, now: Now) -> Bool {
  @clock is some(clock) and {
    reading = clock.running_reading(now) - seconds
    reading >= 0 and every other, at in clock.solves {
      if depends_on(pieces, puzzle, other) { at <= reading }
    }
  }
}

spec fn hints_for(pieces: Design, name: Name) -> [Prose] {
  if pieces.get(name) is some(:puzzle(puzzle)) { puzzle.hints } else { [] }
}

fn Game.offer(self, pieces: Design, name: Name) -> Offer {
  :puzzle(puzzle) = pieces[name] else panic("only puzzles are available")
  count = @hint_count(name)
  Offer { puzzle: name, given: puzzle.hints[..count], next: puzzle.hints.get(count) }
}

fn Game.check_is_available(self, pieces: Design, puzzle: Name) {
  claim succeeds == @is_at(pieces, puzzle)

  if pieces.get(puzzle) is not some(:puzzle(_)) { fail error.not_found() }
  if not progress.available(pieces, @solved).has(puzzle) {
    fail error.conflict("the team can't work on that puzzle now", code: "not_available")
  }
}

// A solve from before the team could work on the puzzle would give it negative seconds.
fn Game.check_has_spent(self, pieces: Design, puzzle: Name, seconds: Ago, now: Now) {
  claim succeeds == @has_spent(pieces, puzzle, seconds, now)

  clock = @required_clock()
  elapsed = clock.running_reading(now)
  start = timing.starts(pieces, clock.solves)[puzzle]
  spent = elapsed - start
  if seconds <= spent { return }
  if seconds > elapsed {
    fail too_early("that's before the game's start, and ago can be at most {spent}")
  }

  awaited = timing.latest_awaited(pieces, clock.solves, @solved, puzzle)
    else panic("a start after 0 comes from a solve")

  // A Name has only letters, digits, - and _, so it's safe in a reply or a log.
  cause = error.any_text("that puzzle waits for {awaited}, which was solved at {start}")
  advice = error.any_text("If {awaited} was solved earlier, take it back and record it with ago")
  fail too_early("{cause}, so ago can be at most {spent}. {advice}")
}

fn too_early(take message: error.Sentence) -> error.Error {
  error.conflict(message, code: "too_early")
}
