// A game's clock. It counts the time that really passes, even while the server is down.
import server/store
import ./names { Name }
import ./real_time { Now, Stamp }
import ./timing { Solves }

pub type TimeLimit = Int where 1 <= it <= 86_400, "must be 1 to 86,400 seconds"

// How long before it was recorded a puzzle was solved, in seconds of the game's clock.
pub type Ago = Int where 0 <= it <= 86_400, "must be 0 to 86,400 seconds"

pub type GameClock {
  pub readonly limit: TimeLimit,
  counted: Duration,      // The time played when a solve or a pause was last recorded.
  running_since: Stamp?,  // When the rest began. It's none while the clock is paused.
  pub readonly solves: Solves,
}
  claim @counted >= 0s and every _, at in @solves { 0 <= at <= @counted.seconds() }

pub GameClock is store.Row
pub GameClock is Equal

pub fn GameClock.new(limit: TimeLimit, now: Now) -> GameClock {
  claim every later: Now { result.played(later) == later.since(now.stamp()) }

  GameClock { limit, counted: 0s, running_since: now.stamp(), solves: Map() }
}

// Since `earlier`, no time was lost or counted during a pause, and no solve's reading has changed.
pub spec fn GameClock.follows(self, earlier: GameClock) -> Bool {
  @limit == earlier.limit
    and (if earlier.is_paused() {
      @counted == earlier.counted
    } else {
      @counted >= earlier.counted
    })
    and every puzzle, at in @solves { (earlier.solves.get(puzzle) else at) == at }
}

// It goes on from what `earlier` had at `now`, or stays at that if it's paused.
spec fn GameClock.goes_on_from(self, earlier: GameClock, now: Now) -> Bool {
  every later: Now {
    @played(later) == earlier.played(now) + if @is_paused() { 0s } else { later.since(now.stamp()) }
  }
}

// It runs as `earlier` did, and only this puzzle's reading is new.
pub spec fn GameClock.adds_solve_to(
  self,
  earlier: GameClock,
  puzzle: Name,
  now: Now,
  ago: Int,
) -> Bool {
  @is_paused() == earlier.is_paused()
    and @goes_on_from(earlier, now)
    and @solves.get(puzzle) == earlier.running_reading(now) - ago
    and every other: Name {
      other == puzzle or @solves.get(other) == earlier.solves.get(other)
    }
}

pub fn GameClock.is_paused(self) -> Bool { @running_since is none }

// The whole seconds that have been played. It runs on after the last solve, in case of a take-back.
pub fn GameClock.running_reading(self, now: Now) -> Int {
  claim result >= 0 and every _, at in @solves { at <= result }
  claim 0s <= @played(now) - Duration.from_seconds(result) < 1s

  @played(now).seconds()
}

// It's 0 if nothing is solved.
pub fn GameClock.greatest_solve_reading(self) -> Int {
  claim result >= 0 and every _, at in @solves { at <= result }
  claim result == 0 or any _, at in @solves { at == result }
  claim every now: Now { result <= @played(now).seconds() }

  @solves.values().max() else 0
}

pub fn GameClock.set_paused(edit self, is_paused: Bool, now: Now) {
  claim @is_paused() == is_paused and identical(@solves, old @solves)
  claim if is_paused == (old self).is_paused() {
    identical(self, old self)
  } else {
    @goes_on_from(old self, now)
  }

  if is_paused == @is_paused() { return }
  @counted = @played(now)
  @running_since = if is_paused { none } else { now.stamp() }
}

// This also saves the time played, so that the clock never reads less, whatever `now` is later.
pub fn GameClock.record_solve(edit self, puzzle: Name, now: Now, ago: Ago = 0) {
  proved require ago <= @running_reading(now)
  claim @adds_solve_to(old self, puzzle, now, ago)
  claim @solves.get(puzzle) is some(reading) and every _, at in @solves { at <= reading + ago }

  @counted = @played(now)
  if not @is_paused() { @running_since = now.stamp() }
  @solves[puzzle] = @counted.seconds() - ago
}

pub fn GameClock.forget_solve(edit self, puzzle: Name) { @solves.swap_remove(puzzle) }

fn GameClock.played(self, now: Now) -> Duration {
  stamp = @running_since else return @counted
  @counted + now.since(stamp)
}

// This goes for any clock, even one that an earlier run or release saved. No other reading is given
// a `Now`.
pub proof fn machine_time_changes_no_reading(clock: GameClock, now: Now, set_to: Moment) {
  claim clock.running_reading(Now { ..now, machine_time: set_to }) == clock.running_reading(now)
}
