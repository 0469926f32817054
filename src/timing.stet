// When a team's time on each puzzle begins.
import ./dependence { depends_on }
import ./design { Design }
import ./names { Name }
import ./play

// The clock's reading as each puzzle was solved.
pub type Solves = Map<Name, Int>

// Whether `start` is the latest of the solves that the piece depends on, or 0 if there's none.
pub spec fn is_start(pieces: Design, solves: Solves, name: Name, start: Int) -> Bool {
  start >= 0
    and (every other, at in solves {
      if depends_on(pieces, name, other) { at <= start }
    })
    and (start == 0 or any other, at in solves { depends_on(pieces, name, other) and at == start })
}

// This is for a ready room, which has no loop and no missing piece.
pub fn starts(pieces: Design, solves: Solves) -> Map<Name, Int> {
  claim every name, start in result { is_start(pieces, solves, name, start) }

  needs = play.prerequisites(pieces)
  var found = Map<Name, Int>()
  for name in play.earliest_first(needs) {
    invariant every done, start in found { is_start(pieces, solves, done, start) }

    latest = latest_of(needs[name], solves, found)
    proof start_follows_from_needs(pieces, solves, found, name, needs[name], latest)
    found[name] = latest
  }

  found
}

spec fn is_latest(needed: [Name], solves: Solves, found: Map<Name, Int>, latest: Int) -> Bool {
  latest >= 0
    and (every other in needed {
      found.get(other) is some(start) and start <= latest and (solves.get(other) else 0) <= latest
    })
    and (latest == 0
      or any other in needed { found.get(other) == latest or solves.get(other) == latest })
}

// The latest start or solve of any of these pieces.
fn latest_of(needed: [Name], solves: Solves, found: Map<Name, Int>) -> Int {
  claim is_latest(needed, solves, found, result)

  var latest = 0
  for other in needed {
    latest = max(latest, max(found[other], solves.get(other) else 0))
  }

  latest
}

proof fn start_follows_from_needs(
  pieces: Design,
  solves: Solves,
  found: Map<Name, Int>,
  name: Name,
  needed: [Name],
  latest: Int,
) {
  require every done, start in found { is_start(pieces, solves, done, start) }
  require every other: Name { needed.has(other) == play.waits_for(pieces, name, other) }
  require is_latest(needed, solves, found, latest)
  claim is_start(pieces, solves, name, latest)

  prove every other: Name {
    if depends_on(pieces, name, other) {
      any next in needed { next == other or depends_on(pieces, next, other) }
    }
  } by {
    dependence.has_first_link(pieces, name, other)
  }

  prove every next in needed {
    every other: Name {
      if next == other or depends_on(pieces, next, other) { depends_on(pieces, name, other) }
    }
  } by {
    dependence.adds_first_link(pieces, name, next, other)
  }
}

// Of the solves that the piece depends on, the one with the greatest reading, or on a tie the last
// in `solved`. It's none if the piece depends on no solve.
pub fn latest_awaited(pieces: Design, solves: Solves, solved: [Name], name: Name) -> Name? {
  awaited = all_awaited(pieces, name)
  candidates = solved.filter(puzzle => awaited.has(puzzle))
  greatest = try candidates.map(puzzle => solves[puzzle]).max()
  candidates.last_where(puzzle => solves[puzzle] == greatest)
}

// All that a piece of a ready room waits for, however indirectly.
fn all_awaited(pieces: Design, name: Name) -> Set<Name> {
  needs = play.prerequisites(pieces)
  var awaited = Set.of(needs[name])

  // Each piece comes before what it waits for, so one pass finds them all.
  for other in reverse play.earliest_first(needs) {
    if awaited.has(other) { awaited.extend(needs[other]) }
  }

  awaited
}
