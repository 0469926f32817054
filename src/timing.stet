// When a team's time on each puzzle begins.
import ./design { Design }
import ./names { Name }
import ./play

// For each piece, the latest of the solves that it waits for, however indirectly, or else 0.
pub fn starts(pieces: Design, solves: Map<Name, Int>) -> Map<Name, Int> {
  needs = play.prerequisites(pieces)
  var found = Map<Name, Int>()
  for name in play.earliest_first(needs) {
    found[name] = needs[name].map(other => max(found[other], solves.get(other) else 0)).max() else 0
  }

  found
}
