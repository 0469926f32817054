// What a team can have, given the puzzles that it has solved.
import ./dead_ends
import ./design { Design }
import ./names { Name }
import ./play { Playthrough }

// Whether these steps are open to a team that has solved only these puzzles.
pub spec fn is_within_reach(pieces: Design, solved: [Name], steps: Playthrough) -> Bool {
  play.is_playable(pieces, steps)
    and every name, _ in steps { pieces.get(name) is not some(:puzzle(_)) or solved.has(name) }
}

// Whether such a team can get to the puzzle's place and to all of its inputs.
pub spec fn can_work_on(pieces: Design, solved: [Name], puzzle: Name) -> Bool {
  any steps: Playthrough {
    is_within_reach(pieces, solved, steps) and every other: Name {
      if play.waits_for(pieces, puzzle, other) { steps.has(other) }
    }
  }
}

// Whether it's a puzzle that the team hasn't solved, and can work on.
pub spec fn is_at(pieces: Design, solved: [Name], name: Name) -> Bool {
  pieces.get(name) is some(:puzzle(_))
    and not solved.has(name)
    and can_work_on(pieces, solved, name)
}

// All that the team can get to without solving anything more.
pub fn reached(pieces: Design, solved: [Name]) -> Playthrough {
  claim is_within_reach(pieces, solved, result)
  claim every steps: Playthrough {
    if is_within_reach(pieces, solved, steps) { play.includes(result, steps) }
  }

  // All that they're left without is unsolved, or waits for something else that they lack.
  claim every name, piece in pieces {
    result.has(name) or (piece is :puzzle(_) and not solved.has(name)) or any other: Name {
      play.waits_for(pieces, name, other) and not result.has(other)
    }
  }

  unsolved = pieces.keys().filter(name => is_unsolved(pieces, solved, name))
  play.play(pieces, Set.of(unsolved))
}

// The unsolved puzzles that the team can work on now.
pub fn available(pieces: Design, solved: [Name]) -> List<Name> {
  claim every name: Name { result.has(name) == is_at(pieces, solved, name) }
  claim result.all_distinct(name => name)

  // In a room that can be finished, no team is left with nothing to work on before the end.
  claim if result.is_empty() and dead_ends.can_be_finished(pieces) {
    every name, piece in pieces { piece is not :puzzle(_) or solved.has(name) }
  }

  (steps, needs) = (reached(pieces, solved), play.prerequisites(pieces))
  var puzzles = List<Name>()
  for name, needed in needs {
    invariant puzzles.all_distinct(puzzle => puzzle)
    invariant every done: Name {
      puzzles.has(done) == (is_at(pieces, solved, done) and not _rest.has(done))
    }

    if is_unsolved(pieces, solved, name) and needed.all(other => steps.has(other)) {
      prove every other: Name {
        if play.waits_for(pieces, name, other) { steps.has(other) }
      }

      puzzles.push(name)
    }
  }

  prove every name: Name { puzzles.has(name) == is_at(pieces, solved, name) }
  prove every name, _ in pieces {
    if is_unsolved(pieces, solved, name) and not can_work_on(pieces, solved, name) {
      any other: Name { play.waits_for(pieces, name, other) and not steps.has(other) }
    }
  }

  prove if puzzles.is_empty() { play.is_stuck_at(pieces, Set(), steps) }
  proof if puzzles.is_empty() { play.stuck_is_furthest(pieces, Set(), steps) }
  puzzles
}

// A team is never at a puzzle that an unsolved one stands in the way of, however many containers,
// clues and solved puzzles lie between the two.
pub proof fn nothing_unsolved_is_skipped(pieces: Design, solved: [Name], chain: [Name]) {
  require chain.size >= 2, play.is_chain(pieces, chain), can_work_on(pieces, solved, chain[0])
  claim every i in 1..chain.size {
    pieces.has(chain[i]) and (pieces.get(chain[i]) is not some(:puzzle(_)) or solved.has(chain[i]))
  }

  prove every steps: Playthrough {
    if play.is_playable(pieces, steps) and steps.has(chain[1]) {
      every i in 1..chain.size { steps.has(chain[i]) }
    }
  } by {
    prove every i in 1..chain.size { steps.has(chain[i]) } by {
      play.follows_chain(pieces, steps, chain[1..], i - 1)
    }
  }
}

fn is_unsolved(pieces: Design, solved: [Name], name: Name) -> Bool {
  pieces.get(name) is some(:puzzle(_)) and not solved.has(name)
}
