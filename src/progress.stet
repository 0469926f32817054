// What a team can have, given the puzzles that it has solved.
import ./design { Design }
import ./names { Name }
import ./play { Playthrough }

// Whether these steps are open to a team that has solved only these puzzles.
pub spec fn is_within_reach(pieces: Design, solved: [Name], steps: Playthrough) -> Bool {
  play.is_playable(pieces, steps)
    and every name, _ in steps { pieces.get(name) is not some(:puzzle(_)) or solved.has(name) }
}

// Whether such a team can get to the puzzle's place and to all of its inputs.
pub spec fn can_work_on(pieces: Design, solved: [Name], puzzle: Name) -> Bool {
  any steps: Playthrough {
    is_within_reach(pieces, solved, steps) and every other: Name {
      if play.waits_for(pieces, puzzle, other) { steps.has(other) }
    }
  }
}

// All that the team can get to without solving anything more.
pub fn reached(pieces: Design, solved: [Name]) -> Playthrough {
  claim is_within_reach(pieces, solved, result)

  unsolved = pieces.keys().filter(name => is_unsolved(pieces, solved, name))
  play.play(pieces, Set.of(unsolved))
}

// The unsolved puzzles that the team can work on now.
pub fn available(pieces: Design, solved: [Name]) -> List<Name> {
  claim every name in result {
    pieces.get(name) is some(:puzzle(_))
      and not solved.has(name)
      and can_work_on(pieces, solved, name)
  }

  (steps, needs) = (reached(pieces, solved), play.prerequisites(pieces))
  var puzzles = List<Name>()
  for name, needed in needs {
    if is_unsolved(pieces, solved, name) and needed.all(other => steps.has(other)) {
      prove every other: Name {
        if play.waits_for(pieces, name, other) { steps.has(other) }
      }

      puzzles.push(name)
    }
  }

  puzzles
}

fn is_unsolved(pieces: Design, solved: [Name], name: Name) -> Bool {
  pieces.get(name) is some(:puzzle(_)) and not solved.has(name)
}
