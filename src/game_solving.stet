// Which puzzles a team may solve, and which may be taken back.
part of game

// Whether it's a puzzle that the team hasn't solved, and can work on. Only such a puzzle can be
// recorded, offered or given a hint.
spec fn Game.is_at(self, pieces: Design, puzzle: Name) -> Bool {
  progress.is_at(pieces, @solved, puzzle)
}

fn Game.check_is_available(self, pieces: Design, puzzle: Name) {
  claim succeeds == @is_at(pieces, puzzle)

  if pieces.get(puzzle) is not some(:puzzle(_)) { fail error.not_found() }
  if not progress.available(pieces, @solved).has(puzzle) {
    fail error.conflict("the team can't work on that puzzle now", code: "not_available")
  }
}

pub fn Game.is_finished(self, pieces: Design) -> Bool {
  @solved.size == design.count_puzzles(pieces)
}

// Recording a puzzle again changes nothing, since two hosts may both see it solved.
pub fn Game.solve(edit self, pieces: Design, puzzle: Name, now: Now, given_ago: Ago? = none) {
  spec is_repeat = (old @solved).has(puzzle) and (given_ago is none or old @clock is not none)
  spec is_recorded = (old self).is_at(pieces, puzzle)
    and if given_ago is some(ago) { (old self).allows_ago(pieces, puzzle, ago, now) }
  claim succeeds == (is_repeat or is_recorded)
  claim @solved == if is_recorded { old @solved + [puzzle] } else { old @solved }
  claim identical(self, Game { ..old self, solved: @solved, clock: @clock })
  claim if not is_recorded { identical(self, old self) }
  claim if is_recorded and old @clock is some(was) {
    @clock is some(clock) and clock.adds_solve_to(was, puzzle, now, given_ago else 0)
  }

  claim if (old self).is_possible(pieces) { @is_possible(pieces) }
  claim @keeps_time(old self, pieces)

  if given_ago is not none { _ = @required_clock() }
  if @solved.has(puzzle) { return }
  @check_is_available(pieces, puzzle)
  if given_ago is some(ago) and @why_too_early(pieces, puzzle, ago, now) is some(reason) {
    fail reason.refusal()
  }

  proof all_before_are_solved(pieces, @solved, puzzle)
  prove if @is_possible(pieces) {
    every other in @solved { not depends_on(pieces, other, puzzle) }
  }

  @solved.push(puzzle)
  if edit @clock is some(clock) { clock.record_solve(puzzle, now, given_ago else 0) }
}

// Takes back a puzzle that was recorded by mistake.
pub fn Game.unsolve(edit self, pieces: Design, puzzle: Name) {
  spec others = (old @solved).filter(other => other != puzzle)
  claim succeeds == ((old @solved).has(puzzle) and could_have_solved(pieces, others))
  claim @solved == if succeeds { others } else { old @solved }
  claim identical(self, Game { ..old self, solved: @solved, clock: @clock })
  claim if fails { identical(self, old self) }
  claim if (old self).is_possible(pieces) { @is_possible(pieces) }
  claim @keeps_time(old self, pieces)

  if not @solved.has(puzzle) { fail error.not_found() }
  rest = @solved.filter(other => other != puzzle)
  steps = progress.reached(pieces, rest)
  if not rest.all(other => steps.has(other)) {
    fail error.conflict(
      "first take back the solved puzzles that wait for this one",
      code: "led_to_others",
    )
  }

  prove every other in rest { has_all_before(pieces, rest, other) } by {
    all_before_are_solved(pieces, rest, other)
  }

  @solved = rest
  if edit @clock is some(clock) { clock.forget_solve(puzzle) }
}

// Whether a team could have solved just these puzzles, without skipping one on the way.
pub spec fn could_have_solved(pieces: Design, solved: [Name]) -> Bool {
  any steps: Playthrough {
    progress.is_within_reach(pieces, solved, steps) and every name in solved { steps.has(name) }
  }
}

// Its list has only puzzles, has none twice, and has all the puzzles that each one waits for.
pub spec fn Game.is_possible(self, pieces: Design) -> Bool {
  @solved.all_distinct(name => name) and every name in @solved {
    pieces.get(name) is some(:puzzle(_)) and has_all_before(pieces, @solved, name)
  }
}

// Whether every puzzle that this one waits for is solved, however many pieces lie between them.
spec fn has_all_before(pieces: Design, solved: [Name], puzzle: Name) -> Bool {
  every other: Name {
    if depends_on(pieces, puzzle, other) {
      pieces.get(other) is not some(:puzzle(_)) or solved.has(other)
    }
  }
}

proof fn all_before_are_solved(pieces: Design, solved: [Name], puzzle: Name) {
  require progress.can_work_on(pieces, solved, puzzle)
  claim has_all_before(pieces, solved, puzzle)

  prove every other: Name {
    every chain: Chain {
      if chain.joins(pieces, puzzle, other) {
        pieces.get(other) is not some(:puzzle(_)) or solved.has(other)
      }
    }
  } by {
    progress.nothing_unsolved_is_skipped(pieces, solved, chain.links)
  }
}

// No change to a game lists a puzzle twice, or without one whose reward it needs.
pub proof fn none_is_repeated_or_skipped(earlier: Game, game: Game, pieces: Design) {
  require earlier.is_new() or earlier.is_possible(pieces), game.follows(earlier, pieces)
  claim every i, puzzle in game.solved { not game.solved[..i].has(puzzle) }
  claim every puzzle in game.solved {
    every reward: Name {
      every source: Name {
        if play.waits_for(pieces, puzzle, reward) and play.reveals(pieces, source, reward) {
          game.solved.has(source)
        }
      }
    }
  } by {
    prove Chain { links: [puzzle, reward, source] }.joins(pieces, puzzle, source)
  }
}
