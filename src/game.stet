// One team's game in a ready room.
import error
import server/store
import ./design { Design }
import ./names { Name }
import ./progress

pub type Team = Text where 1 <= it.size <= 200, "must be 1 to 200 bytes"

pub type Game {
  pub readonly team: Team,
  pub readonly started: Moment,
  pub readonly solved: List<Name> = [],  // In the order that they were recorded.
}

pub Game is store.Row
pub Game is Equal

pub fn Game.new(team: Team, started: Moment) -> Game { Game { team, started } }

// Recording a puzzle again changes nothing, since two hosts may both see it solved.
pub fn Game.solve(edit self, pieces: Design, puzzle: Name) {
  claim if succeeds { @solved.has(puzzle) }
  claim @solved == old @solved
    or (@solved == old @solved + [puzzle] and progress.can_work_on(pieces, old @solved, puzzle))

  if @solved.has(puzzle) { return }
  @check_is_available(pieces, puzzle)
  @solved.push(puzzle)
}

// Takes back a puzzle that was recorded by mistake.
pub fn Game.unsolve(edit self, pieces: Design, puzzle: Name) {
  if not @solved.has(puzzle) { fail error.not_found() }
  rest = @solved.filter(other => other != puzzle)
  steps = progress.reached(pieces, rest)
  if not rest.all(other => steps.has(other)) {
    fail error.conflict(
      "first take back the solved puzzles that wait for this one",
      code: "led_to_others",
    )
  }

  @solved = rest
}

fn Game.check_is_available(self, pieces: Design, puzzle: Name) {
  claim if succeeds { progress.can_work_on(pieces, @solved, puzzle) }

  if pieces.get(puzzle) is not some(:puzzle(_)) { fail error.not_found() }
  if not progress.available(pieces, @solved).has(puzzle) {
    fail error.conflict("the team can't work on that puzzle now", code: "not_available")
  }
}
