// One team's game in a ready room.
import error
import json { Json }
import server/store
import ./design { Design }
import ./names { Name }
import ./progress

pub type Team = Text where 1 <= it.size <= 200, "must be 1 to 200 bytes"

pub type Game {
  pub readonly team: Team,
  pub readonly started: Moment,
  pub readonly solved: List<Name> = [],  // In the order that they were recorded.
  hints_given: Map<Name, Size> = Map(),  // How many, for each puzzle.
}

pub Game is store.Row
pub Game is Equal

pub fn Game.new(team: Team, started: Moment) -> Game { Game { team, started } }

// Recording a puzzle again changes nothing, since two hosts may both see it solved.
pub fn Game.solve(edit self, pieces: Design, puzzle: Name) {
  claim if succeeds { @solved.has(puzzle) }
  claim @solved == old @solved
    or (@solved == old @solved + [puzzle] and progress.can_work_on(pieces, old @solved, puzzle))

  if @solved.has(puzzle) { return }
  @check_is_available(pieces, puzzle)
  @solved.push(puzzle)
}

// Takes back a puzzle that was recorded by mistake.
pub fn Game.unsolve(edit self, pieces: Design, puzzle: Name) {
  if not @solved.has(puzzle) { fail error.not_found() }
  rest = @solved.filter(other => other != puzzle)
  steps = progress.reached(pieces, rest)
  if not rest.all(other => steps.has(other)) {
    fail error.conflict(
      "first take back the solved puzzles that wait for this one",
      code: "led_to_others",
    )
  }

  @solved = rest
}

// The hints that a team has had for one puzzle, and the one to give next, if any is left.
pub data Offer { puzzle: Name, given: List<Text>, next: Text? }
pub Offer is Json { writes_null = true }

// One for each puzzle that the team can work on now.
pub fn Game.offers(self, pieces: Design) -> List<Offer> {
  claim every offer in result { @may_see(pieces, offer) }
  claim every puzzle: Name {
    if @is_at(pieces, puzzle) {
      any offer in result { offer.puzzle == puzzle }
    }
  }

  progress.available(pieces, @solved).map(puzzle => @offer(pieces, puzzle))
}

// Records that the puzzle's next hint was given, and returns it.
pub fn Game.give_hint(edit self, pieces: Design, puzzle: Name) -> Text {
  claim @solved == old @solved
  claim if succeeds {
    @is_at(pieces, puzzle) and is_hint_for(pieces, puzzle, result)
  }

  @check_is_available(pieces, puzzle)
  offer = @offer(pieces, puzzle)
  hint = offer.next else fail error.conflict("that puzzle has no hints left", code: "no_more_hints")
  @hints_given[puzzle] = offer.given.size + 1
  hint
}

// An offer spoils nothing if it's for a puzzle that the team is at, and has only that one's hints.
spec fn Game.may_see(self, pieces: Design, offer: Offer) -> Bool {
  @is_at(pieces, offer.puzzle)
    and (every hint in offer.given { is_hint_for(pieces, offer.puzzle, hint) })
    and if offer.next is some(hint) { is_hint_for(pieces, offer.puzzle, hint) }
}

spec fn Game.is_at(self, pieces: Design, puzzle: Name) -> Bool {
  progress.is_at(pieces, @solved, puzzle)
}

spec fn is_hint_for(pieces: Design, name: Name, hint: Text) -> Bool {
  pieces.get(name) is some(:puzzle(puzzle)) and any written in puzzle.hints { written == hint }
}

fn Game.offer(self, pieces: Design, name: Name) -> Offer {
  :puzzle(puzzle) = pieces[name] else panic("only puzzles are available")
  count = @hints_given.get(name) else 0
  Offer { puzzle: name, given: puzzle.hints[..count], next: puzzle.hints.get(count) }
}

fn Game.check_is_available(self, pieces: Design, puzzle: Name) {
  claim if succeeds { @is_at(pieces, puzzle) }

  if pieces.get(puzzle) is not some(:puzzle(_)) { fail error.not_found() }
  if not progress.available(pieces, @solved).has(puzzle) {
    fail error.conflict("the team can't work on that puzzle now", code: "not_available")
  }
}
