// The hints that a team is offered and given.
part of game

// The hints that a team has had for one puzzle, and the one to give next, if any is left.
pub data Offer {
  puzzle: Name,
  given: List<Text>,
  next: Text?,
  seconds: Int? = none,
  usual: Int? = none,
}

pub Offer is Json { writes_null = true }

fn Offer.overdue(self) -> Int { (@seconds else 0) - (@usual else 0) }

// One for each puzzle that the team can work on now, with the most overdue first if it's timed.
pub fn Game.offers(self, pieces: Design, usual: Map<Name, Int>, now: Now) -> List<Offer> {
  claim @is_offered(pieces, result)
  claim every offer in result {
    if @is_in_order(pieces) and offer.seconds is some(seconds) { @has_lasted(pieces, seconds, now) }
  }

  available = progress.available(pieces, @solved)
  seconds = @seconds_on(pieces, available, now)
  var offers = available.map(puzzle => {
    Offer { ..@offer(pieces, puzzle), seconds: seconds.get(puzzle), usual: usual.get(puzzle) }
  })

  if @clock is not none { offers.sort_by(offer => -offer.overdue()) }
  offers
}

fn Game.offer(self, pieces: Design, name: Name) -> Offer {
  :puzzle(puzzle) = pieces[name] else panic("only puzzles are available")
  count = @hint_count(name)
  Offer { puzzle: name, given: puzzle.hints[..count], next: puzzle.hints.get(count) }
}

// Records that the puzzle's next hint was given, and returns it.
pub fn Game.give_hint(edit self, pieces: Design, puzzle: Name) -> Text {
  spec hints = hints_for(pieces, puzzle)
  spec had = (old self).hints_had(puzzle)
  claim succeeds == ((old self).is_at(pieces, puzzle) and had < hints.size)

  // It's the gentlest hint that the team hasn't had, so none is skipped or repeated.
  claim if succeeds { result == hints[had] and @hints_had(puzzle) == had + 1 }
  claim every other: Name {
    if fails or other != puzzle { @hints_had(other) == (old self).hints_had(other) }
  }

  claim identical(self, Game { ..old self, hints_given: @hints_given })

  @check_is_available(pieces, puzzle)
  offer = @offer(pieces, puzzle)
  hint = offer.next else fail error.conflict("that puzzle has no hints left", code: "no_more_hints")
  @hints_given[puzzle] = offer.given.size + 1
  hint
}

pub fn Game.hint_count(self, puzzle: Name) -> Size { @hints_given.get(puzzle) else 0 }

// The claims use this, and the code uses `hint_count`, so one slip can't change both.
pub spec fn Game.hints_had(self, puzzle: Name) -> Int { @hints_given.get(puzzle) else 0 }

spec fn hints_for(pieces: Design, name: Name) -> [Prose] {
  if pieces.get(name) is some(:puzzle(puzzle)) { puzzle.hints } else { [] }
}

// No offer spoils anything, and each puzzle that the team is at has exactly one.
pub spec fn Game.is_offered(self, pieces: Design, offers: [Offer]) -> Bool {
  offers.all_distinct(offer => offer.puzzle)
    and (every offer in offers { @may_see(pieces, offer) })
    and every puzzle: Name {
      if @is_at(pieces, puzzle) {
        any offer in offers { offer.puzzle == puzzle }
      }
    }
}

// An offer spoils nothing if it's for a puzzle that the team is at, and has only the hints that the
// team has had for it and the one after those.
spec fn Game.may_see(self, pieces: Design, offer: Offer) -> Bool {
  (hints, had) = (hints_for(pieces, offer.puzzle), @hints_had(offer.puzzle))
  @is_at(pieces, offer.puzzle)
    and offer.given.size == had
    and had <= hints.size
    and (every i, hint in offer.given { hint == hints[i] })
    and if offer.next is some(hint) {
      had < hints.size and hint == hints[had]
    } else {
      had == hints.size
    }
}
