// All that a room has to pass before it's ready.
import ./codes
import ./dead_ends
import ./design { Design, Puzzle }
import ./fit
import ./problem { Problem }
import ./puzzle_type { Catalog, PuzzleType }

pub spec fn is_sound(pieces: Design, types: Catalog) -> Bool {
  dead_ends.is_clear(pieces) and fit.follows_types(pieces, types) and codes.all_match(pieces, types)
}

// What `is_sound` asks of one puzzle, given its type.
pub spec fn suits(pieces: Design, definition: PuzzleType, puzzle: Puzzle) -> Bool {
  fit.fills_all(pieces, definition.needs, puzzle.inputs)
    and fit.fills_all(pieces, definition.reveals, puzzle.rewards)
    and codes.matches(pieces, definition.answer, puzzle)
}

// Two such types may list their slots and marks in different orders.
pub proof fn alike_types_suit_alike(
  pieces: Design,
  earlier: PuzzleType,
  later: PuzzleType,
  puzzle: Puzzle,
) {
  about suits(pieces, earlier, puzzle), suits(pieces, later, puzzle)
  claim if earlier.works_like(later) and suits(pieces, earlier, puzzle) {
    suits(pieces, later, puzzle)
  }

  if earlier.works_like(later) {
    // There's one step for each part of `suits`.
    fit.equal_slots_fill_alike(pieces, earlier.needs, later.needs, puzzle.inputs)
    fit.equal_slots_fill_alike(pieces, earlier.reveals, later.reveals, puzzle.rewards)
    codes.equal_shapes_match_alike(pieces, earlier.answer, later.answer, puzzle)
  }
}

pub fn problems(pieces: Design, types: Catalog) -> List<Problem> {
  claim result.is_empty() == is_sound(pieces, types)
  claim dead_ends.reports_loops(pieces, result) and dead_ends.reports_unreachable(pieces, result)

  dead_ends.problems(pieces) + fit.problems(pieces, types) + codes.problems(pieces, types)
}
