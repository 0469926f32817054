// All that a room has to pass before it's ready.
import ./codes
import ./dead_ends
import ./design { Design }
import ./fit
import ./problem { Problem }
import ./puzzle_type { Catalog }

pub spec fn is_sound(pieces: Design, types: Catalog) -> Bool {
  dead_ends.is_clear(pieces) and fit.follows_types(pieces, types) and codes.all_match(pieces, types)
}

pub fn problems(pieces: Design, types: Catalog) -> List<Problem> {
  claim result.is_empty() == is_sound(pieces, types)
  claim dead_ends.reports_loops(pieces, result) and dead_ends.reports_unreachable(pieces, result)

  dead_ends.problems(pieces) + fit.problems(pieces, types) + codes.problems(pieces, types)
}
