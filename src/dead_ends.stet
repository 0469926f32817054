// Finds the puzzles that players can never reach, and why.
import ./design { Design, Piece }
import ./loops
import ./names { Name }
import ./play { Playthrough, Prerequisites }
import ./problem { Problem }

// Whether there's a way to play the room that solves all of its puzzles.
pub spec fn can_be_finished(pieces: Design) -> Bool {
  any steps: Playthrough {
    play.is_playable(pieces, steps)
      and every name, piece in pieces { piece is not :puzzle(_) or steps.has(name) }
  }
}

// Whether any way of playing gets to this piece.
pub spec fn can_reach(pieces: Design, name: Name) -> Bool {
  any steps: Playthrough { play.is_playable(pieces, steps) and steps.has(name) }
}

// Whether the room has every piece that another one names.
pub spec fn has_all_named(pieces: Design) -> Bool {
  every _, piece in pieces { has_named(pieces, piece) }
}

pub spec fn has_named(pieces: Design, piece: Piece) -> Bool {
  every other: Name {
    (not piece.is_inside(other) or pieces.get(other) is some(:container(_)))
      and if piece is :puzzle(puzzle) {
        if play.fills(puzzle.inputs, other) or play.fills(puzzle.rewards, other) {
          pieces.has(other)
        }
      }
  }
}

pub spec fn is_clear(pieces: Design) -> Bool {
  (any _, piece in pieces { piece is :puzzle(_) })
    and has_all_named(pieces)
    and not loops.has_loop(pieces)
    and can_be_finished(pieces)
}

// A circular lock is reported if there is one, and always with a real loop.
pub spec fn reports_loops(pieces: Design, found: [Problem]) -> Bool {
  (any one in found { one.fault is :circular_lock }) == loops.has_loop(pieces)
    and every one in found {
      if one.fault is :circular_lock {
        one.circle is some(circle) and loops.is_loop(pieces, circle)
      }
    }
}

// The puzzles that are called unreachable are just those that are.
pub spec fn reports_unreachable(pieces: Design, found: [Problem]) -> Bool {
  every name: Name { calls_unreachable(found, name) == is_dead_end(pieces, name) }
}

pub spec fn calls_unreachable(found: [Problem], name: Name) -> Bool {
  any one in found { one.fault is :unreachable and one.piece == name }
}

pub spec fn is_dead_end(pieces: Design, name: Name) -> Bool {
  pieces.get(name) is some(:puzzle(_)) and not can_reach(pieces, name)
}

// The causes come first, and then the puzzles that they cut off.
pub fn problems(pieces: Design) -> List<Problem> {
  claim result.is_empty() == is_clear(pieces)
  claim reports_loops(pieces, result) and reports_unreachable(pieces, result)

  needs = play.prerequisites(pieces)
  missing_parts(pieces) + circular_locks(pieces, needs) + unreachable_puzzles(pieces, needs)
}

fn missing_parts(pieces: Design) -> List<Problem> {
  claim result.is_empty()
    == ((any _, piece in pieces { piece is :puzzle(_) }) and has_all_named(pieces))
  claim every one in result { one.fault is :no_puzzles | :missing_piece | :not_a_container }

  var found = List<Problem>()
  if design.count_puzzles(pieces) == 0 {
    found.push(Problem { fault: :no_puzzles, message: "the room has no puzzles" })
  }

  for name, piece in pieces { found.append(broken_links(pieces, name, piece)) }
  found
}

fn broken_links(pieces: Design, name: Name, piece: Piece) -> List<Problem> {
  claim result.is_empty() == has_named(pieces, piece)
  claim every one in result { one.fault is :missing_piece | :not_a_container }

  var found = List<Problem>()
  if piece.place() is some(place) {
    found.append(missing(pieces, name, [place]))
    if pieces.get(place) is some(:clue(_) | :puzzle(_)) {
      found.push(
        problem.about(name, :not_a_container, "is inside {place}, which isn't a container")
      )
    }
  }

  if piece is :puzzle(puzzle) {
    found.append(missing(pieces, name, design.pieces_in(puzzle.inputs)))
    found.append(missing(pieces, name, design.pieces_in(puzzle.rewards)))
  }

  found
}

fn missing(pieces: Design, name: Name, links: [Name]) -> List<Problem> {
  claim result.is_empty() == every other in links { pieces.has(other) }
  claim every one in result { one.fault is :missing_piece }

  links.filter(other => not pieces.has(other)).map(other => {
    problem.about(name, :missing_piece, "names {other}, which isn't in the room")
  })
}

fn circular_locks(pieces: Design, needs: Prerequisites) -> List<Problem> {
  proved require play.are_prerequisites(pieces, needs)
  claim result.is_empty() == not loops.has_loop(pieces)
  claim every one in result {
    one.fault is :circular_lock and one.circle is some(circle) and loops.is_loop(pieces, circle)
  }

  loops.find(pieces, needs).map(circle => circular_lock(circle))
}

fn circular_lock(circle: List<Name>) -> Problem {
  message = "{circle[0]} waits for {circle[1..].join(", which waits for ")}"
  Problem { fault: :circular_lock, piece: circle[0], message, circle }
}

fn unreachable_puzzles(pieces: Design, needs: Prerequisites) -> List<Problem> {
  claim result.is_empty() == can_be_finished(pieces)
  claim reports_unreachable(pieces, result) and every one in result { one.fault is :unreachable }

  steps = play.play(pieces)
  pieces.filter_map((name, piece) => {
    if piece is not :puzzle(_) or steps.has(name) { return none }
    lacking = Set.of(needs[name].filter(other => not steps.has(other))).keys()
    problem.about(
      name,
      :unreachable,
      "can't be reached, since players never get to {lacking.join(" or ")}",
    )
  })
}
