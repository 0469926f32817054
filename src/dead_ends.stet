// Finds the puzzles that players can never reach, and why.
import graph
import ./design { Design, Piece }
import ./names { Name }
import ./play { Playthrough, Prerequisites }
import ./problem { Problem }

// Whether there's a way to play the room that solves all of its puzzles.
pub spec fn can_be_finished(pieces: Design) -> Bool {
  any steps: Playthrough {
    play.is_playable(pieces, steps)
      and every name, piece in pieces { piece is not :puzzle(_) or steps.has(name) }
  }
}

// The causes come first, and then the puzzles that they cut off.
pub fn problems(pieces: Design) -> List<Problem> {
  claim if result.is_empty() { can_be_finished(pieces) }

  needs = play.prerequisites(pieces)
  var found = List<Problem>()
  if design.count_puzzles(pieces) == 0 {
    found.push(Problem { fault: :no_puzzles, message: "the room has no puzzles" })
  }

  for name, piece in pieces { found.append(broken_links(pieces, name, piece)) }
  found + loops(needs).map(circle => circular_lock(circle)) + unreachable_puzzles(pieces, needs)
}

fn broken_links(pieces: Design, name: Name, piece: Piece) -> List<Problem> {
  var found = List<Problem>(), links = List<Name>()
  if piece.place() is some(place) {
    links.push(place)
    if pieces.get(place) is some(:clue(_) | :puzzle(_)) {
      message = "{name} is inside {place}, which isn't a container"
      found.push(Problem { fault: :not_a_container, piece: name, message })
    }
  }

  if piece is :puzzle(puzzle) {
    links.append(design.pieces_in(puzzle.inputs) + design.pieces_in(puzzle.rewards))
  }

  for other in Set.of(links) {
    if pieces.has(other) { continue }
    message = "{name} names {other}, which isn't in the room"
    found.push(Problem { fault: :missing_piece, piece: name, message })
  }

  found
}

// One loop for each group of pieces that all wait for each other, since a group can have
// exponentially many. It's the shortest loop through the group's first piece.
fn loops(needs: Prerequisites) -> List<List<Name>> {
  names = needs.keys()
  waiting =
    graph.Graph.of_lists(needs.map((_, needed) => needed.filter_map(n => needs.position(n))))
  var found = List<List<Name>>(), reported = Set<Int>()
  for start, on_loop in waiting.cycles() {
    group = on_loop else continue
    if not reported.add(group) { continue }
    path = waiting.shortest_path(start, node => node == start) else panic("it's on a loop")
    found.push(path.map(node => names[node]))
  }

  found
}

fn circular_lock(circle: List<Name>) -> Problem {
  message = "{circle[0]} waits for {circle[1..].join(", which waits for ")}"
  Problem { fault: :circular_lock, piece: circle[0], message, circle }
}

fn unreachable_puzzles(pieces: Design, needs: Prerequisites) -> List<Problem> {
  claim if result.is_empty() { can_be_finished(pieces) }

  steps = play.play(pieces)
  pieces.filter_map((name, piece) => {
    if piece is not :puzzle(_) or steps.has(name) { return none }
    lacking = Set.of(needs[name].filter(other => not steps.has(other))).keys()
    message = "{name} can't be reached, since players never get to {lacking.join(" or ")}"
    Problem { fault: :unreachable, piece: name, message }
  })
}
