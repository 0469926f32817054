// What players can get to in a room. To get to a piece is to hold a clue, to open a container or to
// solve a puzzle. Nothing is used up, so the order of play doesn't change what can be reached.
import graph
import ./design { Design, Filling }
import ./names { Name }

pub spec fn fills(slots: Filling, name: Name) -> Bool {
  any _, names in slots { names.has(name) }
}

pub spec fn reveals(pieces: Design, source: Name, reward: Name) -> Bool {
  pieces.get(source) is some(:puzzle(puzzle)) and fills(puzzle.rewards, reward)
}

// The rules of play. A piece waits for the container that it's in, a puzzle waits for its inputs,
// and a reward waits for each puzzle that reveals it.
pub spec fn waits_for(pieces: Design, name: Name, other: Name) -> Bool {
  (pieces.get(name) is some(piece) and piece.is_inside(other))
    or (pieces.get(name) is some(:puzzle(puzzle)) and fills(puzzle.inputs, other))
    or reveals(pieces, other, name)
}

// Whether each of these names waits for the next.
pub spec fn is_chain(pieces: Design, chain: [Name]) -> Bool {
  every i in 1..chain.size { waits_for(pieces, chain[i - 1], chain[i]) }
}

// What each piece waits for. That may include names which no piece has.
pub type Prerequisites = Map<Name, List<Name>>

pub spec fn are_prerequisites(pieces: Design, needs: Prerequisites) -> Bool {
  (every name: Name { needs.has(name) == pieces.has(name) }) and every name, needed in needs {
    every other: Name { needed.has(other) == waits_for(pieces, name, other) }
  }
}

pub fn prerequisites(pieces: Design) -> Prerequisites {
  claim are_prerequisites(pieces, result)

  sources = sources_of_rewards(pieces)
  var needs = Prerequisites()
  for name, piece in pieces {
    invariant every done: Name {
      needs.has(done) == (pieces.has(done) and not _rest.has(done))
    }

    invariant every done, listed in needs {
      every other: Name { listed.has(other) == waits_for(pieces, done, other) }
    }

    var needed = List<Name>()
    if piece.place() is some(container) { needed.push(container) }
    if piece is :puzzle(puzzle) { needed.append(design.pieces_in(puzzle.inputs)) }
    if sources.get(name) is some(puzzles) { needed.extend(puzzles) }
    needs[name] = needed
  }

  needs
}

// Each piece's node is its position in `needs`, and leads to the pieces that it waits for.
pub fn as_graph(needs: Prerequisites) -> graph.Graph {
  graph.Graph.of_lists(needs.map((_, needed) => needed.filter_map(name => needs.position(name))))
}

// Pieces have the same number if they wait for each other. Otherwise a piece's number is higher
// than that of anything it waits for.
pub fn groups(needs: Prerequisites) -> Map<Name, Int> {
  claim every name: Name { result.has(name) == needs.has(name) }

  labels = as_graph(needs).strongly_connected_components().labels
  var numbers = Map<Name, Int>()
  for name, _ in needs { numbers[name] = labels[numbers.size] }
  numbers
}

// The puzzles that reveal each reward.
fn sources_of_rewards(pieces: Design) -> Map<Name, List<Name>> {
  claim every reward: Name {
    every source: Name {
      lists(result, reward, source) == reveals(pieces, source, reward)
    }
  }

  var sources = Map<Name, List<Name>>()
  for name, piece in pieces {
    invariant every reward: Name {
      every source: Name {
        lists(sources, reward, source)
          == (reveals(pieces, source, reward) and not _rest.has(source))
      }
    }

    if piece is :puzzle(puzzle) {
      add_under(edit sources, design.pieces_in(puzzle.rewards), name)
    }
  }

  sources
}

spec fn lists(index: Map<Name, List<Name>>, key: Name, name: Name) -> Bool {
  index.get(key) is some(names) and names.has(name)
}

fn add_under(edit index: Map<Name, List<Name>>, keys: [Name], added: Name) {
  claim every key: Name {
    every name: Name {
      lists(index, key, name) == (lists(old index, key, name) or (name == added and keys.has(key)))
    }
  }

  for at, next in keys {
    invariant every key: Name {
      every name: Name {
        lists(index, key, name)
          == (lists(old index, key, name) or (name == added and keys[..at].has(key)))
      }
    }

    index.get_or_insert(next, []).push(added)
  }
}

// The pieces that players get to, in order, each with the number of its step.
pub type Playthrough = Map<Name, Int>

// Whether players could really take these steps: each comes after all that it waits for.
pub spec fn is_playable(pieces: Design, steps: Playthrough) -> Bool {
  every name, step in steps {
    pieces.has(name) and every other: Name {
      if waits_for(pieces, name, other) { steps.get(other) is some(earlier) and earlier < step }
    }
  }
}

// Players who get to the start of a chain have been through all of it.
pub proof fn follows_chain(pieces: Design, steps: Playthrough, chain: [Name], at: Int) {
  require is_playable(pieces, steps), is_chain(pieces, chain)
  require 0 <= at < chain.size, steps.has(chain[0])
  decreases at
  claim steps.has(chain[at])

  if at > 0 { follows_chain(pieces, steps, chain, at - 1) }
}

pub spec fn leaves_alone(steps: Playthrough, unsolved: Set<Name>) -> Bool {
  every name in unsolved { not steps.has(name) }
}

pub spec fn includes(steps: Playthrough, others: Playthrough) -> Bool {
  every name, _ in others { steps.has(name) }
}

// Plays the room for as long as there's anything to get to, leaving the `unsolved` puzzles alone.
pub fn play(pieces: Design, unsolved: Set<Name> = Set()) -> Playthrough {
  claim is_playable(pieces, result) and leaves_alone(result, unsolved)

  // It only stops when the players are stuck, and no other way of playing gets to anything more.
  claim is_stuck_at(pieces, unsolved, result)
  claim every rival: Playthrough {
    if is_playable(pieces, rival) and leaves_alone(rival, unsolved) { includes(result, rival) }
  }

  needs = prerequisites(pieces)
  order = earliest_first(needs)
  var steps = Playthrough()
  loop {
    var is_stuck = true
    for at, name in order {
      invariant is_playable(pieces, steps), every _, step in steps { step < steps.size }
      invariant every tried, wanted in needs {
        if is_stuck and order[..at].has(tried) {
          steps.has(tried) or unsolved.has(tried) or any other in wanted { not steps.has(other) }
        }
      }

      if steps.has(name) or unsolved.has(name) { continue }
      if needs[name].all(other => steps.has(other)) {
        steps[name] = steps.size
        is_stuck = false
      }
    }

    if is_stuck {
      proof stuck_is_furthest(pieces, unsolved, steps)
      return steps
    }
  }
}

pub spec fn is_stuck_at(pieces: Design, unsolved: Set<Name>, steps: Playthrough) -> Bool {
  every name, _ in pieces {
    steps.has(name)
      or unsolved.has(name)
      or any other: Name { waits_for(pieces, name, other) and not steps.has(other) }
  }
}

pub proof fn stuck_is_furthest(pieces: Design, unsolved: Set<Name>, steps: Playthrough) {
  require is_stuck_at(pieces, unsolved, steps)
  claim every rival: Playthrough {
    if is_playable(pieces, rival) and leaves_alone(rival, unsolved) { includes(steps, rival) }
  } by {
    prove every name, step in rival { steps.has(name) } by {
      has_rival_step(pieces, unsolved, steps, rival, name)
    }
  }
}

// By induction on the rival's steps: all that this one waits for came earlier.
proof fn has_rival_step(
  pieces: Design,
  unsolved: Set<Name>,
  steps: Playthrough,
  rival: Playthrough,
  name: Name,
) {
  require is_stuck_at(pieces, unsolved, steps)
  require is_playable(pieces, rival), leaves_alone(rival, unsolved), rival.has(name)
  decreases rival[name] - Int.min_value()
  claim steps.has(name)

  prove every other: Name {
    if waits_for(pieces, name, other) { steps.has(other) }
  } by {
    has_rival_step(pieces, unsolved, steps, rival, other)
  }
}

// Puts each piece after what it waits for, unless they're on a loop. `play` is right in any order,
// but this one takes it two passes, where another could take a pass for each piece.
pub fn earliest_first(needs: Prerequisites) -> List<Name> {
  claim every name: Name { result.has(name) == needs.has(name) }

  numbers = groups(needs)
  needs.keys().sorted_by(name => numbers[name])
}
