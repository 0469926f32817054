// What players can get to in a room. To get to a piece is to hold a clue, to open a container or to
// solve a puzzle. Nothing is used up, so the order of play doesn't change what can be reached.
import graph
import ./design { Design, Filling }
import ./names { Name }

pub spec fn fills(slots: Filling, name: Name) -> Bool {
  any _, names in slots { names.has(name) }
}

pub spec fn reveals(pieces: Design, source: Name, reward: Name) -> Bool {
  pieces.get(source) is some(:puzzle(puzzle)) and fills(puzzle.rewards, reward)
}

// The rules of play. A piece waits for the container that it's in, a puzzle waits for its inputs,
// and a reward waits for each puzzle that reveals it.
pub spec fn waits_for(pieces: Design, name: Name, other: Name) -> Bool {
  (pieces.get(name) is some(piece) and piece.is_inside(other))
    or (pieces.get(name) is some(:puzzle(puzzle)) and fills(puzzle.inputs, other))
    or reveals(pieces, other, name)
}

// What each piece waits for. That may include names which no piece has.
pub type Prerequisites = Map<Name, List<Name>>

pub fn prerequisites(pieces: Design) -> Prerequisites {
  claim every name: Name { result.has(name) == pieces.has(name) }
  claim every name, needed in result {
    every other: Name { needed.has(other) == waits_for(pieces, name, other) }
  }

  sources = sources_of_rewards(pieces)
  var needs = Prerequisites()
  for name, piece in pieces {
    var needed = List<Name>()
    if piece.place() is some(container) { needed.push(container) }
    if piece is :puzzle(puzzle) { needed.append(design.pieces_in(puzzle.inputs)) }
    if sources.get(name) is some(puzzles) { needed.extend(puzzles) }
    needs[name] = needed
  }

  needs
}

// Each piece's node is its position in `needs`, and leads to the pieces that it waits for.
pub fn as_graph(needs: Prerequisites) -> graph.Graph {
  graph.Graph.of_lists(needs.map((_, needed) => needed.filter_map(name => needs.position(name))))
}

// The puzzles that reveal each reward.
fn sources_of_rewards(pieces: Design) -> Map<Name, List<Name>> {
  claim every reward: Name {
    every source: Name {
      lists(result, reward, source) == reveals(pieces, source, reward)
    }
  }

  var sources = Map<Name, List<Name>>()
  for name, piece in pieces {
    invariant every reward: Name {
      every source: Name {
        lists(sources, reward, source)
          == (reveals(pieces, source, reward) and not _rest.has(source))
      }
    }

    if piece is :puzzle(puzzle) {
      add_under(edit sources, design.pieces_in(puzzle.rewards), name)
    }
  }

  sources
}

spec fn lists(index: Map<Name, List<Name>>, key: Name, name: Name) -> Bool {
  index.get(key) is some(names) and names.has(name)
}

fn add_under(edit index: Map<Name, List<Name>>, keys: [Name], added: Name) {
  claim every key: Name {
    every name: Name {
      lists(index, key, name) == (lists(old index, key, name) or (name == added and keys.has(key)))
    }
  }

  for at, next in keys {
    invariant every key: Name {
      every name: Name {
        lists(index, key, name)
          == (lists(old index, key, name) or (name == added and keys[..at].has(key)))
      }
    }

    index.get_or_insert(next, []).push(added)
  }
}

// The pieces that players get to, in order, each with the number of its step.
pub type Playthrough = Map<Name, Int>

// Whether players could really take these steps: each comes after all that it waits for.
pub spec fn is_playable(pieces: Design, steps: Playthrough) -> Bool {
  every name, step in steps {
    pieces.has(name) and every other: Name {
      if waits_for(pieces, name, other) { steps.get(other) is some(earlier) and earlier < step }
    }
  }
}

// Plays the room for as long as there's anything to get to, leaving the `unsolved` puzzles alone.
pub fn play(pieces: Design, unsolved: Set<Name> = Set()) -> Playthrough {
  claim is_playable(pieces, result)
  claim every name in unsolved { not result.has(name) }

  // It only stops when the players are stuck.
  claim every name, _ in pieces {
    result.has(name)
      or unsolved.has(name)
      or any other: Name { waits_for(pieces, name, other) and not result.has(other) }
  }

  needs = prerequisites(pieces)
  order = earliest_first(needs)
  var steps = Playthrough()
  loop {
    invariant is_playable(pieces, steps), every _, step in steps { step < steps.size }
    invariant every name in unsolved { not steps.has(name) }

    var is_stuck = true
    for at, name in order {
      invariant is_playable(pieces, steps), every _, step in steps { step < steps.size }
      invariant every tried, wanted in needs {
        if is_stuck and order[..at].has(tried) {
          steps.has(tried) or unsolved.has(tried) or any other in wanted { not steps.has(other) }
        }
      }

      if steps.has(name) or unsolved.has(name) { continue }
      if needs[name].all(other => steps.has(other)) {
        steps[name] = steps.size
        is_stuck = false
      }
    }

    if is_stuck { return steps }
  }
}

// Puts each piece after what it waits for, unless they're on a loop. `play` is right in any order,
// but this one takes it two passes, where another could take a pass for each piece.
fn earliest_first(needs: Prerequisites) -> List<Name> {
  claim every name: Name { result.has(name) == needs.has(name) }

  groups = as_graph(needs).strongly_connected_components().labels
  needs.keys().sorted_by(name => groups[needs.position(name) else panic("it's one of the keys")])
}
