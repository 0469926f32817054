// How a room plays out. For a draft, this covers the pieces that players can get to.
import graph
import json { Json }
import ./design { Design }
import ./names { Name }
import ./play { Prerequisites }

pub data Flow {
  stages: List<Stage>,
  most_at_once: Int,          // The most puzzles that any order of play leaves available together.
  longest_chain: List<Name>,  // Puzzles that each wait for the one before.
  final_puzzles: List<Name>,  // Puzzles that no other waits for.
  unused_clues: List<Name>,
}

pub Flow is Json

// In each stage, players solve every puzzle that's available, and get to all that this opens. The
// first has no puzzles, and is what they find as they come in.
pub data Stage { puzzles: List<Name> = [], containers: List<Name> = [], clues: List<Name> = [] }

pub fn of(pieces: Design) -> Flow {
  needs = play.prerequisites(pieces)
  numbers = stage_numbers(pieces, needs)
  stages = stages_of(pieces, numbers)
  puzzles = stages.flat_map(stage => stage.puzzles)
  order = waiting_pairs(needs, puzzles)
  awaited = Set.of(order.map(((_, earlier)) => puzzles[earlier]))
  needed = Set.of(needs.values().flat_map(names => names))

  Flow {
    stages,
    most_at_once: width(puzzles.size, order),
    longest_chain: longest_chain(pieces, needs, numbers),
    final_puzzles: puzzles.filter(name => not awaited.has(name)),
    unused_clues: stages.flat_map(stage => stage.clues).filter(name => not needed.has(name)),
  }
}

// The stage in which players get to each piece.
fn stage_numbers(pieces: Design, needs: Prerequisites) -> Map<Name, Int> {
  var numbers = Map<Name, Int>()
  for name, _ in play.play(pieces) {
    latest = needs[name].map(other => numbers[other]).max() else 0
    numbers[name] = if pieces[name] is :puzzle(_) { latest + 1 } else { latest }
  }

  numbers
}

fn stages_of(pieces: Design, numbers: Map<Name, Int>) -> List<Stage> {
  var stages = List.filled((numbers.values().max() else 0) + 1, Stage {})
  for name, piece in pieces {
    edit stage = stages[numbers.get(name) else continue]
    match piece {
      :puzzle(_) => stage.puzzles.push(name)
      :container(_) => stage.containers.push(name)
      :clue(_) => stage.clues.push(name)
    }
  }

  stages
}

// Goes back from the last stage, always through whatever was got to last.
fn longest_chain(pieces: Design, needs: Prerequisites, numbers: Map<Name, Int>) -> List<Name> {
  var chain = List<Name>(), candidates = numbers.keys()
  loop {
    latest: Name = candidates.max_by(name => numbers[name]) else return chain.reversed()
    if pieces[latest] is :puzzle(_) { chain.push(latest) }
    candidates = needs[latest]
  }
}

// Each pair of positions in `puzzles` where the first waits for the second, however indirectly.
fn waiting_pairs(needs: Prerequisites, puzzles: [Name]) -> List<(Int, Int)> {
  waiting = play.as_graph(needs)
  nodes = puzzles.map(name => needs.position(name) else panic("every piece has prerequisites"))
  var pairs = List<(Int, Int)>()
  for later, node in nodes {
    is_awaited = waiting.reached([node])
    for earlier, other in nodes {
      if earlier != later and is_awaited[other] { pairs.push((later, earlier)) }
    }
  }

  pairs
}

// Puzzles can be available together if none waits for another, even when their stages differ. By
// Dilworth's theorem, the largest such set has one puzzle for each of the fewest chains that cover
// them all, and each pair in a maximum matching joins two chains into one.
fn width(puzzle_count: Size, order: [(Int, Int)]) -> Int {
  edges = order.map(((later, earlier)) => (later, puzzle_count + earlier))
  network =
    graph.Network.undirected(2 * puzzle_count, edges) else panic("each edge joins two puzzles")
  network.maximum_matching()[..puzzle_count].count(partner => partner is none)
}
