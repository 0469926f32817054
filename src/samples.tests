// Short ways to build rooms and games, for the other tests.
import ./design { Clue, Container, Design, Filling, Piece, Puzzle }
import ./game { Game }
import ./game_clock { TimeLimit }
import ./names { Name }
import ./real_time { Now, Uptime }

pub fn box(inside: Name? = none) -> Piece { :container(Container { kind: "box", inside }) }

pub fn key(inside: Name? = none) -> Piece { :clue(Clue { kind: "key", inside }) }

pub fn lock(inputs: List<Name> = [], rewards: List<Name> = [], inside: Name? = none) -> Piece {
  :puzzle(Puzzle {
    type_name: "lock",
    inside,
    inputs: slot("in", inputs),
    rewards: slot("out", rewards),
  })
}

fn slot(name: Name, names: List<Name>) -> Filling {
  if names.is_empty() { Map() } else { Map.of_pairs([(name, names)]) }
}

pub fn room(pieces: List<(Name, Piece)>) -> Design { Map.of_pairs(pieces) }

// The time in a server that has been up for this long.
pub fn after(uptime: Uptime) -> Now {
  Now { run_id: 0, run_began: Moment.epoch(), uptime, machine_time: Moment.epoch() + uptime }
}

// A game that starts as that server does.
pub fn new_game(time_limit: TimeLimit = 3_600) -> Game {
  Game("Owls", time_limit, Moment.epoch(), after(0s))
}

// A generated room has so few names that its pieces often refer to each other.
pub type Id = a | b | c | d | e | f | g | h
pub type Sort = box | key | lock
pub data Sketch { id: Id, sort: Sort, inside: Id?, inputs: List<Id>, rewards: List<Id> }

fn names_of(ids: [Id]) -> List<Name> { Set.of(ids.first_items(2)).map(id => Name(id.name)) }

pub fn sketched(sketches: [Sketch]) -> Design {
  room(sketches.map(sketch => {
    inside = sketch.inside.map(id => Name(id.name))
    piece = match sketch.sort {
      :box => box(inside)
      :key => key(inside)
      :lock => lock(names_of(sketch.inputs), names_of(sketch.rewards), inside)
    }

    (Name(sketch.id.name), piece)
  }))
}

// A room that can be finished. It has every name, and a piece only waits for earlier ones.
pub fn without_loops(sketches: [Sketch]) -> Design {
  sketched(
    Id.all
      .map(id => {
        sketch = sketches.get(Int(id))
          else Sketch { id, sort: :key, inside: none, inputs: [], rewards: [] }
        Sketch {
          id,
          sort: sketch.sort,
          inside: if sketch.inside is some(other) and Int(other) < Int(id) { other } else { none },
          inputs: sketch.inputs.filter(other => Int(other) < Int(id)),
          rewards: sketch.rewards.filter(other => Int(other) > Int(id)),
        }
      })
      .reversed()
  )
}

// The rules of play again, in the slowest way, for the tests to compare with.
pub fn waits_directly(pieces: Design, name: Name, other: Name) -> Bool {
  piece = pieces.get(name) else return false
  is_reward =
    pieces.get(other) is some(:puzzle(source)) and source.rewards.any((_, names) => names.has(name))

  is_reward or match piece {
    :container(container) => container.inside == other
    :clue(clue) => clue.inside == other
    :puzzle(puzzle) => puzzle.inside == other or puzzle.inputs.any((_, names) => names.has(other))
  }
}

// All that a piece waits for, however indirectly, including the names of missing pieces.
pub fn ancestors(pieces: Design, name: Name) -> Set<Name> {
  var found = Set<Name>()
  for _ in Id.all {
    for other in Id.all.map(id => Name(id.name)) {
      is_next = found.any(known => waits_directly(pieces, known, other))
      if is_next or waits_directly(pieces, name, other) { found.add(other) }
    }
  }

  found
}

// Whether a piece depends on a loop, or on a piece that's missing.
pub fn is_cut_off(pieces: Design, name: Name) -> Bool {
  ancestors(pieces, name).any(other => not pieces.has(other) or ancestors(pieces, other).has(other))
}
