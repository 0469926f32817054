// Checks that each puzzle is filled in as its type asks.
import ./design { Design, Filling, Puzzle }
import ./names { Name }
import ./problem { Problem }
import ./puzzle_type { Catalog, Slot, Slots }

pub spec fn follows_types(pieces: Design, types: Catalog) -> Bool {
  every _, piece in pieces {
    if piece is :puzzle(puzzle) { follows_type(pieces, types, puzzle) }
  }
}

pub spec fn follows_type(pieces: Design, types: Catalog, puzzle: Puzzle) -> Bool {
  types.get(puzzle.type_name) is some(definition)
    and fills_all(pieces, definition.needs, puzzle.inputs)
    and fills_all(pieces, definition.reveals, puzzle.rewards)
}

pub spec fn fills_all(pieces: Design, slots: Slots, filling: Filling) -> Bool {
  (every label, _ in filling { slots.has(label) }) and every label, slot in slots {
    filling.get(label) is some(names) and fills(pieces, slot, names)
  }
}

// A name that no piece has is left to dead_ends.stet.
pub spec fn fills(pieces: Design, slot: Slot, names: [Name]) -> Bool {
  (names.size == 1 or (slot.many and names.size > 1)) and every name in names {
    if pieces.get(name) is some(piece) { piece.is_of_kind(slot.kind) }
  }
}

pub fn problems(pieces: Design, types: Catalog) -> List<Problem> {
  claim result.is_empty() == follows_types(pieces, types)
  claim problem.are_mismatches(result)

  var found = List<Problem>()
  for name, piece in pieces {
    if piece is :puzzle(puzzle) { found.append(puzzle_problems(pieces, types, name, puzzle)) }
  }

  found
}

fn puzzle_problems(pieces: Design, types: Catalog, name: Name, puzzle: Puzzle) -> List<Problem> {
  claim result.is_empty() == follows_type(pieces, types, puzzle)
  claim problem.are_mismatches(result)

  definition = types.get(puzzle.type_name) else return [
    problem.about(name, :unknown_type, "has the type {puzzle.type_name}, which isn't defined"),
  ]

  filling_problems(pieces, name, "input", definition.needs, puzzle.inputs)
    + filling_problems(pieces, name, "reward", definition.reveals, puzzle.rewards)
}

// `side` is the word for these slots in a message.
fn filling_problems(
  pieces: Design,
  name: Name,
  side: Str,
  slots: Slots,
  filling: Filling,
) -> List<Problem> {
  claim result.is_empty() == fills_all(pieces, slots, filling)
  claim problem.are_mismatches(result)

  var found = List<Problem>()
  for label, _ in filling {
    if slots.has(label) { continue }
    found.push(
      problem.about(name, :unknown_slot, "fills the {side} {label}, which its type doesn't have")
    )
  }

  for label, slot in slots {
    found.append(
      slot_problems(pieces, name, "the {side} {label}", slot, design.in_slot(filling, label))
    )
  }

  found
}

fn slot_problems(
  pieces: Design,
  name: Name,
  label: Str,
  slot: Slot,
  names: [Name],
) -> List<Problem> {
  claim result.is_empty() == fills(pieces, slot, names)
  claim problem.are_mismatches(result)

  if names.is_empty() {
    return [problem.about(name, :empty_slot, "has nothing for {label}")]
  }

  if names.size > 1 and not slot.many {
    return [
      problem.about(name, :overfull_slot, "has {names.size} pieces for {label}, which takes one"),
    ]
  }

  names.filter_map(other => {
    if (try pieces.get(other)).kind() == slot.kind { return none }
    problem.about(name, :wrong_kind, "has {other} for {label}, which takes the kind {slot.kind}")
  })
}

pub proof fn equal_slots_fill_alike(pieces: Design, slots: Slots, others: Slots, filling: Filling) {
  require slots == others
  claim if fills_all(pieces, slots, filling) { fills_all(pieces, others, filling) }
}
