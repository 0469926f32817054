// What builders assemble: containers, clues and puzzles, which refer to each other by name. A draft
// may name pieces and types that don't exist yet, so nothing here assumes that they do.
import json { Json }
import ./names { Name, Prose }

// A room's pieces, in the order that they were added.
pub type Design = Map<Name, Piece>

pub type Piece = container(Container) | clue(Clue) | puzzle(Puzzle)
pub Piece is Json { tag = :member("piece") }

// A box, a drawer or a second chamber. It's locked by each puzzle that has it as a reward.
pub data Container { kind: Name, inside: Name? = none, description: Prose = "" }

// Anything that players find, such as a card or a key. It's withheld by each puzzle that has it as
// a reward.
pub data Clue { kind: Name, inside: Name? = none, description: Prose = "", fragment: Code? = none }

pub data Puzzle {
  type_name: Name,
  inside: Name? = none,
  description: Prose = "",
  inputs: Filling = Map(),
  rewards: Filling = Map(),
  answer: Code? = none,
  hints: Hints = [],
}

pub Puzzle is Json { type_name as "type" }

// An answer, or a fragment of one.
pub type Code = Text where 1 <= it.size <= 400, "must be 1 to 400 bytes"

// From the gentlest to the most direct.
pub type Hints = List<Prose> where it.size <= 10, "can have at most 10 hints"

// The pieces that fill each of a type's slots.
pub type Filling = Map<Name, List<Name>>
  where is_filling(it), "can have at most 16 slots and 64 pieces, and no piece twice"

fn is_filling(slots: Map<Name, List<Name>>) -> Bool {
  // A body can hold millions of names, so rule that out before copying them.
  if slots.size > 16 or slots.any((_, listed) => listed.size > 64) { return false }

  names = pieces_in(slots)
  names.size <= 64 and Set.of(names).size == names.size
}

pub fn pieces_in(slots: Map<Name, List<Name>>) -> List<Name> {
  claim every name: Name {
    result.has(name) == any _, names in slots { names.has(name) }
  }

  slots.values().flat_map(names => names)
}

pub fn in_slot(slots: Filling, label: Name) -> List<Name> { slots.get(label) else [] }

pub fn count_puzzles(design: Design) -> Int { design.count((_, piece) => piece is :puzzle(_)) }

pub fn is_within_limits(design: Design) -> Bool {
  design.size <= 1_000 and count_puzzles(design) <= 200
}

// The rules use these two, and the code uses `place` and `kind`, so one slip can't change both.
pub spec fn Piece.is_inside(self, name: Name) -> Bool {
  (self is :container(container) and container.inside == name)
    or (self is :clue(clue) and clue.inside == name)
    or (self is :puzzle(puzzle) and puzzle.inside == name)
}

pub spec fn Piece.is_of_kind(self, kind: Name) -> Bool {
  (self is :container(container) and container.kind == kind)
    or (self is :clue(clue) and clue.kind == kind)
}

// The container that a piece is in, or none if it's in the open.
pub fn Piece.place(self) -> Name? {
  claim every name: Name { (result == name) == @is_inside(name) }

  match self {
    :container(container) => container.inside
    :clue(clue) => clue.inside
    :puzzle(puzzle) => puzzle.inside
  }
}

// A puzzle has no kind, so it fits no slot.
pub fn Piece.kind(self) -> Name? {
  claim every kind: Name { (result == kind) == @is_of_kind(kind) }

  match self {
    :container(container) => container.kind
    :clue(clue) => clue.kind
    :puzzle(_) => none
  }
}

pub spec fn uses_type(design: Design, type_name: Name) -> Bool {
  any _, piece in design { piece is :puzzle(puzzle) and puzzle.type_name == type_name }
}

pub fn types_used(design: Design) -> Set<Name> {
  claim every name: Name { result.has(name) == uses_type(design, name) }

  Set.of(design.filter_map((_, piece) => if piece is :puzzle(puzzle) {
    puzzle.type_name
  } else {
    none
  }))
}
