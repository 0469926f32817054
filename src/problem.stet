// Something that keeps a room from being ready.
import json { Json }
import ./names { Name }

pub type Fault =
  | no_puzzles
  | missing_piece
  | not_a_container
  | circular_lock
  | unreachable
  | unknown_type
  | unknown_slot
  | empty_slot
  | overfull_slot
  | wrong_kind
  | wrong_shape
  | unreadable_clue
  | mismatched_code

pub data Problem {
  fault: Fault,
  piece: Name? = none,  // The one to look at.
  message: Text,
  circle: List<Name>? = none,  // Each of these waits for the next, and the last is the first again.
}

pub Problem is Json {
  fault as "problem"
  circle as "loop"
}

// Whether these are about types and codes. Only dead_ends.stet reports the other faults.
pub spec fn are_mismatches(found: [Problem]) -> Bool {
  every one in found {
    one.fault is not (:no_puzzles | :missing_piece | :not_a_container | :circular_lock
      | :unreachable)
  }
}

// `predicate` finishes a sentence that begins with the piece's name.
pub fn about(piece: Name, fault: Fault, predicate: Str) -> Problem {
  Problem { fault, piece, message: "{piece} {predicate}" }
}
