// Something that keeps a room from being ready.
import json { Json }
import ./names { Name }

pub type Fault = no_puzzles | missing_piece | not_a_container | circular_lock | unreachable

pub data Problem {
  fault: Fault,
  piece: Name? = none,  // The one to look at.
  message: Text,
  circle: List<Name>? = none,  // Each of these waits for the next, and the last is the first again.
}

pub Problem is Json {
  fault as "problem"
  circle as "loop"
}
