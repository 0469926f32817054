// A reusable kind of puzzle: what it needs, what it reveals and the shape of its answer.
import json { Json }
import unicode
import ./cipher { Cipher }
import ./names { Name, Prose }

// A place for one thing of a given kind, or for one or more if it's `many`. Designers make up the
// kinds, such as "key" or "number-card".
pub data Slot { kind: Name, many: Bool = false }

pub type Slots = Map<Name, Slot> where it.size <= 16, "can have at most 16 slots"

pub type Symbols = Text where 1 <= it.size <= 1_000, "must be 1 to 1,000 bytes"
pub type Length = Int where 1 <= it <= 100

// A symbol is what a person sees as one character, such as a flag or a letter with its accents.
pub fn symbols_in(text: Str) -> List<Str> { unicode.graphemes(text).list() }

pub data AnswerShape {
  symbols: Symbols,
  min_length: Length,
  max_length: Length,
  spelled_by: Name,        // The input slot whose clues carry the answer's fragments.
  cipher: Cipher? = none,  // What the fragments are written in, if it isn't the symbols themselves.
}
  where min_length <= max_length, "min_length can't be over max_length",
    cipher is none or cipher is some(marks) and marks.all((_, symbol) => symbols.contains(symbol)),
    "each of the cipher's marks must stand for one of the symbols"

pub data PuzzleType {
  description: Prose = "",
  needs: Slots = Map(),
  reveals: Slots = Map(),
  answer: AnswerShape? = none,  // A lock that takes a key has none.
}
  where answer is none or answer is some(shape) and needs.has(shape.spelled_by),
    "answer.spelled_by must name one of the slots in needs"

pub PuzzleType is Json

pub type Catalog = Map<Name, PuzzleType>

// Whether a room's check can't tell the two apart.
pub fn PuzzleType.works_like(self, other: PuzzleType) -> Bool {
  claim result == (@needs == other.needs and @reveals == other.reveals and @answer == other.answer)

  PuzzleType { ..self, description: other.description } == other
}

// Whether each mark of any cipher stands for one of the symbols, and not for a part of one. A type
// that an earlier release saved may fail this and still has to open, so no `where` above asks it.
pub fn PuzzleType.has_whole_symbols(self) -> Bool {
  claim result
    == if @answer is some(shape) and shape.cipher is some(marks) {
      every _, symbol in marks { symbols_in(shape.symbols).has(symbol) }
    }

  shape = @answer else return true
  marks = shape.cipher else return true
  symbols = symbols_in(shape.symbols)
  marks.all((_, symbol) => symbols.has(symbol))
}
