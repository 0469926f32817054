import json
import ./design { Clue, Code, Piece }
import ./problem { Fault }
import ./puzzle_type { PuzzleType, Slot }

const digits = AnswerShape { symbols: "0123456789", min_length: 3, max_length: 4, spelled_by: "in" }

// Checks a room with one lock, whose clues have these fragments.
fn inspect(shape: AnswerShape?, fragments: List<Code?>, answer: Code?) -> List<Problem> {
  var pieces = Design()
  for i, fragment in fragments { pieces["c{i}"] = Piece.clue(Clue { kind: "card", fragment }) }

  inputs = Map.of_pairs([(Name("in"), pieces.keys())])
  pieces["dial"] = :puzzle(Puzzle { type_name: "lock", inputs, answer })
  needs = Map.of_pairs([(Name("in"), Slot { kind: "card", many: true })])
  problems(pieces, Map.of_pairs([(Name("lock"), PuzzleType { needs, answer: shape })]))
}

fn faults(shape: AnswerShape?, fragments: List<Code?>, answer: Code?) -> List<Fault> {
  inspect(shape, fragments, answer).map(found => found.fault)
}

test "fragments have to spell the answer in order, with nothing left over" {
  expect faults(digits, ["04", "7"], "047") == []
  expect faults(digits, ["7", "04"], "047") == [:mismatched_code]
  expect faults(digits, ["4", "7"], "047") == [:mismatched_code]
  expect faults(digits, ["04", "7", "7"], "047") == [:mismatched_code]
  expect faults(digits, ["04 ", "7"], "047") == [:mismatched_code]
  expect faults(digits, [], "047") == [:mismatched_code]
  expect faults(digits, ["047", none], "047") == [:unreadable_clue]
  expect inspect(digits, ["7", "04"], "047")[0].message
    == "dial has the answer '047', but its clues spell '704'"
}

test "an answer has to have its type's shape" {
  expect faults(digits, ["1234"], "1234") == []
  wrong = Code(each("12", "12345", "12a"))
  expect faults(digits, [wrong], wrong) == [:wrong_shape]
  expect faults(digits, ["123"], none) == [:wrong_shape]
  expect faults(none, ["123"], "123") == [:wrong_shape]
  expect faults(none, ["123"], none) == []
  expect inspect(digits, ["12"], "12")[0].message
    == "dial needs an answer of 3 to 4 symbols, but has 2"
}

test "symbols are characters and not bytes, and their case matters" {
  arrows = AnswerShape { ..digits, symbols: "↑↓←→Aa" }
  expect faults(arrows, ["↑↑", "→"], "↑↑→") == []
  expect faults(arrows, ["↑"], "↑") == [:wrong_shape]
  expect faults(arrows, ["↑↑↔"], "↑↑↔") == [:wrong_shape]
  expect faults(arrows, ["aaa"], "AAA") == [:mismatched_code]
}

// A person sees each of these as one character, whichever others are beside it. Many are a part of
// another, or look just like one.
table Glyph   | written: Str {
  letter      | "e"
  accented    | "e\u{301}"
  composed    | "\u{e9}"
  digit       | "1"
  keycap      | "1\u{fe0f}\u{20e3}"
  bare_arrow  | "\u{2b06}"
  emoji_arrow | "\u{2b06}\u{fe0f}"
  france      | "🇫🇷"
  italy       | "🇮🇹"
  finland     | "🇫🇮"
  woman       | "👩"
  astronaut   | "👩\u{1f3fd}\u{200d}🚀"
  syllable    | "\u{1112}\u{1161}\u{11ab}"
}

type Glyphs = List<Glyph> where 1 <= it.size <= 8
type Few = Int where 1 <= it <= 8

fn written(glyphs: Glyphs) -> Text { glyphs.map(glyph => glyph.written).join("") }

test "an answer is judged as a person sees it" (answer: Glyphs, others: Glyphs, a: Few, b: Few) {
  (min_length, max_length) = (min(a, b), max(a, b))
  code = Code(written(answer))
  for allowed in [answer, others] {
    shape = AnswerShape { ..digits, symbols: written(allowed), min_length, max_length }
    fits = min_length <= answer.size <= max_length and answer.all(glyph => allowed.has(glyph))
    expect faults(shape, [code], code) == if fits { [] } else { [:wrong_shape] }
  }
}

test "no symbol passes for another" {
  for allowed in Glyph.all {
    shape = AnswerShape { ..digits, symbols: allowed.written, min_length: 1 }
    passed = Glyph.all.filter(glyph => faults(shape, [glyph.written], glyph.written).is_empty())
    expect passed == [allowed]
  }
}

test "with a cipher, it's the decoded fragments that have to spell the answer" {
  runes = AnswerShape { ..digits, cipher: json.decode<Cipher>(`{"△":"1","○":"2","2":"3"}`) }
  expect faults(runes, ["△ ○", "2"], "123") == []
  expect faults(runes, ["△ ○", "2"], "122") == [:mismatched_code]
  expect faults(runes, ["△ ○", "3"], "123") == [:unreadable_clue]
  expect faults(runes, ["△ ○ 2", " "], "123") == [:unreadable_clue]
}

test "a message quotes only the start of a very long spelling, but every clue is read" {
  symbol = "é" + "\u{301}".repeat(499)
  long = AnswerShape {
    ..digits,
    symbols: symbol,
    cipher: json.decode<Cipher>(json.object().put("x", symbol).finish()),
  }

  marks = Code("x ".repeat(200))
  expect inspect(long, [marks, marks], "1")[1].message
    == "dial has the answer '1', but its clues spell '{symbol.repeat(52).first_bytes(51_200)}…'"
  expect faults(long, [marks, "y"], "1") == [:wrong_shape, :unreadable_clue]
}
