// Checks that each lock's answer has the right shape, and that its clues spell it.
import ./cipher { Cipher }
import ./design { Code, Design, Puzzle }
import ./names { Name }
import ./problem { Problem }
import ./puzzle_type { AnswerShape, Catalog, symbols_in }

// A puzzle whose type isn't defined is left to fit.stet.
pub spec fn all_match(pieces: Design, types: Catalog) -> Bool {
  every _, piece in pieces {
    if piece is :puzzle(puzzle) and types.get(puzzle.type_name) is some(definition) {
      matches(pieces, definition.answer, puzzle)
    }
  }
}

pub spec fn matches(pieces: Design, wanted: AnswerShape?, puzzle: Puzzle) -> Bool {
  shape = wanted else return puzzle.answer is none
  answer = puzzle.answer else return false
  clues = puzzle.inputs.get(shape.spelled_by) else return false
  has_shape(answer, shape) and spell(pieces, shape.cipher, clues, answer)
}

pub spec fn has_shape(answer: Code, shape: AnswerShape) -> Bool {
  shape.min_length <= symbols_in(answer).size <= shape.max_length
    and every symbol in symbols_in(answer) { symbols_in(shape.symbols).has(symbol) }
}

// Each clue can be read, and in this order they make up the whole answer and nothing more.
pub spec fn spell(pieces: Design, key: Cipher?, clues: [Name], answer: Str) -> Bool {
  (every clue in clues { can_be_read(pieces, key, clue) })
    and clues.flat_map(clue => share_of(pieces, key, clue)) == answer
}

pub spec fn can_be_read(pieces: Design, key: Cipher?, name: Name) -> Bool {
  pieces.get(name) is some(:clue(clue))
    and clue.fragment is some(fragment)
    and if key is some(marks) { cipher.is_written_in(marks, fragment) }
}

// What a clue adds to an answer, which is its fragment once any cipher is decoded.
pub spec fn share_of(pieces: Design, key: Cipher?, name: Name) -> [u8] {
  some(:clue(clue)) = pieces.get(name) else return []
  fragment = clue.fragment else return []
  if key is some(marks) { cipher.meaning(marks, fragment) } else { fragment.bytes }
}

fn reading(pieces: Design, key: Cipher?, name: Name) -> Text? {
  claim (result is not none) == can_be_read(pieces, key, name)
  claim if result is some(text) { text == share_of(pieces, key, name) }

  :clue(clue) = try pieces.get(name) else return none
  fragment = try clue.fragment
  if key is some(marks) { cipher.decode(marks, fragment) } else { fragment }
}

pub fn problems(pieces: Design, types: Catalog) -> List<Problem> {
  claim result.is_empty() == all_match(pieces, types)
  claim problem.are_mismatches(result)

  var found = List<Problem>()
  for name, piece in pieces {
    if piece is :puzzle(puzzle) and types.get(puzzle.type_name) is some(definition) {
      found.append(puzzle_problems(pieces, name, definition.answer, puzzle))
    }
  }

  found
}

fn puzzle_problems(
  pieces: Design,
  name: Name,
  wanted: AnswerShape?,
  puzzle: Puzzle,
) -> List<Problem> {
  claim result.is_empty() == matches(pieces, wanted, puzzle)
  claim problem.are_mismatches(result)

  match (wanted, puzzle.answer) {
    (none, none) => []
    (none, some(_)) => [problem.about(name, :wrong_shape, "has an answer, but its type takes none")]
    (some(_), none) => [problem.about(name, :wrong_shape, "needs an answer")]
    (some(shape), some(answer)) => {
      clues = design.in_slot(puzzle.inputs, shape.spelled_by)
      shape_problems(name, answer, shape)
        + spelling_problems(pieces, name, shape.cipher, clues, answer)
    }
  }
}

fn shape_problems(name: Name, answer: Code, shape: AnswerShape) -> List<Problem> {
  claim result.is_empty() == has_shape(answer, shape)
  claim problem.are_mismatches(result)

  (symbols, allowed) = (symbols_in(answer), symbols_in(shape.symbols))
  if not shape.min_length <= symbols.size <= shape.max_length {
    most = shape.max_length.with_noun("symbol", "symbols")
    wanted = if shape.min_length == shape.max_length {
      most
    } else {
      "{shape.min_length} to {most}"
    }

    return [
      problem.about(name, :wrong_shape, "needs an answer of {wanted}, but has {symbols.size}"),
    ]
  }

  stray = symbols.first_where(symbol => not allowed.has(symbol)) else return []
  [problem.about(name, :wrong_shape, "has '{stray}' in its answer, which isn't one of its symbols")]
}

// With long symbols, a room's clues can spell gigabytes, so a message quotes only this many bytes.
// That's all that 64 clues of 200 marks can spell if each symbol is one code point.
const max_quoted = 64 * 200 * 4

fn spelling_problems(
  pieces: Design,
  name: Name,
  key: Cipher?,
  clues: [Name],
  answer: Code,
) -> List<Problem> {
  claim result.is_empty() == spell(pieces, key, clues, answer)
  claim problem.are_mismatches(result)

  var spelled = ""
  for at, clue in clues {
    invariant if spelled.size <= max_quoted {
      spelled == clues[..at].flat_map(done => share_of(pieces, key, done))
    } else {
      clues[..at].flat_map(done => share_of(pieces, key, done)).size > max_quoted
    }

    share = reading(pieces, key, clue) else {
      wanted = if key is none { "fragment" } else { "fragment in its cipher" }
      return [problem.about(name, :unreadable_clue, "is spelled by {clue}, which has no {wanted}")]
    }

    if spelled.size <= max_quoted { spelled.add(share) }
  }

  if spelled == answer { return [] }
  if spelled.size > max_quoted { spelled = "{spelled.first_bytes(max_quoted)}…" }
  [
    problem.about(
      name,
      :mismatched_code,
      "has the answer '{answer}', but its clues spell '{spelled}'",
    ),
  ]
}

pub proof fn equal_shapes_match_alike(
  pieces: Design,
  wanted: AnswerShape?,
  other: AnswerShape?,
  puzzle: Puzzle,
) {
  require wanted == other
  claim if matches(pieces, wanted, puzzle) { matches(pieces, other, puzzle) }

  if wanted is some(shape)
      and other is some(same)
      and puzzle.answer is some(answer)
      and puzzle.inputs.get(shape.spelled_by) is some(clues) {
    equal_keys_spell_alike(pieces, shape.cipher, same.cipher, clues, answer)
  }
}

proof fn equal_keys_spell_alike(
  pieces: Design,
  key: Cipher?,
  other: Cipher?,
  clues: [Name],
  answer: Str,
) {
  require key == other
  claim spell(pieces, key, clues, answer) == spell(pieces, other, clues, answer)

  prove every name in clues {
    can_be_read(pieces, key, name) == can_be_read(pieces, other, name)
      and share_of(pieces, key, name) == share_of(pieces, other, name)
  } by {
    if key is some(marks)
        and other is some(same)
        and pieces.get(name) is some(:clue(clue))
        and clue.fragment is some(fragment) {
      cipher.equal_ciphers_read_alike(marks, same, fragment)
    }
  }
}
