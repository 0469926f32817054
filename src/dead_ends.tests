import ./samples { Sketch, ancestors, box, key, lock, room }

fn messages(pieces: List<(Name, Piece)>) -> List<Text> {
  problems(room(pieces)).map(problem => problem.message)
}

expect messages([]) == ["the room has no puzzles"]
expect messages([("door", lock(["brass"])), ("brass", key("desk")), ("desk", box())]) == []

test "a key that's locked in its own chest is reported with the loop" {
  pieces: List<(Name, Piece)> = [
    ("hasp", lock(["brass"], ["chest"])),
    ("chest", box()),
    ("brass", key("chest")),
  ]
  expect problems(room(pieces))[0].circle == ["hasp", "brass", "chest", "hasp"]
  expect messages(pieces) == [
    "hasp waits for brass, which waits for chest, which waits for hasp",
    "hasp can't be reached, since players never get to brass",
  ]
}

test "separate loops are each reported, even if no puzzle needs them" {
  expect messages([("door", lock()), ("a", box("a")), ("b", box("c")), ("c", box("b"))])
    == ["a waits for a", "b waits for c, which waits for b"]
}

test "of two loops through a piece, the shorter is reported" {
  pieces = room([
    ("hasp", lock(["far", "near"], ["chest"])),
    ("far", key("pouch")),
    ("pouch", box("chest")),
    ("near", key("chest")),
    ("chest", box()),
  ])

  expect problems(pieces).filter_map(problem => problem.circle)
    == [["hasp", "near", "chest", "hasp"]]
}

test "a piece that's missing isn't on a loop" {
  expect problems(room([("door", lock(["lost"], ["lost"]))])).map(problem => problem.fault)
    == [:missing_piece, :missing_piece, :unreachable]
}

test "a link to a missing piece, or into something that isn't a container, is reported" {
  expect messages([("door", lock(["lost"], ["gone"])), ("brass", key()), ("tin", box("brass"))])
    == [
      "door names lost, which isn't in the room",
      "door names gone, which isn't in the room",
      "tin is inside brass, which isn't a container",
      "door can't be reached, since players never get to lost",
    ]
}

test "each reported loop is real, and each group of pieces that wait for each other has one" (
  sketches: List<Sketch>,
) {
  pieces = samples.sketched(sketches)
  circles = problems(pieces).filter_map(problem => problem.circle)
  for circle in circles {
    expect circle.size >= 2 and circle.first() == circle.last()
    expect Set.of(circle).size == circle.size - 1
    for i in 1..circle.size {
      expect samples.waits_directly(pieces, circle[i - 1], circle[i])
    }
  }

  for name, _ in pieces {
    before = ancestors(pieces, name)
    in_group =
      circles.count(circle => before.has(circle[0]) and ancestors(pieces, circle[0]).has(name))
    expect in_group == if before.has(name) { 1 } else { 0 }
  }
}

test "a puzzle is unreachable exactly when it depends on a loop or a missing piece" (
  sketches: List<Sketch>,
) {
  pieces = samples.sketched(sketches)
  found = problems(pieces)
  for name, piece in pieces {
    is_reported = found.any(problem => problem.fault is :unreachable and problem.piece == name)
    expect is_reported == (samples.is_cut_off(pieces, name) and piece is :puzzle(_))
  }
}
