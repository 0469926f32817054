import ./samples { box, key, lock, room }

fn reached(pieces: Design, unsolved: List<Name> = []) -> List<Name> {
  play(pieces, Set.of(unsolved)).keys()
}

test "a piece is reached after its container, its inputs and whatever reveals it" {
  pieces = room([
    ("door", lock(["brass"])),
    ("brass", key("pouch")),
    ("pouch", box("chest")),
    ("chest", box()),
    ("dial", lock(rewards: ["chest"])),
  ])

  expect reached(pieces) == ["dial", "chest", "pouch", "brass", "door"]
  expect reached(pieces, ["dial"]) == []
}

test "a box with two locks takes both" {
  pieces = room([("chest", box()), ("left", lock([], ["chest"])), ("right", lock([], ["chest"]))])
  expect reached(pieces, ["right"]) == ["left"]
  expect reached(pieces) == ["left", "right", "chest"]
}

test "nothing is reached through a missing piece, or through itself" {
  expect reached(room([("door", lock(["lost"])), ("brass", key("nowhere"))])) == []
  expect reached(room([("chest", box("chest"))])) == []
  expect reached(room([("chest", box()), ("dial", lock([], ["chest"], "chest"))])) == []
}
