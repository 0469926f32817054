import ./samples { Sketch, ancestors, box, key, lock, room }

test "a room's stages, width, longest chain and loose ends" {
  found = of(room([
    ("desk", box()),
    ("herring", key("desk")),
    ("dial", lock([], ["cellar"])),
    ("side", lock()),
    ("cellar", box()),
    ("left", lock([], ["brass"], "cellar")),
    ("right", lock([], ["iron"], "cellar")),
    ("brass", key()),
    ("iron", key()),
    ("door", lock(["brass", "iron"])),
    ("stuck", lock(["lost"])),
  ]))

  expect found.stages == [
    Stage { containers: ["desk"], clues: ["herring"] },
    Stage { puzzles: ["dial", "side"], containers: ["cellar"] },
    Stage { puzzles: ["left", "right"], clues: ["brass", "iron"] },
    Stage { puzzles: ["door"] },
  ]

  expect found.most_at_once == 3  // A team that puts off `side` has it along with the cellar's two.
  expect found.longest_chain == ["dial", "left", "door"]
  expect found.final_puzzles == ["side", "door"] and found.unused_clues == ["herring"]
}

test "an empty room has just its first stage" {
  found = of(Design())
  expect found.stages == [Stage {}] and found.most_at_once == 0 and found.longest_chain == []
}

// The most puzzles that are available together, over every set that a team may have solved.
// `before` has the puzzles that each one waits for.
fn most_available(before: Map<Name, Set<Name>>) -> Int {
  var most = 0
  for choice in 0..(1 << before.size) {
    var solved = Set<Name>()
    for i, name in before.keys() {
      if ((choice >> i) & 1) == 1 { solved.add(name) }
    }

    if not solved.all(name => solved.has_all(before[name])) { continue }
    most =
      max(most, before.count((name, needed) => not solved.has(name) and solved.has_all(needed)))
  }

  most
}

test "the flow agrees with playing the room in every order" (sketches: List<Sketch>) {
  pieces = samples.without_loops(sketches)
  puzzles = Set.of(pieces.keys().filter(name => pieces[name] is :puzzle(_)))
  before = Map.of(puzzles.keys(), name => (name, ancestors(pieces, name).intersection(puzzles)))
  found = of(pieces)
  expect found.most_at_once == most_available(before)

  var solved = Set<Name>()
  for stage in found.stages[1..] {
    available = puzzles.filter(name => not solved.has(name) and solved.has_all(before[name]))
    expect not available.is_empty() and Set.of(stage.puzzles) == available
    solved.add_all(available)
  }

  expect solved == puzzles
  chain = found.longest_chain
  expect chain.size == found.stages.size - 1
  for i in 1..chain.size { expect before[chain[i]].has(chain[i - 1]) }
}
