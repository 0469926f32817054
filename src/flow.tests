import ./samples { Sketch, ancestors, box, key, lock, room }

test "a room's stages, width, longest chain and loose ends" {
  found = of(room([
    ("desk", box()),
    ("herring", key("desk")),
    ("dial", lock([], ["cellar"])),
    ("side", lock()),
    ("cellar", box()),
    ("left", lock([], ["brass"], "cellar")),
    ("right", lock([], ["iron"], "cellar")),
    ("brass", key()),
    ("iron", key()),
    ("door", lock(["brass", "iron"])),
    ("stuck", lock(["lost"])),
  ]))

  expect found.stages == [
    Stage { containers: ["desk"], clues: ["herring"] },
    Stage { puzzles: ["dial", "side"], containers: ["cellar"] },
    Stage { puzzles: ["left", "right"], clues: ["brass", "iron"] },
    Stage { puzzles: ["door"] },
  ]

  expect found.most_at_once == 3  // A team that puts off `side` has it along with the cellar's two.
  expect found.longest_chain == ["dial", "left", "door"]
  expect found.final_puzzles == ["side", "door"] and found.unused_clues == ["herring"]
}

test "an empty room has just its first stage" {
  found = of(Design())
  expect found.stages == [Stage {}] and found.most_at_once == 0 and found.longest_chain == []
}

// The most puzzles that are available together, over every set that a team may have solved.
// `before` has the puzzles that each one waits for.
fn most_available(before: Map<Name, Set<Name>>) -> Int {
  var most = 0
  for choice in 0..(1 << before.size) {
    var solved = Set<Name>()
    for i, name in before.keys() {
      if ((choice >> i) & 1) == 1 { solved.add(name) }
    }

    if not solved.all(name => solved.has_all(before[name])) { continue }
    most =
      max(most, before.count((name, needed) => not solved.has(name) and solved.has_all(needed)))
  }

  most
}

// A draft may have loops and missing pieces, and its flow leaves out whatever those cut off.
test "the flow agrees with playing the room in every order" (sketches: List<Sketch>) {
  pieces = each(samples.without_loops(sketches), samples.sketched(sketches))
  reachable = Set.of(pieces.keys().filter(name => not samples.is_cut_off(pieces, name)))
  puzzles = reachable.filter(name => pieces[name] is :puzzle(_))
  before = Map.of(puzzles.keys(), name => (name, ancestors(pieces, name).intersection(puzzles)))
  found = of(pieces)
  expect found.most_at_once == most_available(before)

  var solved = Set<Name>(), opened = Set<Name>()
  for number, stage in found.stages {
    available = puzzles.filter(name => not solved.has(name) and solved.has_all(before[name]))
    if number == 0 {
      expect stage.puzzles.is_empty()
    } else {
      expect not available.is_empty() and Set.of(stage.puzzles) == available
      solved.add_all(available)
    }

    opens = reachable.difference(puzzles).difference(opened).filter(name => {
      solved.has_all(ancestors(pieces, name).intersection(puzzles))
    })

    expect Set.of(stage.containers) == opens.filter(name => pieces[name] is :container(_))
    expect Set.of(stage.clues) == opens.filter(name => pieces[name] is :clue(_))
    opened.add_all(opens)
  }

  expect solved == puzzles and solved.union(opened) == reachable
  expect Set.of(found.final_puzzles)
    == puzzles.filter(name => not before.any((_, needed) => needed.has(name)))

  expect Set.of(found.unused_clues) == reachable.filter(name => {
    pieces[name] is :clue(_)
      and not pieces.any((other, _) => samples.waits_directly(pieces, other, name))
  })

  chain = found.longest_chain
  expect chain.size == found.stages.size - 1
  for i in 1..chain.size { expect before[chain[i]].has(chain[i - 1]) }
}
