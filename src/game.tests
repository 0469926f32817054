import ./samples { Id, Sketch, ancestors }

type Step = solve(Id) | unsolve(Id) | wait(u8)

test "a game agrees with a plain model" (sketches: List<Sketch>, steps: List<Step>) {
  pieces = samples.without_loops(sketches)
  puzzles = Set.of(pieces.keys().filter(name => pieces[name] is :puzzle(_)))
  before = Map.of(puzzles.keys(), name => (name, ancestors(pieces, name).intersection(puzzles)))
  var game = Game("Owls", 3_600, Moment.epoch()), solved = Set<Name>()
  var now = Moment.epoch(), solved_at = Map<Name, Int>()
  for step in steps {
    available = puzzles.filter(name => not solved.has(name) and solved.has_all(before[name]))
    expect Set.of(progress.available(pieces, game.solved)) == available
    offers = game.offers(pieces, Map(), now)
    expect Set.of(offers.map(offer => offer.puzzle)) == available

    seconds = Map.of(solved.union(available).keys(), name => {
      end = if solved.has(name) { solved_at[name] } else { now.seconds() }
      (name, end - (before[name].map(other => solved_at[other]).max() else 0))
    })

    expect game.seconds_on(pieces, seconds.keys(), now) == seconds
    expect offers.all(offer => offer.seconds == seconds[offer.puzzle])
    expect offers.map(offer => offer.puzzle) == available.keys().sorted_by(name => -seconds[name])

    match step {
      :wait(count) => now += Duration.from_seconds(count)
      :solve(id) => {
        name = Name(id.name)
        if available.has(name) or solved.has(name) {
          game.solve(pieces, name, now)
          if not solved.has(name) { solved_at[name] = now.seconds() }
          solved.add(name)
        } else {
          expect game.solve(pieces, name, now) fails error.Error { .. }
        }
      }
      :unsolve(id) => {
        name = Name(id.name)
        if solved.has(name) and not solved.any(other => before[other].has(name)) {
          game.unsolve(pieces, name)
          solved.swap_remove(name)
        } else {
          expect game.unsolve(pieces, name) fails error.Error { .. }
        }
      }
    }

    expect Set.of(game.solved) == solved and game.solved.size == solved.size
  }
}

test "a puzzle's time runs from the latest solve that it waits for, through any pieces" {
  pieces = samples.room([
    ("door", samples.lock(["brass"])),
    ("brass", samples.key("chest")),
    ("chest", samples.box()),
    ("left", samples.lock([], ["chest"])),
    ("right", samples.lock([], ["chest"])),
    ("side", samples.lock()),
  ])

  (first, second) = each((Name("left"), Name("right")), (Name("right"), Name("left")))
  var game = Game("Owls", 3_600, Moment.epoch())
  for i, puzzle in [first, second, "side"] {
    game.solve(pieces, puzzle, Moment.from_seconds(i + 1))
  }

  expect game.seconds_on(pieces, ["door"], Moment.from_seconds(10))["door"] == 8
}

test "a game with no clock keeps its offers in the room's order, whatever is usual" {
  pieces = samples.room([("hard", samples.lock()), ("new", samples.lock())])
  (usual, now) = (Map.of_pairs([(Name("hard"), 500)]), Moment.epoch())
  timed = Game("Owls", 3_600, now)
  expect timed.offers(pieces, usual, now).map(offer => offer.puzzle) == ["new", "hard"]
  expect Game { ..timed, clock: none }.offers(pieces, usual, now) == [
    Offer { puzzle: "hard", given: [], next: none, seconds: none, usual: 500 },
    Offer { puzzle: "new", given: [], next: none, seconds: none, usual: none },
  ]
}
