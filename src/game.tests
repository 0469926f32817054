import ./samples { Id, Sketch, ancestors }

type Step = solve(Id) | unsolve(Id)

test "a game agrees with a plain model" (sketches: List<Sketch>, steps: List<Step>) {
  pieces = samples.without_loops(sketches)
  puzzles = Set.of(pieces.keys().filter(name => pieces[name] is :puzzle(_)))
  before = Map.of(puzzles.keys(), name => (name, ancestors(pieces, name).intersection(puzzles)))
  var game = Game("Owls", 3_600, Moment.epoch()), solved = Set<Name>()
  for step in steps {
    available = puzzles.filter(name => not solved.has(name) and solved.has_all(before[name]))
    expect Set.of(progress.available(pieces, game.solved)) == available
    expect Set.of(game.offers(pieces).map(offer => offer.puzzle)) == available

    match step {
      :solve(id) => {
        name = Name(id.name)
        if available.has(name) or solved.has(name) {
          game.solve(pieces, name, Moment.epoch())
          solved.add(name)
        } else {
          expect game.solve(pieces, name, Moment.epoch()) fails error.Error { .. }
        }
      }
      :unsolve(id) => {
        name = Name(id.name)
        if solved.has(name) and not solved.any(other => before[other].has(name)) {
          game.unsolve(pieces, name)
          solved.swap_remove(name)
        } else {
          expect game.unsolve(pieces, name) fails error.Error { .. }
        }
      }
    }

    expect Set.of(game.solved) == solved and game.solved.size == solved.size
  }
}
