import ./samples { Id, Sketch, after, ancestors, new_game }

type Step = solve(Id, u8?) | unsolve(Id) | wait(u8)

test "a game agrees with a plain model" (sketches: List<Sketch>, steps: List<Step>) {
  pieces = samples.without_loops(sketches)
  puzzles = Set.of(pieces.keys().filter(name => pieces[name] is :puzzle(_)))
  before = Map.of(puzzles.keys(), name => (name, ancestors(pieces, name).intersection(puzzles)))
  var game = new_game(), solved = Set<Name>()
  var now = after(0s), solved_at = Map<Name, Int>()
  for step in steps {
    available = puzzles.filter(name => not solved.has(name) and solved.has_all(before[name]))
    expect Set.of(progress.available(pieces, game.solved)) == available
    offers = game.offers(pieces, Map(), now)
    expect Set.of(offers.map(offer => offer.puzzle)) == available

    seconds = Map.of(solved.union(available).keys(), name => {
      end = if solved.has(name) { solved_at[name] } else { now.uptime.seconds() }
      (name, end - (before[name].map(other => solved_at[other]).max() else 0))
    })

    expect game.seconds_on(pieces, seconds.keys(), now) == seconds
    expect offers.all(offer => offer.seconds == seconds[offer.puzzle])
    expect offers.map(offer => offer.puzzle) == available.keys().sorted_by(name => -seconds[name])

    match step {
      :wait(count) => now = after(now.uptime + Duration.from_seconds(count))
      :solve(id, late) => {
        (name, ago) = (Name(id.name), late.map(count => Ago(count)))
        if solved.has(name) or (available.has(name) and (ago else 0) <= seconds[name]) {
          game.solve(pieces, name, now, ago)
          if not solved.has(name) { solved_at[name] = now.uptime.seconds() - (ago else 0) }
          solved.add(name)
        } else {
          expect game.solve(pieces, name, now, ago) fails error.Error { .. }
        }
      }
      :unsolve(id) => {
        name = Name(id.name)
        if solved.has(name) and not solved.any(other => before[other].has(name)) {
          game.unsolve(pieces, name)
          solved.swap_remove(name)
          solved_at.swap_remove(name)
        } else {
          expect game.unsolve(pieces, name) fails error.Error { .. }
        }
      }
    }

    expect Set.of(game.solved) == solved and game.solved.size == solved.size

    expect game.required_clock().solves == solved_at
    expect game.required_clock_face(pieces, now).elapsed
      == if solved == puzzles { solved_at.values().max() else 0 } else { now.uptime.seconds() }
  }
}
