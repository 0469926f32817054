import ./samples { Sketch, after, ancestors, new_game }

// The key to `door` is in a chest that `left` and `right` both lock. `side` waits for nothing.
fn room_with_two_locks() -> Design {
  samples.room([
    ("door", samples.lock(["brass"])),
    ("brass", samples.key("chest")),
    ("chest", samples.box()),
    ("left", samples.lock([], ["chest"])),
    ("right", samples.lock([], ["chest"])),
    ("side", samples.lock()),
  ])
}

test "a puzzle's time runs from the latest solve that it waits for, through any pieces" {
  pieces = room_with_two_locks()
  (first, second) = each((Name("left"), Name("right")), (Name("right"), Name("left")))
  var game = new_game()
  for i, puzzle in [first, second, "side"] {
    game.solve(pieces, puzzle, after(Duration.from_seconds(i + 1)))
  }

  expect game.seconds_on(pieces, ["door"], after(10s))["door"] == 8
}

test "a late solve can go back to when its puzzle became available, and no further" {
  pieces = room_with_two_locks()
  now = after(100_999ms)
  var game = new_game()
  game.solve(pieces, "left", now, 30)
  game.solve(pieces, "right", now, 60)

  (puzzle, most) = each((Name("door"), 30), (Name("side"), 100))
  earlier = game
  expect game.solve(pieces, puzzle, now, most + 1) fails error.Error { status: 409, .. }
  expect game == earlier
  game.solve(pieces, puzzle, now, most)
  expect game.seconds_on(pieces, ["left", "right", puzzle], now).values() == [70, 40, 0]
}

// What too_early has to say, from the solves that the puzzle waits for in the order of recording.
fn check_too_early(game: Game, pieces: Design, puzzle: Name, elapsed: Int, ago: Ago) {
  (awaited, solves) = (ancestors(pieces, puzzle), game.required_clock().solves)
  latest = game.solved.filter(name => awaited.has(name)).sorted_by(name => solves[name]).last()
  most = elapsed - (latest.map(name => solves[name]) else 0)
  var tried = copy game, message = ""
  tried.solve(pieces, puzzle, after(Duration.from_seconds(elapsed)), ago) catch e {
    message = "{e.public_message()}."
  }

  expect message.contains("at most {most}.") == (ago > most)
  expect message.contains("before the game's start") == (ago > elapsed)
  expect message.contains("take it back") == (most < ago <= elapsed)
  if most < ago <= elapsed {
    expect latest is some(name) and message.contains("{name}, which was solved at {solves[name]},")
  }
}

type Turn = solve(u8) | solve_late(u8) | take_back(u8) | tick

// Time moves a second at a time, so that readings often tie.
test "too_early names the awaited solve with the greatest reading, or the last of a tie" (
  sketches: [Sketch; 8],
  turns: [Turn; 16],
) {
  pieces = samples.without_loops(sketches)
  var game = new_game(), elapsed = 1
  for turn in turns {
    (now, available) =
      (after(Duration.from_seconds(elapsed)), progress.available(pieces, game.solved))
    for puzzle in available {
      for ago in 0..=elapsed + 1 { check_too_early(game, pieces, puzzle, elapsed, ago) }
    }

    match turn {
      :tick => elapsed += 1
      :solve(pick) | :solve_late(pick) => if not available.is_empty() {
        ago: Ago = if turn is :solve(_) { 0 } else { 1 }
        game.solve(
          pieces,
          available[Int(pick) % available.size],
          now,
          ago,
        ) catch error.Error { status: 409, .. } {}
      }
      :take_back(pick) => if not game.solved.is_empty() {
        game.unsolve(
          pieces,
          game.solved[Int(pick) % game.solved.size],
        ) catch error.Error { status: 409, .. } {}
      }
    }
  }
}

test "a tie goes to the last recorded, even after an earlier solve was taken back" {
  pieces = samples.room([
    ("a", samples.lock()),
    ("b", samples.lock([], ["d"])),
    ("c", samples.lock([], ["d"])),
    ("d", samples.box()),
    ("e", samples.lock(inside: "d")),
  ])

  var game = new_game()
  (first, last) = each((Name("b"), Name("c")), (Name("c"), Name("b")))
  for puzzle in [Name("a"), first, last] { game.solve(pieces, puzzle, after(5s)) }
  game.unsolve(pieces, "a")
  game.solve(pieces, "a", after(5s))
  check_too_early(game, pieces, "e", 6, 2)
}

test "a game with no clock refuses any late solve, even of a solved puzzle" {
  pieces = samples.room([("done", samples.lock()), ("side", samples.lock())])
  now = after(0s)
  var game = Game { ..new_game(), clock: none }
  game.solve(pieces, "done", now)
  puzzle = each(Name("done"), Name("side"))
  expect game.solve(pieces, puzzle, now, 0) fails error.Error { status: 409, .. }
  expect game.solved == ["done"]
}
