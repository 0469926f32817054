// A game's clock, through pauses, restarts and changes to the machine's clock.
import json
import server/scenarios { kill, move_clock, start, wait }
import ./helpers/games { host_game, owls, puzzles_in }
import ./helpers/replies { fields }
import ./helpers/rooms { open_study }
import ./helpers/staff { with_server }

with scenarios

test "a game has an hour unless it's given a time limit" {
  with_server(() => {
    (_, hal) = open_study()
    started = hal.post("/rooms/study/games", owls)
    expect fields(started, "time_limit elapsed remaining paused") == "3600 0 3600 false"
    for (limit, status) in [(0, 400), (1, 201), (86_400, 201), (86_401, 400)] {
      body = json.object().put("team", "Owls").put("time_limit", limit).finish()
      expect hal.post("/rooms/study/games", body).status() == status
    }
  })
}

test "a paused game can be played, and no pause counts, even one after the finish" {
  with_server(() => {
    (_, hal) = open_study()
    game = host_game(hal, "Owls")
    expect fields(game.at(10).try_pause(), "elapsed paused") == "10 true"
    game.at(20).hint("a")
    game.solve("a")
    kill()
    start([])
    expect fields(game.at(30).try_resume(), "elapsed paused") == "10 false"
    game.at(35).resume()
    game.solve("b")
    game.at(40).solve("side")

    game.at(50).pause()
    game.at(80).resume()
    expect game.at(85).shows("finished elapsed remaining") == "true 20 580"
    game.take_back("b")
    expect game.shows("finished elapsed remaining") == "false 35 565"
  })
}

test "a puzzle's seconds stay within the game's when the machine's clock is set back" {
  step = each(30s, 1h)
  with_server(() => {
    (_, hal) = open_study()
    game = host_game(hal, "Owls")
    game.at(100).solve("a")
    move_clock(-step)
    expect game.shows("elapsed") == "100"
    game.solve("b")
    expect puzzles_in(game.close()) == ["a true 100 0", "b true 0 0", "side false 100 0"]
  })
}

test "a small step back of the machine's clock doesn't turn overtime into an escape" {
  with_server(() => {
    (_, hal) = open_study()
    game = host_game(hal, "Owls")
    game.at(100).solve("a")
    move_clock(-30s)
    game.at(101).solve("side")
    expect game.at(121).shows("elapsed") == "121"
    expect game.at(141).shows("elapsed") == "141"
    game.at(615).solve("b")
    expect fields(game.close(), "outcome elapsed") == "overtime 615"
  })
}

test "a game loses no time when the machine's clock goes back an hour" {
  with_server(() => {
    (_, hal) = open_study()
    game = host_game(hal, "Owls")
    game.at(100).solve("a")
    _ = game.at(500)
    move_clock(-1h)
    expect game.at(510).shows("elapsed") == "510"
    game.at(900).solve("side")
    game.solve("b")
    expect fields(game.close(), "outcome elapsed") == "overtime 900"
  })
}

test "a game gains no time when the machine's clock is an hour fast for a while" {
  with_server(() => {
    (_, hal) = open_study()
    game = host_game(hal, "Owls").at(100)
    move_clock(1h)
    game.at(105).solve("a")
    _ = game.at(110)
    move_clock(-1h)
    game.at(120).solve("side")
    game.at(130).solve("b")
    closed = game.close()
    expect fields(closed, "outcome elapsed") == "escaped 130"
    expect puzzles_in(closed) == ["a true 105 0", "b true 25 0", "side true 120 0"]
  })
}

test "across a restart a game goes by the machine's clock, but never back past its last solve" {
  with_server(() => {
    (_, hal) = open_study()
    move_clock(1h)
    game = host_game(hal, "Owls")
    game.at(100).solve("a")
    game.outage(150, 200)
    expect game.at(250).shows("elapsed") == "250"
    game.outage(260, 270, step: -1h)
    expect game.at(280).try_solve("side").int_at("elapsed") == 110
    expect game.at(300).shows("elapsed") == "130"
  })
}

type Move = wait(u8) | pause | resume | solve | take_back

test "whatever is done to the machine's clock, every time that's shown is a stopwatch's" (
  moves: [(Move, i16); 16],
  began_before_restart: Bool,
) {
  set_time_limit(5m)
  with_server(() => {
    (_, hal) = open_study()
    var game = host_game(hal, "Owls")
    game.began += 500  // Acting on the half second keeps a request's own time out of the readings.
    if began_before_restart { game.outage(1, 2) }

    var real = 10, played = 10, is_paused = false
    var solved_at: Int? = none
    for (move, step) in moves {
      _ = game.at(real)
      match move {
        :wait(_) => {}
        :pause | :resume => {
          is_paused = move is :pause
          reply = if is_paused { game.try_pause() } else { game.try_resume() }
          expect reply.int_at("elapsed") == played
        }
        :solve => {
          expect game.try_solve("a").int_at("elapsed") == played
          solved_at = solved_at else played
        }
        :take_back => if solved_at.take() is not none {
          expect game.try_take_back("a").int_at("elapsed") == played
        }
      }

      move_clock(Duration.from_seconds(step))
      expect game.shows("elapsed remaining") == "{played} {max(600 - played, 0)}"
      expect game.offers().sorted() == [
        if solved_at is some(at) { "b {played - at} null" } else { "a {played} null" },
        "side {played} null",
      ]

      passed = 1 + if move is :wait(seconds) { Int(seconds) } else { 0 }
      real += passed
      if not is_paused { played += passed }
    }

    closed = game.at(real).close()
    expect fields(closed, "elapsed puzzles.0.seconds") == "{played} {solved_at else played}"
  })
}
