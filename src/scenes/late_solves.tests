// Solves that a host records late, with `?ago=`.
import tasks
import server/scenarios { kill, start }
import ./helpers/games { host_game, puzzles_in, statistics_seen }
import ./helpers/replies { fields, refusal_in, rows }
import ./helpers/rooms { open_study }
import ./helpers/staff { with_server }

with scenarios

test "offers, the result and the statistics go by when a late solve happened" {
  with_server(() => {
    (_, hal) = open_study()
    game = host_game(hal, "Owls")
    expect fields(game.at(150).try_solve_late("a", 30), "elapsed remaining") == "150 450"
    expect game.at(160).offers() == ["side 160 null", "b 40 null"]
    expect game.at(200).try_solve_late("a", 10).status() == 200
    expect game.try_solve_late("a", 86_400).status() == 200
    expect game.offers() == ["side 200 null", "b 80 null"]

    expect game.at(300).try_solve_late("side", 0).status() == 200
    expect fields(game.at(620).try_solve_late("b", 25), "finished elapsed remaining")
      == "true 595 5"
    closed = game.at(700).close()
    expect fields(closed, "outcome elapsed") == "escaped 595"
    expect puzzles_in(closed) == ["a true 120 0", "b true 475 0", "side true 300 0"]
    expect statistics_seen(hal) == ["1 1 1", "a 1 1 0 120", "b 1 1 0 475", "side 1 1 0 300"]
  })
}

test "a late solve goes back by the game's clock, and outlasts a restart" {
  with_server(() => {
    (_, hal) = open_study()
    game = host_game(hal, "Bats")
    game.at(100).pause()
    expect fields(game.at(250).try_solve_late("a", 20), "paused elapsed") == "true 100"
    expect game.offers() == ["side 100 null", "b 20 null"]
    game.at(300).resume()
    expect game.at(310).try_solve_late("side", 15).int_at("elapsed") == 110

    kill()
    start([])
    closed = game.at(400).close()
    expect fields(closed, "outcome elapsed") == "unfinished 200"
    expect puzzles_in(closed) == ["a true 80 0", "b false 120 0", "side true 95 0"]
  })
}

test "a reading is corrected by taking the puzzle back and recording it again" {
  with_server(() => {
    (_, hal) = open_study()
    game = host_game(hal, "Cats")
    game.at(90).solve("a")
    game.at(100).take_back("a")
    expect game.at(110).try_solve_late("a", 60).status() == 200
    expect game.offers() == ["side 110 null", "b 60 null"]
  })
}

test "a finished game shows its greatest reading, which needn't be the last to be recorded" {
  with_server(() => {
    (_, hal) = open_study()
    game = host_game(hal, "Owls")
    game.at(100).solve("a")
    game.at(605).solve("b")
    expect fields(game.at(620).try_solve_late("side", 30), "finished elapsed") == "true 605"
    game.at(630).take_back("b")
    expect game.shows("finished elapsed") == "false 630"
    expect fields(game.try_solve_late("b", 50), "elapsed remaining") == "590 10"
    expect game.shows("solved") == "[a,side,b]"
    expect fields(game.close(), "outcome elapsed") == "escaped 590"
  })
}

test "a late solve that's refused changes nothing" {
  with_server(() => {
    (_, hal) = open_study()
    game = host_game(hal, "Owls").at(50)
    for ago in ["-1", "1.5", "soon", "", "86401", "1e1", "99999999999999999999"] {
      expect hal.put("{game.path}/solved/a?ago={ago}", "").status() == 400
    }

    expect refusal_in(game.try_solve_late("b", 5)) == "409 not_available"
    expect game.try_solve_late("box", 5).status() == 404
    for ago in [51, 86_400] {
      expect refusal_in(game.try_solve_late("a", ago)) == "409 too_early"
    }

    expect game.shows("solved elapsed") == "[] 50"

    game.solve("a")
    refusal = game.at(70).try_solve_late("b", 21)
    expect refusal_in(refusal) == "409 too_early" and refusal.contains("at most 20")
    expect puzzles_in(game.close()) == ["a true 50 0", "b false 20 0", "side false 70 0"]
  })
}

test "a late solve that's too early is told what's in the way, so the host can put it right" {
  with_server(() => {
    (_, hal) = open_study()
    game = host_game(hal, "Owls")
    game.at(100).solve("side")
    game.at(610).solve("a")
    refusals = [25, 700].map(ago => game.at(620).try_solve_late("b", ago))
    expect refusals.all(refusal => refusal_in(refusal) == "409 too_early")
    expect refusals.map(refusal => refusal.text_at("message")) == [
      "that puzzle waits for a, which was solved at 610, so ago can be at most 10. "
        + "If a was solved earlier, take it back and record it with ago",
      "that's before the game's start, and ago can be at most 10",
    ]

    game.at(630).take_back("a")
    expect game.try_solve_late("a", 130).status() == 200
    expect game.at(640).try_solve_late("b", 45).status() == 200
    closed = game.close()
    expect fields(closed, "outcome elapsed") == "escaped 595"
    expect puzzles_in(closed) == ["a true 500 0", "b true 95 0", "side true 100 0"]
  })
}

test "whatever fails as hosts record late solves at once, each keeps a reading that it was given" {
  with_server(() => {
    (_, hal) = open_study()
    game = host_game(hal, "Owls")
    game.at(100).pause()
    solves = [("a", 60), ("a", 20), ("b", 30)]
    replies = simulate(() => tasks.map_index(3, i => game.try_solve_late(solves[i].0, solves[i].1)))

    kept = rows(game.close(), "puzzles", "solved seconds")[..2].join(", ")
    expect kept is "false 100, false null" | "true 80, false 20" | "true 40, false 60"
      | "true 40, true 30"
    if replies.any(reply => reply.end is :status(200)) { expect kept.starts_with("true") }
    if replies[2].end is :status(200) { expect kept == "true 40, true 30" }
  })
}
