// Closing a game, the result that's kept, and the statistics that come from those.
import tasks
import server/scenarios { Reply, TestClient, kill, move_clock, start }
import ./helpers/games { host_game, puzzles_in, statistics_seen, teams_with_results }
import ./helpers/replies { fields, rows }
import ./helpers/rooms { open_study, study }
import ./helpers/staff { enter, with_server }

with scenarios

// Returns their result.
fn owls_escape(hal: TestClient) -> Reply {
  game = host_game(hal, "Owls")
  identity = game.shows("id team started time_limit")
  game.at(100).hint("a")
  game.at(120).solve("a")
  game.at(150).pause()
  game.at(200).pause()
  expect game.at(400).shows("elapsed remaining paused") == "150 450 true"
  game.at(450).resume()
  game.at(500).solve("a")
  game.at(530).solve("b")
  game.at(600).solve("side")

  closed = game.at(900).close()
  expect fields(closed, "id team started time_limit") == identity
  expect fields(closed, "outcome edition elapsed") == "escaped 1 300"
  expect puzzles_in(closed) == ["a true 120 1", "b true 110 0", "side true 300 0"]
  expect game.view().status() == 404 and game.try_close().status() == 404
  closed
}

fn bats_run_over(hal: TestClient) {
  game = host_game(hal, "Bats")
  game.at(40).solve("side")
  game.at(200).solve("a")
  game.at(500).solve("b")
  expect game.at(550).shows("elapsed") == "500"
  game.at(560).take_back("b")
  expect game.shows("elapsed") == "560"
  _ = game.at(570)
  kill()
  _ = game.at(590)
  start([])
  expect game.at(610).shows("elapsed remaining") == "610 0"
  game.hint("b")
  game.at(650).solve("b")

  closed = game.at(700).close()
  expect fields(closed, "outcome elapsed") == "overtime 650"
  expect puzzles_in(closed) == ["a true 200 0", "b true 450 1", "side true 40 0"]
}

fn cats_give_up(hal: TestClient) {
  game = host_game(hal, "Cats")
  game.at(30).solve("a")
  game.at(35).hint("b")
  game.at(50).take_back("a")
  game.at(90).solve("side")

  closed = game.at(400).close()
  expect fields(closed, "outcome elapsed") == "unfinished 400"
  expect puzzles_in(closed) == ["a false 400 0", "b false null 1", "side true 90 0"]
}

test "results are kept through a restart and a new edition, until they or their room are deleted" {
  with_server(() => {
    (bea, hal) = open_study()
    first = owls_escape(hal)
    bats_run_over(hal)
    cats_give_up(hal)
    listed = hal.get("/rooms/study/results")
    expect teams_with_results(hal) == ["Cats", "Bats", "Owls"]
    expect listed.json_at("items.2") == first.body

    kill()
    start([])
    expect bea.delete("/rooms/study/ready").status() == 200
    expect bea.delete("/rooms/study/pieces/side").status() == 204
    expect bea.put("/rooms/study/ready", "").status() == 200
    expect hal.get("/rooms/study/results").body == listed.body

    path = "/rooms/study/results/{first.text_at("id")}"
    expect enter("/join", "gus").get("/rooms/study/results").status() == 403
    expect hal.delete(path).status() == 403
    expect bea.delete(path.replace("study", "attic")).status() == 404
    expect bea.delete(path).status() == 204 and bea.delete(path).status() == 404
    expect bea.post("/rooms", `{"name":"stud"}`).status() == 201
    expect bea.delete("/rooms/stud").status() == 204
    expect teams_with_results(hal) == ["Cats", "Bats"]

    expect bea.delete("/rooms/study/ready").status() == 200
    expect bea.delete("/rooms/study").status() == 204
    expect hal.get("/rooms/study/results").status() == 404
    expect bea.post("/rooms", study).int_at("edition") == 0
    expect teams_with_results(hal) == []
  })
}

test "results are paged last closed first, even if the machine's clock is set back" {
  with_server(() => {
    (_, hal) = open_study()
    games = ["Owls", "Bats", "Cats"].map(team => host_game(hal, team))
    for i in [1, 2, 0] {
      _ = games[i].close()
      kill()
      move_clock(-1h)
      start([])
    }

    first = hal.get("/rooms/study/results?limit=2")
    expect rows(first, "items", "team") == ["Owls", "Cats"]
    rest = hal.get("/rooms/study/results?from={first.text_at("next")}")
    expect rows(rest, "items", "team") == ["Bats"] and rest.json_at("next") == "null"
  })
}

test "whatever fails as hosts close a game at once, it has one result or is still in play" {
  with_server(() => {
    (_, hal) = open_study()
    game = host_game(hal, "Owls")
    replies = simulate(() => tasks.map_index(3, i => {
      if i == 0 { game.try_solve("a") } else { game.try_close() }
    }))

    listed = hal.get("/rooms/study/results")
    kept = listed.int_at("items.size")
    expect (game.view().status(), kept) is (200, 0) | (404, 1)
    expect replies.count(reply => reply.end is :status(201)) <= kept
    if kept == 1 and replies[0].end is :status(200) {
      expect listed.json_at("items.0.puzzles.0.solved") == "true"
    }
  })
}

test "statistics cover the results that are kept for one edition of one room" {
  with_server(() => {
    (bea, hal) = open_study()
    expect bea.post("/rooms", study.replace("study", "study-2")).status() == 201
    expect bea.put("/rooms/study-2/ready", "").status() == 200
    _ = host_game(hal, "Foxes", "study-2").close()
    host_game(hal, "Moles").end()
    expect teams_with_results(hal) == [] and statistics_seen(hal) == ["1 0 0"]

    escape = owls_escape(hal).text_at("id")
    bats_run_over(hal)
    cats_give_up(hal)
    first = statistics_seen(hal)
    expect first == ["1 3 1", "a 3 2 1 120", "b 2 2 2 110", "side 3 3 0 90"]
    expect enter("/join", "gus").get("/rooms/study/stats").status() == 403

    expect bea.delete("/rooms/study/ready").status() == 200
    expect bea.delete("/rooms/study/pieces/side").status() == 204
    expect statistics_seen(hal) == first
    expect bea.put("/rooms/study/ready", "").int_at("edition") == 2
    expect statistics_seen(hal) == ["2 0 0"]
    _ = host_game(hal, "Hares").close()
    expect statistics_seen(hal) == ["2 1 0", "a 1 0 0 null", "b 0 0 0 null"]
    expect statistics_seen(hal, "?edition=1") == first
    expect statistics_seen(hal, "?edition=0") == ["0 0 0"]
    expect hal.get("/rooms/study/stats?edition=3").status() == 404
    expect hal.get("/rooms/study/stats?edition=-1").status() == 400

    expect bea.delete("/rooms/study/results/{escape}").status() == 204
    expect statistics_seen(hal, "?edition=1")
      == ["1 2 0", "a 2 1 0 200", "b 1 1 2 450", "side 2 2 0 40"]

    expect bea.delete("/rooms/study/ready").status() == 200
    expect bea.delete("/rooms/study").status() == 204
    expect hal.get("/rooms/study/stats").status() == 404
    expect bea.post("/rooms", study).status() == 201
    expect statistics_seen(hal) == ["0 0 0"]
    expect bea.put("/rooms/study/ready", "").status() == 200
    expect statistics_seen(hal) == ["1 0 0"]
  })
}

test "an offer is overdue by how far it's past what's usual in this edition" {
  with_server(() => {
    (bea, hal) = open_study()
    _ = owls_escape(hal)
    bats_run_over(hal)
    cats_give_up(hal)
    game = host_game(hal, "Foxes")
    expect game.at(100).offers() == ["side 100 90", "a 100 120"]
    game.end()

    expect bea.delete("/rooms/study/ready").status() == 200
    expect bea.delete("/rooms/study/pieces/side").status() == 204
    expect bea.put("/rooms/study/ready", "").status() == 200
    expect host_game(hal, "Hares").offers() == ["a 0 null"]
  })
}
