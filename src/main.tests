// These tests run the real server on a simulated network, disk and clock.
import json
import runtime
import tasks
import server/scenarios { Reply, TestClient, kill, move_clock, start, wait }
import ./scenes/helpers/games {
  Hosted, host_game, owls, puzzles_in, statistics_seen, teams_with_results,
}
import ./scenes/helpers/replies { fields, refusal_in, rows }
import ./scenes/helpers/rooms { card, open_parlor, open_study, parlor, study }
import ./scenes/helpers/staff { enter, hire, owner, repeating, with_server }

with scenarios

test "rooms don't grow while memory is short, but a repeat still gets its first reply" {
  with_server(() => {
    bea = hire("bea", :builder)
    repeater = repeating(bea)
    expect repeater.post("/rooms", parlor).status() == 201

    runtime.simulate_memory_shortage(true)
    expect repeater.post("/rooms", parlor).status() == 201
    for refusal in [
      bea.post("/rooms", `{"name":"attic"}`),
      bea.put("/rooms/parlor/pieces/green", card),
    ] {
      expect refusal_in(refusal) == "507 no_space"
      expect refusal.contains("delete a room")
    }

    runtime.simulate_memory_shortage(false)
    expect bea.post("/rooms", `{"name":"attic"}`).status() == 201
    expect bea.put("/rooms/parlor/pieces/green", card).status() == 201
  })
}

test "a host follows a game from its start to its finish, through a crash" {
  with_server(() => {
    (_, hal) = open_parlor()
    game = host_game(hal, "Owls", "parlor")
    expect hal.get("/rooms/parlor/games").text_at("items.0.team") == "Owls"
    expect game.view().json_at("available") == `["dial"]`
    expect game.view().json_at("within_reach") == `["desk","red","blue"]`
    expect refusal_in(game.try_solve("door")) == "409 not_available"
    expect game.try_solve("chest").status() == 404
    expect game.try_solve("dial").json_at("available") == `["door"]`

    kill()
    start([])
    expect game.view().json_at("finished") == "false"
    expect game.view().json_at("within_reach") == `["desk","red","blue","chest","brass"]`
    expect game.try_solve("door").json_at("finished") == "true"
    expect refusal_in(game.try_take_back("dial")) == "409 led_to_others"
    expect game.try_take_back("door").json_at("solved") == `["dial"]`
  })
}

test "a solved puzzle is listed once, and stays while another waits for it" {
  with_server(() => {
    (_, hal) = open_parlor()
    game = host_game(hal, "Owls", "parlor")
    for puzzle in ["dial", "door", "door"] { game.solve(puzzle) }

    expect refusal_in(game.try_take_back("dial")) == "409 led_to_others"
    expect game.view().json_at("solved") == `["dial","door"]`
  })
}

test "a room is only played while it's ready, and stays ready until its games end" {
  with_server(() => {
    (bea, hal) = open_parlor()
    game = host_game(hal, "Owls", "parlor")
    expect refusal_in(bea.delete("/rooms/parlor/ready")) == "409 room_in_play"
    game.end()
    expect game.view().status() == 404

    statuses = simulate(only: [], () => tasks.map_index(2, i => {
      if i == 0 {
        bea.delete("/rooms/parlor/ready").status()
      } else {
        hal.post("/rooms/parlor/games", owls).status()
      }
    }))

    expect statuses == [200, 409] or statuses == [409, 201]
  })
}

test "a game belongs to its own room, and ending it leaves the others" {
  with_server(() => {
    (bea, hal) = open_parlor()
    first = host_game(hal, "Owls", "parlor")
    expect bea.post("/rooms", parlor.replace("parlor", "parlor-2")).status() == 201
    expect bea.put("/rooms/parlor-2/ready", "").status() == 200
    second = host_game(hal, "Owls", "parlor").id
    elsewhere = host_game(hal, "Owls", "parlor-2").id
    expect hal.get("/rooms/parlor/games/{elsewhere}").status() == 404

    first.end()
    for (room, id) in [("parlor", second), ("parlor-2", elsewhere)] {
      listed = hal.get("/rooms/{room}/games")
      expect listed.int_at("items.size") == 1 and listed.text_at("items.0.id") == id
    }
  })
}

test "hints fit a team's progress, and come in order" {
  with_server(() => {
    (_, hal) = open_parlor()
    game = host_game(hal, "Owls", "parlor")
    expect game.view_hints().json_at("hints")
      == `[{"puzzle":"dial","given":[],"next":"Look in the desk.","seconds":0,"usual":null}]`
    expect refusal_in(game.try_hint("door")) == "409 not_available"

    expect game.try_hint("dial").text_at("hint") == "Look in the desk."
    expect game.try_hint("dial").text_at("hint") == "Red first."
    expect refusal_in(game.try_hint("dial")) == "409 no_more_hints"
    expect game.view_hints().json_at("hints.0.next") == "null"

    game.solve("dial")
    expect game.view_hints().json_at("hints")
      == `[{"puzzle":"door","given":[],"next":"Try the key.","seconds":0,"usual":null}]`
    expect refusal_in(game.try_hint("dial")) == "409 not_available"

    // Another team's progress is its own, and a puzzle that's taken back takes its hints with it.
    other = host_game(hal, "Owls", "parlor")
    expect other.view_hints().text_at("hints.0.next") == "Look in the desk."
    game.take_back("dial")
    expect not game.view_hints().contains("Try the key.")
  })
}

test "whatever fails, hosts who give hints at once and retry don't skip or repeat one" {
  with_server(() => {
    (_, hal) = open_parlor()
    game = host_game(hal, "Owls", "parlor")
    by_each_host = [hal, hire("hana", :host)].map(host => Hosted { ..game, host: repeating(host) })
    _ = simulate(() => tasks.map_index(2, i => by_each_host[i].try_hint("dial")))

    hints = by_each_host.map(hosted => hosted.try_hint("dial").text_at("hint"))
    expect hints.sorted() == ["Look in the desk.", "Red first."]
    expect game.view_hints().int_at("hints.0.given.size") == 2
  })
}

test "a game has an hour unless it's given a time limit" {
  with_server(() => {
    (_, hal) = open_study()
    started = hal.post("/rooms/study/games", owls)
    expect fields(started, "time_limit elapsed remaining paused") == "3600 0 3600 false"
    for (limit, status) in [(0, 400), (1, 201), (86_400, 201), (86_401, 400)] {
      body = json.object().put("team", "Owls").put("time_limit", limit).finish()
      expect hal.post("/rooms/study/games", body).status() == status
    }
  })
}

test "a paused game can be played, and no pause counts, even one after the finish" {
  with_server(() => {
    (_, hal) = open_study()
    game = host_game(hal, "Owls")
    expect fields(game.at(10).try_pause(), "elapsed paused") == "10 true"
    game.at(20).hint("a")
    game.solve("a")
    kill()
    start([])
    expect fields(game.at(30).try_resume(), "elapsed paused") == "10 false"
    game.at(35).resume()
    game.solve("b")
    game.at(40).solve("side")

    game.at(50).pause()
    game.at(80).resume()
    expect game.at(85).shows("finished elapsed remaining") == "true 20 580"
    game.take_back("b")
    expect game.shows("finished elapsed remaining") == "false 35 565"
  })
}

test "offers come most overdue first, and ties keep the room's order" {
  with_server(() => {
    (_, hal) = open_study()
    game = host_game(hal, "Owls")
    expect game.offers() == ["a 0 null", "side 0 null"]
    game.at(10).solve("a")
    expect game.at(25).offers() == ["side 25 null", "b 15 null"]
  })
}

test "an offer is overdue by how far it's past what's usual in this edition" {
  with_server(() => {
    (bea, hal) = open_study()
    _ = owls_escape(hal)
    bats_run_over(hal)
    cats_give_up(hal)
    game = host_game(hal, "Foxes")
    expect game.at(100).offers() == ["side 100 90", "a 100 120"]
    game.end()

    expect bea.delete("/rooms/study/ready").status() == 200
    expect bea.delete("/rooms/study/pieces/side").status() == 204
    expect bea.put("/rooms/study/ready", "").status() == 200
    expect host_game(hal, "Hares").offers() == ["a 0 null"]
  })
}

// Returns their result.
fn owls_escape(hal: TestClient) -> Reply {
  game = host_game(hal, "Owls")
  identity = game.shows("id team started time_limit")
  game.at(100).hint("a")
  game.at(120).solve("a")
  game.at(150).pause()
  game.at(200).pause()
  expect game.at(400).shows("elapsed remaining paused") == "150 450 true"
  game.at(450).resume()
  game.at(500).solve("a")
  game.at(530).solve("b")
  game.at(600).solve("side")

  closed = game.at(900).close()
  expect fields(closed, "id team started time_limit") == identity
  expect fields(closed, "outcome edition elapsed") == "escaped 1 300"
  expect puzzles_in(closed) == ["a true 120 1", "b true 110 0", "side true 300 0"]
  expect game.view().status() == 404 and game.try_close().status() == 404
  closed
}

fn bats_run_over(hal: TestClient) {
  game = host_game(hal, "Bats")
  game.at(40).solve("side")
  game.at(200).solve("a")
  game.at(500).solve("b")
  expect game.at(550).shows("elapsed") == "500"
  game.at(560).take_back("b")
  expect game.shows("elapsed") == "560"
  _ = game.at(570)
  kill()
  _ = game.at(590)
  start([])
  expect game.at(610).shows("elapsed remaining") == "610 0"
  game.hint("b")
  game.at(650).solve("b")

  closed = game.at(700).close()
  expect fields(closed, "outcome elapsed") == "overtime 650"
  expect puzzles_in(closed) == ["a true 200 0", "b true 450 1", "side true 40 0"]
}

fn cats_give_up(hal: TestClient) {
  game = host_game(hal, "Cats")
  game.at(30).solve("a")
  game.at(35).hint("b")
  game.at(50).take_back("a")
  game.at(90).solve("side")

  closed = game.at(400).close()
  expect fields(closed, "outcome elapsed") == "unfinished 400"
  expect puzzles_in(closed) == ["a false 400 0", "b false null 1", "side true 90 0"]
}

test "results are kept through a restart and a new edition, until they or their room are deleted" {
  with_server(() => {
    (bea, hal) = open_study()
    first = owls_escape(hal)
    bats_run_over(hal)
    cats_give_up(hal)
    listed = hal.get("/rooms/study/results")
    expect teams_with_results(hal) == ["Cats", "Bats", "Owls"]
    expect listed.json_at("items.2") == first.body

    kill()
    start([])
    expect bea.delete("/rooms/study/ready").status() == 200
    expect bea.delete("/rooms/study/pieces/side").status() == 204
    expect bea.put("/rooms/study/ready", "").status() == 200
    expect hal.get("/rooms/study/results").body == listed.body

    path = "/rooms/study/results/{first.text_at("id")}"
    expect enter("/join", "gus").get("/rooms/study/results").status() == 403
    expect hal.delete(path).status() == 403
    expect bea.delete(path.replace("study", "attic")).status() == 404
    expect bea.delete(path).status() == 204 and bea.delete(path).status() == 404
    expect bea.post("/rooms", `{"name":"stud"}`).status() == 201
    expect bea.delete("/rooms/stud").status() == 204
    expect teams_with_results(hal) == ["Cats", "Bats"]

    expect bea.delete("/rooms/study/ready").status() == 200
    expect bea.delete("/rooms/study").status() == 204
    expect hal.get("/rooms/study/results").status() == 404
    expect bea.post("/rooms", study).int_at("edition") == 0
    expect teams_with_results(hal) == []
  })
}

test "statistics cover the results that are kept for one edition of one room" {
  with_server(() => {
    (bea, hal) = open_study()
    expect bea.post("/rooms", study.replace("study", "study-2")).status() == 201
    expect bea.put("/rooms/study-2/ready", "").status() == 200
    _ = host_game(hal, "Foxes", "study-2").close()
    host_game(hal, "Moles").end()
    expect teams_with_results(hal) == [] and statistics_seen(hal) == ["1 0 0"]

    escape = owls_escape(hal).text_at("id")
    bats_run_over(hal)
    cats_give_up(hal)
    first = statistics_seen(hal)
    expect first == ["1 3 1", "a 3 2 1 120", "b 2 2 2 110", "side 3 3 0 90"]
    expect enter("/join", "gus").get("/rooms/study/stats").status() == 403

    expect bea.delete("/rooms/study/ready").status() == 200
    expect bea.delete("/rooms/study/pieces/side").status() == 204
    expect statistics_seen(hal) == first
    expect bea.put("/rooms/study/ready", "").int_at("edition") == 2
    expect statistics_seen(hal) == ["2 0 0"]
    _ = host_game(hal, "Hares").close()
    expect statistics_seen(hal) == ["2 1 0", "a 1 0 0 null", "b 0 0 0 null"]
    expect statistics_seen(hal, "?edition=1") == first
    expect statistics_seen(hal, "?edition=0") == ["0 0 0"]
    expect hal.get("/rooms/study/stats?edition=3").status() == 404
    expect hal.get("/rooms/study/stats?edition=-1").status() == 400

    expect bea.delete("/rooms/study/results/{escape}").status() == 204
    expect statistics_seen(hal, "?edition=1")
      == ["1 2 0", "a 2 1 0 200", "b 1 1 2 450", "side 2 2 0 40"]

    expect bea.delete("/rooms/study/ready").status() == 200
    expect bea.delete("/rooms/study").status() == 204
    expect hal.get("/rooms/study/stats").status() == 404
    expect bea.post("/rooms", study).status() == 201
    expect statistics_seen(hal) == ["0 0 0"]
    expect bea.put("/rooms/study/ready", "").status() == 200
    expect statistics_seen(hal) == ["1 0 0"]
  })
}

test "results are paged last closed first, even if the machine's clock is set back" {
  with_server(() => {
    (_, hal) = open_study()
    games = ["Owls", "Bats", "Cats"].map(team => host_game(hal, team))
    for i in [1, 2, 0] {
      _ = games[i].close()
      kill()
      move_clock(-1h)
      start([])
    }

    first = hal.get("/rooms/study/results?limit=2")
    expect rows(first, "items", "team") == ["Owls", "Cats"]
    rest = hal.get("/rooms/study/results?from={first.text_at("next")}")
    expect rows(rest, "items", "team") == ["Bats"] and rest.json_at("next") == "null"
  })
}

test "a puzzle's seconds stay within the game's when the machine's clock is set back" {
  step = each(30s, 1h)
  with_server(() => {
    (_, hal) = open_study()
    game = host_game(hal, "Owls")
    game.at(100).solve("a")
    move_clock(-step)
    expect game.shows("elapsed") == "100"
    game.solve("b")
    expect puzzles_in(game.close()) == ["a true 100 0", "b true 0 0", "side false 100 0"]
  })
}

test "a small step back of the machine's clock doesn't turn overtime into an escape" {
  with_server(() => {
    (_, hal) = open_study()
    game = host_game(hal, "Owls")
    game.at(100).solve("a")
    move_clock(-30s)
    game.at(101).solve("side")
    expect game.at(121).shows("elapsed") == "121"
    expect game.at(141).shows("elapsed") == "141"
    game.at(615).solve("b")
    expect fields(game.close(), "outcome elapsed") == "overtime 615"
  })
}

test "a game loses no time when the machine's clock goes back an hour" {
  with_server(() => {
    (_, hal) = open_study()
    game = host_game(hal, "Owls")
    game.at(100).solve("a")
    _ = game.at(500)
    move_clock(-1h)
    expect game.at(510).shows("elapsed") == "510"
    game.at(900).solve("side")
    game.solve("b")
    expect fields(game.close(), "outcome elapsed") == "overtime 900"
  })
}

test "a game gains no time when the machine's clock is an hour fast for a while" {
  with_server(() => {
    (_, hal) = open_study()
    game = host_game(hal, "Owls").at(100)
    move_clock(1h)
    game.at(105).solve("a")
    _ = game.at(110)
    move_clock(-1h)
    game.at(120).solve("side")
    game.at(130).solve("b")
    closed = game.close()
    expect fields(closed, "outcome elapsed") == "escaped 130"
    expect puzzles_in(closed) == ["a true 105 0", "b true 25 0", "side true 120 0"]
  })
}

test "across a restart a game goes by the machine's clock, but never back past its last solve" {
  with_server(() => {
    (_, hal) = open_study()
    move_clock(1h)
    game = host_game(hal, "Owls")
    game.at(100).solve("a")
    game.outage(150, 200)
    expect game.at(250).shows("elapsed") == "250"
    game.outage(260, 270, step: -1h)
    expect game.at(280).try_solve("side").int_at("elapsed") == 110
    expect game.at(300).shows("elapsed") == "130"
  })
}

type Move = wait(u8) | pause | resume | solve | take_back

test "whatever is done to the machine's clock, every time that's shown is a stopwatch's" (
  moves: [(Move, i16); 16],
  began_before_restart: Bool,
) {
  set_time_limit(5m)
  with_server(() => {
    (_, hal) = open_study()
    var game = host_game(hal, "Owls")
    game.began += 500  // Acting on the half second keeps a request's own time out of the readings.
    if began_before_restart { game.outage(1, 2) }

    var real = 10, played = 10, is_paused = false
    var solved_at: Int? = none
    for (move, step) in moves {
      _ = game.at(real)
      match move {
        :wait(_) => {}
        :pause | :resume => {
          is_paused = move is :pause
          reply = if is_paused { game.try_pause() } else { game.try_resume() }
          expect reply.int_at("elapsed") == played
        }
        :solve => {
          expect game.try_solve("a").int_at("elapsed") == played
          solved_at = solved_at else played
        }
        :take_back => if solved_at.take() is not none {
          expect game.try_take_back("a").int_at("elapsed") == played
        }
      }

      move_clock(Duration.from_seconds(step))
      expect game.shows("elapsed remaining") == "{played} {max(600 - played, 0)}"
      expect game.offers().sorted() == [
        if solved_at is some(at) { "b {played - at} null" } else { "a {played} null" },
        "side {played} null",
      ]

      passed = 1 + if move is :wait(seconds) { Int(seconds) } else { 0 }
      real += passed
      if not is_paused { played += passed }
    }

    closed = game.at(real).close()
    expect fields(closed, "elapsed puzzles.0.seconds") == "{played} {solved_at else played}"
  })
}

test "no game starts while memory is short, but a repeat still gets its first reply" {
  with_server(() => {
    (_, hal) = open_study()
    repeater = repeating(hal)
    started = repeater.post("/rooms/study/games", owls)

    runtime.simulate_memory_shortage(true)
    expect repeater.post("/rooms/study/games", owls).body == started.body
    expect refusal_in(hal.post("/rooms/study/games", owls)) == "507 no_space"
    expect hal.get("/rooms/study/games").int_at("items.size") == 1
  })
}

test "a game stays if there's no space for its result, but a repeat still gets its first reply" {
  with_server(() => {
    (_, hal) = open_study()
    first = Hosted { ..host_game(hal, "Owls"), host: repeating(hal) }
    (closed, second) = (first.close(), host_game(hal, "Bats"))

    runtime.simulate_memory_shortage(true)
    expect first.close().body == closed.body
    refusal = second.try_close()
    expect refusal_in(refusal) == "507 no_space"
    expect refusal.contains("game's result") and refusal.contains("builder")
    expect second.shows("team") == "Bats" and teams_with_results(hal) == ["Owls"]

    runtime.simulate_memory_shortage(false)
    _ = second.close()
  })
}

// What each write gets while memory is short, in an order in which all of them are valid. Any that
// can be repeated to store more has to get 507.
const writes_when_short: List<(Text, Text, Int)> = [
  ("PUT /puzzle-types/:name", `{"description":"A plain lock"}`, 507),
  ("POST /rooms", `{"name":"attic"}`, 507),
  ("POST /rooms/:room/games", owls, 507),
  ("PUT /rooms/:room/games/:id/solved/:puzzle", "", 200),  // It's already solved.
  ("DELETE /rooms/:room/games/:id/solved/:puzzle", "", 200),
  ("PUT /rooms/:room/games/:id/solved/:puzzle", "", 507),
  ("POST /rooms/:room/games/:id/hints/:puzzle", "", 507),
  ("PUT /rooms/:room/games/:id/paused", "", 200),
  ("DELETE /rooms/:room/games/:id/paused", "", 200),
  ("POST /rooms/:room/games/:id/close", "", 507),
  ("DELETE /rooms/:room/games/:id", "", 204),
  ("DELETE /rooms/:room/results/:id", "", 204),
  ("PUT /rooms/:room/ready", "", 200),
  ("DELETE /rooms/:room/ready", "", 200),
  ("PUT /rooms/:room/pieces/:name", card, 507),
  ("DELETE /rooms/:room/pieces/:name", "", 204),
  ("DELETE /rooms/:room", "", 204),
  ("DELETE /puzzle-types/:name", "", 204),
]

test "while memory is short, every route that adds data is refused, and all the others work" {
  with_server(() => {
    (_, hal) = open_study()
    (olga, game) = (owner(), host_game(hal, "Owls"))
    game.solve("a")
    kept = host_game(hal, "Bats").close().text_at("id")

    // So a new route has to be added to the list.
    for (method, pattern) in scenarios.served_routes() {
      if method == "GET" or pattern is "/join" | "/login" | "/logout" | "/members/:id/role" {
        continue
      }

      expect writes_when_short.any(((route, _, _)) => route == "{method} {pattern}")
    }

    runtime.simulate_memory_shortage(true)
    for (route, body, status) in writes_when_short {
      [method, pattern] = route.words().list() else panic("a route has a method and a path")
      path = pattern
        .replace("/rooms/:room/games/:id", game.path)
        .replace("types/:name", "types/plain")
        .replace(":room", "study")
        .replace(":name", "box")
        .replace(":puzzle", "a")
        .replace(":id", kept)
      reply = olga.call(method, path, body)
      expect (route, reply.status()) == (route, status)
      if status == 507 {
        expect refusal_in(reply) == "507 no_space" and reply.contains("builder")
      }
    }
  })
}

test "whatever fails as hosts close a game at once, it has one result or is still in play" {
  with_server(() => {
    (_, hal) = open_study()
    game = host_game(hal, "Owls")
    replies = simulate(() => tasks.map_index(3, i => {
      if i == 0 { game.try_solve("a") } else { game.try_close() }
    }))

    listed = hal.get("/rooms/study/results")
    kept = listed.int_at("items.size")
    expect (game.view().status(), kept) is (200, 0) | (404, 1)
    expect replies.count(reply => reply.end is :status(201)) <= kept
    if kept == 1 and replies[0].end is :status(200) {
      expect listed.json_at("items.0.puzzles.0.solved") == "true"
    }
  })
}

test "offers, the result and the statistics go by when a late solve happened" {
  with_server(() => {
    (_, hal) = open_study()
    game = host_game(hal, "Owls")
    expect fields(game.at(150).try_solve_late("a", 30), "elapsed remaining") == "150 450"
    expect game.at(160).offers() == ["side 160 null", "b 40 null"]
    expect game.at(200).try_solve_late("a", 10).status() == 200
    expect game.try_solve_late("a", 86_400).status() == 200
    expect game.offers() == ["side 200 null", "b 80 null"]

    expect game.at(300).try_solve_late("side", 0).status() == 200
    expect fields(game.at(620).try_solve_late("b", 25), "finished elapsed remaining")
      == "true 595 5"
    closed = game.at(700).close()
    expect fields(closed, "outcome elapsed") == "escaped 595"
    expect puzzles_in(closed) == ["a true 120 0", "b true 475 0", "side true 300 0"]
    expect statistics_seen(hal) == ["1 1 1", "a 1 1 0 120", "b 1 1 0 475", "side 1 1 0 300"]
  })
}

test "a late solve goes back by the game's clock, and outlasts a restart" {
  with_server(() => {
    (_, hal) = open_study()
    game = host_game(hal, "Bats")
    game.at(100).pause()
    expect fields(game.at(250).try_solve_late("a", 20), "paused elapsed") == "true 100"
    expect game.offers() == ["side 100 null", "b 20 null"]
    game.at(300).resume()
    expect game.at(310).try_solve_late("side", 15).int_at("elapsed") == 110

    kill()
    start([])
    closed = game.at(400).close()
    expect fields(closed, "outcome elapsed") == "unfinished 200"
    expect puzzles_in(closed) == ["a true 80 0", "b false 120 0", "side true 95 0"]
  })
}

test "a reading is corrected by taking the puzzle back and recording it again" {
  with_server(() => {
    (_, hal) = open_study()
    game = host_game(hal, "Cats")
    game.at(90).solve("a")
    game.at(100).take_back("a")
    expect game.at(110).try_solve_late("a", 60).status() == 200
    expect game.offers() == ["side 110 null", "b 60 null"]
  })
}

test "a finished game shows its greatest reading, which needn't be the last to be recorded" {
  with_server(() => {
    (_, hal) = open_study()
    game = host_game(hal, "Owls")
    game.at(100).solve("a")
    game.at(605).solve("b")
    expect fields(game.at(620).try_solve_late("side", 30), "finished elapsed") == "true 605"
    game.at(630).take_back("b")
    expect game.shows("finished elapsed") == "false 630"
    expect fields(game.try_solve_late("b", 50), "elapsed remaining") == "590 10"
    expect game.shows("solved") == "[a,side,b]"
    expect fields(game.close(), "outcome elapsed") == "escaped 590"
  })
}

test "a late solve that's refused changes nothing" {
  with_server(() => {
    (_, hal) = open_study()
    game = host_game(hal, "Owls").at(50)
    for ago in ["-1", "1.5", "soon", "", "86401", "1e1", "99999999999999999999"] {
      expect hal.put("{game.path}/solved/a?ago={ago}", "").status() == 400
    }

    expect refusal_in(game.try_solve_late("b", 5)) == "409 not_available"
    expect game.try_solve_late("box", 5).status() == 404
    for ago in [51, 86_400] {
      expect refusal_in(game.try_solve_late("a", ago)) == "409 too_early"
    }

    expect game.shows("solved elapsed") == "[] 50"

    game.solve("a")
    refusal = game.at(70).try_solve_late("b", 21)
    expect refusal_in(refusal) == "409 too_early" and refusal.contains("at most 20")
    expect puzzles_in(game.close()) == ["a true 50 0", "b false 20 0", "side false 70 0"]
  })
}

test "a late solve that's too early is told what's in the way, so the host can put it right" {
  with_server(() => {
    (_, hal) = open_study()
    game = host_game(hal, "Owls")
    game.at(100).solve("side")
    game.at(610).solve("a")
    refusals = [25, 700].map(ago => game.at(620).try_solve_late("b", ago))
    expect refusals.all(refusal => refusal_in(refusal) == "409 too_early")
    expect refusals.map(refusal => refusal.text_at("message")) == [
      "that puzzle waits for a, which was solved at 610, so ago can be at most 10. "
        + "If a was solved earlier, take it back and record it with ago",
      "that's before the game's start, and ago can be at most 10",
    ]

    game.at(630).take_back("a")
    expect game.try_solve_late("a", 130).status() == 200
    expect game.at(640).try_solve_late("b", 45).status() == 200
    closed = game.close()
    expect fields(closed, "outcome elapsed") == "escaped 595"
    expect puzzles_in(closed) == ["a true 500 0", "b true 95 0", "side true 100 0"]
  })
}

test "whatever fails as hosts record late solves at once, each keeps a reading that it was given" {
  with_server(() => {
    (_, hal) = open_study()
    game = host_game(hal, "Owls")
    game.at(100).pause()
    solves = [("a", 60), ("a", 20), ("b", 30)]
    replies = simulate(() => tasks.map_index(3, i => game.try_solve_late(solves[i].0, solves[i].1)))

    kept = rows(game.close(), "puzzles", "solved seconds")[..2].join(", ")
    expect kept is "false 100, false null" | "true 80, false 20" | "true 40, false 60"
      | "true 40, true 30"
    if replies.any(reply => reply.end is :status(200)) { expect kept.starts_with("true") }
    if replies[2].end is :status(200) { expect kept == "true 40, true 30" }
  })
}
