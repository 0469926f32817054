// Starting a game, recording its puzzles and ending it.
import json
import tasks
import server/scenarios { kill, start }
import ./helpers/games { host_game, owls }
import ./helpers/replies { refusal_in, rows }
import ./helpers/rooms { open_parlor, open_study, parlor }
import ./helpers/staff { with_server }

with scenarios

test "a host follows a game from its start to its finish, through a crash" {
  with_server(() => {
    (_, hal) = open_parlor()
    game = host_game(hal, "Owls", "parlor")
    expect hal.get("/rooms/parlor/games").text_at("items.0.team") == "Owls"
    expect game.view().json_at("available") == `["dial"]`
    expect game.view().json_at("within_reach") == `["desk","red","blue"]`
    expect refusal_in(game.try_solve("door")) == "409 not_available"
    expect game.try_solve("chest").status() == 404
    expect game.try_solve("dial").json_at("available") == `["door"]`

    kill()
    start([])
    expect game.view().json_at("finished") == "false"
    expect game.view().json_at("within_reach") == `["desk","red","blue","chest","brass"]`
    expect game.try_solve("door").json_at("finished") == "true"
    expect refusal_in(game.try_take_back("dial")) == "409 led_to_others"
    expect game.try_take_back("door").json_at("solved") == `["dial"]`
  })
}

test "a solved puzzle is listed once, and stays while another waits for it" {
  with_server(() => {
    (_, hal) = open_parlor()
    game = host_game(hal, "Owls", "parlor")
    for puzzle in ["dial", "door", "door"] { game.solve(puzzle) }

    expect refusal_in(game.try_take_back("dial")) == "409 led_to_others"
    expect game.view().json_at("solved") == `["dial","door"]`
  })
}

test "a room is only played while it's ready, and stays ready until its games end" {
  with_server(() => {
    (bea, hal) = open_parlor()
    game = host_game(hal, "Owls", "parlor")
    expect refusal_in(bea.delete("/rooms/parlor/ready")) == "409 room_in_play"
    game.end()
    expect game.view().status() == 404

    statuses = simulate(only: [], () => tasks.map_index(2, i => {
      if i == 0 {
        bea.delete("/rooms/parlor/ready").status()
      } else {
        hal.post("/rooms/parlor/games", owls).status()
      }
    }))

    expect statuses == [200, 409] or statuses == [409, 201]
  })
}

test "a game belongs to its own room, and ending it leaves the others" {
  with_server(() => {
    (bea, hal) = open_parlor()
    first = host_game(hal, "Owls", "parlor")
    expect bea.post("/rooms", parlor.replace("parlor", "parlor-2")).status() == 201
    expect bea.put("/rooms/parlor-2/ready", "").status() == 200
    second = host_game(hal, "Owls", "parlor").id
    elsewhere = host_game(hal, "Owls", "parlor-2").id
    expect hal.get("/rooms/parlor/games/{elsewhere}").status() == 404

    first.end()
    for (room, id) in [("parlor", second), ("parlor-2", elsewhere)] {
      listed = hal.get("/rooms/{room}/games")
      expect listed.int_at("items.size") == 1 and listed.text_at("items.0.id") == id
    }
  })
}

test "a team's name has 1 to 200 bytes" {
  with_server(() => {
    (_, hal) = open_study()
    longest = "é".repeat(100)
    for (team, status) in [(longest, 201), ("{longest}x", 400), ("", 400)] {
      body = json.object().put("team", team).finish()
      expect hal.post("/rooms/study/games", body).status() == status
    }
  })
}

test "a room has up to 1,000 games, which are listed in pages in the order that they started" {
  set_time_limit(5m)
  with_server(() => {
    (_, hal) = open_study()
    started = List.filled_by(1_000, _ => host_game(hal, "Owls"))
    refusal = hal.post("/rooms/study/games", owls)
    expect refusal.status() == 409
    expect refusal.text_at("message") == "The room has too many games. End some of them."

    expect hal.get("/rooms/study/games").int_at("items.size") == 50
    var listed = List<Text>(), from = ""
    for number in 1..=5 {
      page = hal.get("/rooms/study/games?limit=200&from={from}")
      listed += rows(page, "items", "id")
      if number < 5 { from = page.text_at("next") } else { expect page.json_at("next") == "null" }
    }

    expect listed == started.map(game => game.id)
    for limit in [0, 201] {
      expect hal.get("/rooms/study/games?limit={limit}").status() == 400
    }

    _ = started[0].close()
    expect hal.post("/rooms/study/games", owls).status() == 201
  })
}
