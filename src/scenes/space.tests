// What's refused while memory is short. The scripts in test/ fill a real server's.
import runtime
import server/scenarios
import ./helpers/games { Hosted, host_game, owls, teams_with_results }
import ./helpers/replies { refusal_in }
import ./helpers/rooms { card, open_study, parlor }
import ./helpers/staff { hire, owner, repeating, with_server }

with scenarios

test "rooms don't grow while memory is short, but a repeat still gets its first reply" {
  with_server(() => {
    bea = hire("bea", :builder)
    repeater = repeating(bea)
    expect repeater.post("/rooms", parlor).status() == 201

    runtime.simulate_memory_shortage(true)
    expect repeater.post("/rooms", parlor).status() == 201
    for refusal in [
      bea.post("/rooms", `{"name":"attic"}`),
      bea.put("/rooms/parlor/pieces/green", card),
    ] {
      expect refusal_in(refusal) == "507 no_space"
      expect refusal.contains("delete a room")
    }

    runtime.simulate_memory_shortage(false)
    expect bea.post("/rooms", `{"name":"attic"}`).status() == 201
    expect bea.put("/rooms/parlor/pieces/green", card).status() == 201
  })
}

test "no game starts while memory is short, but a repeat still gets its first reply" {
  with_server(() => {
    (_, hal) = open_study()
    repeater = repeating(hal)
    started = repeater.post("/rooms/study/games", owls)

    runtime.simulate_memory_shortage(true)
    expect repeater.post("/rooms/study/games", owls).body == started.body
    expect refusal_in(hal.post("/rooms/study/games", owls)) == "507 no_space"
    expect hal.get("/rooms/study/games").int_at("items.size") == 1
  })
}

test "a game stays if there's no space for its result, but a repeat still gets its first reply" {
  with_server(() => {
    (_, hal) = open_study()
    first = Hosted { ..host_game(hal, "Owls"), host: repeating(hal) }
    (closed, second) = (first.close(), host_game(hal, "Bats"))

    runtime.simulate_memory_shortage(true)
    expect first.close().body == closed.body
    refusal = second.try_close()
    expect refusal_in(refusal) == "507 no_space"
    expect refusal.contains("game's result") and refusal.contains("builder")
    expect second.shows("team") == "Bats" and teams_with_results(hal) == ["Owls"]

    runtime.simulate_memory_shortage(false)
    _ = second.close()
  })
}

test "a refusal says what there's no space for, and who can free some" {
  with_server(() => {
    (bea, hal) = open_study()
    (olga, game) = (owner(), host_game(hal, "Owls"))
    expect bea.post("/rooms", `{"name":"attic"}`).status() == 201

    runtime.simulate_memory_shortage(true)
    for (refusal, what) in [
      (olga.put("/puzzle-types/latch", `{}`), "this puzzle type"),
      (bea.post("/rooms", parlor), "a new room"),
      (bea.put("/rooms/attic/pieces/green", card), "this piece"),
      (hal.post("/rooms/study/games", owls), "a new game"),
      (game.try_close(), "this game's result"),
      (game.try_solve("a"), "this game's solve"),
      (game.try_hint("a"), "this game's hint"),
    ] {
      expect refusal_in(refusal) == "507 no_space"
      expect refusal.text_at("message")
        == "there's no space for {what}, so a builder has to delete a room"
    }
  })
}

// What each write gets while memory is short, in an order in which all of them are valid. Any that
// can be repeated to store more has to get 507.
const writes_when_short: List<(Text, Text, Int)> = [
  ("PUT /puzzle-types/:name", `{"description":"A plain lock"}`, 507),
  ("POST /rooms", `{"name":"attic"}`, 507),
  ("POST /rooms/:room/games", owls, 507),
  ("PUT /rooms/:room/games/:id/solved/:puzzle", "", 200),  // It's already solved.
  ("DELETE /rooms/:room/games/:id/solved/:puzzle", "", 200),
  ("PUT /rooms/:room/games/:id/solved/:puzzle", "", 507),
  ("POST /rooms/:room/games/:id/hints/:puzzle", "", 507),
  ("PUT /rooms/:room/games/:id/paused", "", 200),
  ("DELETE /rooms/:room/games/:id/paused", "", 200),
  ("POST /rooms/:room/games/:id/close", "", 507),
  ("DELETE /rooms/:room/games/:id", "", 204),
  ("DELETE /rooms/:room/results/:id", "", 204),
  ("PUT /rooms/:room/ready", "", 200),
  ("DELETE /rooms/:room/ready", "", 200),
  ("PUT /rooms/:room/pieces/:name", card, 507),
  ("DELETE /rooms/:room/pieces/:name", "", 204),
  ("DELETE /rooms/:room", "", 204),
  ("DELETE /puzzle-types/:name", "", 204),
]

test "while memory is short, every route that adds data is refused, and all the others work" {
  with_server(() => {
    (_, hal) = open_study()
    (olga, game) = (owner(), host_game(hal, "Owls"))
    game.solve("a")
    kept = host_game(hal, "Bats").close().text_at("id")

    // So a new route has to be added to the list.
    for (method, pattern) in scenarios.served_routes() {
      if method == "GET" or pattern is "/join" | "/login" | "/logout" | "/members/:id/role" {
        continue
      }

      expect writes_when_short.any(((route, _, _)) => route == "{method} {pattern}")
    }

    runtime.simulate_memory_shortage(true)
    for (route, body, status) in writes_when_short {
      [method, pattern] = route.words().list() else panic("a route has a method and a path")
      path = pattern
        .replace("/rooms/:room/games/:id", game.path)
        .replace("types/:name", "types/plain")
        .replace(":room", "study")
        .replace(":name", "box")
        .replace(":puzzle", "a")
        .replace(":id", kept)
      reply = olga.call(method, path, body)
      expect (route, reply.status()) == (route, status)
      if status == 507 {
        expect refusal_in(reply) == "507 no_space" and reply.contains("builder")
      }
    }
  })
}
