// Who may use each route, and what outsiders can learn.
import server/access_test { Customer }
import server/request_search
import server/scenarios { anonymous }
import server/two_worlds
import ./helpers/games { Hosted, host_game, owls }
import ./helpers/rooms { card, keyhole, open_parlor, padlock, parlor }
import ./helpers/staff { enter, hire, owner, repeating, send_password, set_role, with_server }

with scenarios

// The test below tries each word of its scene in each route, so this has as few as it can.
const cell = `
  {"name":"cell","pieces":{"red":{"piece":"clue","kind":"card","fragment":"471"},
  "dial":{"piece":"puzzle","type":"dial","answer":"471","inputs":{"card":["red"]},"hints":["red"]}}}
  `

const dial = `
  {"needs":{"card":{"kind":"card"}},
  "answer":{"symbols":"471","min_length":3,"max_length":3,"spelled_by":"card"}}
  `

test "a guest or a stranger can't tell that a room, its types or its games exist" {
  set_time_limit(5m)
  is_guest = each(true, false)
  two_worlds.run(with_server, worlds => {
    (olga, outsider) = (owner(), if is_guest { enter("/join", "gus") } else { anonymous() })
    _ = worlds.secretly(owner: olga, outsiders: [outsider], () => {
      expect olga.put("/puzzle-types/dial", dial).status() == 201
      expect olga.post("/rooms", cell).status() == 201
      expect olga.put("/rooms/cell/ready", "").status() == 200
      olga.post("/rooms/cell/games", owls)
    })

    // two_worlds can't make up these three by itself.
    _ = outsider.put("/rooms/cell/pieces/red", card)
    _ = outsider.delete("/rooms/cell/pieces/red")
    _ = outsider.delete("/puzzle-types/dial")
  })
}

test "a host who has left can't get a hint again by repeating its request" {
  with_server(() => {
    (_, hal) = open_parlor()
    game = host_game(hal, "Owls", "parlor")
    repeater = Hosted { ..game, host: repeating(hal) }
    for _ in 0..2 {
      expect repeater.try_hint("dial").text_at("hint") == "Look in the desk."
    }

    id = send_password("/login", "hal").text_at("id")
    expect set_role(owner(), id, :guest) == 204
    refusal = repeater.try_hint("dial")
    expect refusal.status() == 403 and not refusal.contains("Look in the desk.")
  })
}

// Hires someone for each role, and has them save one of everything. The next two tests find each
// route by themselves.
fn set_up_staff(name: Str) -> Customer {
  (lead, builder) = (hire("{name}-lead", :lead), hire("{name}-builder", :builder))
  (host, guest) = (hire("{name}-host", :host), hire("{name}-guest", :guest))
  expect lead.put("/puzzle-types/padlock-{name}", padlock).status() == 201
  runes = padlock.replace(`"min_length"`, `"cipher":{"△":"1"},"min_length"`)
  expect lead.put("/puzzle-types/runes-{name}", runes).status() == 201
  draft = "draft-{name}"
  expect builder.post("/rooms", parlor.replace("parlor", draft)).status() == 201
  expect builder.put("/rooms/{draft}/pieces/spare", card).status() == 201
  expect builder.put("/rooms/{draft}/pieces/extra", card).status() == 201
  expect builder.delete("/rooms/{draft}/pieces/extra").status() == 204

  live = "live-{name}"
  expect lead.put("/puzzle-types/padlock", padlock).status() is 200 | 201
  expect lead.put("/puzzle-types/keyhole", keyhole).status() is 200 | 201
  expect builder.post("/rooms", parlor.replace("parlor", live)).status() == 201
  expect builder.put("/rooms/{live}/ready", "").status() == 200
  game = host_game(host, "Owls", live, time_limit: none)
  game.hint("dial")
  game.solve("dial")
  game.pause()
  game.solve("door")
  game.take_back("door")
  closed = ["Bats", "Cats"].map(team => host_game(host, team, live).close().text_at("id"))
  expect builder.delete("/rooms/{live}/results/{closed[0]}").status() == 204

  Customer {
    people: [owner(), lead, builder, host, guest],
    refused: [
      (lead, "/members/*"),
      (builder, "PUT DELETE /puzzle-types/*"),
      (host, "POST PUT DELETE /* except /join /login /logout /rooms/:room/games/*"),
      (guest, "/* except /join /login /logout /healthz"),
    ],
  }
}

test "each route refuses the roles that may not use it" {
  set_time_limit(5m)
  access_test.run(with_server, set_up_staff, [:shared("/*")])
}

test "no sequence of requests breaks a rule" (seed: request_search.Seed) {
  set_time_limit(5m)
  request_search.run(with_server, seed, set_up_staff)
}
