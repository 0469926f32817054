// Marking a room ready, what can't change while it is, and its editions.
import tasks
import server/scenarios { kill, start }
import ./helpers/games { owls }
import ./helpers/replies { fields, refusal_in, rows }
import ./helpers/rooms {
  build_parlor, build_study, card, card_in_chest, keyhole, padlock, wrong_card,
}
import ./helpers/staff { enter, owner, with_server }

with scenarios

test "a room with a problem isn't marked ready" {
  with_server(() => {
    bea = build_parlor()
    for (blue, fault) in [(card_in_chest, "circular_lock"), (wrong_card, "mismatched_code")] {
      expect bea.put("/rooms/parlor/pieces/blue", blue).status() == 200
      refusal = bea.put("/rooms/parlor/ready", "")
      expect refusal.status() == 409 and refusal.text_at("problems.0.problem") == fault
      expect bea.get("/rooms/parlor").json_at("ready") == "false"
    }
  })
}

test "a room with no pieces can't be marked ready or played" {
  with_server(() => {
    olga = owner()
    expect olga.post("/rooms", `{"name":"attic"}`).status() == 201
    found = olga.get("/rooms/attic/check")
    expect rows(found, "problems", "problem") == ["no_puzzles"]
    expect not found.body.contains(`"piece"`)

    expect refusal_in(olga.put("/rooms/attic/ready", "")) == "409 has_problems"
    expect refusal_in(olga.post("/rooms/attic/games", owls)) == "409 room_not_ready"
    expect olga.get("/rooms/attic/games").json_at("items") == "[]"
    reopened = olga.delete("/rooms/attic/ready")
    expect reopened.status() == 200 and fields(reopened, "ready edition") == "false 0"
    expect olga.get("/rooms/cellar/games").status() == 404
  })
}

test "a ready room and its types can't change until it's a draft again" {
  with_server(() => {
    (bea, lea) = (build_parlor(), enter("/login", "lea"))
    expect bea.put("/rooms/parlor/ready", "").json_at("ready") == "true"
    kill()
    start([])

    expect refusal_in(bea.put("/rooms/parlor/pieces/blue", wrong_card)) == "409 room_is_ready"
    expect refusal_in(bea.delete("/rooms/parlor/pieces/blue")) == "409 room_is_ready"
    expect refusal_in(bea.delete("/rooms/parlor")) == "409 room_is_ready"
    expect refusal_in(lea.put("/puzzle-types/padlock", keyhole)) == "409 type_in_use"
    expect refusal_in(lea.delete("/puzzle-types/padlock")) == "409 type_in_use"
    described = padlock.replace(`"needs"`, `"description":"A dial","needs"`)
    expect lea.put("/puzzle-types/padlock", described).status() == 200
    expect lea.get("/puzzle-types/padlock").text_at("description") == "A dial"

    expect bea.delete("/rooms/parlor/ready").json_at("ready") == "false"
    expect lea.put("/puzzle-types/padlock", keyhole).status() == 200
    expect bea.put("/rooms/parlor/ready", "").status() == 409
  })
}

test "a room has a new edition when it's marked ready after a piece was saved or removed" {
  with_server(() => {
    bea = build_parlor()
    expect bea.post("/rooms", `{"name":"vault"}`).int_at("edition") == 0
    for _ in 0..2 {
      expect bea.put("/rooms/parlor/ready", "").int_at("edition") == 1
    }

    // Edits that are refused don't count.
    expect bea.put("/rooms/parlor/pieces/spare", card).status() == 409
    expect bea.delete("/rooms/parlor/ready").int_at("edition") == 1
    expect bea.delete("/rooms/parlor/pieces/spare").status() == 404
    expect bea.put("/rooms/parlor/ready", "").int_at("edition") == 1

    for (method, body, edition) in [("PUT", card, 2), ("PUT", card, 3), ("DELETE", "", 4)] {
      expect bea.delete("/rooms/parlor/ready").status() == 200
      expect bea.call(method, "/rooms/parlor/pieces/spare", body).status() < 300
      kill()
      start([])
      expect bea.get("/rooms/parlor").int_at("edition") == edition - 1
      expect bea.put("/rooms/parlor/ready", "").int_at("edition") == edition
    }

    expect bea.delete("/rooms/parlor/ready").status() == 200
    expect bea.put("/rooms/parlor/pieces/blue", wrong_card).status() == 200
    expect bea.put("/rooms/parlor/ready", "").status() == 409
    expect bea.get("/rooms").int_at("items.0.edition") == 4
  })
}

test "a draft whose type is deleted and defined again is ready with the same edition" {
  with_server(() => {
    (bea, olga) = (build_study(), owner())
    expect bea.put("/rooms/study/ready", "").int_at("edition") == 1
    expect bea.delete("/rooms/study/ready").status() == 200

    expect olga.delete("/puzzle-types/opener").status() == 204
    expect rows(bea.get("/rooms/study/check"), "problems", "problem piece") == ["unknown_type a"]
    expect refusal_in(bea.put("/rooms/study/ready", "")) == "409 has_problems"

    opens_many = `{"reveals":{"opens":{"kind":"box","many":true}}}`
    expect olga.put("/puzzle-types/opener", opens_many).status() == 201
    marked = bea.put("/rooms/study/ready", "")
    expect marked.status() == 200 and marked.int_at("edition") == 1
  })
}

test "a room isn't left ready by an edit that's made at the same time" {
  with_server(() => {
    (bea, lea) = (build_parlor(), enter("/login", "lea"))
    statuses = simulate(only: [], () => tasks.map_index(3, i => match i {
      0 => bea.put("/rooms/parlor/ready", "").status()
      1 => bea.put("/rooms/parlor/pieces/blue", wrong_card).status()
      else => lea.put("/puzzle-types/keyhole", padlock).status()
    }))

    expect statuses == [200, 409, 409] or statuses == [409, 200, 200]
  })
}
