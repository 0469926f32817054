// Defining, listing and deleting puzzle types.
import server/scenarios { anonymous, kill, start }
import ./helpers/rooms { padlock }
import ./helpers/staff { enter, hire, owner, with_server }

with scenarios

test "a puzzle type is defined, and survives a crash" {
  with_server(() => {
    olga = owner()
    expect anonymous().put("/puzzle-types/padlock", padlock).status() == 401
    expect enter("/join", "gus").put("/puzzle-types/padlock", padlock).status() == 403
    expect olga.put("/puzzle-types/padlock", padlock).status() == 201

    kill()
    start([])
    expect olga.put("/puzzle-types/padlock", padlock).status() == 200
  })
}

test "a puzzle type that makes no sense is refused" {
  with_server(() => {
    olga = owner()
    for (good, bad) in [
      (`"min_length":3`, `"min_length":5`),
      (`"min_length":3`, `"min_length":0`),
      (`"spelled_by":"digits"`, `"spelled_by":"opens"`),
      (`"0123456789"`, `""`),
      (`"min_length"`, `"cipher":{"△":"A"},"min_length"`),
      (`"card"`, `"A Card"`),
      (`"many"`, `"several"`),
    ] {
      expect olga.put("/puzzle-types/padlock", padlock.replace(good, bad)).status() == 400
    }
  })
}

test "puzzle types are listed in pages, shown and deleted" {
  with_server(() => {
    (lea, hal) = (hire("lea", :lead), hire("hal", :host))
    for name in ["c", "a", "b"] {
      expect lea.put("/puzzle-types/{name}", padlock).status() == 201
    }

    first = hal.get("/puzzle-types?limit=2")
    expect first.int_at("items.size") == 2 and first.text_at("items.1.name") == "b"
    rest = hal.get("/puzzle-types?from={first.text_at("next")}")
    expect rest.text_at("items.0.name") == "c" and rest.json_at("next") == "null"
    expect hal.get("/puzzle-types/a").text_at("needs.digits.kind") == "card"

    expect lea.delete("/puzzle-types/a").status() == 204
    expect lea.delete("/puzzle-types/a").status() == 404
    expect hal.get("/puzzle-types/a").status() == 404
  })
}
