// Assembling a draft, and looking at its check and its flow.
import json
import tasks
import server/scenarios { TestClient, kill, start }
import ./helpers/games { host_game }
import ./helpers/replies { refusal_in, rows }
import ./helpers/rooms { build_parlor, build_study, card, card_in_chest, parlor, wrong_card }
import ./helpers/staff { hire, with_server }

with scenarios

test "a room is assembled a piece at a time" {
  with_server(() => {
    bea = hire("bea", :builder)
    expect bea.post("/rooms", parlor).int_at("puzzles") == 2
    expect refusal_in(bea.post("/rooms", parlor)) == "409 taken"

    expect bea.put("/rooms/parlor/pieces/green", card).status() == 201
    expect bea.put("/rooms/parlor/pieces/red", card).status() == 200
    expect bea.put("/rooms/attic/pieces/red", card).status() == 404
    expect bea.delete("/rooms/parlor/pieces/blue").status() == 204
    expect bea.delete("/rooms/parlor/pieces/blue").status() == 404

    shown = bea.get("/rooms/parlor")
    expect shown.text_at("pieces.green.kind") == "card"
    expect not shown.body.contains(`"fragment"`)
    expect bea.get("/rooms").text_at("items.0.name") == "parlor"

    expect bea.delete("/rooms/parlor").status() == 204
    expect bea.get("/rooms/parlor").status() == 404
  })
}

fn pieces_seen(by: TestClient) -> List<Text> {
  shown = json.parse(by.get("/rooms/study").body)
  shown.at("pieces").entries().map(piece => piece.name)
}

test "a piece that's saved again keeps its place, unless it was removed first" {
  with_server(() => {
    bea = build_study()
    piece = bea.get("/rooms/study").json_at("pieces.a")
    expect bea.put("/rooms/study/pieces/a", piece).status() == 200
    expect pieces_seen(bea) == ["box", "a", "b", "side"]

    expect bea.delete("/rooms/study/pieces/a").status() == 204
    expect bea.put("/rooms/study/pieces/a", piece).status() == 201
    expect pieces_seen(bea) == ["box", "b", "side", "a"]

    expect bea.put("/rooms/study/ready", "").status() == 200
    game = host_game(bea, "Owls")
    expect game.shows("available") == "[side,a]"
    expect rows(game.close(), "puzzles", "puzzle") == ["b", "side", "a"]
  })
}

test "removing a piece or a room leaves the others as they were, through a crash" {
  with_server(() => {
    bea = build_parlor()
    before = bea.get("/rooms/parlor").body

    // These names are nearly those of a piece and a room that have to stay.
    for name in ["re", "red-2"] {
      expect bea.put("/rooms/parlor/pieces/{name}", card).status() == 201
      expect bea.delete("/rooms/parlor/pieces/{name}").status() == 204
    }

    for name in ["parlo", "parlor-2"] {
      expect bea.post("/rooms", parlor.replace("parlor", name)).status() == 201
      expect bea.delete("/rooms/{name}").status() == 204
    }

    kill()
    start([])
    expect bea.get("/rooms/parlor").body == before
    expect bea.get("/rooms").int_at("items.size") == 1
  })
}

test "a piece that makes no sense is refused" {
  with_server(() => {
    bea = hire("bea", :builder)
    for (good, bad) in [
      (`["red","blue"]`, `["red","red"]`),
      (`["red","blue"]`, `["red"],"more":["red"]`),
      (`"fragment":"1"`, `"fragment":""`),
      (`"piece":"clue"`, `"piece":"trap"`),
      (`"inside"`, `"within"`),
      (`"blue":`, `"red":`),
    ] {
      expect bea.post("/rooms", parlor.replace(good, bad)).status() == 400
    }
  })
}

test "builders who work on one room at once keep each other's pieces, whatever fails" {
  with_server(() => {
    bea = hire("bea", :builder)
    expect bea.post("/rooms", `{"name":"attic"}`).status() == 201
    replies = simulate(() => tasks.map_index(3, i => bea.put("/rooms/attic/pieces/card{i}", card)))

    shown = bea.get("/rooms/attic")
    for i, reply in replies {
      if reply.end is :status(201) { expect shown.contains("card{i}") }
    }
  })
}

test "a room's check reports a circular lock with its loop" {
  with_server(() => {
    bea = build_parlor()
    expect bea.get("/rooms/parlor/check").json_at("problems") == "[]"

    expect bea.put("/rooms/parlor/pieces/blue", card_in_chest).status() == 200
    found = bea.get("/rooms/parlor/check")
    expect found.text_at("problems.0.problem") == "circular_lock"
    expect found.json_at("problems.0.loop") == `["blue","chest","dial","blue"]`
    expect found.text_at("problems.2.problem") == "unreachable"
    expect found.text_at("problems.2.piece") == "door"
  })
}

test "a room's check compares its puzzles with their types" {
  with_server(() => {
    bea = build_parlor()
    expect bea.put("/rooms/parlor/pieces/brass", card).status() == 200
    expect bea.get("/rooms/parlor/check").text_at("problems.0.message")
      == "door has brass for the input key, which takes the kind key"

    expect bea.put("/rooms/parlor/pieces/blue", wrong_card).status() == 200
    expect bea.get("/rooms/parlor/check").text_at("problems.1.problem") == "mismatched_code"
  })
}

test "a room's flow says what opens when" {
  with_server(() => {
    found = build_parlor().get("/rooms/parlor/flow")
    expect found.json_at("stages.1")
      == `{"puzzles":["dial"],"containers":["chest"],"clues":["brass"]}`
    expect found.int_at("most_at_once") == 1 and found.json_at("longest_chain") == `["dial","door"]`
  })
}
