// A symbol is what a person sees as one character.
import server/scenarios { Reply, TestClient }
import ./helpers/staff { owner, with_server }

with scenarios

// Each of these arrows is two code points, of which the second is U+FE0F.
const arrows = `
  {"needs":{"card":{"kind":"card"}},
  "answer":{"symbols":"⬆️⬇️⬅️➡️","min_length":4,"max_length":4,"spelled_by":"card"}}
  `

const one_lock = `
  {"name":"NAME","pieces":{"card":{"piece":"clue","kind":"card","fragment":"FRAGMENT"},
  "lock":{"piece":"puzzle","type":"lock","answer":"ANSWER","inputs":{"card":["card"]}}}}
  `

// Saves a room where one card spells a puzzle of the type `lock`, and tries to mark it ready.
fn try_lock(builder: TestClient, room: Str, fragment: Str, answer: Str) -> Reply {
  body = one_lock.replace("NAME", room).replace("FRAGMENT", fragment).replace("ANSWER", answer)
  expect builder.post("/rooms", body).status() == 201
  builder.put("/rooms/{room}/ready", "")
}

test "an emoji arrow is one symbol" {
  with_server(() => {
    olga = owner()
    expect olga.put("/puzzle-types/lock", arrows).status() == 201
    expect try_lock(olga, "four", "⬆️⬇️⬅️➡️", "⬆️⬇️⬅️➡️").status() == 200
    expect olga.get("/rooms/four/check").json_at("problems") == "[]"

    short = try_lock(olga, "two", "⬆️⬇️", "⬆️⬇️")
    expect short.text_at("problems.0.problem") == "wrong_shape"
    expect short.text_at("problems.0.message") == "lock needs an answer of 4 symbols, but has 2"

    bare = "\u{2b06}\u{2b07}\u{2b05}\u{27a1}"
    expect try_lock(olga, "bare", bare, bare).text_at("problems.0.problem") == "wrong_shape"
  })
}

test "a mark stands for one whole arrow" {
  with_server(() => {
    olga = owner()
    compass = arrows.replace(`"min_length"`, `"cipher":{"N":"NORTH","S":"⬇️"},"min_length"`)
    for wrong in ["\u{2b06}", "⬆️⬇️"] {
      expect olga.put("/puzzle-types/lock", compass.replace("NORTH", wrong)).status() == 400
    }

    refusal = olga.put("/puzzle-types/lock", compass.replace("NORTH", "\u{2b06}"))
    expect refusal.text_at("field") == "answer" and refusal.contains("stand for a whole symbol")

    expect olga.put("/puzzle-types/lock", compass.replace("NORTH", "⬆️")).status() == 201
    expect try_lock(olga, "maze", "N S S N", "⬆️⬇️⬇️⬆️").status() == 200
  })
}

test "a flag is one symbol, and the halves of two don't make a third" {
  with_server(() => {
    olga = owner()
    flags = arrows.replace("⬆️⬇️⬅️➡️", "🇫🇷🇩🇪🇮🇹").replace("4", "2")
    expect olga.put("/puzzle-types/lock", flags).status() == 201
    expect try_lock(olga, "two", "🇮🇹🇫🇷", "🇮🇹🇫🇷").status() == 200
    for (room, wrong) in [("one", "🇫🇷"), ("finland", "🇫🇮🇩🇪")] {
      expect try_lock(olga, room, wrong, wrong).text_at("problems.0.problem") == "wrong_shape"
    }
  })
}
