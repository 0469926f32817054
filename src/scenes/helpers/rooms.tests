// The two rooms that scenes share. The parlor has clues and a code, and the study has puzzles that
// a team can work on side by side.
import server/scenarios { TestClient }
import ./staff { hire, owner }

pub const padlock = `
  {"needs":{"digits":{"kind":"card","many":true}},"reveals":{"opens":{"kind":"box"}},
  "answer":{"symbols":"0123456789","min_length":3,"max_length":4,"spelled_by":"digits"}}
  `

pub const keyhole = `{"needs":{"key":{"kind":"key"}}}`

// Two cards open a chest, which has the key to the door.
pub const parlor = `
  {"name":"parlor","pieces":{
    "desk":{"piece":"container","kind":"drawer"},
    "red":{"piece":"clue","kind":"card","inside":"desk","fragment":"47"},
    "blue":{"piece":"clue","kind":"card","fragment":"1"},
    "dial":{"piece":"puzzle","type":"padlock","answer":"471","hints":["Look in the desk.","Red first."],
      "inputs":{"digits":["red","blue"]},"rewards":{"opens":["chest"]}},
    "chest":{"piece":"container","kind":"box"},
    "brass":{"piece":"clue","kind":"key","inside":"chest"},
    "door":{"piece":"puzzle","type":"keyhole","inputs":{"key":["brass"]},"hints":["Try the key."]}}}
  `

pub const card = `{"piece":"clue","kind":"card"}`

// In place of the parlor's blue card, these make a mismatched code and a circular lock.
pub const wrong_card = `{"piece":"clue","kind":"card","fragment":"2"}`
pub const card_in_chest = `{"piece":"clue","kind":"card","inside":"chest","fragment":"1"}`

// Saves the parlor and its types, and returns its builder.
pub fn build_parlor() -> TestClient {
  (lea, bea) = (hire("lea", :lead), hire("bea", :builder))
  expect lea.put("/puzzle-types/padlock", padlock).status() == 201
  expect lea.put("/puzzle-types/keyhole", keyhole).status() == 201
  expect bea.post("/rooms", parlor).status() == 201
  bea
}

// Makes the parlor ready, and returns its builder and a host.
pub fn open_parlor() -> (TestClient, TestClient) {
  bea = build_parlor()
  expect bea.put("/rooms/parlor/ready", "").status() == 200
  (bea, hire("hal", :host))
}

// `a` opens the box that has `b` in it, and `side` waits for nothing and has no hints.
pub const study = `
  {"name":"study","pieces":{
    "box":{"piece":"container","kind":"box"},
    "a":{"piece":"puzzle","type":"opener","rewards":{"opens":["box"]},"hints":["a1","a2"]},
    "b":{"piece":"puzzle","type":"plain","inside":"box","hints":["b1","b2"]},
    "side":{"piece":"puzzle","type":"plain"}}}
  `

// Saves the study and its types, and returns its builder.
pub fn build_study() -> TestClient {
  (olga, bea) = (owner(), hire("bea", :builder))
  expect olga.put("/puzzle-types/opener", `{"reveals":{"opens":{"kind":"box"}}}`).status() == 201
  expect olga.put("/puzzle-types/plain", `{}`).status() == 201
  expect bea.post("/rooms", study).status() == 201
  bea
}

// Makes the study ready, and returns its builder and a host.
pub fn open_study() -> (TestClient, TestClient) {
  bea = build_study()
  expect bea.put("/rooms/study/ready", "").status() == 200
  (bea, hire("hal", :host))
}
