// These tests run the real server on a simulated network, disk and clock.
import server/scenarios { TestClient, anonymous, as_user, kill, start }

with scenarios

fn with_server(scene: fn()) {
  scenarios.run(main, settings: ["OWNER_NAME=olga", "OWNER_PASSWORD=olga password"], scene)
}

fn enter(path: Str, name: Str) -> TestClient {
  as_user(name).with_login(anonymous().post(path, "name={name}&password={name}+password", :form))
}

fn owner() -> TestClient { enter("/login", "olga") }

const padlock = `
  {"needs":{"digits":{"kind":"card","many":true}},"reveals":{"opens":{"kind":"box"}},
  "answer":{"symbols":"0123456789","min_length":3,"max_length":4,"spelled_by":"digits"}}
  `

test "a puzzle type is defined, and survives a crash" {
  with_server(() => {
    olga = owner()
    expect anonymous().put("/puzzle-types/padlock", padlock).status() == 401
    expect enter("/join", "gus").put("/puzzle-types/padlock", padlock).status() == 403
    expect olga.put("/puzzle-types/padlock", padlock).status() == 201

    kill()
    start([])
    expect olga.put("/puzzle-types/padlock", padlock).status() == 200
  })
}

test "a puzzle type that makes no sense is refused" {
  with_server(() => {
    olga = owner()
    for (good, bad) in [
      (`"min_length":3`, `"min_length":5`),
      (`"min_length":3`, `"min_length":0`),
      (`"spelled_by":"digits"`, `"spelled_by":"opens"`),
      (`"0123456789"`, `""`),
      (`"card"`, `"A Card"`),
      (`"many"`, `"several"`),
    ] {
      expect olga.put("/puzzle-types/padlock", padlock.replace(good, bad)).status() == 400
    }
  })
}
