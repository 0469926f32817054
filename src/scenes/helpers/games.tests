// Ways for a scene to host a game, and to read what's kept of it.
import json { Json }
import server/scenarios { Reply, TestClient, kill, move_clock, start, wait }
import ./replies { fields, rows }

pub const owls = `{"team":"Owls"}`

// A game as its host sees it. `began` is in the scene's milliseconds, which are never set back.
pub data Hosted { host: TestClient, id: Text, path: Text, began: Int }

data NewGame is Json { team: Text, time_limit: Int? }

pub fn host_game(
  host: TestClient,
  team: Str,
  room: Str = "study",
  time_limit: Int? = 600,
) -> Hosted {
  id = host.post("/rooms/{room}/games", json.encode(NewGame { team, time_limit })).text_at("id")
  Hosted { host, id, path: "/rooms/{room}/games/{id}", began: scenarios.now() }
}

// Waits until this many real seconds after the game was started.
pub fn Hosted.at(self, seconds: Int) -> Hosted {
  wait(Duration.from_ms(@began + seconds * 1_000 - scenarios.now()))
  self
}

// Kills the server at `from`, moves the machine's clock by `step`, and starts the server at `to`.
pub fn Hosted.outage(self, from: Int, to: Int, step: Duration = 0s) {
  _ = @at(from)
  kill()
  move_clock(step)
  _ = @at(to)
  start([])
}

pub fn Hosted.send(self, method: Str, rest: Str) -> Reply {
  @host.call(method, "{@path}/{rest}", "")
}

// These return the reply, which may be a refusal.
pub fn Hosted.try_solve(self, puzzle: Str) -> Reply { @send("PUT", "solved/{puzzle}") }
pub fn Hosted.try_take_back(self, puzzle: Str) -> Reply { @send("DELETE", "solved/{puzzle}") }
pub fn Hosted.try_hint(self, puzzle: Str) -> Reply { @send("POST", "hints/{puzzle}") }
pub fn Hosted.try_pause(self) -> Reply { @send("PUT", "paused") }
pub fn Hosted.try_resume(self) -> Reply { @send("DELETE", "paused") }
pub fn Hosted.try_close(self) -> Reply { @send("POST", "close") }

pub fn Hosted.try_solve_late(self, puzzle: Str, ago: Int) -> Reply {
  @send("PUT", "solved/{puzzle}?ago={ago}")
}

// These have to succeed.
pub fn Hosted.solve(self, puzzle: Str) { expect @try_solve(puzzle).status() == 200 }
pub fn Hosted.take_back(self, puzzle: Str) { expect @try_take_back(puzzle).status() == 200 }
pub fn Hosted.hint(self, puzzle: Str) { expect @try_hint(puzzle).status() == 200 }
pub fn Hosted.pause(self) { expect @try_pause().status() == 200 }
pub fn Hosted.resume(self) { expect @try_resume().status() == 200 }
pub fn Hosted.end(self) { expect @host.delete(@path).status() == 204 }

pub fn Hosted.close(self) -> Reply {
  closed = @try_close()
  expect closed.status() == 201
  closed
}

// These only look.
pub fn Hosted.view(self) -> Reply { @host.get(@path) }
pub fn Hosted.view_hints(self) -> Reply { @host.get("{@path}/hints") }
pub fn Hosted.shows(self, names: Str) -> Text { fields(@view(), names) }
pub fn Hosted.offers(self) -> List<Text> { rows(@view_hints(), "hints", "puzzle seconds usual") }

pub fn puzzles_in(closed: Reply) -> List<Text> {
  rows(closed, "puzzles", "puzzle solved seconds hints")
}

pub fn teams_with_results(host: TestClient) -> List<Text> {
  rows(host.get("/rooms/study/results"), "items", "team")
}

// The totals, and then a line for each puzzle.
pub fn statistics_seen(host: TestClient, query: Str = "") -> List<Text> {
  seen = host.get("/rooms/study/stats{query}")
  [fields(seen, "edition games escaped")]
    + rows(seen, "puzzles", "puzzle reached solved hints usual")
}
