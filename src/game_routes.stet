// The routes with which hosts follow a team's game.
import error
import json { Json }
import server/http { Created, Reply, Request, Response }
import server/verbs { Verbs }
import ./access { Host }
import ./design { Design }
import ./game { Game, Offer, Team }
import ./game_clock { Ago, TimeLimit }
import ./names { Name }
import ./paging { Listing, Wanted }
import ./progress
import ./real_time { Now }
import ./state { database, State }
import ./space

pub fn add_routes(edit router: http.Router<Text>) {
  router.write("POST /rooms/:room/games", start)
  router.read("GET /rooms/:room/games", list)
  router.read("GET /rooms/:room/games/:id", show)
  router.write("DELETE /rooms/:room/games/:id", end)
  router.write("PUT /rooms/:room/games/:id/paused", pause)
  router.write("DELETE /rooms/:room/games/:id/paused", resume)
  router.write("PUT /rooms/:room/games/:id/solved/:puzzle", solve)
  router.write("DELETE /rooms/:room/games/:id/solved/:puzzle", unsolve)
  router.read("GET /rooms/:room/games/:id/hints", offer_hints)
  router.write("POST /rooms/:room/games/:id/hints/:puzzle", give_hint)
}

data NewGame is Json { team: Team, time_limit: TimeLimit = 3_600 }
data GameSummary is Json { id: Text, team: Text, started: Moment }

data GameView {
  id: Text,
  team: Text,
  started: Moment,
  time_limit: Int?,
  elapsed: Int?,
  remaining: Int?,
  paused: Bool,
  finished: Bool,
  solved: List<Name>,
  available: List<Name>,
  within_reach: List<Name>,  // The containers and clues that the team can get to.
}

GameView is Json { writes_null = true }

fn view(id: Str, game: Game, pieces: Design, now: Now) -> GameView {
  claim result.solved == game.solved and result.available.all_distinct(name => name)

  reached = progress.reached(pieces, game.solved)
  face = game.clock_face(pieces, now)
  GameView {
    id,
    team: game.team,
    started: game.started,
    time_limit: face?.time_limit,
    elapsed: face?.elapsed,
    remaining: face?.remaining(),
    paused: game.clock is some(clock) and clock.is_paused(),
    finished: game.is_finished(pieces),
    solved: game.solved,
    available: progress.available(pieces, game.solved),
    within_reach: pieces.keys()
      .filter(name => reached.has(name) and pieces[name] is not :puzzle(_)),
  }
}

fn start(host: Host, request: Request, room: Name, new: NewGame) -> Response {
  usage = space.usage()
  database.write(request, host.caller, (state, tx) => {
    played = state.room(room)
    if not played.is_ready {
      fail error.conflict("the room is a draft", code: "room_not_ready")
    }

    usage.check_allows(:game)
    now = real_time.now()
    (id, game) = (tx.new_id(), Game(new.team, new.time_limit, tx.now, now))
    state.games.insert((room, id), game)
    Created(view(id, game, played.design, now)).respond()
  })
}

fn list(_: Host, request: Request, room: Name, wanted: Wanted) -> Listing<GameSummary> {
  database.read(request, state => {
    if not state.rooms.has(room) { fail error.not_found() }
    page = state.games.all().under(room).page(wanted.from, wanted.limit, ((_, id), game) => {
      GameSummary { id, team: game.team, started: game.started }
    })

    paging.listing(page)
  })
}

fn show(_: Host, request: Request, room: Name, id: Str) -> GameView {
  now = real_time.now()
  database.read(request, state => view(id, state.game(room, id), state.room(room).design, now))
}

fn end(host: Host, request: Request, room: Name, id: Str) -> Response {
  database.write(request, host.caller, (state, _) => {
    _ = state.game(room, id)
    state.games.remove((room, id))
    http.empty(204)
  })
}

// Makes an edit to a game and saves it, and replies with the game as it then is.
inline fn edit_game(
  host: Host,
  request: Request,
  room: Name,
  id: Str,
  make_edit: pure fn(edit Game, Design, Now) fails error.Error,
) -> Response {
  database.write(request, host.caller, (state, _) => {
    now = real_time.now()
    var game = state.game(room, id)
    pieces = state.room(room).design
    make_edit(edit game, pieces, now)
    state.games.put((room, id), game)
    http.json_of(200, view(id, game, pieces, now))
  })
}

fn pause(host: Host, request: Request, room: Name, id: Str) -> Response {
  edit_game(host, request, room, id, (game, _, now) => game.set_paused(true, now))
}

fn resume(host: Host, request: Request, room: Name, id: Str) -> Response {
  edit_game(host, request, room, id, (game, _, now) => game.set_paused(false, now))
}

data Lateness { ago: Ago? }
Lateness is http.Query { null_is_none = false }  // So an empty `?ago=` gets 400.

fn solve(
  host: Host,
  request: Request,
  room: Name,
  id: Str,
  puzzle: Name,
  late: Lateness,
) -> Response {
  usage = space.usage()
  edit_game(host, request, room, id, (game, pieces, now) => {
    is_new = not game.solved.has(puzzle)
    game.solve(pieces, puzzle, now, late.ago)
    if is_new { usage.check_allows(:solve) }
  })
}

fn unsolve(host: Host, request: Request, room: Name, id: Str, puzzle: Name) -> Response {
  edit_game(host, request, room, id, (game, pieces, _) => game.unsolve(pieces, puzzle))
}

data Offers is Json { hints: List<Offer> }

fn offer_hints(_: Host, request: Request, room: Name, id: Str) -> Offers {
  now = real_time.now()
  database.read(request, state => offers_in(state, room, id, now))
}

fn offers_in(state: State, room: Name, id: Str, now: Now) -> Offers {
  claim succeeds == (state.games.has((room, id)) and state.rooms.has(room))
  claim if succeeds {
    state.games.row((room, id)) is some(game)
      and state.rooms.row(room) is some(played)
      and game.is_offered(played.design, result.hints)
  }

  (game, played) = (state.game(room, id), state.room(room))
  usual = state.statistics(room, played.edition).usual_seconds()
  Offers { hints: game.offers(played.design, usual, now) }
}

data GivenHint is Json { puzzle: Name, hint: Text }

fn give_hint(host: Host, request: Request, room: Name, id: Str, puzzle: Name) -> Response {
  usage = space.usage()
  database.write(request, host.caller, (state, _) => {
    var game = state.game(room, id)
    hint = game.give_hint(state.room(room).design, puzzle)
    usage.check_allows(:hint)
    state.games.put((room, id), game)
    http.json_of(200, GivenHint { puzzle, hint })
  })
}
