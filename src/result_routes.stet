// The routes for closing games, and for what's kept of them.
import error
import server/http { Created, Reply, Request, Response }
import server/verbs { Verbs }
import ./access { Builder, Host }
import ./game_result { GameResult }
import ./names { Name }
import ./paging { Listing, Wanted }
import ./real_time
import ./room { Edition }
import ./space
import ./state { database }
import ./statistics { Statistics }

pub fn add_routes(edit router: http.Router<Text>) {
  router.write("POST /rooms/:room/games/:id/close", close)
  router.read("GET /rooms/:room/results", list)
  router.write("DELETE /rooms/:room/results/:id", delete)
  router.read("GET /rooms/:room/stats", show_statistics)
}

fn close(host: Host, request: Request, room: Name, id: Str) -> Response {
  usage = space.usage()
  database.write(request, host.caller, (state, tx) => {
    kept = game_result.of(id, state.game(room, id), state.room(room), real_time.now())
    usage.check_allows(:result)
    state.close_game(room, tx.new_id(), kept)
    Created(kept).respond()
  })
}

fn list(_: Host, request: Request, room: Name, wanted: Wanted) -> Listing<GameResult> {
  database.read(request, state => {
    if not state.rooms.has(room) { fail error.not_found() }
    last_first = state.results.all().under(room).reversed()

    // The largest page is about 6 MB, which the store would cut short by default.
    page = last_first.page(wanted.from, wanted.limit, (_, kept) => kept.value, max_bytes: 16 << 20)
    paging.listing(page)
  })
}

fn delete(builder: Builder, request: Request, room: Name, id: Str) -> Response {
  database.write(request, builder.caller, (state, _) => {
    (key, _) = error.found(state.results.find(it => it.game, (room, id)))
    state.results.remove(key)
    http.empty(204)
  })
}

data WantedEdition is http.Query { edition: Edition? }

fn show_statistics(_: Host, request: Request, room: Name, wanted: WantedEdition) -> Statistics {
  database.read(request, state => {
    current = error.found(state.rooms.read(room, found => found.edition))
    edition = wanted.edition else current
    if edition > current { fail error.not_found() }
    state.statistics(room, edition)
  })
}
