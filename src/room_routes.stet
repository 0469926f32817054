// The routes for assembling rooms.
import error
import json { Json }
import server/http { Created, Reply, Request, Response }
import server/verbs { Verbs }
import ./access { Builder, Host }
import ./design { Design, Piece }
import ./flow { Flow }
import ./inspection
import ./names { Name }
import ./paging { Listing, Wanted }
import ./problem { Problem }
import ./room { Edition, Room }
import ./space
import ./state { database }

pub fn add_routes(edit router: http.Router<Text>) {
  // The largest room fits in one body, unless much of its text is escaped. A body that's full of
  // tiny values takes about a second to read.
  router.with(http.Options { max_body: 8 << 20, cpu: 5s }, group => {
    group.write("POST /rooms", create)
  })

  router.read("GET /rooms", list)
  router.read("GET /rooms/:room", show)
  router.write("DELETE /rooms/:room", delete)

  // allow(mass-assignment): a builder writes every field of a piece.
  router.write("PUT /rooms/:room/pieces/:name", put_piece)
  router.write("DELETE /rooms/:room/pieces/:name", remove_piece)
  router.read("GET /rooms/:room/check", check_room)
  router.read("GET /rooms/:room/flow", show_flow)
  router.write("PUT /rooms/:room/ready", mark_ready)
  router.write("DELETE /rooms/:room/ready", reopen)
}

// The store would refuse too large a room too, but would hold up other writers to do it.
type FirstPieces = Design
  where design.is_within_limits(it), "can have at most 1,000 pieces, of which 200 can be puzzles"

data NewRoom is Json { name: Name, pieces: FirstPieces = Map() }
data RoomSummary is Json { name: Text, ready: Bool, edition: Edition, puzzles: Int }
data RoomView is Json { name: Text, ready: Bool, edition: Edition, pieces: Design }

fn summary(name: Str, room: Room) -> RoomSummary {
  RoomSummary {
    name,
    ready: room.is_ready,
    edition: room.edition,
    puzzles: design.count_puzzles(room.design),
  }
}

fn create(builder: Builder, request: Request, new: NewRoom) -> Response {
  space.in_turn(usage => database.write(request, builder.caller, (state, _) => {
    if state.rooms.has(new.name) { fail error.conflict("a room has that name", code: "taken") }
    usage.check_allows(:room)
    room = Room(copy new.pieces)
    state.rooms.insert(new.name, room)
    Created(summary(new.name, room)).respond()
  }))
}

fn list(_: Host, request: Request, wanted: Wanted) -> Listing<RoomSummary> {
  database.read(request, state => {
    page = state.rooms.all().page(wanted.from, wanted.limit, (name, room) => summary(name, room))
    paging.listing(page)
  })
}

fn show(_: Host, request: Request, room: Name) -> RoomView {
  database.read(request, state => {
    found = state.room(room)
    RoomView { name: room, ready: found.is_ready, edition: found.edition, pieces: found.design }
  })
}

fn delete(builder: Builder, request: Request, room: Name) -> Response {
  database.write(request, builder.caller, (state, _) => {
    state.room(room).check_is_draft()
    state.rooms.remove(room)
    _ = state.results.remove_range(:under(room))
    http.empty(204)
  })
}

fn put_piece(builder: Builder, request: Request, room: Name, name: Name, piece: Piece) -> Response {
  usage = space.usage()
  database.write(request, builder.caller, (state, _) => {
    var draft = state.room(room)
    status: u16 = if draft.design.has(name) { 200 } else { 201 }
    draft.put_piece(name, piece)
    usage.check_allows(:piece)
    state.rooms.put(room, draft)
    http.json_of(status, piece)
  })
}

fn remove_piece(builder: Builder, request: Request, room: Name, name: Name) -> Response {
  database.write(request, builder.caller, (state, _) => {
    var draft = state.room(room)
    draft.remove_piece(name)
    state.rooms.put(room, draft)
    http.empty(204)
  })
}

data Findings is Json { problems: List<Problem> }

fn check_room(_: Host, request: Request, room: Name) -> Findings {
  database.read(request, state => {
    pieces = state.room(room).design
    Findings { problems: inspection.problems(pieces, state.types_for(pieces)) }
  })
}

fn show_flow(_: Host, request: Request, room: Name) -> Flow {
  database.read(request, state => flow.of(state.room(room).design))
}

// An error like any other, with the room's problems added.
data NotReady is Json { error: Text, message: Text, problems: List<Problem> }

fn mark_ready(builder: Builder, request: Request, room: Name) -> Response {
  database.write(request, builder.caller, (state, _) => {
    var checked = state.room(room)
    problems = checked.mark_ready(state.types_for(checked.design))
    if not problems.is_empty() {
      refusal = NotReady { error: "has_problems", message: "the room has problems", problems }
      return http.json(409, json.encode(refusal))
    }

    state.rooms.put(room, checked)
    http.json_of(200, summary(room, checked))
  })
}

fn reopen(builder: Builder, request: Request, room: Name) -> Response {
  database.write(request, builder.caller, (state, _) => {
    var reopened = state.room(room)
    if state.has_games(room) {
      fail error.conflict("end the room's games first", code: "room_in_play")
    }

    reopened.reopen()
    state.rooms.put(room, reopened)
    http.json_of(200, summary(room, reopened))
  })
}
