// The routes for the catalog of puzzle types.
import error
import json { Json }
import server/http { Request, Response }
import server/verbs { Verbs }
import ./access { Host, Lead }
import ./names { Name }
import ./paging { Listing, Wanted }
import ./puzzle_type { PuzzleType }
import ./state { database, State }
import ./space

pub fn add_routes(edit router: http.Router<Text>) {
  // allow(mass-assignment): a lead designer writes every field of a type.
  router.write("PUT /puzzle-types/:name", define)
  router.read("GET /puzzle-types", list)
  router.read("GET /puzzle-types/:name", show)
  router.write("DELETE /puzzle-types/:name", delete)
}

fn define(lead: Lead, request: Request, name: Name, definition: PuzzleType) -> Response {
  space.in_turn(usage => database.write(request, lead.caller, (state, _) => {
    if not definition.has_whole_symbols() {
      refusal = error.bad_request("each of the cipher's marks must stand for a whole symbol")
      fail error.with_field(refusal, "answer")
    }

    earlier = state.types.get(name)
    if earlier is some(current) and not current.works_like(definition) {
      check_is_free(state, name)
    }

    usage.check_allows(:puzzle_type)
    state.types.put(name, definition)
    http.json_of(if earlier is none { 201 } else { 200 }, definition)
  }))
}

data TypeSummary is Json { name: Text, description: Text }

fn list(_: Host, request: Request, wanted: Wanted) -> Listing<TypeSummary> {
  database.read(request, state => {
    page = state.types.all().page(wanted.from, wanted.limit, (name, definition) => {
      TypeSummary { name, description: definition.description }
    })

    paging.listing(page)
  })
}

fn show(_: Host, name: Name) -> PuzzleType { error.found(database.state().types.get(name)) }

fn delete(lead: Lead, request: Request, name: Name) -> Response {
  database.write(request, lead.caller, (state, _) => {
    if not state.types.has(name) { fail error.not_found() }
    check_is_free(state, name)
    state.types.remove(name)
    http.empty(204)
  })
}

fn check_is_free(state: State, name: Name) {
  if state.has_ready_room_with(name) {
    fail error.conflict("a ready room uses this puzzle type", code: "type_in_use")
  }
}
