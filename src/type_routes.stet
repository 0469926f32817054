// The routes for the catalog of puzzle types.
import error
import json { Json }
import server/http { Request, Response }
import server/verbs { Verbs }
import ./access { Host, Lead }
import ./names { Name }
import ./paging { Listing, Wanted }
import ./puzzle_type { PuzzleType }
import ./state { database }

pub fn add_routes(edit router: http.Router<Text>) {
  // allow(mass-assignment): a lead designer writes every field of a type.
  router.write("PUT /puzzle-types/:name", define)
  router.read("GET /puzzle-types", list)
  router.read("GET /puzzle-types/:name", show)
  router.write("DELETE /puzzle-types/:name", delete)
}

fn define(lead: Lead, request: Request, name: Name, definition: PuzzleType) -> Response {
  database.write(request, lead.caller, (state, _) => {
    status: u16 = if state.types.has(name) { 200 } else { 201 }
    state.types.put(name, definition)
    http.json_of(status, definition)
  })
}

data TypeSummary is Json { name: Text, description: Text }

fn list(_: Host, request: Request, wanted: Wanted) -> Listing<TypeSummary> {
  database.read(request, state => {
    page = state.types.all().page(wanted.from, wanted.limit, (name, definition) => {
      TypeSummary { name, description: definition.description }
    })

    Listing { items: page.items, next: page.next }
  })
}

fn show(_: Host, name: Name) -> PuzzleType { error.found(database.state().types.get(name)) }

fn delete(lead: Lead, request: Request, name: Name) -> Response {
  database.write(request, lead.caller, (state, _) => {
    if not state.types.has(name) { fail error.not_found() }
    state.types.remove(name)
    http.empty(204)
  })
}
