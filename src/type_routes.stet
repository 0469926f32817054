// The routes for the catalog of puzzle types.
import server/http { Request, Response }
import server/verbs { Verbs }
import ./access { Lead }
import ./names { Name }
import ./puzzle_type { PuzzleType }
import ./state { database }

pub fn add_routes(edit router: http.Router<Text>) {
  // allow(mass-assignment): a lead designer writes every field of a type.
  router.write("PUT /puzzle-types/:name", define)
}

fn define(lead: Lead, request: Request, name: Name, definition: PuzzleType) -> Response {
  database.write(request, lead.caller, (state, _) => {
    status: u16 = if state.types.has(name) { 200 } else { 201 }
    state.types.put(name, definition)
    http.json_of(status, definition)
  })
}
