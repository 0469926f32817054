// Accounts and their roles. Anyone may join, but is a guest until the owner gives them a role.
import error
import json { Json }
import server/http { Anyone, NoLimit, Request, Response, SignedIn }
import server/members
import server/verbs { Verbs }
import ./access { Owner, Role }
import ./paging { Listing, Wanted }
import ./state { database }

pub fn add_routes(edit router: http.Router<Text>) {
  // These hash a password, so they get a longer time limit.
  router.with(members.slow, group => {
    group.write("POST /join", join)
    group.write("POST /login", log_in)
  })

  router.write("POST /logout", log_out)
  router.read("GET /members", list)
  router.write("PUT /members/:id/role", set_role)
}

// server/members limits the rate of these two itself.
fn join(_: Anyone<NoLimit>, request: Request) -> Response {
  members.sign_up_by_name(request, database)
}

fn log_in(_: Anyone<NoLimit>, request: Request) -> Response {
  members.log_in_by_name(request, database)
}

fn log_out(caller: SignedIn<Text>, request: Request) -> Response {
  members.log_out(request, caller, database)
}

data MemberView is Json { id: Text, name: Text, role: Role }

fn list(_: Owner, wanted: Wanted) -> Listing<MemberView> {
  page = database.members().list(wanted.from, wanted.limit)
  items = page.items.map(member => {
    MemberView { id: member.id, name: member.name, role: access.role_of(member.role) }
  })

  Listing { items, next: page.next }
}

data NewRole is Json { role: Role }

fn set_role(owner: Owner, request: Request, id: Str, new: NewRole) -> Response {
  // Nobody could take that role away again, since owners can't edit each other.
  if new.role is :owner {
    fail error.forbidden("only the server's settings can name an owner")
  }

  database.write(request, owner, (_, tx) => {
    members.set_role(edit tx, id, new.role.rank, members.as_staff(owner), database)
    http.empty(204)
  })
}
