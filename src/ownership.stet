// Who the owner is. Only the server's settings decide that, as it starts.
import settings
import server/members
import server/rules
import ./access { Role }
import ./state { database }

// Adds OWNER_NAME if that name is new. If it then names an owner, every other one becomes a guest.
pub fn set_from_env() {
  members.add_admin_from_env("OWNER_NAME", "OWNER_PASSWORD", database, role: Role.owner.rank)
  name = settings.text("OWNER_NAME") else return
  named = database.members().by_name(name) else return
  if named.role != Role.owner.rank { return }

  for id in owner_ids() {
    if id == named.id { continue }
    database.change(rules.no_caller(), (_, tx) => {
      tx.allow_when_full()
      members.set_role(edit tx, id, Role.guest.rank, members.allowed_by_app(), database)
    })
  }
}

// Anyone may join, so there can be too many members to copy at once.
fn owner_ids() -> List<Text> {
  var ids = List<Text>(), from = ""
  loop {
    page = database.members().list(from, 200)
    for member in page.items {
      if member.role == Role.owner.rank { ids.push(member.id) }
    }

    from = page.next else return ids
  }
}
