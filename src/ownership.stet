// Who the owner is. Only the server's settings decide that, as it starts.
import settings
import server/members
import server/rules
import ./access { Role }
import ./state { database }

// Leaves OWNER_NAME as the sole owner, adding them if that name is new, or else fails.
pub fn set_from_env() {
  name = settings.text("OWNER_NAME") else {
    if database.members().list("", 1).items.is_empty() {
      Log.line("app: there are no accounts. To add an owner, set OWNER_NAME and OWNER_PASSWORD")
    }

    return
  }

  owner_id = match database.members().by_name(name) {
    none => add_owner(name)
    some(member) if member.role == Role.owner.rank => member.id
    some(_) => fail refusal("a member who isn't an owner has that name")
  }

  for id in owner_ids() {
    if id == owner_id { continue }
    database.change(rules.no_caller(), (_, tx) => {
      tx.allow_when_full()
      members.set_role(edit tx, id, Role.guest.rank, members.allowed_by_app(), database)
    })
  }
}

// Returns their id. `members.add_admin_from_env` would only log why it couldn't add them.
fn add_owner(name: Str) -> Text {
  password = settings.secret("OWNER_PASSWORD")
    else fail refusal("that owner can't be added: OWNER_PASSWORD isn't set")

  {
    hash = members.hash_password(password.expose(), database)
    database.change(rules.no_caller(), (_, tx) => {
      tx.allow_when_full()
      id = members.add_account(edit tx, name, hash, database).id
      members.set_role(edit tx, id, Role.owner.rank, members.allowed_by_app(), database)
      id
    })
  } catch e {
    if e.client_code() == "bad_name" { fail refusal("it isn't a valid name") }
    fail refusal("that owner can't be added: {e}")
  }
}

fn refusal(reason: LogLine) -> settings.Invalid {
  settings.invalid(
    "OWNER_NAME",
    "{reason}. Start with a new name and a good OWNER_PASSWORD, or with no OWNER_NAME",
  )
}

// Anyone may join, so there can be too many members to copy at once.
fn owner_ids() -> List<Text> {
  var ids = List<Text>(), from = ""
  loop {
    page = database.members().list(from, 200)
    for member in page.items {
      if member.role == Role.owner.rank { ids.push(member.id) }
    }

    from = page.next else return ids
  }
}
