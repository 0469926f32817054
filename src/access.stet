// Who may do what. A handler's first parameter is one of these callers, and each role may do all
// that the roles below it may.
import json { Json }
import server/http
import server/verbs

// The accounts library stores a role as its rank, so the ranks mustn't change.
pub table Role | rank: Int {
  guest        | 0
  host         | 1
  builder      | 2
  lead         | 3
  owner        | 4
}

pub Role is Json

pub type Host = verbs.HasRole<Text, 1>
pub type Builder = verbs.HasRole<Text, 2>
pub type Lead = verbs.HasRole<Text, 3>

// Whoever OWNER_NAME names. main.stet makes theirs the server's staff role.
pub type Owner = http.Staff<Text>

pub fn role_of(rank: Int) -> Role {
  Role.all.first_where(role => role.rank == rank) else panic("a stored rank comes from a Role")
}
