// A stored room.
import error
import server/store
import ./design { Design, Piece }
import ./names { Name }

pub type Room { pub readonly design: Design }
pub Room is store.Row
pub Room is Equal

pub fn Room.new(take design: Design) -> Room { Room { design } }

pub fn Room.put_piece(edit self, name: Name, take piece: Piece) { @design[name] = piece }

pub fn Room.remove_piece(edit self, name: Str) {
  if not @design.has(name) { fail error.not_found() }
  @design.retain((other, _) => other != name)
}
