// What it means for a piece to wait for another, however indirectly. None of this runs.
import ./design { Design }
import ./names { Name }
import ./play

// Unlike a plain list, this can have any length, so a proof can always add a link.
pub spec data Chain { links: List<Name> }

pub spec fn Chain.joins(self, pieces: Design, first: Name, last: Name) -> Bool {
  @links.size >= 2
    and @links[0] == first
    and @links[@links.size - 1] == last
    and play.is_chain(pieces, @links)
}

pub spec fn depends_on(pieces: Design, name: Name, other: Name) -> Bool {
  any chain: Chain { chain.joins(pieces, name, other) }
}

pub proof fn has_first_link(pieces: Design, name: Name, other: Name) {
  require depends_on(pieces, name, other)
  claim any next: Name {
    play.waits_for(pieces, name, next) and (next == other or depends_on(pieces, next, other))
  }

  prove every chain: Chain {
    if chain.joins(pieces, name, other) {
      play.waits_for(pieces, name, chain.links[1])
        and (chain.links[1] == other or depends_on(pieces, chain.links[1], other))
    }
  } by {
    prove chain.links.size == 2
      or Chain { links: chain.links[1..] }.joins(pieces, chain.links[1], other)
  }
}

pub proof fn adds_first_link(pieces: Design, name: Name, next: Name, other: Name) {
  require play.waits_for(pieces, name, next), next == other or depends_on(pieces, next, other)
  claim depends_on(pieces, name, other)

  prove Chain { links: [name, next] }.joins(pieces, name, next)
  prove every chain: Chain {
    if chain.joins(pieces, next, other) { depends_on(pieces, name, other) }
  } by {
    prove Chain { links: [name] + chain.links }.joins(pieces, name, other)
  }
}
