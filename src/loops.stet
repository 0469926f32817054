// Finds the circular locks in a room: pieces that wait for each other, and so for themselves.
import ./design { Design }
import ./names { Name }
import ./play { Prerequisites }

// Each of these waits for the next, and the last is the first again.
pub spec fn is_loop(pieces: Design, circle: [Name]) -> Bool {
  circle.size >= 2
    and circle[0] == circle[circle.size - 1]
    and play.is_chain(pieces, circle)
    and every name in circle { pieces.has(name) }
}

pub spec fn has_loop(pieces: Design) -> Bool {
  any circle: List<Name> { is_loop(pieces, circle) }
}

// One loop for each group of pieces that all wait for each other, since a group can have
// exponentially many. It's the shortest loop through the group's first piece.
//
// The claims hold however the groups are numbered, so they don't rest on the graph library.
pub fn find(pieces: Design, needs: Prerequisites) -> List<List<Name>> {
  proved require play.are_prerequisites(pieces, needs)
  claim every circle in result { is_loop(pieces, circle) }
  claim result.is_empty() == not has_loop(pieces)

  groups = play.groups(needs)
  var found = List<List<Name>>(), reported = Set<Int>()
  for start, _ in needs {
    invariant found.is_empty() == reported.is_empty()
    invariant every name, _ in needs {
      if found.is_empty() and not _rest.has(name) { is_lowest_on_no_loop(pieces, groups, name) }
    }

    if reported.has(groups[start]) { continue }
    found.push(shortest_from(pieces, needs, groups, start) else continue)
    reported.add(groups[start])
  }

  prove every circle: List<Name> {
    if found.is_empty() { not is_loop(pieces, circle) }
  } by {
    if is_loop(pieces, circle) { has_lowest(pieces, groups, circle) }
  }

  found
}

spec fn group_of(groups: Map<Name, Int>, name: Name) -> Int { groups.get(name) else -1 }

// Whether the piece is on the loop, and none that's there has a lower group. Each loop has such a
// piece, and the search from it can't miss a way round.
spec fn is_lowest(groups: Map<Name, Int>, circle: [Name], name: Name) -> Bool {
  circle.has(name) and every other in circle { group_of(groups, other) >= group_of(groups, name) }
}

spec fn is_lowest_on_no_loop(pieces: Design, groups: Map<Name, Int>, name: Name) -> Bool {
  every circle: List<Name> {
    not (is_loop(pieces, circle) and is_lowest(groups, circle, name))
  }
}

// A breadth-first search. It leaves out the groups below the start's, which can't lead back to it.
fn shortest_from(
  pieces: Design,
  needs: Prerequisites,
  groups: Map<Name, Int>,
  start: Name,
) -> List<Name>? {
  proved require play.are_prerequisites(pieces, needs) and pieces.has(start)
  proved require every name: Name { groups.has(name) == pieces.has(name) }
  claim if result is some(circle) {
    is_loop(pieces, circle)
  } else {
    is_lowest_on_no_loop(pieces, groups, start)
  }

  lowest = groups[start]
  var queue: List<Name> = [start], found_by = Map<Name, Name>(), done: Size = 0
  while done < queue.size {
    invariant done <= queue.size
    invariant every name: Name { queue.has(name) == (name == start or found_by.has(name)) }
    invariant leads_back(pieces, found_by, start)
    invariant every i in 0..done { is_searched(pieces, groups, found_by, start, queue[i]) }

    name = queue[done]
    if needs[name].has(start) { return path_to(pieces, found_by, start, name) + [start] }
    for at, other in needs[name] {
      invariant done < queue.size and queue[done] == name
      invariant every seen: Name { queue.has(seen) == (seen == start or found_by.has(seen)) }
      invariant leads_back(pieces, found_by, start)
      invariant every i in 0..done { is_searched(pieces, groups, found_by, start, queue[i]) }
      invariant every tried in needs[name][..at] {
        if groups.get(tried) is some(group) and group >= lowest { found_by.has(tried) }
      }

      if groups.get(other) is some(group) and group >= lowest and not found_by.has(other) {
        found_by[other] = name
        queue.push(other)
      }
    }

    done += 1
  }

  prove every circle: List<Name> {
    not (is_loop(pieces, circle) and is_lowest(groups, circle, start))
  } by {
    if is_loop(pieces, circle) and is_lowest(groups, circle, start) {
      never_returns(pieces, groups, found_by, start, circle)
    }
  }

  none
}

// The piece doesn't wait for the start, and the search has found or left out all that it waits for.
spec fn is_searched(
  pieces: Design,
  groups: Map<Name, Int>,
  found_by: Map<Name, Name>,
  start: Name,
  name: Name,
) -> Bool {
  every other: Name {
    if play.waits_for(pieces, name, other) {
      other != start
        and (found_by.has(other)
          or not pieces.has(other)
          or group_of(groups, other) < group_of(groups, start))
    }
  }
}

// Each piece was found by one that waits for it, and that one was found too.
spec fn leads_back(pieces: Design, found_by: Map<Name, Name>, start: Name) -> Bool {
  every name, finder in found_by {
    pieces.has(name)
      and play.waits_for(pieces, finder, name)
      and (finder == start or found_by.has(finder))
  }
}

fn path_to(pieces: Design, found_by: Map<Name, Name>, start: Name, end: Name) -> List<Name> {
  proved require leads_back(pieces, found_by, start) and (end == start or found_by.has(end))
  claim result.size >= 1 and result[0] == start and result[result.size - 1] == end
  claim play.is_chain(pieces, result) and every name in result { name == start or pieces.has(name) }

  var path: List<Name> = [end], first = end
  while first != start {
    // The path is a chain to the end, which grows back toward the start.
    invariant play.is_chain(pieces, path) and (first == start or found_by.has(first))
    invariant path.size >= 1 and path[0] == first and path[path.size - 1] == end

    first = found_by[first]
    path.insert(0, first)
  }

  path
}

proof fn has_lowest(pieces: Design, groups: Map<Name, Int>, circle: List<Name>) {
  require is_loop(pieces, circle)
  claim any name in circle { pieces.has(name) and is_lowest(groups, circle, name) }

  prove circle.min_by(name => group_of(groups, name)) is some(name)
    and is_lowest(groups, circle, name)
}

// Follows the loop from the start to its end, and on from its beginning to the start again.
proof fn never_returns(
  pieces: Design,
  groups: Map<Name, Int>,
  found_by: Map<Name, Name>,
  start: Name,
  circle: List<Name>,
) {
  require is_exhausted(pieces, groups, found_by, start)
  claim not (is_loop(pieces, circle) and is_lowest(groups, circle, start))

  if is_loop(pieces, circle)
      and is_lowest(groups, circle, start)
      and circle.find(start) is some(at) {
    stays_found(pieces, groups, found_by, start, circle, at, circle.size - 1)
    stays_found(pieces, groups, found_by, start, circle, 0, at)
  }
}

spec fn is_exhausted(
  pieces: Design,
  groups: Map<Name, Int>,
  found_by: Map<Name, Name>,
  start: Name,
) -> Bool {
  every name: Name {
    if name == start or found_by.has(name) { is_searched(pieces, groups, found_by, start, name) }
  }
}

proof fn stays_found(
  pieces: Design,
  groups: Map<Name, Int>,
  found_by: Map<Name, Name>,
  start: Name,
  circle: List<Name>,
  from: Int,
  to: Int,
) {
  require is_exhausted(pieces, groups, found_by, start)
  require is_loop(pieces, circle), is_lowest(groups, circle, start)
  require 0 <= from <= to < circle.size, circle[from] == start or found_by.has(circle[from])
  decreases to - from
  claim to == from or (circle[to] != start and found_by.has(circle[to]))

  if to > from {
    stays_found(pieces, groups, found_by, start, circle, from, to - 1)
  }
}
