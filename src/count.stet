// Counts outages as the spec does, one second at a time. This is only for claims.
//
// Each count is of the seconds in which two routes are both down. To count one route's own outage,
// or one link's, give it as both.
part proofs/count

import ./fade
import ./mesh { Link, LinkId }
import ./storm { Cell }
import ./trial { Spell }

// Looks at the links themselves, in each of the cell's seconds before `end`.
pub spec fn by_second(links: [Link], cell: Cell, one: [LinkId], other: [LinkId], end: Size) -> Int {
  range_list(0, end).count(second => {
    is_down(links, cell, one, second) and is_down(links, cell, other, second)
  })
}

spec fn is_down(links: [Link], cell: Cell, route: [LinkId], second: Int) -> Bool {
  any id in route { id < links.size and fade.is_faded(links[id], cell, second) }
}

pub spec fn by_spell(spells: [Spell], one: [LinkId], other: [LinkId]) -> Int {
  spells.sum(spell => {
    if has_down(spell, one) and has_down(spell, other) { spell.end - spell.start } else { 0 }
  })
}

spec fn has_down(spell: Spell, route: [LinkId]) -> Bool {
  any id in route { spell.faded.has(id) }
}

// Whether two meshes' routes have the same links, wherever those are in their lists.
pub spec fn is_same_route(links: [Link], route: [LinkId], others: [Link], other: [LinkId]) -> Bool {
  route.size == other.size and every at, id in route {
    id < links.size and other[at] < others.size and identical(links[id], others[other[at]])
  }
}
