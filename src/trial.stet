// Drives one cell across the circle, second by second.
import ./count
import ./fade { Faded }
import ./mesh { Link, LinkId }
import ./storm { Cell }

// A run of seconds in which the same links are faded, at the same hot spots. It includes `start`
// but not `end`.
pub data Spell { start: Size, end: Size, faded: Faded } where start < end

pub fn Spell.seconds(self) -> Size { @end - @start }

// Looks at every second of the trial. Neighbors that are alike share a spell, so there's less to
// tally.
pub fn drive(links: [Link], cell: Cell) -> List<Spell> {
  // Every second is in exactly one spell.
  claim covers(result, cell.seconds)
  claim result.sum(spell => spell.seconds()) == cell.seconds

  // A spell has the links that are faded in each of its seconds, and no others.
  claim every spell in result {
    every second in spell.start..spell.end {
      every id, link in links { spell.faded.has(id) == fade.is_faded(link, cell, second) }
    }
  }

  claim every spell in result {
    every id, _ in spell.faded { id < links.size }
  }

  // So the spells add up to a second-by-second count, for any link, route or pair.
  claim every one: List<LinkId> {
    every other: List<LinkId> {
      count.by_spell(result, one, other) == count.by_second(links, cell, one, other, cell.seconds)
    }
  } by {
    count.both_ways_agree(result, links, cell, one, other, cell.seconds)
  }

  var spells = List<Spell>()
  for second in 0..cell.seconds {
    faded = fade.faded_links(links, cell, second)
    if edit spells.last() is some(spell) and spell.faded == faded {
      spell.end = second + 1
    } else {
      spells.push(Spell { start: second, end: second + 1, faded })
    }
  }

  spells
}

// The spells run from 0 to `seconds`, with no gap or overlap.
pub spec fn covers(spells: [Spell], seconds: Int) -> Bool {
  if spells.size == 0 { return seconds == 0 }
  spells[0].start == 0
    and spells[spells.size - 1].end == seconds
    and every i in 1..spells.size { spells[i].start == spells[i - 1].end }
}

// A link, a route or a pair that has the same links in two meshes is down for as many of a cell's
// seconds in both, whatever else they hold. `was` and `now` are its two routes in each.
pub proof fn same_links_same_outages(
  before: [Link],
  was: (List<LinkId>, List<LinkId>),
  after: [Link],
  now: (List<LinkId>, List<LinkId>),
  cell: Cell,
) {
  require count.is_same_route(before, was.0, after, now.0)
  require count.is_same_route(before, was.1, after, now.1)
  claim if drive(before, cell) returns one and drive(after, cell) returns other {
    count.by_spell(one, was.0, was.1) == count.by_spell(other, now.0, now.1)
  }

  count.other_links_are_ignored(before, was, after, now, cell, cell.seconds)
}
