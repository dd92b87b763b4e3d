// Shows that the two ways of counting agree, and that a count goes by its own routes' links alone.
part of count

spec fn is_true_to(spell: Spell, links: [Link], cell: Cell) -> Bool {
  (every id, _ in spell.faded { id < links.size }) and every second in spell.start..spell.end {
    every id, link in links { spell.faded.has(id) == fade.is_faded(link, cell, second) }
  }
}

pub proof fn both_ways_agree(
  spells: [Spell],
  links: [Link],
  cell: Cell,
  one: [LinkId],
  other: [LinkId],
  end: Size,
) {
  require trial.covers(spells, end)
  require every spell in spells { is_true_to(spell, links, cell) }
  claim by_spell(spells, one, other) == by_second(links, cell, one, other, end)

  if spells.last() is some(spell) {
    both_ways_agree(spells[..spells.size - 1], links, cell, one, other, spell.start)
    seconds_are_alike(spell, links, cell, one, other, spell.end)
  }
}

proof fn seconds_are_alike(
  spell: Spell,
  links: [Link],
  cell: Cell,
  one: [LinkId],
  other: [LinkId],
  end: Size,
) {
  require is_true_to(spell, links, cell), spell.start <= end <= spell.end
  claim by_second(links, cell, one, other, end)
    == by_second(links, cell, one, other, spell.start)
      + (if has_down(spell, one) and has_down(spell, other) { end - spell.start } else { 0 })

  if end > spell.start {
    seconds_are_alike(spell, links, cell, one, other, end - 1)
    prove is_down(links, cell, one, end - 1) == has_down(spell, one)
    prove is_down(links, cell, other, end - 1) == has_down(spell, other)
  }
}

pub proof fn other_links_are_ignored(
  links: [Link],
  was: (List<LinkId>, List<LinkId>),
  others: [Link],
  now: (List<LinkId>, List<LinkId>),
  cell: Cell,
  end: Size,
) {
  require is_same_route(links, was.0, others, now.0), is_same_route(links, was.1, others, now.1)
  claim by_second(links, cell, was.0, was.1, end) == by_second(others, cell, now.0, now.1, end)

  if end > 0 {
    other_links_are_ignored(links, was, others, now, cell, end - 1)
    prove is_down(links, cell, was.0, end - 1) == is_down(others, cell, now.0, end - 1)
    prove is_down(links, cell, was.1, end - 1) == is_down(others, cell, now.1, end - 1)
  }
}
