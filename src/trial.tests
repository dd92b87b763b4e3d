import ./samples { radio_link, smooth_cell }

test "a trial that fades nothing is one spell" {
  expect drive([radio_link((0.0, 5.0), (1.0, 5.0), 1.0)], smooth_cell)
    == [Spell { start: 0, end: 601, faded: Faded() }]
}

test "a link with no margin is down for as long as the cell is over it" {
  // The link is 0.6 km off the track, so it's under 1.6 km of the cell.
  spells = drive([radio_link((0.005, 0.6), (0.005, 0.601), 0.0)], smooth_cell)
  expect spells.map(spell => (spell.start, spell.end, spell.faded.keys()))
    == [(0, 221, []), (221, 381, [0]), (381, 601, [])]
}

test "the spells repeat each second's faded links and hot spots" {
  links = [radio_link((-1.0, 0.0), (1.0, 0.3), 15.0), radio_link((0.5, -1.0), (0.5, 1.0), 8.0)]
  cell = Cell { ..smooth_cell, roughness: 0.8 }
  expect drive(links, cell).flat_map(spell => List.filled(spell.seconds(), spell.faded))
    == List.filled_by(cell.seconds, second => fade.faded_links(links, cell, second))
}
