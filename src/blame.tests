import ./samples { dry_cell, smooth_cell }

const grid = Grid { side_km: 2.0 }
const pair = Pair { name: "", primary: [1, 0], backup: [3, 2] }

fn faded_at(spots: [(LinkId, F64, F64)]) -> Faded {
  Map.of(spots, ((link, x, y)) => (link, Point { x, y }))
}

// The cell is over the origin.
fn cause_of(faded: Faded, cell: Cell = smooth_cell) -> Cause? {
  choose(try find_suspects(pair, faded, grid), cell, 300)
}

fn links_blamed(spots: [(LinkId, F64, F64)], cell: Cell = smooth_cell) -> (LinkId, LinkId)? {
  cause_of(faded_at(spots), cell).map(cause => (cause.primary_link, cause.backup_link))
}

test "the cause lies midway between the nearest hot spots" {
  faded = faded_at([(0, 2.0, 0.0), (1, -20.0, 0.0), (2, 20.0, 0.0), (3, 6.0, -4.0), (9, 2.0, 0.0)])
  expect cause_of(faded)
    == Cause { square: Square { column: 2, row: -1 }, primary_link: 0, backup_link: 3 }
}

test "more rain doesn't make up for being a millimeter farther apart" {
  expect links_blamed([(0, 0.0, 0.0), (2, 0.000001, 0.0), (1, 0.9, 0.0), (3, 0.9, 0.0)]) == (1, 3)
}

test "a tie goes to the hot spots with the most rain between them" {
  // Link 0's has the most of any, but 92 + 56 mm/h is less than 77 + 77.
  expect links_blamed([(0, 0.0, 0.2), (2, 0.0, 0.5), (1, -0.15, -0.32), (3, 0.15, -0.32)]) == (1, 3)
}

test "roughness counts in a tie" {
  spots: List<(LinkId, F64, F64)> = [(0, -0.3, 0.1), (2, -0.3, 0.1), (1, 0.3, 0.1), (3, 0.3, 0.1)]
  rough = Cell { ..smooth_cell, roughness: 1.0 }
  expect rough.rate_at(Point { x: -0.3, y: 0.1 }) < rough.rate_at(Point { x: 0.3, y: 0.1 })
  expect links_blamed(spots) == (0, 2) and links_blamed(spots, rough) == (1, 3)
}

test "if the rain ties too, it goes to the study's first primary link, and then backup link" {
  faded = faded_at([(0, 4.0, 0.0), (1, -4.0, 0.0), (2, 0.0, 0.0)])
  expect cause_of(faded, dry_cell)
    == Cause { square: Square { column: 1, row: 0 }, primary_link: 0, backup_link: 2 }
  expect links_blamed([(0, 0.5, 0.0), (3, 0.5, 0.0), (1, -0.5, 0.0), (2, -0.5, 0.0)]) == (0, 3)
  expect links_blamed([(1, 0.5, 0.0), (2, 0.5, 0.0), (3, 0.5, 0.0)]) == (1, 2)
}

test "one route alone has no cause" {
  expect cause_of(faded_at([(0, 0.0, 0.0), (1, 0.0, 0.0)])) is none
}
