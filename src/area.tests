const grid = Grid { side_km: 2.0 }
const pair = Pair { name: "", primary: [1, 0], backup: [2, 3] }

fn faded_at(spots: [(LinkId, F64, F64)]) -> Faded {
  Map.of(spots, ((link, x, y)) => (link, Point { x, y }))
}

test "a square has its west and south edges, on both sides of the origin" {
  expect grid.square_of(Point { x: -1.0, y: 0.99 }) == Square { column: 0, row: 0 }
  expect grid.square_of(Point { x: -1.01, y: 1.0 }) == Square { column: -1, row: 1 }
  expect grid.center_of(Square { column: -1, row: 3 }) == Point { x: -2.0, y: 6.0 }
}

test "a square has its west and south edges when its side isn't a whole number" {
  fine = Grid { side_km: 0.2 }
  expect fine.square_of(Point { x: 0.3, y: 0.7 }) == Square { column: 2, row: 4 }
}

test "the cause lies midway between the nearest hot spots" {
  faded = faded_at([(0, 2.0, 0.0), (1, -20.0, 0.0), (2, 20.0, 0.0), (3, 6.0, -4.0), (9, 2.0, 0.0)])
  expect find_cause(pair, faded, grid)
    == Cause { square: Square { column: 2, row: -1 }, primary_link: 0, backup_link: 3 }
}

test "a tie goes to the link that comes first on its route" {
  faded = faded_at([(0, 4.0, 0.0), (1, -4.0, 0.0), (2, 0.0, 0.0)])
  expect find_cause(pair, faded, grid)
    == Cause { square: Square { column: -1, row: 0 }, primary_link: 1, backup_link: 2 }
}

test "one route alone has no cause" {
  expect find_cause(pair, faded_at([(0, 0.0, 0.0), (1, 0.0, 0.0)]), grid) is none
}
