const grid = Grid { side_km: 2.0 }

test "a square has its west and south edges, on both sides of the origin" {
  expect grid.square_of(Point { x: -1.0, y: 0.99 }) == Square { column: 0, row: 0 }
  expect grid.square_of(Point { x: -1.01, y: 1.0 }) == Square { column: -1, row: 1 }
  expect grid.center_of(Square { column: -1, row: 3 }) == Point { x: -2.0, y: 6.0 }
}

test "a square has its west and south edges when its side isn't a whole number" {
  fine = Grid { side_km: 0.2 }
  expect fine.square_of(Point { x: 0.3, y: 0.7 }) == Square { column: 2, row: 4 }
}
