const town = Circle { center: Point { x: 10.0, y: -5.0 }, radius_km: 4.0 }

const showers = Storms {
  radius_km: Spread { min: 1.0, max: 3.0 },
  core_mm_per_h: Spread { min: 40.0, max: 120.0 },
  speed_km_per_h: Spread { min: 18.0, max: 72.0 },
}

fn exactly(value: F64) -> Spread { Spread { min: value, max: value } }

fn Cell.gap_to(self, circle: Circle, second: Int) -> F64 {
  mesh.distance(@center_at(second), circle.center) - circle.radius_km - @radius_km
}

test "a cell keeps to the storm parameters" (seed: Int, trial: Size) {
  cell = showers.draw_cell(town, seed, trial)
  expect 1.0 <= cell.radius_km <= 3.0 and 40.0 <= cell.core_mm_per_h <= 120.0
  expect 17.999 < cell.km_per_second.length() * 3600.0 < 72.001
}

test "a trial has just the seconds in which its cell touches the circle" (seed: Int, trial: Size) {
  cell = showers.draw_cell(town, seed, trial)
  expect cell.gap_to(town, 0).abs() < 1e-9 and cell.gap_to(town, -1) > 0.0
  expect cell.gap_to(town, cell.seconds - 1) < 1e-9 and cell.gap_to(town, cell.seconds) > 0.0
}

test "a heading is a compass bearing" {
  (degrees, x, y) = each((0.0, 0.0, 0.01), (90.0, 0.01, 0.0), (-90.0, -0.01, 0.0))
  storms = Storms { ..showers, heading_degrees: exactly(degrees), speed_km_per_h: exactly(36.0) }
  expect mesh.distance(storms.draw_cell(town, 1, 0).km_per_second, Point { x, y }) < 1e-12
}

test "tracks are spread evenly across the circle" {
  storms = Storms { ..showers, heading_degrees: exactly(0.0), radius_km: exactly(1.0) }
  var lanes = [0; 10]
  for trial in 0..2000 {
    lanes[(storms.draw_cell(town, 1, trial).start.x - 5.0).floor().to_int() else panic("NaN")] += 1
  }

  expect lanes.all(count => 150 < count < 250)
}

test "the seed and the trial's number choose the cell" {
  expect showers.draw_cell(town, 1, 2) == showers.draw_cell(town, 1, 2)
  expect showers.draw_cell(town, 1, 2) != showers.draw_cell(town, 1, 3)
  expect showers.draw_cell(town, 1, 2) != showers.draw_cell(town, 2, 1)
}

test "every bit of the seed and of the trial's number counts" (seed: Int, trial: u32) {
  cell = showers.draw_cell(town, seed, trial)
  for bit in 0..64 {
    expect showers.draw_cell(town, seed ^ (1 <<% bit), trial) != cell
  }

  for bit in 0..32 {
    expect showers.draw_cell(town, seed, Int(trial) ^ (1 << bit)) != cell
  }
}

test "no storm comes twice, in a long run or in the next seed's" {
  var starts = Set<u64>()
  for seed in -1..=2 {
    for trial in 0..5000 {
      expect starts.add(showers.draw_cell(town, seed, trial).start.x.bits())
    }
  }
}

test "each parameter is drawn evenly, whatever the others are" {
  // Each of the four falls in the lower or the upper half of its spread.
  var kinds = Map<(Bool, Bool, Bool, Bool), Int>()
  for trial in 0..3200 {
    cell = showers.draw_cell(town, 1, trial)
    is_slow = cell.km_per_second.length() * 3600.0 < 45.0
    goes_east = cell.km_per_second.x > 0.0
    kinds.increment((cell.radius_km < 2.0, cell.core_mm_per_h < 80.0, is_slow, goes_east))
  }

  expect kinds.size == 16 and kinds.all((_, count) => 150 < count < 250)
}

test "the slowest cell can cross the largest circle" (trial: Size) {
  storms = Storms { ..showers, radius_km: exactly(1000.0), speed_km_per_h: exactly(0.1) }
  circle = Circle { ..town, radius_km: 28_285.0 }
  cell = storms.draw_cell(circle, 1, trial)
  expect cell.seconds > 0

  // It moves 28 mm in a second, so this still tells its last second from the next.
  expect cell.gap_to(circle, 0).abs() < 1e-9
  expect cell.gap_to(circle, cell.seconds - 1) < 1e-9 and cell.gap_to(circle, cell.seconds) > -1e-9
}

test "a smooth cell is a dome, and roughness moves its rain up and down" {
  storms = Storms { ..showers, radius_km: exactly(2.0), core_mm_per_h: exactly(80.0) }
  rough = storms.draw_cell(town, 1, 0)
  smooth = Cell { ..rough, roughness: 0.0 }
  expect [0.0, 1.0, 2.0, 3.0].map(x => smooth.rate_at(Point { x, y: 0.0 }))
    == [80.0, 45.0, 0.0, 0.0]

  ratios = List.filled_by(100, step => {
    offset = Point { x: F64(step - 50) / 30.0, y: 0.3 }
    rough.rate_at(offset) / smooth.rate_at(offset)
  })

  expect ratios.all(ratio => 0.5 <= ratio <= 1.5)
  expect ratios.any(ratio => ratio < 0.9) and ratios.any(ratio => ratio > 1.1)
}
