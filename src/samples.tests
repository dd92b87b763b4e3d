// Values that several modules' tests share.
import big { Integer }
import extra/perlin
import ./attenuation
import ./mesh { Link, Point, Radio }
import ./storm { Cell }
import ./tally { PairTally, Tally }
import ./weighted { GaugeSums }

// It goes east along y = 0 at 10 m/s, and is over the origin at second 300.
pub const smooth_cell = Cell {
  start: Point { x: -3.0, y: 0.0 },
  km_per_second: Point { x: 0.01, y: 0.0 },
  km_per_h: 36.0,
  seconds: 601,
  radius_km: 1.0,
  core_mm_per_h: 100.0,
  roughness: 0.0,
  texture: perlin.Noise { grid_spacing: 0.5 },
}

// It rains as little on one hot spot as on another, so that settles no tie in blame.
pub const dry_cell = Cell { ..smooth_cell, core_mm_per_h: 0.0 }

// The ends are used as given, so that a test can measure a link in either direction.
pub fn radio_link(from: (F64, F64), to: (F64, F64), margin_db: F64) -> Link {
  Link {
    name: "radio",
    west: Point { x: from.0, y: from.1 },
    east: Point { x: to.0, y: to.1 },
    medium: :radio(Radio { law: attenuation.power_law(38.0, :horizontal), margin_db }),
  }
}

// All that a tally holds at run time. It has no `==` of its own, because of its proof-only field.
pub fn figures(totals: Tally) -> (Int, Int, List<Int>, List<Integer>, List<PairTally>, GaugeSums) {
  (totals.trials, totals.seconds, totals.link_seconds, totals.link_sums, totals.pairs, totals.gauge)
}

// A small town with quick cells, so that a trial is cheap. "square" goes around both sides of the
// town, "shared" has a link on both routes, and "safe" has a route that's all fiber.
pub const town: Str = embed "../test/studies/town.json"

// A customer who's served by radio from two hubs, which are joined by fiber.
pub const clinic: Str = embed "../test/studies/clinic.json"

// Much the same customer, under cells that are smooth and fast.
pub const squalls: Str = embed "../test/studies/squalls.json"

// The study that README.md begins with.
pub const harbor: Str = embed "../examples/harbor.json"

// A study with a rate, whose promises get each of the verdicts.
pub const promises: Str = embed "../examples/promises.json"

// Two of those customers, on a circle that the study gives.
pub const own_circle: Str = embed "../examples/circle.json"

// A study that gives a circle, and has only fiber.
pub const ducts: Str = embed "../test/studies/ducts.json"
