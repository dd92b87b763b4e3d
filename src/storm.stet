// Synthetic rain cells: how one is drawn from the storm parameters, where it goes, and how hard it
// rains inside.
import json { Json }
import random
import extra/perlin
import ./circle { Circle }
import ./mesh { Point }

// Each cell draws its value evenly from between the two ends.
pub data Spread { min: F64, max: F64 } where min <= max, "has a min that's above its max"

fn Spread.is_within(self, low: F64, high: F64) -> Bool { low <= @min and @max <= high }

fn Spread.draw(self, edit rng: random.Rng) -> F64 { @min + (@max - @min) * rng.float() }

// These bounds are far beyond any real weather. They keep a crossing's seconds countable.
type Radii = Spread where it.is_within(0.01, 1000.0), "must be 0.01 to 1000"
type Rates = Spread where it.is_within(0.0, 10_000.0), "must be 0 to 10000"
type Speeds = Spread where it.is_within(0.1, 1000.0), "must be 0.1 to 1000"
type Headings = Spread where it.is_within(-360.0, 360.0), "must be -360 to 360"
type Roughness = F64 where 0.0 <= it <= 1.0, "must be 0 to 1"

pub data Storms {
  radius_km: Radii,
  core_mm_per_h: Rates,
  speed_km_per_h: Speeds,
  heading_degrees: Headings = Spread { min: 0.0, max: 360.0 },  // 0 goes north, and 90 east.
  roughness: Roughness = 0.5,
}

pub Storms is Json

// A round patch of rain that keeps its shape as it moves in a straight line.
pub data Cell {
  start: Point,
  km_per_second: Point,
  km_per_h: F64,  // As it was drawn. The length of `km_per_second` is rounded by its heading.
  seconds: Size,  // How long it takes to cross the circle.
  radius_km: F64,
  core_mm_per_h: F64,
  roughness: F64,
  texture: perlin.Noise,
} where texture.grid_spacing > 0.0

// Returns the cell for one trial. It starts as its edge touches the circle and ends as its edge
// leaves. Each trial has its own stream of random numbers, so it doesn't matter who draws it, or
// when.
pub fn Storms.draw_cell(self, circle: Circle, seed: Int, trial: Int) -> Cell {
  // The cell comes from the stream that the whole seed and the whole trial number choose.
  claim is_drawn_from(self, random.stream(seed, trial), result)

  var rng = random.stream(seed, trial)
  radius_km = @radius_km.draw(edit rng)
  core_mm_per_h = @core_mm_per_h.draw(edit rng)
  km_per_h = @speed_km_per_h.draw(edit rng)
  speed = km_per_h / 3600.0
  heading = @heading_degrees.draw(edit rng).to_radians()
  forward = Point { x: heading.sin(), y: heading.cos() }

  reach = circle.radius_km + radius_km
  aside = reach * Spread { min: -1.0, max: 1.0 }.draw(edit rng)
  half_track = (reach * reach - aside * aside).sqrt()
  whole_seconds = (2.0 * half_track / speed).floor().to_int(0, 1 << 32)
    else panic("the bounds on sites and storms keep a crossing under 2^32 seconds")

  Cell {
    start: circle.center + forward.perpendicular().scale(aside) - forward.scale(half_track),
    km_per_second: forward.scale(speed),
    km_per_h,
    seconds: whole_seconds + 1,  // The first is second 0.
    radius_km,
    core_mm_per_h,
    roughness: @roughness,
    texture: perlin.Noise { grid_spacing: radius_km / 2.0, seed: rng.next(), octaves: 2 },
  }
}

// Where the cell starts and how long it lasts are left to tests.
spec fn is_drawn_from(storms: Storms, stream: random.Rng, cell: Cell) -> Bool {
  var rng = stream
  radius_km = storms.radius_km.draw(edit rng)
  core_mm_per_h = storms.core_mm_per_h.draw(edit rng)
  km_per_h = storms.speed_km_per_h.draw(edit rng)
  degrees = storms.heading_degrees.draw(edit rng)
  _track = rng.float()
  texture_seed = rng.next()
  forward = Point { x: degrees.to_radians().sin(), y: degrees.to_radians().cos() }
  identical((cell.radius_km, cell.core_mm_per_h), (radius_km, core_mm_per_h))
    and identical(cell.km_per_h, km_per_h)
    and identical(cell.km_per_second, forward.scale(km_per_h / 3600.0))
    and identical(cell.roughness, storms.roughness)
    and cell.texture.seed == texture_seed
}

pub fn Cell.center_at(self, second: Int) -> Point { @start + @km_per_second.scale(F64(second)) }

// Returns the rain rate, in mm/h, at this offset from the cell's center.
pub fn Cell.rate_at(self, offset: Point) -> F64 {
  @smooth_rate(offset) * (1.0 + @roughness * @texture.sample(offset.x, offset.y))
}

// Returns the most that it can rain at this distance from the center, or beyond.
pub fn Cell.rate_ceiling(self, offset: Point) -> F64 { @smooth_rate(offset) * (1.0 + @roughness) }

// The rate before the texture is applied: a dome that falls to nothing at the cell's edge.
fn Cell.smooth_rate(self, offset: Point) -> F64 {
  depth = 1.0 - offset.length_squared() / (@radius_km * @radius_km)
  if depth > 0.0 { @core_mm_per_h * depth * depth } else { 0.0 }
}
