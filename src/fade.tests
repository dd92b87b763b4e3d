import random
import extra/perlin
import ./attenuation { Polarization, PowerLaw }
import ./plain
import ./samples { radio_link, smooth_cell }

// With this law, the loss is the rain's integral along the link.
const linear = PowerLaw { k: 1.0, alpha: 1.0 }

fn Link.with_radio(self, law: PowerLaw, margin_db: F64) -> Link {
  Link { ..self, medium: :radio(Radio { law, margin_db }) }
}

test "the loss through a smooth cell's center is its dome's integral" {
  loss = plain.loss(radio_link((-5.0, 0.0), (5.0, 0.0), 0.0), linear, smooth_cell, 300)
  expect (loss - 16.0 / 15.0 * 100.0 * smooth_cell.radius_km).abs() < 0.01
}

test "the hot spot is where the link comes nearest to a smooth cell's center" {
  faded = faded_links([radio_link((-1.0, 0.5), (7.0, 0.5), 0.0)], smooth_cell, 300)
  expect mesh.distance(faded[0], Point { x: 0.0, y: 0.5 }) <= 0.001
}

test "a link that's short beside the cell has its hot spot where the rain is hardest" {
  (from, to, hardest) = each((1.0, 3.0, 1.0), (3.0, 1.0, 1.0), (-0.3, 1.7, 0.0))
  wide = Cell { ..smooth_cell, radius_km: 40.0 }
  faded = faded_links([radio_link((from, 1.0), (to, 1.0), 0.0)], wide, 300)
  expect mesh.distance(faded[0], Point { x: hardest, y: 1.0 }) <= 0.001
}

test "links that meet at a site have the same hot spot there, whichever way they run" {
  site = (0.1, 0.0)
  far = (0.7, 0.0)
  faded = faded_links([radio_link(site, far, 0.0), radio_link(far, site, 0.0)], smooth_cell, 300)
  expect faded.values() == [Point { x: 0.1, y: 0.0 }, Point { x: 0.1, y: 0.0 }]
}

// Margins on either side of the loss show any error in it, and any shortcut that hides a fade.
// Returns whether it was raining on the link.
fn check_both_margins(link: Link, law: PowerLaw, cell: Cell, second: Int) -> Bool {
  loss = plain.loss(link, law, cell, second)
  expect not is_faded(link.with_radio(law, loss), cell, second)
  if loss == 0.0 { return false }

  weaker = link.with_radio(law, loss * (1.0 - 1e-12))
  expect is_faded(weaker, cell, second)
  true
}

test "a link is faded just past the plain version's loss, and not at it" (seed: Int) {
  var rng = random.new(seed)
  for _ in 0..50 {
    from = (4.0 * rng.float() - 2.0, 4.0 * rng.float() - 2.0)
    span = [0.001, 0.3, 3.0, 20.0][rng.below(4)]
    link = radio_link(from, (from.0 + span * rng.normal(), from.1 + span * rng.normal()), 0.0)
    law = attenuation.power_law(F64(rng.between(1, 100)), :vertical)
    cell = Cell {
      ..smooth_cell,
      radius_km: 0.5 + 4.0 * rng.float(),
      roughness: [0.0, 0.5, 1.0][rng.below(3)],
      texture: perlin.Noise { grid_spacing: 1.0, seed: rng.next() },
    }

    _ = check_both_margins(link, law, cell, rng.below(cell.seconds))
  }
}

// Each power of ten between the two is as likely as the next.
fn any_size(edit rng: random.Rng, low: F64, high: F64) -> F64 {
  low * (high / low).pow(rng.float())
}

fn any_offset(edit rng: random.Rng, km: F64) -> Point {
  angle = 7.0 * rng.float()
  Point { x: angle.sin(), y: angle.cos() }.scale(km)
}

data Scene { link: Link, law: PowerLaw, cell: Cell, second: Int }

// Ranges over the places, cells, radios and seconds that a study allows, with links of up to 300
// times the cell's radius.
fn any_scene(seed: Int, number: Int) -> Scene {
  // The proof about `is_faded` takes this for granted.
  tested claim are_shortcuts_safe(result.link, result.cell, result.second)

  var rng = random.stream(seed, number)
  radius_km = any_size(edit rng, 0.01, 1000.0)
  km_per_second = any_offset(edit rng, any_size(edit rng, 0.1, 1000.0) / 3600.0)
  second = any_size(edit rng, 1.0, 60_000.0 / km_per_second.length()).to_int_clamped(0, 1 << 32)
  center = any_offset(edit rng, any_size(edit rng, 1.0, 28_000.0))
  cell = Cell {
    start: center - km_per_second.scale(F64(second)),
    km_per_second,
    km_per_h: km_per_second.length() * 3600.0,
    seconds: second + 1,
    radius_km,
    core_mm_per_h: any_size(edit rng, 0.01, 10_000.0),
    roughness: [0.0, rng.float(), 1.0][rng.below(3)],
    texture: perlin.Noise { grid_spacing: radius_km / 2.0, seed: rng.next(), octaves: 2 },
  }

  // The link passes through a spot that's under the cell, or just outside it.
  spot = center + any_offset(edit rng, 1.1 * radius_km * rng.float())
  most_radii = if rng.chance(0.1) { 300.0 } else { 10.0 }  // The longest links are slow to check.
  course = any_offset(edit rng, min(radius_km * any_size(edit rng, 0.001, most_radii), 56_000.0))
  from = spot - course.scale(rng.float())
  law = attenuation.power_law(any_size(edit rng, 1.0, 1000.0), Polarization.all[rng.below(2)])
  link = Link {
    name: "",
    west: from,
    east: from + course,
    medium: :radio(Radio { law, margin_db: 0.0 }),
  }

  Scene { link, law, cell, second }
}

test "the same goes for scenes of every scale" (seed: Int) {
  var wet = 0
  for number in 0..60 {
    scene = any_scene(seed, number)
    wet += Int(check_both_margins(scene.link, scene.law, scene.cell, scene.second))
  }

  expect wet >= 30
}

// How far `point` is along the link from its start, in km. It's negative before the start.
fn Link.km_to(self, point: Point) -> F64 { (point - @west).dot(@east - @west) / @length_km() }

fn Link.at_km(self, km: F64) -> Point { @west.mix(@east, (km / @length_km()).clamp(0.0, 1.0)) }

// The softest and hardest rain among 1,001 places on the link, up to `km` either side of `point`.
fn Scene.rain_around(self, point: Point, km: F64) -> (F64, F64) {
  low = max(@link.km_to(point) - km, 0.0)
  high = min(@link.km_to(point) + km, @link.length_km())
  rates = List.filled_by(1001, step => {
    place = @link.at_km(low + (high - low) * F64(step) / 1000.0)
    @cell.rate_at(place - @cell.center_at(@second))
  })

  (rates.min() else panic("it isn't empty"), rates.max() else panic("it isn't empty"))
}

test "in a smooth cell, a hot spot is within a meter of the link's nearest point" (seed: Int) {
  for number in 0..60 {
    scene = any_scene(seed, number)
    smooth = Cell { ..scene.cell, roughness: 0.0 }
    spot = hot_spot_if_faded(scene.link, smooth, scene.second) else continue
    nearest = scene.link.at_km(scene.link.km_to(smooth.center_at(scene.second)))
    expect mesh.distance(spot, nearest) <= 0.001
  }
}

test "in any cell, it rains no harder on the link than within a meter of its hot spot" (seed: Int) {
  var misses = 0
  for number in 0..60 {
    scene = any_scene(seed, number)
    spot = hot_spot_if_faded(scene.link, scene.cell, scene.second) else continue
    expect mesh.distance(spot, scene.link.at_km(scene.link.km_to(spot))) < 1e-9

    (softest, hardest) = scene.rain_around(scene.cell.center_at(scene.second), scene.cell.radius_km)
    (_, here) = scene.rain_around(spot, 0.001)
    expect here >= 0.9 * hardest
    if hardest - here > 0.01 * (hardest - softest) { misses += 1 }
  }

  // In under one scene in 10,000, a narrow peak hides between probes, and a lower one is chosen.
  expect misses <= 2
}

test "a narrow peak isn't passed over for the end of the link" {
  (seed, number) = each((117395150, 54), (117396532, 17))
  scene = any_scene(seed, number)
  spot = hot_spot_if_faded(scene.link, scene.cell, scene.second) else panic("it's raining")
  expect scene.rain_around(spot, 0.001).1
    >= 0.9999 * scene.rain_around(spot, scene.cell.radius_km).1
}

test "a link of almost no length is still measured" {
  expect is_faded(radio_link((0.0, 0.0), (each(1e-160, 1e-20), 0.0), 0.0), smooth_cell, 290)
}

test "rain fades only the weak radio links under it" {
  links = [
    radio_link((-1.0, 0.0), (1.0, 0.0), 90.0),
    radio_link((-1.0, 0.0), (1.0, 0.0), 10.0),
    Link { ..radio_link((-1.0, 0.0), (1.0, 0.0), 0.0), medium: :fiber },
    radio_link((-1.0, 1.0), (1.0, 1.0), 0.0),
  ]

  expect faded_links(links, smooth_cell, 0).is_empty()
  expect faded_links(links, smooth_cell, 300).keys() == [1]
}
