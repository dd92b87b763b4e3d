import random
import extra/perlin
import ./attenuation { PowerLaw }
import ./samples { radio_link, smooth_cell }

const origin = Point { x: 0.0, y: 0.0 }

// With this law, the loss is the rain's integral along the link.
const linear = Radio { law: PowerLaw { k: 1.0, alpha: 1.0 }, margin_db: 0.0 }

// The plain version, which measures every piece of the link and takes no shortcuts.
fn plain_loss(link: Link, radio: Radio, cell: Cell, center: Point) -> Loss {
  length = link.length_km()
  pieces = (length / cell.radius_km * 16.0).ceil().to_int() else panic("the length isn't finite")
  var loss = Loss { db: 0.0, hot_spot: link.from }, hardest = 0.0
  for piece in 0..pieces {
    at = link.from.mix(link.to, (F64(piece) + 0.5) / F64(pieces))
    rate = cell.rate_at(at - center)
    loss.db += radio.law.db_per_km(rate) * (length / F64(pieces))
    if rate > hardest { (hardest, loss.hot_spot) = (rate, at) }
  }

  loss
}

fn Link.with_radio(self, law: PowerLaw, margin_db: F64) -> Link {
  Link { ..self, medium: :radio(Radio { law, margin_db }) }
}

test "the loss through a smooth cell's center is its dome's integral" {
  loss = plain_loss(radio_link((-5.0, 0.0), (5.0, 0.0), 0.0), linear, smooth_cell, origin)
  expect (loss.db - 16.0 / 15.0 * 100.0 * smooth_cell.radius_km).abs() < 0.01
}

test "the hot spot is where the link comes nearest to a smooth cell's center" {
  loss = plain_loss(radio_link((-1.0, 0.5), (7.0, 0.5), 0.0), linear, smooth_cell, origin)
  expect mesh.distance(loss.hot_spot, Point { x: 0.0, y: 0.5 }) < 0.04
}

// Margins on either side of the loss show any error in it, and any shortcut that hides a fade.
test "a link is faded just past the plain version's loss, and not at it" (seed: Int) {
  var rng = random.new(seed)
  for _ in 0..50 {
    from = (4.0 * rng.float() - 2.0, 4.0 * rng.float() - 2.0)
    span = [0.001, 0.3, 3.0, 20.0][rng.below(4)]
    link = radio_link(from, (from.0 + span * rng.normal(), from.1 + span * rng.normal()), 0.0)
    law = attenuation.power_law(F64(rng.between(1, 100)), :vertical)
    cell = Cell {
      ..smooth_cell,
      radius_km: 0.5 + 4.0 * rng.float(),
      roughness: [0.0, 0.5, 1.0][rng.below(3)],
      texture: perlin.Noise { grid_spacing: 1.0, seed: rng.next() },
    }

    second = rng.below(cell.seconds)
    loss = plain_loss(link, Radio { law, margin_db: 0.0 }, cell, cell.center_at(second))
    expect not is_faded(link.with_radio(law, loss.db), cell, second)
    if loss.db > 0.0 {
      weaker = link.with_radio(law, loss.db * (1.0 - 1e-12))
      expect hot_spot_if_faded(weaker, cell, second) == loss.hot_spot
    }
  }
}

test "a link of almost no length is still measured" {
  expect is_faded(radio_link((0.0, 0.0), (each(1e-160, 1e-20), 0.0), 0.0), smooth_cell, 290)
}

test "rain fades only the weak radio links under it" {
  links = [
    radio_link((-1.0, 0.0), (1.0, 0.0), 90.0),
    radio_link((-1.0, 0.0), (1.0, 0.0), 10.0),
    Link { ..radio_link((-1.0, 0.0), (1.0, 0.0), 0.0), medium: :fiber },
    radio_link((-1.0, 1.0), (1.0, 1.0), 0.0),
  ]

  expect faded_links(links, smooth_cell, 0).is_empty()
  expect faded_links(links, smooth_cell, 300).keys() == [1]
}
