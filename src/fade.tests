import ./attenuation { PowerLaw }
import ./samples { radio_link, smooth_cell }

const origin = Point { x: 0.0, y: 0.0 }

// With this law, the loss is the rain's integral along the link.
const linear = Radio { law: PowerLaw { k: 1.0, alpha: 1.0 }, margin_db: 0.0 }

test "the loss through a smooth cell's center is its dome's integral" {
  loss = measure_loss(radio_link((-5.0, 0.0), (5.0, 0.0), 0.0), linear, smooth_cell, origin)
  expect (loss.db - 16.0 / 15.0 * 100.0 * smooth_cell.radius_km).abs() < 0.01
}

test "the hot spot is where the link comes nearest to a smooth cell's center" {
  loss = measure_loss(radio_link((-1.0, 0.5), (7.0, 0.5), 0.0), linear, smooth_cell, origin)
  expect mesh.distance(loss.hot_spot, Point { x: 0.0, y: 0.5 }) < 0.04
}

test "a link is faded past its margin, and not at it" {
  link = radio_link((-1.0, 0.0), (1.0, 0.0), 0.0)
  db = measure_loss(link, linear, smooth_cell, smooth_cell.center_at(300)).db
  expect not is_faded(
    Link { ..link, medium: :radio(Radio { ..linear, margin_db: db }) },
    smooth_cell,
    300,
  )
  expect is_faded(
    Link { ..link, medium: :radio(Radio { ..linear, margin_db: db - 1e-9 }) },
    smooth_cell,
    300,
  )
}

test "rain fades only the weak radio links under it" {
  links = [
    radio_link((-1.0, 0.0), (1.0, 0.0), 90.0),
    radio_link((-1.0, 0.0), (1.0, 0.0), 10.0),
    Link { ..radio_link((-1.0, 0.0), (1.0, 0.0), 0.0), medium: :fiber },
    radio_link((-1.0, 1.0), (1.0, 1.0), 0.0),
  ]

  expect faded_links(links, smooth_cell, 0).is_empty()
  expect faded_links(links, smooth_cell, 300).keys() == [1]
}
