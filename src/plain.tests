// Slow, obvious versions of the rules, for other tests to compare with. They take no shortcuts,
// and call none of the code that they check.
import ./attenuation { PowerLaw }
import ./mesh { Link, Point }
import ./storm { Cell }

// Measures every piece of the link.
pub fn loss(link: Link, law: PowerLaw, cell: Cell, second: Int) -> F64 {
  center = cell.start + cell.km_per_second.scale(F64(second))
  length = (link.west - link.east).length()
  pieces = (length / cell.radius_km * 16.0).ceil().to_int() else panic("the length isn't finite")
  var db = 0.0
  for piece in 0..pieces {
    at = link.west.mix(link.east, (F64(piece) + 0.5) / F64(pieces))
    rate = rain_rate(cell, at - center)
    db += law.k * rate.pow(law.alpha) * (length / F64(pieces))
  }

  db
}

pub fn rain_on(place: Point, cell: Cell, second: Int) -> F64 {
  rain_rate(cell, place - (cell.start + cell.km_per_second.scale(F64(second))))
}

fn rain_rate(cell: Cell, offset: Point) -> F64 {
  depth = 1.0 - offset.length_squared() / (cell.radius_km * cell.radius_km)
  if depth <= 0.0 { return 0.0 }
  noise = cell.texture.sample(offset.x, offset.y)
  cell.core_mm_per_h * depth * depth * (1.0 + cell.roughness * noise)
}

pub fn is_faded(link: Link, cell: Cell, second: Int) -> Bool {
  :radio(radio) = link.medium else return false
  loss(link, radio.law, cell, second) > radio.margin_db
}
