// Which links a rain cell has faded past their margins in one second.
import ./attenuation { PowerLaw }
import ./hot_spot { Shower }
import ./margin { Exposure }
import ./mesh { Link, LinkId, Point, Radio }
import ./storm { Cell }

// A link is measured in pieces this many times shorter than the cell's radius, which puts four
// across the finest feature of its texture.
const pieces_per_radius = 16.0

// The links that are past their margins, each with its hot spot, where the rain on it is hardest.
pub type Faded = Map<LinkId, Point>

pub fn faded_links(links: [Link], cell: Cell, second: Int) -> Faded {
  claim every id, link in links { result.has(id) == is_faded(link, cell, second) }
  claim every id, _ in result { id < links.size }

  var faded = Faded()
  for id, link in links {
    if hot_spot_if_faded(link, cell, second) is some(spot) { faded[id] = spot }
  }

  faded
}

pub fn is_faded(link: Link, cell: Cell, second: Int) -> Bool {
  // A link is faded exactly when its loss in that second is past its margin.
  claim if are_shortcuts_safe(link, cell, second) { result == margin.is_past(link, cell, second) }

  hot_spot_if_faded(link, cell, second) is not none
}

// What the shortcuts take for granted: that there's no loss outside the wet stretch, and no more
// than its ceiling inside. That rests on geometry and on `pow`, so it's only tested.
spec fn are_shortcuts_safe(link: Link, cell: Cell, second: Int) -> Bool {
  :radio(radio) = link.medium else return true
  exposure = Exposure { link, law: radio.law, cell, center: cell.center_at(second) }
  wet = wet_stretch(link, cell, exposure.center) else return exposure.db() == 0.0
  is_dry_outside(exposure, wet) and exposure.db() <= wet.most_db(radio.law)
}

spec fn is_dry_outside(exposure: Exposure, wet: Stretch) -> Bool {
  exposure.is_dry(0, wet.first) and exposure.is_dry(wet.end, exposure.pieces())
}

fn hot_spot_if_faded(link: Link, cell: Cell, second: Int) -> Point? {
  :radio(radio) = link.medium else return none
  center = cell.center_at(second)
  wet = try wet_stretch(link, cell, center)

  // Usually even the hardest rain possible can't use up the margin, and this is far quicker than
  // measuring.
  if wet.most_db(radio.law) <= radio.margin_db { return none }

  if measure_loss(link, radio, cell, center, wet) > radio.margin_db {
    Shower { link, cell, center }.hot_spot(wet.first, wet.end, wet.pieces)
  } else {
    none
  }
}

// The pieces `first..end`, of a link's `pieces` equal ones. It isn't raining on the rest.
data Stretch { first: Int, end: Int, pieces: Int, piece_km: F64, rate_ceiling: F64 }

fn Stretch.length_km(self) -> F64 { F64(@end - @first) * @piece_km }

// The extra tenth of a percent covers rounding.
fn Stretch.most_db(self, law: PowerLaw) -> F64 {
  law.db_per_km(@rate_ceiling) * @length_km() * 1.001
}

// Returns none if the cell doesn't touch the link.
fn wet_stretch(link: Link, cell: Cell, center: Point) -> Stretch? {
  course = link.east - link.west
  abreast = (center - link.west).dot(course) / course.length_squared()  // 0 is west, and 1 east.
  nearest = link.west.mix(link.east, abreast.clamp(0.0, 1.0))
  rate_ceiling = cell.rate_ceiling(nearest - center)
  if rate_ceiling == 0.0 { return none }

  length = link.length_km()
  pieces = (length / cell.radius_km * pieces_per_radius).ceil().to_int(1, 1 << 32)
    else panic("the bounds on sites and storms limit the pieces")

  // The cell may reach past either end of the link, so its edges are clamped to them.
  reach = cell.radius_km / length
  first = ((abreast - reach) * F64(pieces)).floor().to_int_clamped(0, pieces)
  end = ((abreast + reach) * F64(pieces)).ceil().to_int_clamped(0, pieces)
  Stretch { first, end, pieces, piece_km: length / F64(pieces), rate_ceiling }
}

// Adds up the loss along the link, taking the rain in the middle of each piece for all of it.
fn measure_loss(link: Link, radio: Radio, cell: Cell, center: Point, wet: Stretch) -> F64 {
  spec exposure = Exposure { link, law: radio.law, cell, center }
  proved require wet.pieces == exposure.pieces()
  proved require 0 <= wet.first <= wet.pieces and 0 <= wet.end <= wet.pieces
  proved require identical(wet.piece_km, link.length_km() / F64(wet.pieces))
  claim if is_dry_outside(exposure, wet) { identical(result, exposure.db()) }

  // The pieces on either side of the stretch can be left out of the sum.
  proof margin.dry_pieces_add_nothing(exposure, 0, wet.first)
  proof margin.dry_pieces_add_nothing(exposure, max(wet.first, wet.end), wet.pieces)
  var db = 0.0
  for piece in wet.first..wet.end {
    invariant if is_dry_outside(exposure, wet) { identical(db, exposure.db_before(piece)) }

    at = link.west.mix(link.east, (F64(piece) + 0.5) / F64(wet.pieces))
    db += radio.law.db_per_km(cell.rate_at(at - center)) * wet.piece_km
  }

  db
}
