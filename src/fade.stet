// Which links a rain cell has faded past their margins in one second.
import ./mesh { Link, LinkId, Point, Radio }
import ./storm { Cell }

// A link is measured in pieces this many times shorter than the cell's radius, which puts four
// across the finest feature of its texture.
const pieces_per_radius = 16.0

// The links that are past their margins, each with its hot spot, where the rain on it is hardest.
pub type Faded = Map<LinkId, Point>

pub fn faded_links(links: [Link], cell: Cell, second: Int) -> Faded {
  claim every id, link in links { result.has(id) == is_faded(link, cell, second) }

  var faded = Faded()
  for id, link in links {
    if hot_spot_if_faded(link, cell, second) is some(hot_spot) { faded[id] = hot_spot }
  }

  faded
}

pub fn is_faded(link: Link, cell: Cell, second: Int) -> Bool {
  hot_spot_if_faded(link, cell, second) is not none
}

// A loss that just equals the margin isn't past it.
fn hot_spot_if_faded(link: Link, cell: Cell, second: Int) -> Point? {
  :radio(radio) = link.medium else return none
  loss = measure_loss(link, radio, cell, cell.center_at(second))
  if loss.db > radio.margin_db { loss.hot_spot } else { none }
}

data Loss { db: F64, hot_spot: Point }

// Adds up the loss along the link, taking the rain in the middle of each piece for all of it.
fn measure_loss(link: Link, radio: Radio, cell: Cell, center: Point) -> Loss {
  length = link.length_km()
  pieces = (length / cell.radius_km * pieces_per_radius).ceil().to_int()
    else panic("the bounds on sites and storms limit the pieces")

  var loss = Loss { db: 0.0, hot_spot: link.from }, hardest = 0.0
  for piece in 0..pieces {
    at = link.from.mix(link.to, (F64(piece) + 0.5) / F64(pieces))
    rate = cell.rate_at(at - center)
    loss.db += radio.law.db_per_km(rate) * length / F64(pieces)
    if rate > hardest { (hardest, loss.hot_spot) = (rate, at) }
  }

  loss
}
