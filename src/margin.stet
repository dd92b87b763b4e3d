// What it means for a link to be past its margin, with no shortcuts. This is only for claims.
import ./attenuation { PowerLaw }
import ./mesh { Link, Point }
import ./storm { Cell }

// A loss that just equals the margin isn't past it, and rain costs a fiber link nothing.
pub spec fn is_past(link: Link, cell: Cell, second: Int) -> Bool {
  :radio(radio) = link.medium else return false
  center = cell.start + cell.km_per_second.scale(F64(second))
  Exposure { link, law: radio.law, cell, center }.db() > radio.margin_db
}

// A radio link under a cell whose center has reached `center`.
pub spec data Exposure { link: Link, law: PowerLaw, cell: Cell, center: Point }

pub spec fn Exposure.db(self) -> F64 { @db_before(@pieces()) }

// The link is cut into equal pieces, none longer than a sixteenth of the cell's radius.
pub spec fn Exposure.pieces(self) -> Int {
  (@link.length_km() / @cell.radius_km * 16.0).ceil().to_int(1, 1 << 32) else 0
}

// The loss on all the pieces before `end`.
pub spec fn Exposure.db_before(self, end: Int) -> F64 {
  claim not identical(result, -0.0)  // So adding a zero changes nothing.

  if end <= 0 or end > @pieces() { return 0.0 }
  @db_before(end - 1) + @db_on(end - 1)
}

// The rain in the middle of a piece counts for all of it.
pub spec fn Exposure.db_on(self, piece: Int) -> F64 {
  middle = @link.west.mix(@link.east, (F64(piece) + 0.5) / F64(@pieces()))
  @law.k * @cell.rate_at(middle - @center).pow(@law.alpha) * (@link.length_km() / F64(@pieces()))
}

pub spec fn Exposure.is_dry(self, first: Int, end: Int) -> Bool {
  every piece in 0..@pieces() {
    if first <= piece < end { @db_on(piece) == 0.0 }
  }
}

pub proof fn dry_pieces_add_nothing(exposure: Exposure, first: Int, end: Int) {
  require 0 <= first <= end <= exposure.pieces()
  claim if exposure.is_dry(first, end) {
    identical(exposure.db_before(end), exposure.db_before(first))
  }

  if first < end and exposure.is_dry(first, end) {
    dry_pieces_add_nothing(exposure, first, end - 1)
    zero_adds_nothing(exposure.db_before(end - 1), exposure.db_on(end - 1))
  }
}

proof fn zero_adds_nothing(sum: F64, zero: F64) {
  require zero == 0.0, not identical(sum, -0.0)
  claim identical(sum + zero, sum)
}
