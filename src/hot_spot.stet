// Finds where the rain on a link is hardest.
import ./mesh { Link, Point }
import ./storm { Cell }

// This is a tenth of the smallest square's side.
const precision_km = 0.001

// A link under a cell whose center has reached `center`.
pub data Shower { link: read Link, cell: read Cell, center: Point }

// The rain at one place on the link. `along` is 0 at its west end, and 1 at its east end.
data Probe { along: F64, rate: F64 }

// It's raining on some of `first..end`, out of the link's `pieces` equal ones. It's measured at
// their ends and middles. Those can be several squares apart, so each peak is then followed to its
// top.
pub fn Shower.hot_spot(self, first: Int, end: Int, pieces: Int) -> Point {
  halves = F64(2 * pieces)
  probes = List.filled_by(2 * (end - first) + 1, at => @measure(F64(2 * first + at) / halves))

  var hardest = probes[0]
  for at, probe in probes {
    neighbors = probes[max(at - 1, 0)..min(at + 2, probes.size)]
    if probe.rate == 0.0 or neighbors.any(other => other.rate > probe.rate) { continue }
    top = @climb(probe, 1.0 / halves)
    if top.rate > hardest.rate { hardest = top }
  }

  @place(hardest.along)
}

// The top is within `reach` of the start, and each round halves that.
fn Shower.climb(self, start: Probe, reach: F64) -> Probe {
  // Most peaks are at an end of the link, with the rain easing off from there.
  precision = precision_km / @link.length_km()
  if start.along == 0.0 and @measure(precision).rate < start.rate { return start }
  if start.along == 1.0 and @measure(1.0 - precision).rate < start.rate { return start }

  var top = start, step = reach
  while step > precision {
    step /= 2.0
    for other in [@measure(top.along - step), @measure(top.along + step)] {
      if other.rate > top.rate { top = other }
    }
  }

  top
}

// A place that's past an end of the link is measured at that end.
fn Shower.measure(self, along: F64) -> Probe {
  on_link = along.clamp(0.0, 1.0)
  Probe { along: on_link, rate: @cell.rate_at(@place(on_link) - @center) }
}

// `mix` can miss `east` by a rounding error, and links that meet at a site should agree on it.
fn Shower.place(self, along: F64) -> Point {
  if along == 1.0 { @link.east } else { @link.west.mix(@link.east, along) }
}
