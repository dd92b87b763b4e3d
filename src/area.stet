// Works out where in the city a joint outage happened.
import ./fade { Faded }
import ./mesh { LinkId, Pair, Point, mm_per_km, whole_mm }

pub type SideKm = F64 where 0.01 <= it <= 1000.0, "must be 0.01 to 1000"

// A grid of squares, one of which is centered on the origin.
pub data Grid { side_km: SideKm }
pub data Square { column: Int, row: Int }

pub fn Grid.square_of(self, point: Point) -> Square {
  Square { column: @index_of(point.x), row: @index_of(point.y) }
}

fn Grid.index_of(self, km: F64) -> Int {
  (whole_mm(km) / whole_mm(@side_km) + 0.5).floor().to_int()
    else panic("a hot spot lies between sites, in bounds")
}

pub fn Grid.center_of(self, square: Square) -> Point {
  Point { x: @km_of(square.column), y: @km_of(square.row) }
}

fn Grid.km_of(self, index: Int) -> F64 { F64(index) * whole_mm(@side_km) / mm_per_km }

// A faded link from each route, and the square that lies midway between their hot spots.
pub data Cause { square: Square, primary_link: LinkId, backup_link: LinkId }

// Blames the two faded links whose hot spots are nearest each other, or in a tie the ones that come
// first on their routes. Returns none unless both routes are down.
pub fn find_cause(pair: Pair, faded: Faded, grid: Grid) -> Cause? {
  claim (result is not none)
    == (pair.primary.any(link => faded.has(link)) and pair.backup.any(link => faded.has(link)))

  // A link that's working, or that's on neither route, is never blamed.
  claim if result is some(cause) {
    pair.primary.has(cause.primary_link)
      and faded.has(cause.primary_link)
      and pair.backup.has(cause.backup_link)
      and faded.has(cause.backup_link)
  }

  // The square is midway between their hot spots, and no other two are nearer each other.
  claim if result is some(cause)
      and faded.has(cause.primary_link)
      and faded.has(cause.backup_link) {
    cause.square == grid.square_of(faded[cause.primary_link].mix(faded[cause.backup_link], 0.5))
  }

  claim every link in pair.primary { is_no_farther(result, link, pair.backup, faded) }

  var nearest: Cause? = none, nearest_mm = 0.0
  for at, primary_link in pair.primary {
    // `nearest_mm` is the gap of the best cause so far, which no pair of links has beaten yet.
    invariant if nearest is some(cause) { identical(nearest_mm, gap_mm(cause, faded)) }
    invariant every link in pair.primary[..at] { is_no_farther(nearest, link, pair.backup, faded) }

    primary_spot = faded.get(primary_link) else continue
    for done, backup_link in pair.backup {
      invariant if nearest is some(cause) { identical(nearest_mm, gap_mm(cause, faded)) }
      invariant every link in pair.primary[..at] {
        is_no_farther(nearest, link, pair.backup, faded)
      }

      invariant is_no_farther(nearest, primary_link, pair.backup[..done], faded)

      backup_spot = faded.get(backup_link) else continue
      mm = mesh.distance_mm(primary_spot, backup_spot)
      if nearest is none or mm < nearest_mm {
        square = grid.square_of(primary_spot.mix(backup_spot, 0.5))
        (nearest, nearest_mm) = (Cause { square, primary_link, backup_link }, mm)
      }
    }
  }

  nearest
}

// Whether the cause's hot spots are as near each other as this link's is to any of the others'.
spec fn is_no_farther(found: Cause?, link: LinkId, others: [LinkId], faded: Faded) -> Bool {
  every other in others {
    if faded.has(link) and faded.has(other) {
      found is some(cause)
        and not (mesh.distance_mm(faded[link], faded[other]) < gap_mm(cause, faded))
    }
  }
}

spec fn gap_mm(cause: Cause, faded: Faded) -> F64 {
  one = faded.get(cause.primary_link) else return F64.infinity()
  other = faded.get(cause.backup_link) else return F64.infinity()
  mesh.distance_mm(one, other)
}

// Blame goes by which links are on each route, and not by the order that they're listed in.
pub proof fn listing_is_ignored(pair: Pair, relisted: Pair, faded: Faded, grid: Grid) {
  require is_permutation(pair.primary, relisted.primary)
  require is_permutation(pair.backup, relisted.backup)
  claim find_cause(pair, faded, grid) == find_cause(relisted, faded, grid)
}
