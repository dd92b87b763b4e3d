// Works out where in the city a joint outage happened.
part proofs/area

import ./fade { Faded }
import ./mesh { LinkId, Pair, Point, mm_per_km, whole_mm }
import ./storm { Cell }

pub type SideKm = F64 where 0.01 <= it <= 1000.0, "must be 0.01 to 1000"

// A grid of squares, one of which is centered on the origin.
pub data Grid { side_km: SideKm }
pub data Square { column: Int, row: Int }

pub fn Grid.square_of(self, point: Point) -> Square {
  Square { column: @index_of(point.x), row: @index_of(point.y) }
}

fn Grid.index_of(self, km: F64) -> Int {
  (whole_mm(km) / whole_mm(@side_km) + 0.5).floor().to_int()
    else panic("a hot spot lies between sites, in bounds")
}

pub fn Grid.center_of(self, square: Square) -> Point {
  Point { x: @km_of(square.column), y: @km_of(square.row) }
}

fn Grid.km_of(self, index: Int) -> F64 { F64(index) * whole_mm(@side_km) / mm_per_km }

// A faded link from each route, and the square that lies midway between their hot spots.
pub data Cause { square: Square, primary_link: LinkId, backup_link: LinkId }

// A cause that may be blamed, with the hot spots of its two links.
pub data Suspect { cause: Cause, primary_spot: Point, backup_spot: Point }

// Returns the two faded links whose hot spots are nearest each other, and any others that are as
// near. Returns none unless both routes are down.
pub fn find_suspects(pair: Pair, faded: Faded, grid: Grid) -> List<Suspect>? {
  claim (result is not none)
    == (pair.primary.any(link => faded.has(link)) and pair.backup.any(link => faded.has(link)))

  claim if result is some(suspects) { are_suspects(suspects, pair, faded, grid) }

  var nearest = List<Suspect>(), nearest_mm = 0.0
  for at, primary_link in pair.primary {
    invariant every suspect in nearest {
      suspect.is_from(pair, faded, grid) and is_level(suspect.gap_mm(), nearest_mm)
    }

    invariant every link in pair.primary[..at] {
      are_nearest(nearest, nearest_mm, link, pair.backup, faded)
    }

    primary_spot = faded.get(primary_link) else continue
    for done, backup_link in pair.backup {
      invariant every suspect in nearest {
        suspect.is_from(pair, faded, grid) and is_level(suspect.gap_mm(), nearest_mm)
      }

      invariant every link in pair.primary[..at] {
        are_nearest(nearest, nearest_mm, link, pair.backup, faded)
      }

      invariant are_nearest(nearest, nearest_mm, primary_link, pair.backup[..done], faded)

      backup_spot = faded.get(backup_link) else continue
      mm = mesh.distance_mm(primary_spot, backup_spot)
      if mm < nearest_mm { nearest.clear() }
      if nearest.is_empty() or mm == nearest_mm {
        square = grid.square_of(primary_spot.mix(backup_spot, 0.5))
        cause = Cause { square, primary_link, backup_link }
        nearest.push(Suspect { cause, primary_spot, backup_spot })
        nearest_mm = mm
      }
    }
  }

  if nearest.is_empty() { none } else { nearest }
}

// No other two hot spots are nearer each other, and none that are as near are left out.
spec fn are_suspects(suspects: [Suspect], pair: Pair, faded: Faded, grid: Grid) -> Bool {
  not suspects.is_empty() and every suspect in suspects {
    suspect.is_from(pair, faded, grid) and every link in pair.primary {
      are_nearest(suspects, suspect.gap_mm(), link, pair.backup, faded)
    }
  }
}

// A link that's working, or that's on neither route, is never a suspect.
spec fn Suspect.is_from(self, pair: Pair, faded: Faded, grid: Grid) -> Bool {
  pair.primary.has(@cause.primary_link)
    and pair.backup.has(@cause.backup_link)
    and identical(faded.get(@cause.primary_link), some(@primary_spot))
    and identical(faded.get(@cause.backup_link), some(@backup_spot))
    and @cause.square == grid.square_of(@primary_spot.mix(@backup_spot, 0.5))
}

spec fn Suspect.gap_mm(self) -> F64 { mesh.distance_mm(@primary_spot, @backup_spot) }

// Unlike `==`, this holds of two NaNs.
spec fn is_level(one: F64, other: F64) -> Bool { one == other or identical(one, other) }

// Whether none of the others' hot spots is nearer than `mm` to this link's, and each that's just as
// near makes a suspect with it.
spec fn are_nearest(
  suspects: [Suspect],
  mm: F64,
  link: LinkId,
  others: [LinkId],
  faded: Faded,
) -> Bool {
  every other in others {
    if faded.has(link) and faded.has(other) {
      gap = mesh.distance_mm(faded[link], faded[other])
      not suspects.is_empty()
        and not (gap < mm)
        and if gap == mm {
          any suspect in suspects {
            suspect.cause.primary_link == link and suspect.cause.backup_link == other
          }
        }
    }
  }
}

// Blames the suspect whose hot spots have the most rain in this second. If that ties too, it goes
// by the study's order of their primary links, and then of their backup links.
pub fn blame(suspects: [Suspect], cell: Cell, second: Int) -> Cause? {
  claim (result is none) == suspects.is_empty()
  claim if result is some(cause) {
    any blamed in suspects {
      blamed.cause == cause and every other in suspects { not other.is_worse(blamed, cell, second) }
    }
  }

  worst = try suspects.min_by(suspect => {
    (-suspect.rain(cell, second), suspect.cause.primary_link, suspect.cause.backup_link)
  })

  worst.cause
}

fn Suspect.rain(self, cell: Cell, second: Int) -> F64 {
  center = cell.center_at(second)
  cell.rate_at(@primary_spot - center) + cell.rate_at(@backup_spot - center)
}

spec fn Suspect.is_worse(self, other: Suspect, cell: Cell, second: Int) -> Bool {
  center = cell.center_at(second)
  here = cell.rate_at(@primary_spot - center) + cell.rate_at(@backup_spot - center)
  there = cell.rate_at(other.primary_spot - center) + cell.rate_at(other.backup_spot - center)
  if here != there {
    here > there
  } else if @cause.primary_link != other.cause.primary_link {
    @cause.primary_link < other.cause.primary_link
  } else {
    @cause.backup_link < other.cause.backup_link
  }
}
