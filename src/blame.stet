// Charges each second of a joint outage to a faded link from each route, and to the square between
// them.
part blame/rules, proofs/blame

import ./area { Grid, Square }
import ./fade { Faded }
import ./mesh { LinkId, Pair, Point }
import ./storm { Cell }
import ./trial { Spell }

// A faded link from each route, and the square that lies midway between their hot spots.
pub data Cause { square: Square, primary_link: LinkId, backup_link: LinkId }

// The joint seconds that each cause has been charged.
pub type Charges = Map<Cause, Int>

// Charges each second of a spell in which both of the pair's routes are down.
pub fn charge(edit causes: Charges, pair: Pair, spell: Spell, cell: Cell, grid: Grid) {
  claim causes.values().sum() == (old causes).values().sum() + spell.end - spell.start
  claim if every _, seconds in old causes { seconds > 0 } {
    every _, seconds in causes { seconds > 0 }
  }

  claim every cause: Cause {
    charged(causes, cause)
      == charged(old causes, cause) + seconds_due(cause, pair, spell, cell, grid)
  }

  suspects = find_suspects(pair, spell.faded, grid) else panic("both routes are down")

  // This is only for speed. A lone suspect would be chosen in every second.
  if suspects is [only] {
    causes.get_or_insert(only.cause, 0) += spell.seconds()
    return
  }

  // A spell's hot spots stay put while the rain on them changes, so a tie is settled every second.
  for second in spell.start..spell.end {
    invariant every other: Cause {
      charged(causes, other)
        == charged(old causes, other)
          + range_list(spell.start, second).count(done => choose(suspects, cell, done) == other)
    }

    cause = choose(suspects, cell, second) else panic("there's a suspect")
    causes.get_or_insert(cause, 0) += 1
  }
}

pub fn add_charges(edit causes: Charges, more: Charges) {
  claim causes.values().sum() == (old causes).values().sum() + more.values().sum()
  claim every cause: Cause {
    causes.has(cause) == ((old causes).has(cause) or more.has(cause))
      and charged(causes, cause) == charged(old causes, cause) + charged(more, cause)
  }

  for cause, seconds in more { causes.get_or_insert(cause, 0) += seconds }
}

// A cause that may be blamed, with the hot spots of its two links.
data Suspect { cause: Cause, primary_spot: Point, backup_spot: Point }

// Returns the two faded links whose hot spots are nearest each other, and any others that are as
// near. Returns none unless both routes are down.
fn find_suspects(pair: Pair, faded: Faded, grid: Grid) -> List<Suspect>? {
  claim (result is not none)
    == (pair.primary.any(link => faded.has(link)) and pair.backup.any(link => faded.has(link)))

  claim if result is some(suspects) { are_suspects(suspects, pair, faded, grid) }

  var nearest = List<Suspect>(), nearest_mm = 0.0
  for at, primary_link in pair.primary {
    invariant every suspect in nearest {
      suspect.is_from(pair, faded, grid) and is_level(suspect.gap_mm(), nearest_mm)
    }

    invariant every link in pair.primary[..at] {
      are_nearest(nearest, nearest_mm, link, pair.backup, faded)
    }

    primary_spot = faded.get(primary_link) else continue
    for done, backup_link in pair.backup {
      invariant every suspect in nearest {
        suspect.is_from(pair, faded, grid) and is_level(suspect.gap_mm(), nearest_mm)
      }

      invariant every link in pair.primary[..at] {
        are_nearest(nearest, nearest_mm, link, pair.backup, faded)
      }

      invariant are_nearest(nearest, nearest_mm, primary_link, pair.backup[..done], faded)

      backup_spot = faded.get(backup_link) else continue
      mm = mesh.distance_mm(primary_spot, backup_spot)
      if mm < nearest_mm { nearest.clear() }
      if nearest.is_empty() or mm == nearest_mm {
        square = grid.square_of(primary_spot.mix(backup_spot, 0.5))
        cause = Cause { square, primary_link, backup_link }
        nearest.push(Suspect { cause, primary_spot, backup_spot })
        nearest_mm = mm
      }
    }
  }

  if nearest.is_empty() { none } else { nearest }
}

// Blames the suspect whose hot spots have the most rain in this second. If that ties too, it goes
// by the study's order of their primary links, and then of their backup links.
fn choose(suspects: [Suspect], cell: Cell, second: Int) -> Cause? {
  claim (result is none) == suspects.is_empty()
  claim if result is some(cause) {
    any blamed in suspects {
      blamed.cause == cause and every other in suspects { not other.is_worse(blamed, cell, second) }
    }
  }

  // With no tie, the rain needn't be measured. That could panic for all the prover knows, so this
  // is what lets it check the shortcut in `charge`.
  if suspects is [only] { return only.cause }

  worst = try suspects.min_by(suspect => {
    (-suspect.rain(cell, second), suspect.cause.primary_link, suspect.cause.backup_link)
  })

  worst.cause
}

fn Suspect.rain(self, cell: Cell, second: Int) -> F64 {
  center = cell.center_at(second)
  cell.rate_at(@primary_spot - center) + cell.rate_at(@backup_spot - center)
}
