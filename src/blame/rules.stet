// Who is to blame for each second, with no shortcuts. This is only for claims.
part of blame

// Each of the pair's joint seconds in these spells went to its own cause, and to no other.
pub spec fn is_right(causes: Charges, pair: Pair, spells: [Spell], cell: Cell, grid: Grid) -> Bool {
  every cause: Cause {
    charged(causes, cause) == spells.sum(spell => seconds_due(cause, pair, spell, cell, grid))
  }
}

pub spec fn is_total_of(total: Charges, one: Charges, other: Charges) -> Bool {
  every cause: Cause {
    charged(total, cause) == charged(one, cause) + charged(other, cause)
  }
}

spec fn charged(causes: Charges, cause: Cause) -> Int { causes.get(cause) else 0 }

// The spell's seconds in which this cause is the one that's chosen.
spec fn seconds_due(cause: Cause, pair: Pair, spell: Spell, cell: Cell, grid: Grid) -> Int {
  suspects = find_suspects(pair, spell.faded, grid) else return 0
  range_list(spell.start, spell.end).count(second => choose(suspects, cell, second) == cause)
}

// No other two hot spots are nearer each other, and none that are as near are left out.
spec fn are_suspects(suspects: [Suspect], pair: Pair, faded: Faded, grid: Grid) -> Bool {
  not suspects.is_empty() and every suspect in suspects {
    suspect.is_from(pair, faded, grid) and every link in pair.primary {
      are_nearest(suspects, suspect.gap_mm(), link, pair.backup, faded)
    }
  }
}

// A link that's working, or that's on neither route, is never a suspect.
spec fn Suspect.is_from(self, pair: Pair, faded: Faded, grid: Grid) -> Bool {
  pair.primary.has(@cause.primary_link)
    and pair.backup.has(@cause.backup_link)
    and identical(faded.get(@cause.primary_link), some(@primary_spot))
    and identical(faded.get(@cause.backup_link), some(@backup_spot))
    and @cause.square == grid.square_of(@primary_spot.mix(@backup_spot, 0.5))
}

spec fn Suspect.gap_mm(self) -> F64 { mesh.distance_mm(@primary_spot, @backup_spot) }

// Unlike `==`, this holds of two NaNs.
spec fn is_level(one: F64, other: F64) -> Bool { one == other or identical(one, other) }

// Whether none of the others' hot spots is nearer than `mm` to this link's, and each that's just as
// near makes a suspect with it.
spec fn are_nearest(
  suspects: [Suspect],
  mm: F64,
  link: LinkId,
  others: [LinkId],
  faded: Faded,
) -> Bool {
  every other in others {
    if faded.has(link) and faded.has(other) {
      gap = mesh.distance_mm(faded[link], faded[other])
      not suspects.is_empty()
        and not (gap < mm)
        and if gap == mm {
          any suspect in suspects {
            suspect.cause.primary_link == link and suspect.cause.backup_link == other
          }
        }
    }
  }
}

spec fn Suspect.is_worse(self, other: Suspect, cell: Cell, second: Int) -> Bool {
  center = cell.center_at(second)
  here = cell.rate_at(@primary_spot - center) + cell.rate_at(@backup_spot - center)
  there = cell.rate_at(other.primary_spot - center) + cell.rate_at(other.backup_spot - center)
  if here != there {
    here > there
  } else if @cause.primary_link != other.cause.primary_link {
    @cause.primary_link < other.cause.primary_link
  } else {
    @cause.backup_link < other.cause.backup_link
  }
}
