// Shows that a pair has the same suspects however it's listed, and that their order isn't used.
part of area

spec fn is_among(suspect: Suspect, suspects: [Suspect]) -> Bool {
  any other in suspects { identical(suspect, other) }
}

proof fn is_still_a_suspect(
  suspect: Suspect,
  one: [Suspect],
  pair: Pair,
  other: [Suspect],
  relisted: Pair,
  faded: Faded,
  grid: Grid,
) {
  require is_among(suspect, one), not suspect.gap_mm().is_nan()
  require are_suspects(one, pair, faded, grid), are_suspects(other, relisted, faded, grid)
  require is_permutation(pair.primary, relisted.primary),
    is_permutation(pair.backup, relisted.backup)
  require not other[0].gap_mm().is_nan()
  claim is_among(suspect, other)

  first = other[0]
  prove suspect.is_from(pair, faded, grid)
  prove suspect.is_from(relisted, faded, grid)
  prove first.is_from(relisted, faded, grid)
  prove first.is_from(pair, faded, grid)
  prove are_nearest(one, suspect.gap_mm(), first.cause.primary_link, pair.backup, faded)
  prove are_nearest(other, first.gap_mm(), suspect.cause.primary_link, relisted.backup, faded)
  prove not (first.gap_mm() < suspect.gap_mm())
  prove not (suspect.gap_mm() < first.gap_mm())
  prove suspect.gap_mm() == first.gap_mm()
  prove any twin in other {
    twin.cause.primary_link == suspect.cause.primary_link
      and twin.cause.backup_link == suspect.cause.backup_link
  }

  prove every twin in other {
    if twin.cause.primary_link == suspect.cause.primary_link
        and twin.cause.backup_link == suspect.cause.backup_link {
      identical(suspect, twin)
    }
  }
}

proof fn same_suspects_same_blame(
  one: [Suspect],
  other: [Suspect],
  pair: Pair,
  relisted: Pair,
  faded: Faded,
  grid: Grid,
  cell: Cell,
  second: Int,
) {
  require every suspect in one {
    is_among(suspect, other)
      and suspect.is_from(pair, faded, grid)
      and suspect.is_measured(cell, second)
  }

  require every suspect in other {
    is_among(suspect, one) and suspect.is_from(relisted, faded, grid)
  }

  claim if blame(one, cell, second) returns some(a) and blame(other, cell, second) returns some(b) {
    a == b
  }
}
