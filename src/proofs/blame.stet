// Shows that a pair has the same suspects however it's listed, and that their order isn't used.
part of blame

// Blame goes by which links are on each route, and not by the order that they're listed in.
pub proof fn listing_is_ignored(
  pair: Pair,
  relisted: Pair,
  faded: Faded,
  grid: Grid,
  cell: Cell,
  second: Int,
) {
  require is_permutation(pair.primary, relisted.primary)
  require is_permutation(pair.backup, relisted.backup)
  claim if find_suspects(pair, faded, grid) returns some(one)
      and find_suspects(relisted, faded, grid) returns some(other)
      and (every suspect in one { suspect.is_measured(cell, second) })
      and (every suspect in other { suspect.is_measured(cell, second) }) {
    choose(one, cell, second) == choose(other, cell, second)
  }

  if find_suspects(pair, faded, grid) returns some(one)
      and find_suspects(relisted, faded, grid) returns some(other)
      and (every suspect in one { suspect.is_measured(cell, second) })
      and (every suspect in other { suspect.is_measured(cell, second) }) {
    prove every suspect in one { is_among(suspect, other) } by {
      is_still_a_suspect(suspect, one, pair, other, relisted, faded, grid)
    }

    prove every suspect in other { is_among(suspect, one) } by {
      is_still_a_suspect(suspect, other, relisted, one, pair, faded, grid)
    }

    same_suspects_same_blame(one, other, pair, relisted, faded, grid, cell, second)
  }
}

// The bounds on sites and storms rule out a NaN, but the prover can't see that.
spec fn Suspect.is_measured(self, cell: Cell, second: Int) -> Bool {
  not @gap_mm().is_nan() and not @rain(cell, second).is_nan()
}

spec fn is_among(suspect: Suspect, suspects: [Suspect]) -> Bool {
  any other in suspects { identical(suspect, other) }
}

proof fn is_still_a_suspect(
  suspect: Suspect,
  one: [Suspect],
  pair: Pair,
  other: [Suspect],
  relisted: Pair,
  faded: Faded,
  grid: Grid,
) {
  require is_among(suspect, one), not suspect.gap_mm().is_nan()
  require are_suspects(one, pair, faded, grid), are_suspects(other, relisted, faded, grid)
  require is_permutation(pair.primary, relisted.primary),
    is_permutation(pair.backup, relisted.backup)
  require not other[0].gap_mm().is_nan()
  claim is_among(suspect, other)

  // Each is a candidate under the other's listing too, so neither can be the nearer.
  first = other[0]
  prove suspect.is_from(relisted, faded, grid)
  prove first.is_from(relisted, faded, grid)
  prove are_nearest(one, suspect.gap_mm(), first.cause.primary_link, pair.backup, faded)
  prove are_nearest(other, first.gap_mm(), suspect.cause.primary_link, relisted.backup, faded)
}

proof fn same_suspects_same_blame(
  one: [Suspect],
  other: [Suspect],
  pair: Pair,
  relisted: Pair,
  faded: Faded,
  grid: Grid,
  cell: Cell,
  second: Int,
) {
  require every suspect in one {
    is_among(suspect, other)
      and suspect.is_from(pair, faded, grid)
      and suspect.is_measured(cell, second)
  }

  require every suspect in other {
    is_among(suspect, one) and suspect.is_from(relisted, faded, grid)
  }

  claim if choose(one, cell, second) returns some(a)
      and choose(other, cell, second) returns some(b) {
    a == b
  }
}
