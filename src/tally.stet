// Counts the outage seconds of each link, route and pair.
import big { Integer }
import ./area { Grid }
import ./blame { Charges }
import ./count
import ./fade { Faded }
import ./gauge { Reading }
import ./mesh { LinkId, Mesh, Pair }
import ./storm { Cell }
import ./trial { Spell }
import ./weighted { GaugeSums, PairSums }

fn is_down(route: [LinkId], faded: Faded) -> Bool { route.any(link => faded.has(link)) }

pub type PairTally {
  pub readonly pair: Pair,
  pub readonly primary_seconds: Int = 0,
  pub readonly backup_seconds: Int = 0,
  pub readonly joint_seconds: Int = 0,
  pub readonly joint_cells: Int = 0,  // The trials that had a joint outage.
  pub readonly causes: Charges = Map(),
  pub readonly sums: PairSums = PairSums.new(),
}
  // A pair's joint outage seconds never exceed either route's own.
  claim 0 <= @joint_seconds <= min(@primary_seconds, @backup_seconds)

  // Every joint outage second is charged to exactly one area.
  claim @causes.values().sum() == @joint_seconds
  claim every _, seconds in @causes { seconds > 0 }

  // A cell is only blamed if it caused a joint second, and no joint second is without a cell.
  claim 0 <= @joint_cells <= @joint_seconds
  claim if @joint_seconds > 0 { @joint_cells > 0 }

// A route is down exactly when one of its links is faded, and the pair exactly when both routes
// are.
spec fn PairTally.is_sum_of(self, spells: [Spell]) -> Bool {
  @primary_seconds == count.by_spell(spells, @pair.primary, @pair.primary)
    and @backup_seconds == count.by_spell(spells, @pair.backup, @pair.backup)
    and @joint_seconds == count.by_spell(spells, @pair.primary, @pair.backup)
}

// The cell is counted once if at all, and each joint second goes to its own cause.
spec fn PairTally.is_of_one_cell(self, cell: Cell, spells: [Spell], grid: Grid) -> Bool {
  @joint_cells == Int(@joint_seconds > 0) and blame.is_right(@causes, @pair, spells, cell, grid)
}

fn PairTally.of_trial(
  pair: Pair,
  cell: Cell,
  spells: [Spell],
  grid: Grid,
  reading: Reading,
) -> PairTally {
  claim result.pair == pair
    and result.is_sum_of(spells)
    and result.is_of_one_cell(cell, spells, grid)

  var primary_seconds = 0, backup_seconds = 0, joint_seconds = 0, causes = Charges()
  for spell in spells {
    is_primary_down = is_down(pair.primary, spell.faded)
    is_backup_down = is_down(pair.backup, spell.faded)
    if is_primary_down { primary_seconds += spell.seconds() }
    if is_backup_down { backup_seconds += spell.seconds() }
    if is_primary_down and is_backup_down {
      joint_seconds += spell.seconds()
      blame.charge(edit causes, pair, spell, cell, grid)
    }
  }

  joint_cells = Int(joint_seconds > 0)
  sums = PairSums.of_trial(reading, primary_seconds, backup_seconds, joint_seconds)
  PairTally { pair, primary_seconds, backup_seconds, joint_seconds, joint_cells, causes, sums }
}

spec fn PairTally.is_total_of(self, one: PairTally, other: PairTally) -> Bool {
  @pair == one.pair
    and @primary_seconds == one.primary_seconds + other.primary_seconds
    and @backup_seconds == one.backup_seconds + other.backup_seconds
    and @joint_seconds == one.joint_seconds + other.joint_seconds
    and @joint_cells == one.joint_cells + other.joint_cells
    and @sums.is_total_of(one.sums, other.sums)
    and blame.is_total_of(@causes, one.causes, other.causes)
}

fn PairTally.add(edit self, other: PairTally) {
  claim @is_total_of(old self, other)

  @primary_seconds += other.primary_seconds
  @backup_seconds += other.backup_seconds
  @joint_seconds += other.joint_seconds
  @joint_cells += other.joint_cells
  blame.add_charges(edit @causes, other.causes)
  @sums.add(other.sums)
}

// Everything here is a sum of whole numbers, so the order of the trials makes no difference.
pub type Tally {
  pub readonly trials: Int = 0,
  pub readonly seconds: Int = 0,
  pub readonly link_seconds: List<Int>,
  pub readonly link_sums: List<Integer>,  // Σ(w·s) for each link.
  pub readonly pairs: List<PairTally>,
  pub readonly gauge: GaugeSums = GaugeSums.new(),
  pub readonly spells: ProofOnly<List<Spell>> = proof_only([]),  // All that it has counted.
}
  // It has each of those spells' seconds once, and no others.
  claim @is_sum_of(@spells)
  claim @link_sums.size == @link_seconds.size

  // Nothing is down for longer than the trials lasted.
  claim every down in @link_seconds { 0 <= down <= @seconds }

  // Routes whose outages can't fit side by side in that time are reported as overlapping.
  claim every pair in @pairs {
    pair.primary_seconds + pair.backup_seconds - pair.joint_seconds <= @seconds
  }

// Whether its counts of seconds are those of these spells.
pub spec fn Tally.is_sum_of(self, spells: [Spell]) -> Bool {
  @seconds == spells.sum(spell => spell.end - spell.start)
    and (every link, down in @link_seconds { down == count.by_spell(spells, [link], [link]) })
    and every counts in @pairs { counts.is_sum_of(spells) }
}

pub fn Tally.new(network: Mesh) -> Tally {
  claim result.trials == 0 and result.seconds == 0 and result.spells.size == 0
  claim result.link_seconds.size == network.links.size
  claim result.pairs.map(counts => counts.pair) == network.pairs

  Tally {
    link_seconds: List.filled(network.links.size, 0),
    link_sums: List.filled(network.links.size, weighted.zero),
    pairs: network.pairs.map(pair => PairTally { pair }),
  }
}

pub fn Tally.of_trial(
  network: Mesh,
  grid: Grid,
  cell: Cell,
  spells: [Spell],
  reading: Reading,
) -> Tally {
  claim result.trials == 1 and identical(result.spells, spells)
  claim result.link_seconds.size == network.links.size
  claim result.pairs.map(counts => counts.pair) == network.pairs
  claim every counts in result.pairs { counts.is_of_one_cell(cell, spells, grid) }

  link_seconds = count_links(network.links.size, spells)

  // In a large mesh a cell misses most pairs, and those needn't be looked at in every spell.
  pairs = network.pairs.map(pair => {
    if is_spared(pair.primary, link_seconds) and is_spared(pair.backup, link_seconds) {
      PairTally { pair }
    } else {
      PairTally.of_trial(pair, cell, spells, grid, reading)
    }
  })

  prove every counts in pairs { counts.is_sum_of(spells) }
  Tally {
    trials: 1,
    seconds: spells.sum(spell => spell.seconds()),
    link_seconds,
    link_sums: link_seconds.map(down => reading.minute_weight.mul_int(down)),
    pairs,
    gauge: GaugeSums.of_trial(reading),
    spells: proof_only(spells),
  }
}

fn count_links(links: Size, spells: [Spell]) -> List<Int> {
  claim result.size == links
  claim every link, down in result { down == count.by_spell(spells, [link], [link]) }
  claim every link, down in result {
    0 <= down <= spells.sum(spell => spell.end - spell.start) and every spell in spells {
      if spell.faded.has(link) { down > 0 }
    }
  }

  var link_seconds = List.filled(links, 0)
  for spell in spells {
    for link, edit down in link_seconds {
      if spell.faded.has(link) { down += spell.seconds() }
    }
  }

  link_seconds
}

fn is_spared(route: [LinkId], link_seconds: [Int]) -> Bool {
  route.all(link => link_seconds[link] == 0)
}

// Adds the trials of another tally of the same mesh.
pub fn Tally.add(edit self, other: Tally) {
  require other.link_seconds.size == @link_seconds.size and other.pairs.size == @pairs.size
  require every at, counts in @pairs { other.pairs[at].pair == counts.pair }
  claim @trials == old @trials + other.trials and identical(@spells, old @spells + other.spells)
  claim @link_seconds.size == (old @link_seconds).size and @pairs.size == (old @pairs).size
  claim every at, before in old @pairs { @pairs[at].is_total_of(before, other.pairs[at]) }
  claim @gauge.is_total_of(old @gauge, other.gauge)
  claim every link, before in old @link_sums {
    @link_sums[link].value() == before.value() + other.link_sums[link].value()
  }

  @trials += other.trials
  @seconds += other.seconds
  for link, edit down in @link_seconds { down += other.link_seconds[link] }
  for link, edit sum in @link_sums { weighted.add_to(edit sum, other.link_sums[link]) }
  for at, edit counts in @pairs { counts.add(other.pairs[at]) }
  @gauge.add(other.gauge)
  @spells = proof_only(@spells + other.spells)
}

// It doesn't matter to any count of seconds which worker's spells were recorded first.
pub proof fn order_is_ignored(tally: Tally, spells: [Spell], shuffled: [Spell]) {
  require is_permutation(spells, shuffled)
  claim if tally.is_sum_of(spells) { tally.is_sum_of(shuffled) }
}
