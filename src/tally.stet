// Counts the outage seconds of each link, route and pair.
import ./area { Cause, Grid }
import ./count
import ./fade { Faded }
import ./mesh { LinkId, Mesh, Pair }
import ./trial { Spell }

fn is_down(route: [LinkId], faded: Faded) -> Bool { route.any(link => faded.has(link)) }

pub type PairTally {
  pub readonly pair: Pair,
  pub readonly primary_seconds: Int = 0,
  pub readonly backup_seconds: Int = 0,
  pub readonly joint_seconds: Int = 0,
  pub readonly joint_cells: Int = 0,  // The finished trials that had a joint outage.
  pub readonly causes: Map<Cause, Int> = Map(),  // The joint seconds of each.
  is_hit: Bool = false,  // Whether the trial that's being recorded has had one.
}
  // A pair's joint outage seconds never exceed either route's own.
  claim 0 <= @joint_seconds <= min(@primary_seconds, @backup_seconds)

  // Every joint outage second is charged to exactly one area.
  claim @causes.values().sum() == @joint_seconds
  claim every _, seconds in @causes { seconds > 0 }

  // A cell is only blamed if it caused a joint second, and no joint second is without a cell.
  claim 0 <= @joint_cells and @joint_cells + Int(@is_hit) <= @joint_seconds
  claim if @joint_seconds > 0 { @is_hit or @joint_cells > 0 }

fn PairTally.record(edit self, spell: Spell, grid: Grid) {
  claim has_counted(old self, self, spell)
  claim has_blamed(old self, self, spell, grid)

  if is_down(@pair.primary, spell.faded) { @primary_seconds += spell.seconds() }
  if is_down(@pair.backup, spell.faded) { @backup_seconds += spell.seconds() }
  if area.find_cause(@pair, spell.faded, grid) is some(cause) {
    @joint_seconds += spell.seconds()
    @causes.get_or_insert(cause, 0) += spell.seconds()
    @is_hit = true
  }
}

// A route's outage grows exactly when one of its links is faded, and the joint outage exactly when
// both routes' do.
spec fn has_counted(before: PairTally, after: PairTally, spell: Spell) -> Bool {
  seconds = spell.end - spell.start
  primary = any link in before.pair.primary { spell.faded.has(link) }
  backup = any link in before.pair.backup { spell.faded.has(link) }
  after.pair == before.pair
    and after.primary_seconds == before.primary_seconds + (if primary { seconds } else { 0 })
    and after.backup_seconds == before.backup_seconds + (if backup { seconds } else { 0 })
    and after.joint_seconds == before.joint_seconds + (if primary and backup { seconds } else { 0 })
}

// The seconds go to the spell's cause and no other. A joint outage marks the trial's cell, which
// isn't counted until the trial ends.
spec fn has_blamed(before: PairTally, after: PairTally, spell: Spell, grid: Grid) -> Bool {
  found = area.find_cause(before.pair, spell.faded, grid)
  after.is_hit == (before.is_hit or after.joint_seconds > before.joint_seconds)
    and after.joint_cells == before.joint_cells
    and every cause: Cause {
      (after.causes.get(cause) else 0)
        == (before.causes.get(cause) else 0)
          + (if found == cause { spell.end - spell.start } else { 0 })
    }
}

fn PairTally.end_trial(edit self) {
  if @is_hit { @joint_cells += 1 }
  @is_hit = false
}

// Everything here is a sum of whole numbers, so the order of the trials makes no difference.
pub type Tally {
  grid: Grid,
  pub readonly trials: Int = 0,
  pub readonly seconds: Int = 0,
  pub readonly link_seconds: List<Int>,
  pub readonly pairs: List<PairTally>,
}
  // Nothing is down for longer than the trials lasted.
  claim every down in @link_seconds { 0 <= down <= @seconds }

  // Routes whose outages can't fit side by side in that time are reported as overlapping.
  claim every pair in @pairs {
    pair.primary_seconds + pair.backup_seconds - pair.joint_seconds <= @seconds
  }

// Whether its counts of seconds are those of these spells.
pub spec fn Tally.is_sum_of(self, spells: [Spell]) -> Bool {
  @seconds == spells.sum(spell => spell.end - spell.start)
    and (every link, down in @link_seconds { down == count.by_spell(spells, [link], [link]) })
    and every counts in @pairs {
      counts.primary_seconds == count.by_spell(spells, counts.pair.primary, counts.pair.primary)
        and counts.backup_seconds == count.by_spell(spells, counts.pair.backup, counts.pair.backup)
        and counts.joint_seconds == count.by_spell(spells, counts.pair.primary, counts.pair.backup)
    }
}

pub fn Tally.new(network: Mesh, grid: Grid) -> Tally {
  claim result.trials == 0 and result.seconds == 0
  claim identical(result.grid, grid)
  claim result.link_seconds.size == network.links.size
  claim result.pairs.map(counts => counts.pair) == network.pairs
  claim every counts in result.pairs { counts.primary_seconds == 0 and counts.backup_seconds == 0 }

  Tally {
    grid,
    link_seconds: List.filled(network.links.size, 0),
    pairs: network.pairs.map(pair => PairTally { pair }),
  }
}

// Record all of one trial's spells, and then call `end_trial`, before any other trial's.
pub fn Tally.record(edit self, spell: Spell) {
  claim @seconds == old @seconds + (spell.end - spell.start)
  claim @link_seconds.size == (old @link_seconds).size and @pairs.size == (old @pairs).size
  claim every link, before in old @link_seconds {
    @link_seconds[link]
      == before + (if spell.faded.has(link) { spell.end - spell.start } else { 0 })
  }

  claim every at, before in old @pairs { has_counted(before, @pairs[at], spell) }
  claim every at, before in old @pairs { has_blamed(before, @pairs[at], spell, @grid) }
  claim @trials == old @trials and identical(@grid, old @grid)

  @seconds += spell.seconds()
  for link, edit down in @link_seconds {
    if spell.faded.has(link) { down += spell.seconds() }
  }

  for edit pair in @pairs { pair.record(spell, @grid) }
}

pub fn Tally.end_trial(edit self) {
  // Ending a trial counts it, and its cell for each pair that it hit. It changes no count of
  // seconds.
  claim @trials == old @trials + 1 and identical(@grid, old @grid)
  claim @seconds == old @seconds and @link_seconds == old @link_seconds
  claim @pairs.size == (old @pairs).size
  claim every at, before in old @pairs {
    identical(@pairs[at], PairTally {
      ..before,
      joint_cells: before.joint_cells + Int(before.is_hit),
      is_hit: false,
    })
  }

  @trials += 1
  for edit pair in @pairs { pair.end_trial() }
}

// It doesn't matter to any count of seconds which worker's spells were recorded first.
pub proof fn order_is_ignored(tally: Tally, spells: [Spell], shuffled: [Spell]) {
  require is_permutation(spells, shuffled)
  claim if tally.is_sum_of(spells) { tally.is_sum_of(shuffled) }
}
