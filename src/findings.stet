// Turns a tally into what an engineer wants to know: the pairs in order of failure, and the areas
// to blame. A tally's causes are in whatever order the workers found them, so every sort here
// breaks all ties.
import json { Json }
import ./area { Grid, Square }
import ./blame { Cause, Charges }
import ./gauge { Rate }
import ./mesh { LinkId, Point, Promise }
import ./study { Study }
import ./tally { PairTally, Tally }
import ./yearly { Scale, Yearly }

pub data Findings {
  seed: Int,
  cells: Int,
  trial_seconds: Int,
  area_km: F64,
  pairs: List<PairFinding>,  // The worst is first.
  links: List<LinkFinding>,  // The worst is first.
  year: Year,
}

// This alone says whether there are yearly figures.
pub type Year = no_rate | too_few_wet_cells(Basis) | scaled(Basis, Figures)

pub data Basis { rate: Rate, wet_cells: Int }

// Each list is in the same order as the findings' own.
pub data Figures { pairs: List<Yearly>, link_minutes: List<F64> }

pub data PairFinding {
  name: Text,
  joint_seconds: Int,
  joint_cells: Int,
  primary_seconds: Int,
  backup_seconds: Int,
  shared_links: List<Text>,  // These are on both routes.
  areas: List<AreaFinding>,  // The worst is first.
  promise: Promise? = none,
}

pub data AreaFinding {
  x_km: F64,
  y_km: F64,
  nearest_site: Text,
  joint_seconds: Int,
  causes: List<CauseFinding>,  // The worst is first.
}

pub data CauseFinding { primary_link: Text, backup_link: Text, joint_seconds: Int }
pub data LinkFinding { name: Text, outage_seconds: Int }

// Only the text report repeats the promise.
pub PairFinding is Json { skip promise }
pub LinkFinding is Json

pub fn summarize(plan: Study, seed: Int, totals: Tally) -> Findings {
  require totals.link_seconds.size == plan.mesh.links.size

  claim result.seed == seed and identical(result.area_km, plan.grid.side_km)
  claim result.cells == totals.trials and result.trial_seconds == totals.seconds

  // Each link is listed once, with its own seconds under its own name, and the worst is first.
  spec own = range_list(0, plan.mesh.links.size).map(id => LinkFinding {
    name: plan.mesh.links[id].name,
    outage_seconds: totals.link_seconds[id],
  })

  claim is_permutation(result.links, own)
  claim every at in 1..result.links.size {
    result.links[at - 1].outage_seconds >= result.links[at].outage_seconds
  }

  // The same goes for each pair.
  claim result.pairs.size == totals.pairs.size
  claim every counts in totals.pairs {
    any pair in result.pairs { pair.reports(counts, plan.grid) }
  }

  claim every pair in result.pairs {
    any counts in totals.pairs { pair.reports(counts, plan.grid) }
  }

  claim is_ranked(result.pairs)

  // No report shows more joint seconds than either route had.
  claim every pair in result.pairs {
    0 <= pair.joint_seconds <= min(pair.primary_seconds, pair.backup_seconds)
  }

  // There are yearly figures exactly if there's a rate and there are enough wet cells.
  claim (result.year is :scaled(_, _)) == (plan.rate is not none and totals.gauge.wet_cells >= 30)

  // Then every pair has them. Its verdict is on its own promise, and goes by its own range.
  claim if result.year is :scaled(_, figures) {
    figures.pairs.size == result.pairs.size
      and every at, pair in result.pairs { figures.pairs[at].is_sound(pair.promise) }
  }

  // And every link has its own minutes.
  claim if result.year is :scaled(_, figures) {
    Scale.of(totals.gauge) is some(scale)
      and figures.link_minutes.size == result.links.size
      and every at, link in result.links {
        any id, sum in totals.link_sums {
          link == own[id] and identical(figures.link_minutes[at], scale.link_minutes(sum))
        }
      }
  }

  // A pair's areas add up to its joint seconds.
  claim every pair in result.pairs {
    pair.areas.sum(found => found.joint_seconds) == pair.joint_seconds and are_in_order(pair.areas)
  }

  pairs = rank(totals.pairs)
  ids = List.filled_by(plan.mesh.links.size, id => LinkId(id))
  links = ids.sorted_by(id => -totals.link_seconds[id])
  Findings {
    seed,
    cells: totals.trials,
    trial_seconds: totals.seconds,
    area_km: plan.grid.side_km,
    pairs: pairs.map(counts => describe_pair(plan, counts)),
    links: links.map(id => LinkFinding {
      name: plan.mesh.link_name(id),
      outage_seconds: totals.link_seconds[id],
    }),
    year: describe_year(plan, totals, pairs, links),
  }
}

// The pairs and links are given in the order that they're listed in.
fn describe_year(plan: Study, totals: Tally, pairs: [PairTally], links: [LinkId]) -> Year {
  claim if result is :scaled(_, figures) {
    figures.pairs.size == pairs.size
      and every at, counts in pairs { figures.pairs[at].is_sound(counts.pair.promise) }
  }

  rate = plan.rate else return :no_rate
  basis = Basis { rate, wet_cells: totals.gauge.wet_cells }
  scale = Scale.of(totals.gauge) else return :too_few_wet_cells(basis)
  figures = Figures {
    pairs: pairs.map(counts => scale.pair_figures(plan.mesh, counts.pair, counts.sums)),
    link_minutes: links.map(id => scale.link_minutes(totals.link_sums[id])),
  }

  :scaled(basis, figures)
}

spec fn PairFinding.reports(self, counts: PairTally, grid: Grid) -> Bool {
  @name == counts.pair.name
    and @joint_seconds == counts.joint_seconds
    and @joint_cells == counts.joint_cells
    and @primary_seconds == counts.primary_seconds
    and @backup_seconds == counts.backup_seconds
    and identical(@promise, counts.pair.promise)
    and every found in @areas { found.is_from(counts.causes, grid) }
}

// More joint seconds come first, and then more cells.
spec fn is_ranked(pairs: [PairFinding]) -> Bool {
  every at in 1..pairs.size {
    pairs[at - 1].joint_seconds > pairs[at].joint_seconds
      or (pairs[at - 1].joint_seconds == pairs[at].joint_seconds
        and pairs[at - 1].joint_cells >= pairs[at].joint_cells)
  }
}

// Pairs that tie stay in the study's order.
fn rank(pairs: [PairTally]) -> List<PairTally> {
  claim is_permutation(result, pairs)

  pairs.sorted_by(pair => (-pair.joint_seconds, -pair.joint_cells))
}

fn describe_pair(plan: Study, counts: PairTally) -> PairFinding {
  claim result.reports(counts, plan.grid)
  claim result.areas.sum(found => found.joint_seconds) == counts.joint_seconds
  claim are_in_order(result.areas)

  shared = Set.of(counts.pair.primary).intersection(Set.of(counts.pair.backup))
  PairFinding {
    name: counts.pair.name,
    joint_seconds: counts.joint_seconds,
    joint_cells: counts.joint_cells,
    primary_seconds: counts.primary_seconds,
    backup_seconds: counts.backup_seconds,
    shared_links: shared.keys().sorted().map(id => plan.mesh.link_name(id)),
    areas: describe_areas(plan, counts.causes),
    promise: counts.pair.promise,
  }
}

// A cause, and the seconds that it was charged.
type Charge = MapEntry<Cause, Int>

fn describe_areas(plan: Study, causes: Charges) -> List<AreaFinding> {
  claim result.sum(found => found.joint_seconds) == causes.values().sum()
  claim are_in_order(result)
  claim every found in result { found.is_from(causes, plan.grid) }

  worst_first = causes.entry_list()
    .sorted_by(charge => (-charge.value, charge.key.primary_link, charge.key.backup_link))

  by_square = worst_first.group_by(charge => charge.key.square)
  proof sum_by_groups(worst_first, charge => charge.key.square, by_square, charge => charge.value)
  groups = by_square.entry_list()
  var areas = List<AreaFinding>()
  for at, group in groups {
    invariant areas.sum(found => found.joint_seconds)
      == groups[..at].sum(done => done.value.sum(charge => charge.value))
    invariant every found in areas { not found.x_km.is_nan() and not found.y_km.is_nan() }
    invariant every found in areas { found.is_from(causes, plan.grid) }

    prove identical(group.value, worst_first.filter(charge => charge.key.square == group.key))
    proof permutation_filter(
      worst_first,
      causes.entry_list(),
      charge => charge.key.square == group.key,
    )
    prove group.value.size > 0
      and group.value[0].key.square == group.key
      and causes.keys().has(group.value[0].key)
    areas.push(describe_area(plan, group.key, group.value))
    prove areas[areas.size - 1].is_from(causes, plan.grid)
  }

  rank_areas(areas)
}

fn rank_areas(areas: [AreaFinding]) -> List<AreaFinding> {
  proved require every found in areas { not found.x_km.is_nan() and not found.y_km.is_nan() }
  claim is_permutation(result, areas)
  claim are_in_order(result)

  areas.sorted_by(found => (-found.joint_seconds, found.x_km, found.y_km))
}

// The area is at the center of some cause's square, and has all the seconds charged to that square.
spec fn AreaFinding.is_from(self, causes: Charges, grid: Grid) -> Bool {
  any cause in causes.keys() {
    charges = causes.entry_list().filter(charge => charge.key.square == cause.square)
    identical(Point { x: @x_km, y: @y_km }, grid.center_of(cause.square))
      and @joint_seconds == charges.sum(charge => charge.value)
  }
}

// The worst is first. Areas that tie go from west to east, and then from south to north.
spec fn are_in_order(areas: [AreaFinding]) -> Bool {
  every at in 1..areas.size {
    (one, next) = (areas[at - 1], areas[at])
    if one.joint_seconds != next.joint_seconds {
      one.joint_seconds > next.joint_seconds
    } else if one.x_km != next.x_km {
      one.x_km < next.x_km
    } else {
      one.y_km <= next.y_km
    }
  }
}

fn describe_area(plan: Study, square: Square, charges: [Charge]) -> AreaFinding {
  claim identical(Point { x: result.x_km, y: result.y_km }, plan.grid.center_of(square))
  claim not result.x_km.is_nan() and not result.y_km.is_nan()
  claim result.joint_seconds == charges.sum(charge => charge.value)

  center = plan.grid.center_of(square)
  nearest = plan.mesh.sites.min_by(site => mesh.distance_mm(site.at, center))
    else panic("a study has a site")

  AreaFinding {
    x_km: center.x,
    y_km: center.y,
    nearest_site: nearest.name,
    joint_seconds: charges.sum(charge => charge.value),
    causes: charges.map(charge => CauseFinding {
      primary_link: plan.mesh.link_name(charge.key.primary_link),
      backup_link: plan.mesh.link_name(charge.key.backup_link),
      joint_seconds: charge.value,
    }),
  }
}
