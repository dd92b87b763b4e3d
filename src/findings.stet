// Turns a tally into what an engineer wants to know: the pairs in order of failure, and the areas
// to blame. A tally's causes are in whatever order the workers found them, so every sort here
// breaks all ties.
import json { Json }
import ./area { Cause, Square }
import ./mesh
import ./study { Study }
import ./tally { PairTally, Tally }

pub data Findings {
  seed: Int,
  cells: Int,
  trial_seconds: Int,
  area_km: F64,
  pairs: List<PairFinding>,  // The worst is first.
  links: List<LinkFinding>,  // The worst is first.
}

pub data PairFinding {
  name: Text,
  joint_seconds: Int,
  joint_cells: Int,
  primary_seconds: Int,
  backup_seconds: Int,
  shared_links: List<Text>,  // These are on both routes.
  areas: List<AreaFinding>,  // The worst is first.
}

pub data AreaFinding {
  x_km: F64,
  y_km: F64,
  nearest_site: Text,
  joint_seconds: Int,
  causes: List<CauseFinding>,  // The worst is first.
}

pub data CauseFinding { primary_link: Text, backup_link: Text, joint_seconds: Int }
pub data LinkFinding { name: Text, outage_seconds: Int }

pub Findings is Json

pub fn summarize(plan: Study, seed: Int, totals: Tally) -> Findings {
  require totals.link_seconds.size == plan.mesh.links.size

  claim result.seed == seed and identical(result.area_km, plan.grid.side_km)
  claim result.cells == totals.trials and result.trial_seconds == totals.seconds

  // Each link is listed once, with its own seconds under its own name, and the worst is first.
  spec own = range_list(0, plan.mesh.links.size).map(id => LinkFinding {
    name: plan.mesh.links[id].name,
    outage_seconds: totals.link_seconds[id],
  })

  claim is_permutation(result.links, own)
  claim every at in 1..result.links.size {
    result.links[at - 1].outage_seconds >= result.links[at].outage_seconds
  }

  // The same goes for each pair.
  claim result.pairs.size == totals.pairs.size
  claim every counts in totals.pairs {
    any pair in result.pairs { pair.reports(counts) }
  }

  claim every pair in result.pairs {
    any counts in totals.pairs { pair.reports(counts) }
  }

  claim is_ranked(result.pairs)

  // No report shows more joint seconds than either route had.
  claim every pair in result.pairs {
    0 <= pair.joint_seconds <= min(pair.primary_seconds, pair.backup_seconds)
  }

  links = List.filled_by(plan.mesh.links.size, id => LinkFinding {
    name: plan.mesh.link_name(id),
    outage_seconds: totals.link_seconds[id],
  })

  Findings {
    seed,
    cells: totals.trials,
    trial_seconds: totals.seconds,
    area_km: plan.grid.side_km,
    pairs: rank(totals.pairs.map(counts => describe_pair(plan, counts))),
    links: links.sorted_by(link => -link.outage_seconds),
  }
}

spec fn PairFinding.reports(self, counts: PairTally) -> Bool {
  @name == counts.pair.name
    and @joint_seconds == counts.joint_seconds
    and @joint_cells == counts.joint_cells
    and @primary_seconds == counts.primary_seconds
    and @backup_seconds == counts.backup_seconds
}

// More joint seconds come first, and then more cells.
spec fn is_ranked(pairs: [PairFinding]) -> Bool {
  every at in 1..pairs.size {
    pairs[at - 1].joint_seconds > pairs[at].joint_seconds
      or (pairs[at - 1].joint_seconds == pairs[at].joint_seconds
        and pairs[at - 1].joint_cells >= pairs[at].joint_cells)
  }
}

// Pairs that tie stay in the study's order.
fn rank(pairs: [PairFinding]) -> List<PairFinding> {
  claim is_permutation(result, pairs)
  claim is_ranked(result)

  pairs.sorted_by(pair => (-pair.joint_seconds, -pair.joint_cells))
}

fn describe_pair(plan: Study, counts: PairTally) -> PairFinding {
  claim result.reports(counts)

  shared = Set.of(counts.pair.primary).intersection(Set.of(counts.pair.backup))
  PairFinding {
    name: counts.pair.name,
    joint_seconds: counts.joint_seconds,
    joint_cells: counts.joint_cells,
    primary_seconds: counts.primary_seconds,
    backup_seconds: counts.backup_seconds,
    shared_links: shared.keys().sorted().map(id => plan.mesh.link_name(id)),
    areas: describe_areas(plan, counts.causes),
  }
}

fn describe_areas(plan: Study, causes: Map<Cause, Int>) -> List<AreaFinding> {
  worst_first = causes.entry_list()
    .sorted_by(entry => (-entry.value, entry.key.primary_link, entry.key.backup_link))

  var by_square = Map<Square, List<CauseFinding>>()
  for entry in worst_first {
    by_square.get_or_insert(entry.key.square, []).push(CauseFinding {
      primary_link: plan.mesh.link_name(entry.key.primary_link),
      backup_link: plan.mesh.link_name(entry.key.backup_link),
      joint_seconds: entry.value,
    })
  }

  areas = by_square.map((square, found) => describe_area(plan, square, found))
  areas.sorted_by(found => (-found.joint_seconds, found.x_km, found.y_km))
}

fn describe_area(plan: Study, square: Square, causes: [CauseFinding]) -> AreaFinding {
  center = plan.grid.center_of(square)
  nearest =
    plan.mesh.sites.min_by(site => mesh.distance(site.at, center)) else panic("a study has a site")

  AreaFinding {
    x_km: center.x,
    y_km: center.y,
    nearest_site: nearest.name,
    joint_seconds: causes.sum(cause => cause.joint_seconds),
    causes,
  }
}
