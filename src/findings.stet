// Turns a tally into what an engineer wants to know: the pairs in order of failure, and the areas
// to blame. A tally's causes are in whatever order the workers found them, so every sort here
// breaks all ties.
import json { Json }
import ./area { Cause, Square }
import ./mesh
import ./study { Study }
import ./tally { PairTally, Tally }

pub data Findings {
  seed: Int,
  cells: Int,
  trial_seconds: Int,
  area_km: F64,
  pairs: List<PairFinding>,  // The worst is first.
  links: List<LinkFinding>,  // The worst is first.
}

pub data PairFinding {
  name: Text,
  joint_seconds: Int,
  joint_cells: Int,
  primary_seconds: Int,
  backup_seconds: Int,
  shared_links: List<Text>,  // These are on both routes.
  areas: List<AreaFinding>,  // The worst is first.
}

pub data AreaFinding {
  x_km: F64,
  y_km: F64,
  nearest_site: Text,
  joint_seconds: Int,
  causes: List<CauseFinding>,  // The worst is first.
}

pub data CauseFinding { primary_link: Text, backup_link: Text, joint_seconds: Int }
pub data LinkFinding { name: Text, outage_seconds: Int }

pub Findings is Json

pub fn summarize(plan: Study, seed: Int, totals: Tally) -> Findings {
  links = List.filled_by(plan.mesh.links.size, id => LinkFinding {
    name: plan.mesh.link_name(id),
    outage_seconds: totals.link_seconds[id],
  })

  Findings {
    seed,
    cells: totals.trials,
    trial_seconds: totals.seconds,
    area_km: plan.grid.side_km,
    pairs: rank(totals.pairs.map(counts => describe_pair(plan, counts))),
    links: links.sorted_by(link => -link.outage_seconds),
  }
}

// Pairs that tie stay in the study's order.
fn rank(pairs: [PairFinding]) -> List<PairFinding> {
  claim is_permutation(result, pairs)
  claim every at in 1..result.size { result[at - 1].joint_seconds >= result[at].joint_seconds }

  pairs.sorted_by(pair => (-pair.joint_seconds, -pair.joint_cells))
}

fn describe_pair(plan: Study, counts: PairTally) -> PairFinding {
  claim result.joint_seconds == counts.joint_seconds
  claim result.primary_seconds == counts.primary_seconds
  claim result.backup_seconds == counts.backup_seconds

  shared = Set.of(counts.pair.primary).intersection(Set.of(counts.pair.backup))
  PairFinding {
    name: counts.pair.name,
    joint_seconds: counts.joint_seconds,
    joint_cells: counts.joint_cells,
    primary_seconds: counts.primary_seconds,
    backup_seconds: counts.backup_seconds,
    shared_links: shared.keys().sorted().map(id => plan.mesh.link_name(id)),
    areas: describe_areas(plan, counts.causes),
  }
}

fn describe_areas(plan: Study, causes: Map<Cause, Int>) -> List<AreaFinding> {
  worst_first = causes.entry_list()
    .sorted_by(entry => (-entry.value, entry.key.primary_link, entry.key.backup_link))

  var by_square = Map<Square, List<CauseFinding>>()
  for entry in worst_first {
    by_square.get_or_insert(entry.key.square, []).push(CauseFinding {
      primary_link: plan.mesh.link_name(entry.key.primary_link),
      backup_link: plan.mesh.link_name(entry.key.backup_link),
      joint_seconds: entry.value,
    })
  }

  areas = by_square.map((square, found) => describe_area(plan, square, found))
  areas.sorted_by(found => (-found.joint_seconds, found.x_km, found.y_km))
}

fn describe_area(plan: Study, square: Square, causes: [CauseFinding]) -> AreaFinding {
  center = plan.grid.center_of(square)
  nearest =
    plan.mesh.sites.min_by(site => mesh.distance(site.at, center)) else panic("a study has a site")

  AreaFinding {
    x_km: center.x,
    y_km: center.y,
    nearest_site: nearest.name,
    joint_seconds: causes.sum(cause => cause.joint_seconds),
    causes,
  }
}
