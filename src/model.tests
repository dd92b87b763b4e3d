// Works out a whole run's JSON from SPEC.md and NOTES.md, one second at a time. Of the real
// code, it only uses `draw_cell`, and the place of a faded link's hot spot.
import format { Flat }
import ./circle { Circle }
import ./fade
import ./findings { AreaFinding, CauseFinding, LinkFinding, PairFinding }
import ./json_report { LinkRow, PairRow, Report }
import ./mesh { Link, Mesh, Pair, Point }
import ./plain
import ./storm { Cell }
import ./study { Study }

// One second of one trial, with the hot spot of each link that's past its margin.
data Second { trial: Int, spots: List<Spot?> }
data Spot { at: Point, rain: F64 }

// One second of a joint outage.
data Joint { trial: Int, column: Int, row: Int, primary: Int, backup: Int }

// `given` is the circle that the study's file gives, if any.
pub fn report_of(plan: Study, given: Circle?, seed: Int, cells: Int) -> Report {
  var seconds = List<Second>()
  for trial in 0..cells {
    cell = plan.storms.draw_cell(given else circle_of(plan.mesh), seed, trial)
    for second in 0..cell.seconds {
      spots = plan.mesh.links.map(link => hot_spot(link, cell, second))
      seconds.push(Second { trial, spots })
    }
  }

  links = List.filled_by(plan.mesh.links.size, id => LinkFinding {
    name: plan.mesh.links[id].name,
    outage_seconds: seconds.count(second => second.spots[id] is not none),
  })

  // The sorts are stable, so each one's order breaks the ties of the next.
  pairs = plan.mesh.pairs.map(pair => pair_finding(plan, pair, seconds))
  ranked = pairs.sorted_by(pair => -pair.joint_cells).sorted_by(pair => -pair.joint_seconds)
  Report {
    seed,
    cells,
    trial_seconds: seconds.size,
    area_km: plan.grid.side_km,
    pairs: ranked.map(pair => PairRow { counts: Flat(pair) }),
    links: links
      .sorted_by(link => -link.outage_seconds)
      .map(link => LinkRow { counts: Flat(link) }),
  }
}

// The circle around the sites that are at an end of a radio link, or around all if none is.
pub fn circle_of(network: Mesh) -> Circle {
  var places = network.sites.map(site => site.at)
  radios = network.links.filter(link => link.medium is not :fiber)
  if not radios.is_empty() {
    places.retain(at => radios.any(link => link.west == at or link.east == at))
  }

  (xs, ys) = (places.sorted_by(at => at.x), places.sorted_by(at => at.y))
  last = places.size - 1
  center = Point { x: xs[0].x, y: ys[0].y }.mix(Point { x: xs[last].x, y: ys[last].y }, 0.5)
  farthest = places.sorted_by(at => (center - at).length())[last]
  Circle { center, radius_km: (center - farthest).length() }
}

fn hot_spot(link: Link, cell: Cell, second: Int) -> Spot? {
  if not plain.is_faded(link, cell, second) { return none }
  at = fade.faded_links([link], cell, second)[0]
  Spot { at, rain: plain.rain_on(at, cell, second) }
}

fn pair_finding(plan: Study, pair: Pair, seconds: [Second]) -> PairFinding {
  joints = seconds.filter_map(second => joint_in(second, pair, plan.grid.side_km))
  squares = Set.of(joints.map(joint => (joint.column, joint.row))).keys().sorted()
  areas = squares.map(((column, row)) => {
    area_finding(plan, joints.filter(joint => joint.column == column and joint.row == row))
  })

  var shared_links = List<Text>()
  for id, link in plan.mesh.links {
    if pair.primary.has(id) and pair.backup.has(id) { shared_links.push(link.name) }
  }

  PairFinding {
    name: pair.name,
    joint_seconds: joints.size,
    joint_cells: Set.of(joints.map(joint => joint.trial)).size,
    primary_seconds: seconds.count(second => pair.primary.any(id => second.spots[id] is not none)),
    backup_seconds: seconds.count(second => pair.backup.any(id => second.spots[id] is not none)),
    shared_links,
    areas: areas.sorted_by(found => -found.joint_seconds),
  }
}

fn joint_in(second: Second, pair: Pair, side_km: F64) -> Joint? {
  var candidates = List<((Int, F64, Int, Int), Joint)>()
  for primary in pair.primary {
    for backup in pair.backup {
      one = second.spots[primary] else continue
      other = second.spots[backup] else continue
      middle = one.at.mix(other.at, 0.5)
      (column, row) = (square_number(middle.x, side_km), square_number(middle.y, side_km))
      joint = Joint { trial: second.trial, column, row, primary, backup }
      rank = (squared_gap(one.at, other.at), -(one.rain + other.rain), joint.primary, joint.backup)
      candidates.push((rank, joint))
    }
  }

  (try candidates.sorted_by(candidate => candidate.0).first()).1
}

fn mm(km: F64) -> Int { (km * 1e6).round().to_int() else panic("a place is finite") }

fn squared_gap(one: Point, other: Point) -> Int {
  (mm(one.x) - mm(other.x)).pow(2) + (mm(one.y) - mm(other.y)).pow(2)
}

fn square_number(km: F64, side_km: F64) -> Int {
  (2 * mm(km) + mm(side_km)).floor_div(2 * mm(side_km))
}

// The joints are all in one square.
fn area_finding(plan: Study, joints: [Joint]) -> AreaFinding {
  side = mm(plan.grid.side_km)
  center = Point { x: F64(joints[0].column * side) / 1e6, y: F64(joints[0].row * side) / 1e6 }
  blamed = joints.map(joint => (joint.primary, joint.backup))
  causes = Set.of(blamed).keys().sorted().map(links => CauseFinding {
    primary_link: plan.mesh.links[links.0].name,
    backup_link: plan.mesh.links[links.1].name,
    joint_seconds: blamed.count(each => each == links),
  })

  AreaFinding {
    x_km: center.x,
    y_km: center.y,
    nearest_site: plan.mesh.sites.sorted_by(site => squared_gap(site.at, center))[0].name,
    joint_seconds: joints.size,
    causes: causes.sorted_by(cause => -cause.joint_seconds),
  }
}
