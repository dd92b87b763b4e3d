import ./gauge { no_reading }
import ./mesh { LinkId, Mesh, Point, Site }
import ./samples { dry_cell }
import ./study_edits { adding }
import ./trial { Spell }

// One trial of the sample town, in which two links are faded at the same spot.
data Outage { seconds: Size, links: (LinkId, LinkId), x: F64 = 0.0, y: F64 = 0.0 }

const wn = 0
const ne = 1
const se = 3

fn findings_of(outages: [Outage], source: Str = samples.town) -> Findings {
  plan = study.parse(source)
  var totals = Tally.new(plan.mesh)
  for outage in outages {
    spot = Point { x: outage.x, y: outage.y }
    faded = Map.of_pairs([(outage.links.0, spot), (outage.links.1, spot)])
    spell = Spell { start: 0, end: outage.seconds, faded }
    totals.add(Tally.of_trial(plan.mesh, plan.grid, dry_cell, [spell], no_reading))
  }

  summarize(plan, 1, totals)
}

test "pairs and links are ranked by their seconds" {
  found =
    findings_of([Outage { seconds: 9, links: (ne, se) }, Outage { seconds: 2, links: (wn, ne) }])
  expect found.pairs.map(pair => (pair.name, pair.joint_seconds, pair.shared_links))
    == [("shared", 11, ["wn"]), ("square", 9, []), ("safe", 0, [])]
  expect found.links.map(link => (link.name, link.outage_seconds))
    == [("ne", 11), ("se", 9), ("wn", 2), ("ws", 0), ("ns", 0)]
}

test "tied pairs go by their cells, and then by the study's order" {
  quiet = findings_of([]).pairs
  expect quiet.map(pair => pair.name) == ["safe", "square", "shared"]

  // The pair "west" has its two seconds from one cell, and "east" from two.
  source = adding(samples.town, "pairs", [
    `{"name": "west", "primary": ["wn"], "backup": ["wn"]}`,
    `{"name": "east", "primary": ["se"], "backup": ["se"]}`,
  ])

  short = Outage { seconds: 1, links: (se, se) }
  found = findings_of([Outage { seconds: 2, links: (wn, wn) }, short, short], source)
  tied = found.pairs.filter(pair => pair.name == "west" or pair.name == "east")
  expect tied.map(pair => (pair.name, pair.joint_seconds)) == [("east", 2), ("west", 2)]
}

test "an area adds up its causes" {
  found = findings_of([
    Outage { seconds: 5, links: (wn, se), y: 0.3 },
    Outage { seconds: 3, links: (wn, se), x: 0.4 },
    Outage { seconds: 4, links: (ne, se), x: 0.5, y: 0.1 },
  ])

  east = [
    CauseFinding { primary_link: "ne", backup_link: "se", joint_seconds: 4 },
    CauseFinding { primary_link: "wn", backup_link: "se", joint_seconds: 3 },
  ]

  north = [CauseFinding { primary_link: "wn", backup_link: "se", joint_seconds: 5 }]
  expect found.pairs[0].areas == [
    AreaFinding { x_km: 0.5, y_km: 0.0, nearest_site: "East", joint_seconds: 7, causes: east },
    AreaFinding { x_km: 0.0, y_km: 0.5, nearest_site: "North", joint_seconds: 5, causes: north },
  ]
}

test "an area that's midway between two sites is named for the first" {
  plan = study.parse(samples.town)
  sites = [("west", 0.2), ("east", 0.4)].map(((name, x)) => Site { name, at: Point { x, y: 0.0 } })
  street = Study { ..plan, mesh: Mesh { ..plan.mesh, sites }, grid: Grid { side_km: 0.1 } }
  found = describe_area(street, Square { column: 3, row: 0 }, [])
  expect (found.nearest_site, found.x_km) == ("west", 0.3)
}

test "ties come out the same in whatever order they were found" {
  var outages = List<Outage>()
  for links in [(wn, se), (ne, se)] {
    for x in [0.0, 0.5] {
      for y in [0.0, 0.5] { outages.push(Outage { seconds: 1, links, x, y }) }
    }
  }

  expect findings_of(outages) == findings_of(outages.reversed())
}

test "areas that tie go from west to east, and then from south to north" {
  spots = [(0.5, -0.5), (-0.5, 0.5), (0.0, 0.0), (0.5, -1.0), (-0.5, -0.5)]
  found = findings_of(spots.map(((x, y)) => Outage { seconds: 1, links: (wn, se), x, y }))
  expect found.pairs[0].areas.map(square => (square.x_km, square.y_km))
    == [(-0.5, -0.5), (-0.5, 0.5), (0.0, 0.0), (0.5, -1.0), (0.5, -0.5)]
}

// A place on a street plan, in blocks. There are few, so that edges and ties are common.
type Blocks = Int where -4 <= it <= 4
type Corner = (Blocks, Blocks)
type Meters = Int where 5 <= it <= 2000
type Squares = Int where -4000 <= it <= 4000

data Layout { sites: [Corner; 4], spots: [Corner; 4] }

// The area of one second in which the links of the pair "square" have their hot spots at `spots`.
// A square is two blocks wide, and the whole layout is moved `shift` squares northeast.
fn Layout.area(self, block: Meters, shift: Squares) -> AreaFinding {
  town = study.parse(samples.town)
  sites = List.filled_by(4, at => Site { name: "{at}", at: place(@sites[at], block, shift) })
  grid = Grid { side_km: km_of(2, block) }
  plan = Study { ..town, mesh: Mesh { ..town.mesh, sites }, grid }
  faded = Map.of_pairs(List.filled_by(4, link => (LinkId(link), place(@spots[link], block, shift))))
  spell = Spell { start: 0, end: 1, faded }
  totals = Tally.of_trial(plan.mesh, grid, dry_cell, [spell], no_reading)
  describe_pair(plan, totals.pairs[1]).areas[0]
}

fn place(corner: Corner, block: Meters, shift: Squares) -> Point {
  Point { x: km_of(corner.0 + 2 * shift, block), y: km_of(corner.1 + 2 * shift, block) }
}

// This is the float that a study gets by writing the distance as a decimal.
fn km_of(blocks: Int, block: Meters) -> F64 { F64(blocks * block) / 1000.0 }

test "a layout has the same area at any scale" (layout: Layout, block: Meters, shift: Squares) {
  // Floats hold whole kilometers exactly, so no rounding decides this one.
  exact = layout.area(1000, 0)
  x_km = km_of((exact.x_km.to_int() else panic("it's whole")) + 2 * shift, block)
  y_km = km_of((exact.y_km.to_int() else panic("it's whole")) + 2 * shift, block)
  expect layout.area(block, shift) == AreaFinding { ..exact, x_km, y_km }
}
