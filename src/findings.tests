import ./mesh { LinkId, Mesh, Point, Site }
import ./samples
import ./trial { Spell }

// One trial of the sample town, in which two links are faded at the same spot.
data Outage { seconds: Size, links: (LinkId, LinkId), x: F64 = 0.0, y: F64 = 0.0 }

const wn = 0
const ne = 1
const se = 3

fn findings_of(outages: [Outage]) -> Findings {
  plan = study.parse(samples.town)
  var totals = Tally.new(plan.mesh)
  for outage in outages {
    spot = Point { x: outage.x, y: outage.y }
    faded = Map.of_pairs([(outage.links.0, spot), (outage.links.1, spot)])
    spell = Spell { start: 0, end: outage.seconds, faded }
    totals.add(Tally.of_trial(plan.mesh, plan.grid, [spell]))
  }

  summarize(plan, 1, totals)
}

test "pairs and links are ranked by their seconds" {
  found =
    findings_of([Outage { seconds: 9, links: (ne, se) }, Outage { seconds: 2, links: (wn, ne) }])
  expect found.pairs.map(pair => (pair.name, pair.joint_seconds, pair.shared_links))
    == [("shared", 11, ["wn"]), ("square", 9, []), ("safe", 0, [])]
  expect found.links.map(link => (link.name, link.outage_seconds))
    == [("ne", 11), ("se", 9), ("wn", 2), ("ws", 0), ("ns", 0)]
}

test "tied pairs go by their cells, and then by the study's order" {
  quiet = findings_of([]).pairs
  expect quiet.map(pair => pair.name) == ["safe", "square", "shared"]
  tied = [PairFinding { ..quiet[0], joint_cells: 1 }, PairFinding { ..quiet[1], joint_cells: 2 }]
  expect rank(tied).map(pair => pair.name) == ["square", "safe"]
}

test "an area adds up its causes" {
  found = findings_of([
    Outage { seconds: 5, links: (wn, se), y: 0.3 },
    Outage { seconds: 3, links: (wn, se), x: 0.4 },
    Outage { seconds: 4, links: (ne, se), x: 0.5, y: 0.1 },
  ])

  east = [
    CauseFinding { primary_link: "ne", backup_link: "se", joint_seconds: 4 },
    CauseFinding { primary_link: "wn", backup_link: "se", joint_seconds: 3 },
  ]

  north = [CauseFinding { primary_link: "wn", backup_link: "se", joint_seconds: 5 }]
  expect found.pairs[0].areas == [
    AreaFinding { x_km: 0.5, y_km: 0.0, nearest_site: "East", joint_seconds: 7, causes: east },
    AreaFinding { x_km: 0.0, y_km: 0.5, nearest_site: "North", joint_seconds: 5, causes: north },
  ]
}

test "an area that's midway between two sites is named for the first" {
  plan = study.parse(samples.town)
  sites = [("west", 0.2), ("east", 0.4)].map(((name, x)) => Site { name, at: Point { x, y: 0.0 } })
  street = Study { ..plan, mesh: Mesh { ..plan.mesh, sites }, grid: Grid { side_km: 0.1 } }
  found = describe_area(street, Square { column: 3, row: 0 }, [])
  expect (found.nearest_site, found.x_km) == ("west", 0.3)
}

test "ties come out the same in whatever order they were found" {
  var outages = List<Outage>()
  for links in [(wn, se), (ne, se)] {
    for x in [0.0, 0.5] {
      for y in [0.0, 0.5] { outages.push(Outage { seconds: 1, links, x, y }) }
    }
  }

  expect findings_of(outages) == findings_of(outages.reversed())
}

test "areas that tie go from west to east, and then from south to north" {
  spots = [(0.5, -0.5), (-0.5, 0.5), (0.0, 0.0), (0.5, -1.0), (-0.5, -0.5)]
  found = findings_of(spots.map(((x, y)) => Outage { seconds: 1, links: (wn, se), x, y }))
  expect found.pairs[0].areas.map(square => (square.x_km, square.y_km))
    == [(-0.5, -0.5), (-0.5, 0.5), (0.0, 0.0), (0.5, -1.0), (0.5, -0.5)]
}
