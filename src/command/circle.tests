// The circle that the cells cross, whether it's worked out from the radio sites or given.
import random
import server/scenarios { CommandResult, run_command }
import ../circle { Circle }
import ../json_report { Report }
import ../made_up { any_circle, any_study, with_or_without_circle, with_promises }
import ../main { Few, json_for, report_in, run_study, with_tool }
import ../mesh { Point }
import ../samples { clinic, ducts, own_circle }
import ../study
import ../study_edits { adding, with_circle, without_rate }

// The clinic's routes go on by fiber to a data center that's 400 km away.
fn long_haul() -> Text {
  with_sites = adding(clinic, "sites", [
    `{"name": "Data Center", "x_km": 400, "y_km": 0}`,
    `{"name": "Cabinet", "x_km": 0.1, "y_km": 1.1}`,
  ])

  with_links = adding(with_sites, "links", [
    `{"name": "east-haul", "from": "East", "to": "Data Center", "kind": "fiber"}`,
    `{"name": "west-haul", "from": "West", "to": "Data Center", "kind": "fiber"}`,
  ])

  with_links
    .replace(`["to-east"]`, `["to-east", "east-haul"]`)
    .replace(`["hubs", "to-west"]`, `["to-west", "west-haul"]`)
}

test "sites with no radio don't draw the cells away, but can be an area's nearest" with scenarios {
  stdout = """
    12 cells, 6,349 trial seconds, seed 1

    Outage seconds by pair, worst first
    Pair     Joint  Of trials  Cells  Primary  Backup  Overlap
    Surgery    519      8.17%      4    1,190   1,108   46.84%

    Shared areas behind the joint outages, in 1 km squares
    Pair     Joint   Share  Center (km)  Nearest site  Links most to blame
    Surgery    459  88.44%  0.00, 0.00   Clinic        to-east + to-west
    Surgery     34   6.55%  -1.00, 1.00  West          to-east + to-west
    Surgery     26   5.01%  0.00, 1.00   Cabinet       to-east + to-west

    Outage seconds by link, worst first
    Link       Outage  Of trials
    to-east     1,190     18.74%
    to-west     1,108     17.45%
    hubs            0      0.00%
    east-haul       0      0.00%
    west-haul       0      0.00%

    """

  with_tool(() => { expect run_study(long_haul()) == CommandResult { stdout } })
}

test "a radio link that's on no route still draws cells" with scenarios {
  with_mast = adding(long_haul(), "sites", [`{"name": "Mast", "x_km": 5, "y_km": 3}`])
  with_spare = adding(with_mast, "links", [
    `{"name": "spare", "from": "East", "to": "Mast", "kind": "radio", "ghz": 23, "margin_db": 30}`,
  ])

  stdout = """
    12 cells, 8,314 trial seconds, seed 1

    Outage seconds by pair, worst first
    Pair     Joint  Of trials  Cells  Primary  Backup  Overlap
    Surgery    502      6.04%      3      794   1,250   63.22%

    Shared areas behind the joint outages, in 1 km squares
    Pair     Joint   Share  Center (km)  Nearest site  Links most to blame
    Surgery    285  56.77%  0.00, 0.00   Clinic        to-east + to-west
    Surgery    115  22.91%  1.00, 0.00   Clinic        to-east + to-west
    Surgery     84  16.73%  0.00, 1.00   Cabinet       to-east + to-west
    Surgery     18   3.59%  1 other

    Outage seconds by link, worst first
    Link       Outage  Of trials
    to-west     1,250     15.03%
    to-east       794      9.55%
    spare         353      4.25%
    hubs            0      0.00%
    east-haul       0      0.00%
    west-haul       0      0.00%

    """

  with_tool(() => { expect run_study(with_spare) == CommandResult { stdout } })
}

test "with no radio link, cells are aimed at all the sites" with scenarios {
  all_fiber = adding(clinic, "sites", [`{"name": "Depot", "x_km": 12, "y_km": 0}`])
    .replace(`"radio", "ghz": 38, "margin_db": 25`, `"fiber"`)
    .replace(`"radio", "ghz": 80, "margin_db": 30`, `"fiber"`)

  stdout = """
    12 cells, 12,082 trial seconds, seed 1

    Outage seconds by pair, worst first
    Pair     Joint  Of trials  Cells  Primary  Backup  Overlap
    Surgery      0      0.00%      0        0       0        -

    Outage seconds by link, worst first
    Link     Outage  Of trials
    to-east       0      0.00%
    to-west       0      0.00%
    hubs          0      0.00%

    """

  with_tool(() => { expect run_study(all_fiber) == CommandResult { stdout } })
}

type Km = Int where -20_000 <= it <= 20_000

// A new site, with a fiber link to one of a made-up study's sites or with no link.
data Outpost { x_km: Km, y_km: Km, fiber_to: Few? }

// The new sites and links go first, so that all the others change their positions.
fn with_outposts(source: Str, outposts: [Outpost]) -> Text {
  var sites = List<Text>()
  var links: List<Text> = [`{"name": "new", "from": "s0", "to": "s1", "kind": "fiber"}`]
  for at, outpost in outposts {
    name = "\"name\": \"new{at}\""
    sites.push("\{{name}, \"x_km\": {outpost.x_km}, \"y_km\": {outpost.y_km}}")
    other = outpost.fiber_to else continue
    links.push("\{{name}, \"from\": \"new{at}\", \"to\": \"s{other}\", \"kind\": \"fiber\"}")
  }

  adding(adding(source, "sites", sites, :front), "links", links, :front)
}

// Leaves out the rows of new links and pairs, and the site that's nearest an area, which may be
// new.
fn without_new(take found: Report) -> Report {
  var rest = found
  rest.links.retain(link => not link.counts.value.name.starts_with("new"))
  rest.pairs.retain(pair => pair.counts.value.name != "new")
  for edit pair in rest.pairs {
    for edit square in pair.counts.value.areas { square.nearest_site = "" }
  }

  rest
}

test "more fiber, or sites with no radio, change no count" (seed: Int, outposts: List<Outpost>)
    with scenarios {
  var rng = random.new(seed)
  (bare, _) = with_or_without_circle(any_study(edit rng), edit rng)
  source = each(bare, with_promises(bare, edit rng))
  if not source.contains(`"radio"`) { return }
  with_tool(() => {
    expect without_new(json_for(with_outposts(source, outposts), seed, "--cells 4"))
      == without_new(json_for(source, seed, "--cells 4"))
  })
}

test "on a study's own circle, a new radio customer changes nobody else's figures" with scenarios {
  var grown = adding(own_circle, "sites", [`{"name": "Depot", "x_km": 3.4, "y_km": -1.9}`])
  grown = adding(grown, "links", [
    `{"name": "depot-east", "from": "Depot", "to": "East", "kind": "radio", "ghz": 38, "margin_db": 34}`,
    `{"name": "depot-school", "from": "Depot", "to": "School", "kind": "radio", "ghz": 23, "margin_db": 28}`,
    `{"name": "school-duct", "from": "School", "to": "East", "kind": "fiber"}`,
  ])

  grown = adding(grown, "pairs", [
    `{"name": "Depot", "primary": ["depot-east"], "backup": ["depot-school", "school-duct"], "promise_percent": 99.99}`,
  ])

  with_tool(() => {
    expect run_command("- --cells 200 --seed 1", input: own_circle)
      == CommandResult { stdout: report_in("circle.txt") }
    expect run_command("- --cells 200 --seed 1 --workers 3", input: grown)
      == CommandResult { stdout: report_in("circle-with-new-customer.txt") }
  })
}

test "a circle leaves the JSON's form, and the grid, as they were" with scenarios {
  input = without_rate(own_circle)
    .replace(
      `"x_km": 0.5, "y_km": -0.25, "radius_km": 4`,
      `"x_km": -1, "y_km": 1, "radius_km": 5.5`,
    )
    .replace(`, "promise_percent": 99.999`, "")
  with_tool(() => {
    expect run_command("- --cells 40 --seed 2 --json", input: input)
      == CommandResult { stdout: report_in("circle-moved-with-no-rate.report.json") }
  })
}

test "a study with no radio link has its own circle too" with scenarios {
  stdout = """
    12 cells, 13,208 trial seconds, seed 1

    Outage seconds by pair, worst first
    Pair  Joint  Of trials  Cells  Primary  Backup  Overlap
    Hubs      0      0.00%      0        0       0        -

    Outage seconds by link, worst first
    Link        Outage  Of trials
    north-duct       0      0.00%
    south-duct       0      0.00%

    """

  with_tool(() => { expect run_study(ducts) == CommandResult { stdout } })
}

// Connects a new customer by radio, on the circle's edge. Its site, links and pair go first, so
// that all the others change their positions.
fn with_customer(source: Str, circle: Circle, edit rng: random.Rng) -> Text {
  bearing = (360.0 * rng.float()).to_radians()
  at = circle.center + Point { x: bearing.sin(), y: bearing.cos() }.scale(circle.radius_km)
  sites: List<Text> = ["\{\"name\": \"new\", \"x_km\": {at.x}, \"y_km\": {at.y}}"]
  links: List<Text> = [
    `{"name": "new0", "from": "new", "to": "s0", "kind": "radio", "ghz": 80, "margin_db": 1}`,
    `{"name": "new1", "from": "s1", "to": "new", "kind": "radio", "ghz": 38, "margin_db": 2}`,
  ]

  pairs: List<Text> = [`{"name": "new", "primary": ["new0"], "backup": ["new1", "0-1"]}`]
  linked = adding(adding(source, "sites", sites, :front), "links", links, :front)
  adding(linked, "pairs", pairs, :front)
}

test "on the same circle, what two meshes share has the same figures" (seed: Int, count: Few)
    with scenarios {
  set_time_limit(120s)
  var rng = random.new(seed)
  bare = with_promises(any_study(edit rng), edit rng)
  snug = any_circle(study.parse(bare).mesh, edit rng)
  circle = Circle { ..snug, radius_km: snug.radius_km + 3.0 }  // This holds the sites on fiber too.
  before = with_circle(bare, circle.center.x, circle.center.y, circle.radius_km)
  after = with_customer(before, circle, edit rng)
  with_tool(() => {
    expect without_new(json_for(after, seed, "--cells 80 --workers {count}"))
      == without_new(json_for(before, seed, "--cells 80 --workers 1"))
  })
}
