import random
import ./fade
import ./storm { Spread }
import ./study_edits { adding, with_circle, with_field, with_rate }

const sample = """
  \{
    "sites": [
      \{"name": "A", "x_km": 0, "y_km": 0},
      \{"name": "B", "x_km": 3, "y_km": 4},
      \{"name": "C", "x_km": 6, "y_km": 0}
    ],
    "links": [
      \{"name": "ab", "from": "A", "to": "B", "kind": "radio", "ghz": 38, "margin_db": 30},
      \{"name": "cb", "from": "C", "to": "B", "kind": "radio", "ghz": 23, "margin_db": 25,
       "polarization": "vertical"},
      \{"name": "ac", "from": "A", "to": "C", "kind": "fiber"}
    ],
    "pairs": [\{"name": "clinic", "primary": ["ab", "cb"], "backup": ["ac"]}],
    "storms": \{
      "radius_km": \{"min": 1, "max": 4},
      "core_mm_per_h": \{"min": 20, "max": 150},
      "speed_km_per_h": \{"min": 15, "max": 60},
      "roughness": 0.25
    }
  }
  """

test "a study's names become positions, and its radios get their power laws" {
  network = parse(sample).mesh
  expect network.pairs == [Pair { name: "clinic", primary: [0, 1], backup: [2] }]
  expect network.links.map(link => link.length_km()) == [5.0, 5.0, 6.0]
  expect network.links.map(link => link.medium) == [
    :radio(Radio { law: attenuation.power_law(38.0, :horizontal), margin_db: 30.0 }),
    :radio(Radio { law: attenuation.power_law(23.0, :vertical), margin_db: 25.0 }),
    :fiber,
  ]
}

test "a link's ends are its west and east ones, whichever way it's written" {
  links = parse(sample).mesh.links
  expect links.map(link => (link.west.x, link.east.x)) == [(0.0, 3.0), (3.0, 6.0), (0.0, 6.0)]
}

fn problem_in(source: Str) -> Text {
  _ = parse(source) catch e { return e.message }
  "nothing"
}

// Returns what's wrong with the sample once a piece of it has been replaced.
fn problem_with(piece: Str, replacement: Str) -> Text {
  problem_in(sample.replace(piece, replacement))
}

test problem_with {
  `"name": "B"`, `"name": "A"`                     => `two sites are named "A"`
  `"name": "cb"`, `"name": "ab"`                   => `two links are named "ab"`
  `"pairs": [`, `"pairs": [{"name": "clinic", "primary": ["ab"], "backup": ["ab"]},` => `two pairs are named "clinic"`
  `"name": "cb"`, `"name": ""`                     => `"links[1].name": can't be blank`
  `"name": "clinic"`, `"name": " "`                => `"pairs[0].name": can't be blank`
  `"name": "B"`, `"name": " "`                     => `"sites[1].name": can't be blank`
  `"x_km": 3`, `"x_km": 1e9`                       => `"sites[1].x_km": must be -20000 to 20000`
  `"from": "C"`, `"from": "E"`                     => `link "cb": there's no site "E"`
  `"to": "C"`, `"to": "D"`                         => `link "ac": there's no site "D"`
  `"from": "C"`, `"from": "B"`                     => `link "cb": its two ends are in the same place`
  `"ghz": 38,`, ""                                 => `link "ab": a radio link needs ghz`
  `"ghz": 38`, `"ghz": 0.5`                        => `"links[0].ghz": must be 1 to 1000`
  `, "margin_db": 30`, ""                          => `link "ab": a radio link needs margin_db`
  `"margin_db": 30`, `"margin_db": -1`             => `"links[0].margin_db": can't be negative`
  `"fiber"`, `"fiber", "ghz": 80`                  => `link "ac": a fiber link has no ghz or polarization`
  `"fiber"`, `"fiber", "polarization": "vertical"` => `link "ac": a fiber link has no ghz or polarization`
  `"fiber"`, `"fiber", "margin_db": 6`             => "nothing"
  `["ac"]`, `[]`                                   => `"pairs[0].backup": must name at least one link`
  `["ac"]`, `["ca"]`                               => `the backup route of "clinic": there's no link "ca"`
  `"min": 1,`, `"min": 5,`                         => `"storms.radius_km": has a min that's above its max`
  `"min": 1,`, `"min": 0,`                         => `"storms.radius_km": must be 0.01 to 1000`
  `"min": 20`, `"min": -1`                         => `"storms.core_mm_per_h": must be 0 to 10000`
  `"min": 15`, `"min": 0`                          => `"storms.speed_km_per_h": must be 0.1 to 1000`
  "0.25", "1.5"                                    => `"storms.roughness": must be 0 to 1`
  `"storms":`, `"area_km": 0, "storms":`           => `"area_km": must be 0.01 to 1000`
}

test "a route's links run either way, but each goes on from the last" {
  expect problem_with(`["ab", "cb"]`, each(`["cb", "ab"]`, `["ac", "ab", "cb", "ac"]`)) == "nothing"
  expect problem_with(`["ab", "cb"]`, `["ab", "cb", "ab"]`)
    == `the primary route of "clinic": "ab" doesn't go on from the link before it`
}

test "the message has the ends of both routes, whichever is at fault" {
  rule = `the routes of "clinic" must join the same two different sites`
  expect problem_with(`["ab", "cb"]`, `["ac", "ab", "cb"]`)
    == rule + `, but the primary runs from "C" to "C" and the backup from "A" to "C"`
  expect problem_with(`["ac"]`, `["ac", "ac"]`)
    == rule + `, but the primary runs from "A" to "C" and the backup from "A" to "A"`
  expect problem_with(`["ac"]`, `["cb", "ac"]`)
    == rule + `, but the primary runs from "A" to "C" and the backup from "B" to "A"`
}

// There are few, so that routes often meet, double back and share links. All are in one place.
type Stop = a | b | c

// A link joins every two stops in each direction, and each stop to itself. A hop may take either.
data Hop { to: Stop, is_backward: Bool }
data Walk { start: Stop, hops: List<Hop> } where not hops.is_empty()
type Walks = List<Walk> where it.size <= 8

fn Walk.ends(self) -> Set<Stop> { Set.of([@start, @hops[@hops.size - 1].to]) }

fn Walk.as_route(self) -> Text {
  var at = @start, names = List<Text>()
  for hop in @hops {
    names.push(if hop.is_backward { "{hop.to.name}{at.name}" } else { "{at.name}{hop.to.name}" })
    at = hop.to
  }

  json.encode(names)
}

// Each pair is named for its position.
fn study_of(walks: [(Walk, Walk)]) -> Text {
  stops = Stop.all.map(stop => stop.name)
  sites = stops.map(stop => "\{\"name\": \"{stop}\", \"x_km\": 0, \"y_km\": 0}")
  links = stops.flat_map(from => stops.map(to => {
    "\{\"name\": \"{from}{to}\", \"from\": \"{from}\", \"to\": \"{to}\", \"kind\": \"fiber\"}"
  }))

  pairs = List.filled_by(walks.size, at => {
    (primary, backup) = (walks[at].0.as_route(), walks[at].1.as_route())
    "\{\"name\": \"{at}\", \"primary\": {primary}, \"backup\": {backup}}"
  })

  (_, some(storms)) = sample.cut_text(`"storms"`) else panic("the sample has storms")
  "\{\"sites\": [{sites.join(", ")}], \"links\": [{links.join(", ")}], "
    + "\"pairs\": [{pairs.join(", ")}], \"storms\"{storms}"
}

fn do_meet(walks: (Walk, Walk)) -> Bool {
  walks.0.ends().size == 2 and walks.0.ends() == walks.1.ends()
}

test "routes are accepted just if they join the same two sites" (walks: Walks) {
  pairs = walks.flat_map(primary => walks.map(backup => (primary, backup)))
  expect problem_in(study_of(pairs.filter(do_meet))) == "nothing"
  for pair in pairs.filter(pair => not do_meet(pair)) {
    expect problem_in(study_of([pair])).starts_with(`the routes of "0" must join`)
  }

  if pairs.find_where(pair => not do_meet(pair)) is some(first) {
    expect problem_in(study_of(pairs)).starts_with("the routes of \"{first}\" must join")
  }
}

test "a misspelled field is refused" {
  expect problem_with(`"polarization"`, `"polarisation"`).contains("polarisation")
}

test "an unknown field is refused wherever it is" {
  field = each(`"sites"`, `"x_km"`, `"primary"`, `"roughness"`, `"max"`)
  expect problem_with(field, "\"remark\": 1, {field}").ends_with("isn't allowed here")
}

// Each bounded number, as a piece of the sample and what replaces it. The number goes at each N.
table Bounded | piece: Str              | replacement: Str                          | low: F64  | high: F64 {
  x           | `"x_km": 3`             | `"x_km": N`                               | -20_000.0 | 20_000.0
  y           | `"y_km": 4`             | `"y_km": N`                               | -20_000.0 | 20_000.0
  ghz         | `"ghz": 38`             | `"ghz": N`                                | 1.0       | 1000.0
  radius      | `"min": 1, "max": 4`    | `"min": N, "max": N`                      | 0.01      | 1000.0
  rate        | `"min": 20, "max": 150` | `"min": N, "max": N`                      | 0.0       | 10_000.0
  speed       | `"min": 15, "max": 60`  | `"min": N, "max": N`                      | 0.1       | 1000.0
  heading     | `"roughness": 0.25`     | `"heading_degrees": {"min": N, "max": N}` | -360.0    | 360.0
  roughness   | "0.25"                  | "N"                                       | 0.0       | 1.0
  side        | `"storms":`             | `"area_km": N, "storms":`                 | 0.01      | 1000.0
}

fn Bounded.problem(self, value: F64) -> Text {
  problem_with(@piece, @replacement.replace("N", "{value}"))
}

test "a number may be at either of its bounds, but not past them" {
  number = each(Bounded.all)
  expect number.problem(each(number.low, number.high)) == "nothing"
  expect number.problem(each(number.low - 1e-6, number.high + 1e-6))
    .ends_with("must be {number.low} to {number.high}")
}

test "a margin can't be infinite" {
  expect problem_with(`"margin_db": 30`, "\"margin_db\": {each("1e999", `"Infinity"`)}")
    .contains("margin_db")
}

fn Bounded.any_value(self, edit rng: random.Rng) -> F64 { @low + (@high - @low) * rng.float() }

fn Bounded.any_spread(self, edit rng: random.Rng) -> Spread {
  (one, other) = (@any_value(edit rng), @any_value(edit rng))
  Spread { min: min(one, other), max: max(one, other) }
}

fn as_json(spread: Spread) -> Text { "\{\"min\": {spread.min}, \"max\": {spread.max}}" }

test "a study has each storm parameter that its file gives, and its area_km" (seed: Int) {
  var rng = random.new(seed)
  side_km = Bounded.side.any_value(edit rng)
  storms = Storms {
    radius_km: Bounded.radius.any_spread(edit rng),
    core_mm_per_h: Bounded.rate.any_spread(edit rng),
    speed_km_per_h: Bounded.speed.any_spread(edit rng),
    heading_degrees: Bounded.heading.any_spread(edit rng),
    roughness: Bounded.roughness.any_value(edit rng),
  }

  (before, _) = sample.cut_text(`"storms"`)
  plan = parse("""
    {before}"area_km": {side_km}, "storms": \{
      "radius_km": {as_json(storms.radius_km)},
      "core_mm_per_h": {as_json(storms.core_mm_per_h)},
      "speed_km_per_h": {as_json(storms.speed_km_per_h)},
      "heading_degrees": {as_json(storms.heading_degrees)},
      "roughness": {storms.roughness}
    }}
    """)

  expect plan.storms == storms and plan.grid.side_km == side_km
}

test "what's left out has the default that README.md gives" {
  plan = parse(sample.replace(`"roughness": 0.25`, `"heading_degrees": {"min": 0, "max": 360}`))
  expect plan.storms.roughness == 0.5 and plan.grid.side_km == 1.0
  expect plan.storms.heading_degrees == parse(sample).storms.heading_degrees
}

fn first_cell(source: Str) -> storm.Cell {
  plan = parse(source)
  plan.storms.draw_cell(plan.circle, 1, 0)
}

test "a seed's cells depend on the radio sites, but not on the radios, routes or areas" {
  (piece, replacement) = each(
    (`"ghz": 38, "margin_db": 30`, `"ghz": 80, "margin_db": 3`),
    (`"from": "C", "to": "B"`, `"from": "A", "to": "C"`),
    (`"fiber"`, `"radio", "ghz": 80, "margin_db": 3`),
    (`"storms":`, `"area_km": 7, "storms":`),
  )

  unpaired = sample.replace(`{"name": "clinic", "primary": ["ab", "cb"], "backup": ["ac"]}`, "")
  expect first_cell(unpaired.replace(piece, replacement)) == first_cell(sample)
  expect first_cell(sample.replace(`"x_km": 6`, `"x_km": 60`)) != first_cell(sample)
}

test "with no links, a seed's cells depend on every site, but not on the areas" {
  (before, _) = sample.cut_text(`"links"`)
  (_, some(after)) = sample.cut_text(`"storms"`) else panic("the sample has storms")
  bare = "{before}\"links\": [], \"pairs\": [], \"area_km\": 7, \"storms\"{after}"
  expect first_cell(bare) == first_cell(sample)
  expect first_cell(bare.replace(`"x_km": 6`, `"x_km": 60`)) != first_cell(bare)
}

fn promising(percent: F64, rate: F64) -> Text {
  with_rate(sample.replace(`["ac"]`, "[\"ac\"], \"promise_percent\": {percent}"), rate)
}

test "a study has the rate and the promise that its file gives, or none" {
  plan = parse(promising(99.995, 37.5))
  expect plan.rate == 37.5 and plan.mesh.pairs[0].promise == 99.995
  expect parse(sample).rate is none and parse(sample).mesh.pairs[0].promise is none
}

test "the rate and a promise have to be in range" {
  expect problem_in(promising(each(0.0, 100.0), each(1e-300, 10_000.0))) == "nothing"
  expect problem_in(promising(each(-1e-9, 100.000001), 42.0))
    == `"pairs[0].promise_percent": must be 0 to 100`
  expect problem_in(promising(99.0, each(0.0, -1.0, 10_000.000001)))
    == `"r001_mm_per_h": must be above 0 and at most 10000`
}

test "even a promise of 0 needs the rate" {
  expect problem_with(`["ac"]`, `["ac"], "promise_percent": 0`)
    == `the promise_percent of "clinic" needs the study's r001_mm_per_h`
}

// With no radio link, any circle will do.
const all_fiber: Text = study_of([])

test "a study has the circle that its file gives, with a radio link or without" {
  expect parse(with_circle(each(copy sample, all_fiber), 2.5, -0.25, 7.125)).circle
    == Circle { center: Point { x: 2.5, y: -0.25 }, radius_km: 7.125 }
}

test "a circle's numbers may be at their bounds, but not past them" {
  (edge, past) = each((-20_000.0, -20_000.000001), (20_000.0, 20_000.000001))
  expect problem_in(with_circle(all_fiber, edge, edge, each(0.01, 1000.0))) == "nothing"
  expect problem_in(with_circle(all_fiber, past, 0.0, 1.0))
    == `"circle.x_km": must be -20000 to 20000`
  expect problem_in(with_circle(all_fiber, 0.0, past, 1.0))
    == `"circle.y_km": must be -20000 to 20000`
  expect problem_in(with_circle(all_fiber, 0.0, 0.0, each(0.009999, 1000.000001)))
    == `"circle.radius_km": must be 0.01 to 1000`
}

fn problem_with_circle(fields: Str) -> Text {
  problem_in(with_field(sample, "circle", "\{{fields}}"))
}

test problem_with_circle {
  `"y_km": 0, "radius_km": 9`                       => `"circle.x_km": is needed`
  `"x_km": 0, "radius_km": 9`                       => `"circle.y_km": is needed`
  `"x_km": 0, "y_km": 0`                            => `"circle.radius_km": is needed`
  `"x_km": 0, "y_km": 0, "radius_km": 9, "z_km": 0` => `"circle": line 14: the name at column 52 isn't allowed here`
}

fn left_out(link: Str, reach_km: Str) -> Text {
  "link \"{link}\": a radio link must lie inside the circle, "
    + "but this one reaches {reach_km} km from its center"
}

test "a circle that leaves out either end of a radio link is refused, by the first such link" {
  expect problem_in(with_circle(sample, 0.0, 0.0, 4.0)) == left_out("ab", "5")
  expect problem_in(with_circle(sample, 0.0, 0.0, 5.0)) == left_out("cb", "6")
  expect problem_in(with_circle(sample, 0.0, 0.0, 6.0)) == "nothing"
  expect problem_in(with_circle(sample, -20_000.0, 0.0, 1000.0)) == left_out("ab", "20003.0004")
}

test "a circle may leave out fiber, but not a radio link that's on no route" {
  with_mast = adding(sample, "sites", [`{"name": "Mast", "x_km": 0, "y_km": -40}`])
  fiber =
    adding(with_mast, "links", [`{"name": "spur", "from": "A", "to": "Mast", "kind": "fiber"}`])
  radio =
    fiber.replace(`"Mast", "kind": "fiber"`, `"Mast", "kind": "radio", "ghz": 6, "margin_db": 9`)
  expect problem_in(with_circle(fiber, 0.0, 0.0, 6.0)) == "nothing"
  expect problem_in(with_circle(radio, 0.0, 0.0, 6.0)) == left_out("spur", "40")
}

test "an end that's on the circle's edge is inside, and one a millimeter past it isn't" {
  expect mesh.distance(Point { x: 8.3, y: 0.0 }, Point { x: 0.1, y: 0.0 }) > 8.2
  moved = sample.replace(`"A", "x_km": 0`, `"A", "x_km": 0.1`)
  expect problem_in(with_circle(moved, 8.3, 0.0, 8.2)) == "nothing"
  expect problem_in(with_circle(moved, 8.3, 0.0, 8.199999)) == left_out("ab", "8.2")
}

test "a pair's mistake is reported before a circle that's too small" {
  expect problem_in(with_circle(sample.replace(`["ac"]`, `["ca"]`), 0.0, 0.0, 1.0))
    == `the backup route of "clinic": there's no link "ca"`
}

// There are few places, so that links often run due north or east.
fn any_site(edit rng: random.Rng, name: Str) -> Text {
  places = ["-0.0", "0", "0.3", "-1.7"]
  "\{\"name\": \"{name}\", \"x_km\": {places[rng.below(4)]}, \"y_km\": {rng.below(4)}.1}"
}

test "two radio links between the same sites have the same hot spot, either way around" (
  seed: Int,
) {
  var rng = random.new(seed)
  with_sites = adding(sample, "sites", [any_site(edit rng, "P"), any_site(edit rng, "Q")])
  source = adding(with_sites, "links", [
    `{"name": "pq", "from": "P", "to": "Q", "kind": "radio", "ghz": 80, "margin_db": 0}`,
    `{"name": "qp", "from": "Q", "to": "P", "kind": "radio", "ghz": 23, "margin_db": 0}`,
  ])

  if problem_in(source) == `link "pq": its two ends are in the same place` { return }
  plan = parse(source)
  cell = plan.storms.draw_cell(Circle { center: plan.mesh.links[3].west, radius_km: 0.0 }, seed, 0)
  for second in 0..cell.seconds {
    faded = fade.faded_links(plan.mesh.links[3..], cell, second)
    expect faded.get(0) == faded.get(1)
  }
}
