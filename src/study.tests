// The sample and the helpers here are also used by the tests of each part, in study/.
import ./study_edits { with_rate }

const sample = """
  \{
    "sites": [
      \{"name": "A", "x_km": 0, "y_km": 0},
      \{"name": "B", "x_km": 3, "y_km": 4},
      \{"name": "C", "x_km": 6, "y_km": 0}
    ],
    "links": [
      \{"name": "ab", "from": "A", "to": "B", "kind": "radio", "ghz": 38, "margin_db": 30},
      \{"name": "cb", "from": "C", "to": "B", "kind": "radio", "ghz": 23, "margin_db": 25,
       "polarization": "vertical"},
      \{"name": "ac", "from": "A", "to": "C", "kind": "fiber"}
    ],
    "pairs": [\{"name": "clinic", "primary": ["ab", "cb"], "backup": ["ac"]}],
    "storms": \{
      "radius_km": \{"min": 1, "max": 4},
      "core_mm_per_h": \{"min": 20, "max": 150},
      "speed_km_per_h": \{"min": 15, "max": 60},
      "roughness": 0.25
    }
  }
  """

test "a study's names become positions, and its radios get their power laws" {
  network = parse(sample).mesh
  expect network.pairs == [Pair { name: "clinic", primary: [0, 1], backup: [2] }]
  expect network.links.map(link => link.length_km()) == [5.0, 5.0, 6.0]
  expect network.links.map(link => link.medium) == [
    :radio(Radio { law: attenuation.power_law(38.0, :horizontal), margin_db: 30.0 }),
    :radio(Radio { law: attenuation.power_law(23.0, :vertical), margin_db: 25.0 }),
    :fiber,
  ]
}

fn problem_in(source: Str) -> Text {
  _ = parse(source) catch e { return e.message }
  "nothing"
}

// Returns what's wrong with the sample once a piece of it has been replaced.
fn problem_with(piece: Str, replacement: Str) -> Text {
  problem_in(sample.replace(piece, replacement))
}

test problem_with {
  `"name": "B"`, `"name": "A"`                     => `two sites are named "A"`
  `"name": "cb"`, `"name": "ab"`                   => `two links are named "ab"`
  `"pairs": [`, `"pairs": [{"name": "clinic", "primary": ["ab"], "backup": ["ab"]},` => `two pairs are named "clinic"`
  `"name": "cb"`, `"name": ""`                     => `"links[1].name": can't be blank`
  `"name": "clinic"`, `"name": " "`                => `"pairs[0].name": can't be blank`
  `"name": "B"`, `"name": " "`                     => `"sites[1].name": can't be blank`
  `"x_km": 3`, `"x_km": 1e9`                       => `"sites[1].x_km": must be -20000 to 20000`
  `"from": "C"`, `"from": "E"`                     => `link "cb": there's no site "E"`
  `"to": "C"`, `"to": "D"`                         => `link "ac": there's no site "D"`
  `"from": "C"`, `"from": "B"`                     => `link "cb": its two ends are in the same place`
  `"ghz": 38,`, ""                                 => `link "ab": a radio link needs ghz`
  `"ghz": 38`, `"ghz": 0.5`                        => `"links[0].ghz": must be 1 to 1000`
  `, "margin_db": 30`, ""                          => `link "ab": a radio link needs margin_db`
  `"margin_db": 30`, `"margin_db": -1`             => `"links[0].margin_db": can't be negative`
  `"fiber"`, `"fiber", "ghz": 80`                  => `link "ac": a fiber link has no ghz or polarization`
  `"fiber"`, `"fiber", "polarization": "vertical"` => `link "ac": a fiber link has no ghz or polarization`
  `"fiber"`, `"fiber", "margin_db": 6`             => "nothing"
  `["ac"]`, `[]`                                   => `"pairs[0].backup": must name at least one link`
  `["ac"]`, `["ca"]`                               => `the backup route of "clinic": there's no link "ca"`
  `"min": 1,`, `"min": 5,`                         => `"storms.radius_km": has a min that's above its max`
  `"min": 1,`, `"min": 0,`                         => `"storms.radius_km": must be 0.01 to 1000`
  `"min": 20`, `"min": -1`                         => `"storms.core_mm_per_h": must be 0 to 10000`
  `"min": 15`, `"min": 0`                          => `"storms.speed_km_per_h": must be 0.1 to 1000`
  "0.25", "1.5"                                    => `"storms.roughness": must be 0 to 1`
  `"storms":`, `"area_km": 0, "storms":`           => `"area_km": must be 0.01 to 1000`
}

fn promising(percent: F64, rate: F64) -> Text {
  with_rate(sample.replace(`["ac"]`, "[\"ac\"], \"promise_percent\": {percent}"), rate)
}

test "a study has the rate and the promise that its file gives, or none" {
  plan = parse(promising(99.995, 37.5))
  expect plan.rate == 37.5 and plan.mesh.pairs[0].promise == 99.995
  expect parse(sample).rate is none and parse(sample).mesh.pairs[0].promise is none
}

test "the rate and a promise have to be in range" {
  expect problem_in(promising(each(0.0, 100.0), each(1e-300, 10_000.0))) == "nothing"
  expect problem_in(promising(each(-1e-9, 100.000001), 42.0))
    == `"pairs[0].promise_percent": must be 0 to 100`
  expect problem_in(promising(99.0, each(0.0, -1.0, 10_000.000001)))
    == `"r001_mm_per_h": must be above 0 and at most 10000`
}

test "even a promise of 0 needs the rate" {
  expect problem_with(`["ac"]`, `["ac"], "promise_percent": 0`)
    == `the promise_percent of "clinic" needs the study's r001_mm_per_h`
}
