import random
import ../storm { Spread }

test "a misspelled field is refused" {
  expect problem_with(`"polarization"`, `"polarisation"`).contains("polarisation")
}

test "an unknown field is refused wherever it is" {
  field = each(`"sites"`, `"x_km"`, `"primary"`, `"roughness"`, `"max"`)
  expect problem_with(field, "\"remark\": 1, {field}").ends_with("isn't allowed here")
}

// Each bounded number, as a piece of the sample and what replaces it. The number goes at each N.
table Bounded | piece: Str              | replacement: Str                          | low: F64  | high: F64 {
  x           | `"x_km": 3`             | `"x_km": N`                               | -20_000.0 | 20_000.0
  y           | `"y_km": 4`             | `"y_km": N`                               | -20_000.0 | 20_000.0
  ghz         | `"ghz": 38`             | `"ghz": N`                                | 1.0       | 1000.0
  radius      | `"min": 1, "max": 4`    | `"min": N, "max": N`                      | 0.01      | 1000.0
  rate        | `"min": 20, "max": 150` | `"min": N, "max": N`                      | 0.0       | 10_000.0
  speed       | `"min": 15, "max": 60`  | `"min": N, "max": N`                      | 0.1       | 1000.0
  heading     | `"roughness": 0.25`     | `"heading_degrees": {"min": N, "max": N}` | -360.0    | 360.0
  roughness   | "0.25"                  | "N"                                       | 0.0       | 1.0
  side        | `"storms":`             | `"area_km": N, "storms":`                 | 0.01      | 1000.0
}

fn Bounded.problem(self, value: F64) -> Text {
  problem_with(@piece, @replacement.replace("N", "{value}"))
}

test "a number may be at either of its bounds, but not past them" {
  number = each(Bounded.all)
  expect number.problem(each(number.low, number.high)) == "nothing"
  expect number.problem(each(number.low - 1e-6, number.high + 1e-6))
    .ends_with("must be {number.low} to {number.high}")
}

test "a margin can't be infinite" {
  expect problem_with(`"margin_db": 30`, "\"margin_db\": {each("1e999", `"Infinity"`)}")
    .contains("margin_db")
}

fn Bounded.any_value(self, edit rng: random.Rng) -> F64 { @low + (@high - @low) * rng.float() }

fn Bounded.any_spread(self, edit rng: random.Rng) -> Spread {
  (one, other) = (@any_value(edit rng), @any_value(edit rng))
  Spread { min: min(one, other), max: max(one, other) }
}

fn as_json(spread: Spread) -> Text { "\{\"min\": {spread.min}, \"max\": {spread.max}}" }

test "a study has each storm parameter that its file gives, and its area_km" (seed: Int) {
  var rng = random.new(seed)
  side_km = Bounded.side.any_value(edit rng)
  storms = Storms {
    radius_km: Bounded.radius.any_spread(edit rng),
    core_mm_per_h: Bounded.rate.any_spread(edit rng),
    speed_km_per_h: Bounded.speed.any_spread(edit rng),
    heading_degrees: Bounded.heading.any_spread(edit rng),
    roughness: Bounded.roughness.any_value(edit rng),
  }

  (before, _) = sample.cut_text(`"storms"`)
  plan = parse("""
    {before}"area_km": {side_km}, "storms": \{
      "radius_km": {as_json(storms.radius_km)},
      "core_mm_per_h": {as_json(storms.core_mm_per_h)},
      "speed_km_per_h": {as_json(storms.speed_km_per_h)},
      "heading_degrees": {as_json(storms.heading_degrees)},
      "roughness": {storms.roughness}
    }}
    """)

  expect plan.storms == storms and plan.grid.side_km == side_km
}

test "what's left out has the default that README.md gives" {
  plan = parse(sample.replace(`"roughness": 0.25`, `"heading_degrees": {"min": 0, "max": 360}`))
  expect plan.storms.roughness == 0.5 and plan.grid.side_km == 1.0
  expect plan.storms.heading_degrees == parse(sample).storms.heading_degrees
}
