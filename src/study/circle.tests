import ../study_edits { adding, with_circle, with_field }

fn first_cell(source: Str) -> storm.Cell {
  plan = parse(source)
  plan.storms.draw_cell(plan.circle, 1, 0)
}

test "a seed's cells depend on the radio sites, but not on the radios, routes or areas" {
  (piece, replacement) = each(
    (`"ghz": 38, "margin_db": 30`, `"ghz": 80, "margin_db": 3`),
    (`"from": "C", "to": "B"`, `"from": "A", "to": "C"`),
    (`"fiber"`, `"radio", "ghz": 80, "margin_db": 3`),
    (`"storms":`, `"area_km": 7, "storms":`),
  )

  unpaired = sample.replace(`{"name": "clinic", "primary": ["ab", "cb"], "backup": ["ac"]}`, "")
  expect first_cell(unpaired.replace(piece, replacement)) == first_cell(sample)
  expect first_cell(sample.replace(`"x_km": 6`, `"x_km": 60`)) != first_cell(sample)
}

test "with no links, a seed's cells depend on every site, but not on the areas" {
  (before, _) = sample.cut_text(`"links"`)
  (_, some(after)) = sample.cut_text(`"storms"`) else panic("the sample has storms")
  bare = "{before}\"links\": [], \"pairs\": [], \"area_km\": 7, \"storms\"{after}"
  expect first_cell(bare) == first_cell(sample)
  expect first_cell(bare.replace(`"x_km": 6`, `"x_km": 60`)) != first_cell(bare)
}

// With no radio link, any circle will do.
const all_fiber = sample
  .replace(`"radio", "ghz": 38,`, `"fiber",`)
  .replace(`"radio", "ghz": 23,`, `"fiber",`)
  .replace(`"polarization": "vertical"`, "")
  .replace(`"margin_db": 25,`, `"margin_db": 25`)

test "a study has the circle that its file gives, with a radio link or without" {
  expect parse(with_circle(each(copy sample, all_fiber), 2.5, -0.25, 7.125)).circle
    == Circle { center: Point { x: 2.5, y: -0.25 }, radius_km: 7.125 }
}

test "a circle's numbers may be at their bounds, but not past them" {
  (edge, past) = each((-20_000.0, -20_000.000001), (20_000.0, 20_000.000001))
  expect problem_in(with_circle(all_fiber, edge, edge, each(0.01, 1000.0))) == "nothing"
  expect problem_in(with_circle(all_fiber, past, 0.0, 1.0))
    == `"circle.x_km": must be -20000 to 20000`
  expect problem_in(with_circle(all_fiber, 0.0, past, 1.0))
    == `"circle.y_km": must be -20000 to 20000`
  expect problem_in(with_circle(all_fiber, 0.0, 0.0, each(0.009999, 1000.000001)))
    == `"circle.radius_km": must be 0.01 to 1000`
}

fn problem_with_circle(fields: Str) -> Text {
  problem_in(with_field(sample, "circle", "\{{fields}}"))
}

test problem_with_circle {
  `"y_km": 0, "radius_km": 9`                       => `"circle.x_km": is needed`
  `"x_km": 0, "radius_km": 9`                       => `"circle.y_km": is needed`
  `"x_km": 0, "y_km": 0`                            => `"circle.radius_km": is needed`
  `"x_km": 0, "y_km": 0, "radius_km": 9, "z_km": 0` => `"circle": line 14: the name at column 52 isn't allowed here`
}

fn left_out(link: Str, reach_km: Str) -> Text {
  "link \"{link}\": a radio link must lie inside the circle, "
    + "but this one reaches {reach_km} km from its center"
}

test "a circle that leaves out either end of a radio link is refused, by the first such link" {
  expect problem_in(with_circle(sample, 0.0, 0.0, 4.0)) == left_out("ab", "5")
  expect problem_in(with_circle(sample, 0.0, 0.0, 5.0)) == left_out("cb", "6")
  expect problem_in(with_circle(sample, 0.0, 0.0, 6.0)) == "nothing"
  expect problem_in(with_circle(sample, -20_000.0, 0.0, 1000.0)) == left_out("ab", "20003.0004")
}

test "a circle may leave out fiber, but not a radio link that's on no route" {
  with_mast = adding(sample, "sites", [`{"name": "Mast", "x_km": 0, "y_km": -40}`])
  fiber =
    adding(with_mast, "links", [`{"name": "spur", "from": "A", "to": "Mast", "kind": "fiber"}`])
  radio =
    fiber.replace(`"Mast", "kind": "fiber"`, `"Mast", "kind": "radio", "ghz": 6, "margin_db": 9`)
  expect problem_in(with_circle(fiber, 0.0, 0.0, 6.0)) == "nothing"
  expect problem_in(with_circle(radio, 0.0, 0.0, 6.0)) == left_out("spur", "40")
}

test "an end that's on the circle's edge is inside, and one a millimeter past it isn't" {
  expect mesh.distance(Point { x: 8.3, y: 0.0 }, Point { x: 0.1, y: 0.0 }) > 8.2
  moved = sample.replace(`"A", "x_km": 0`, `"A", "x_km": 0.1`)
  expect problem_in(with_circle(moved, 8.3, 0.0, 8.2)) == "nothing"
  expect problem_in(with_circle(moved, 8.3, 0.0, 8.199999)) == left_out("ab", "8.2")
}

test "a pair's mistake is reported before a circle that's too small" {
  expect problem_in(with_circle(sample.replace(`["ac"]`, `["ca"]`), 0.0, 0.0, 1.0))
    == `the backup route of "clinic": there's no link "ca"`
}
