import random
import ../fade
import ../study_edits { adding }

test "a link's ends are its west and east ones, whichever way it's written" {
  links = parse(sample).mesh.links
  expect links.map(link => (link.west.x, link.east.x)) == [(0.0, 3.0), (3.0, 6.0), (0.0, 6.0)]
}

// There are few places, so that links often run due north or east.
fn any_site(edit rng: random.Rng, name: Str) -> Text {
  places = ["-0.0", "0", "0.3", "-1.7"]
  "\{\"name\": \"{name}\", \"x_km\": {places[rng.below(4)]}, \"y_km\": {rng.below(4)}.1}"
}

test "two radio links between the same sites have the same hot spot, either way around" (
  seed: Int,
) {
  var rng = random.new(seed)
  with_sites = adding(sample, "sites", [any_site(edit rng, "P"), any_site(edit rng, "Q")])
  source = adding(with_sites, "links", [
    `{"name": "pq", "from": "P", "to": "Q", "kind": "radio", "ghz": 80, "margin_db": 0}`,
    `{"name": "qp", "from": "Q", "to": "P", "kind": "radio", "ghz": 23, "margin_db": 0}`,
  ])

  if problem_in(source) == `link "pq": its two ends are in the same place` { return }
  plan = parse(source)
  cell = plan.storms.draw_cell(Circle { center: plan.mesh.links[3].west, radius_km: 0.0 }, seed, 0)
  for second in 0..cell.seconds {
    faded = fade.faded_links(plan.mesh.links[3..], cell, second)
    expect faded.get(0) == faded.get(1)
  }
}
