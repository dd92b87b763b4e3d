// Makes up small studies from a seed, for the tests that try a rule on any study.
import json
import random
import ./circle { Circle }
import ./mesh { Mesh, Point }
import ./model
import ./study
import ./study_edits { with_circle, with_rate }

const site_count = 6

// Returns a study in which every two sites are linked, and one only by fiber. Its routes wander, so
// they often share links, but for one pair's, which follow the same masts on links of their own.
//
// `wording` only chooses which way around each link and route is written.
pub fn any_study(edit rng: random.Rng, wording: Int = 0) -> Text {
  var coin = random.stream(rng.below(1 << 32), wording)
  (x, y) = [(0.0, 0.0), (-19_000.0, 700.0)][rng.below(2)]
  var sites = List<Text>(), links = List<Text>(), pairs = List<Text>()
  for site in 0..site_count {
    (x_km, y_km) = (x + 2.0 * rng.float() - 1.0, y + 2.0 * rng.float() - 1.0)
    sites.push("\{\"name\": \"s{site}\", \"x_km\": {x_km}, \"y_km\": {y_km}}")
    for other in 0..site {
      links.push(any_link(edit rng, edit coin, link_name(site, other), site, other))
    }
  }

  for name in ["d", "a", "c", "b"] {
    start = rng.below(site_count)
    end = any_other_site(edit rng, start)
    (primary, backup) = (any_route(edit rng, start, end), any_route(edit rng, start, end))
    pairs.push(pair_entry(edit coin, name, primary, backup))
  }

  hops = List.filled_by(3, site => link_name(site, site + 1))
  twins = hops.map(hop => "{hop} twin")
  for site, twin in twins {
    links.push(any_link(edit rng, edit coin, twin, site, site + 1))
  }

  pairs.push(pair_entry(edit coin, "masts", hops, twins))

  rng.shuffle(edit sites)
  rng.shuffle(edit links)
  """
    \{
      "sites": [
        {sites.join(", ")}
      ],
      "links": [
        {links.join(", ")}
      ],
      "pairs": [
        {pairs.join(", ")}
      ],
      "area_km": {[0.01, 0.3, 1.0][rng.below(3)]},
      "storms": \{
        "radius_km": \{"min": 0.7, "max": 2},
        "core_mm_per_h": \{"min": 40, "max": 200},
        "speed_km_per_h": \{"min": 400, "max": 1000}
      }
    }
    """
}

// Returns a circle that holds every radio link of the mesh, but is off center.
pub fn any_circle(network: Mesh, edit rng: random.Rng) -> Circle {
  snug = model.circle_of(network)
  shift = Point { x: rng.float() - 0.5, y: rng.float() - 0.5 }
  Circle { center: snug.center + shift, radius_km: snug.radius_km + shift.length() + rng.float() }
}

// Tries a made-up study both as it is and with a circle of its own, which is returned too.
pub fn with_or_without_circle(source: Str, edit rng: random.Rng) -> (Text, Circle?) {
  if each(true, false) { return (source, none) }
  circle = any_circle(study.parse(source).mesh, edit rng)
  (with_circle(source, circle.center.x, circle.center.y, circle.radius_km), circle)
}

// Gives a made-up study a rate, and all but one of its pairs a promise. The model's floats can't
// settle a tie, so only 0 and 100 are round numbers.
pub fn with_promises(source: Str, edit rng: random.Rng) -> Text {
  var promised: Text = source
  for name in ["a", "b", "c"] {
    percent = if rng.chance(0.8) { 100.0 - 0.1 * rng.float() } else { 100.0 * F64(rng.below(2)) }
    promised = promised.replace("\"{name}\",", "\"{name}\", \"promise_percent\": {percent},")
  }

  with_rate(promised, 1.0 + 60.0 * rng.float())
}

fn link_name(one: Int, other: Int) -> Text { "{min(one, other)}-{max(one, other)}" }

fn any_link(edit rng: random.Rng, edit coin: random.Rng, name: Str, one: Int, other: Int) -> Text {
  (from, to) = if coin.chance(0.5) { (one, other) } else { (other, one) }
  ends = "\"name\": \"{name}\", \"from\": \"s{from}\", \"to\": \"s{to}\""
  radio = "\"radio\", \"ghz\": {rng.between(18, 90)}, \"margin_db\": {rng.below(8)}"
  is_radio = max(one, other) < site_count - 1 and rng.chance(0.8)
  "\{{ends}, \"kind\": {if is_radio { radio } else { "\"fiber\"" }}}"
}

// Each route may be listed from either end.
fn pair_entry(edit coin: random.Rng, name: Str, primary: List<Text>, backup: List<Text>) -> Text {
  one = json.encode(if coin.chance(0.5) { primary } else { primary.reversed() })
  other = json.encode(if coin.chance(0.5) { backup } else { backup.reversed() })
  "\{\"name\": \"{name}\", \"primary\": {one}, \"backup\": {other}}"
}

fn any_other_site(edit rng: random.Rng, site: Int) -> Int {
  (site + rng.between(1, site_count - 1)) % site_count
}

fn any_route(edit rng: random.Rng, start: Int, end: Int) -> List<Text> {
  var site = start, names = List<Text>()
  for _ in 0..rng.between(0, 5) {
    next = any_other_site(edit rng, site)
    names.push(link_name(site, next))
    site = next
  }

  if site != end { names.push(link_name(site, end)) }
  names
}
