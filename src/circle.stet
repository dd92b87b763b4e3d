// The circle that the cells cross.
import ./mesh { Mesh, Point }

pub data Circle { center: Point, radius_km: F64 }

// Rain can only fade a radio link, so a cell that's aimed at any other site is wasted.
pub fn Circle.of(network: Mesh) -> Circle {
  require not network.sites.is_empty()
  claim every link in network.links {
    if link.medium is :radio(_) { result.holds(link.west) and result.holds(link.east) }
  }

  radios = network.links.filter(link => link.medium is :radio(_))
  if radios.is_empty() { return Circle.around(network.sites.map(site => site.at)) }
  Circle.around(radios.map(link => link.west) + radios.map(link => link.east))
}

// If there's a radio link, no fiber link, site or pair can move the circle.
pub proof fn only_radios_aim(one: Mesh, other: Mesh) {
  require not one.sites.is_empty() and not other.sites.is_empty()
  require one.links.any(link => link.medium is :radio(_))
  require identical(
    one.links.filter(link => link.medium is :radio(_)),
    other.links.filter(link => link.medium is :radio(_)),
  )
  claim identical(Circle.of(one), Circle.of(other))
}

fn Circle.around(places: [Point]) -> Circle {
  require not places.is_empty()
  claim every place in places { result.holds(place) }

  var low = places[0], high = places[0]
  for place in places { (low, high) = (low.min(place), high.max(place)) }

  center = low.mix(high, 0.5)
  var radius_km = 0.0
  for place in places { radius_km = max(radius_km, mesh.distance(center, place)) }
  Circle { center, radius_km }
}

spec fn Circle.holds(self, place: Point) -> Bool {
  not (mesh.distance(@center, place) > @radius_km)
}
