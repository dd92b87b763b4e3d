// What it means for a Study to be true to its file. This is only for claims.
part of study

spec fn LinkEntry.describes(self, link: Link, sites: [SiteEntry]) -> Bool {
  link.name == @name and @has_ends(link, sites) and @has_medium(link.medium)
}

// The link runs between the two sites that were named, either way around.
spec fn LinkEntry.has_ends(self, link: Link, sites: [SiteEntry]) -> Bool {
  (is_site_at(@from, link.west, sites) and is_site_at(@to, link.east, sites))
    or (is_site_at(@from, link.east, sites) and is_site_at(@to, link.west, sites))
}

spec fn is_site_at(name: Str, place: Point, sites: [SiteEntry]) -> Bool {
  any site in sites {
    site.name == name and identical(place, Point { x: site.x_km, y: site.y_km })
  }
}

spec fn joins(link: Link, one: Point, other: Point) -> Bool {
  identical((link.west, link.east), (one, other)) or identical((link.west, link.east), (other, one))
}

spec fn LinkEntry.has_medium(self, medium: Medium) -> Bool {
  :radio(radio) = medium else return @kind is :fiber
  @kind is :radio
    and @margin_db == radio.margin_db
    and @ghz is some(ghz)
    and identical(radio.law, attenuation.power_law(ghz, @polarization else :horizontal))
}

spec fn are_named(route: [LinkId], names: [Text], links: [LinkEntry]) -> Bool {
  route.size == names.size
    and every at, id in route { id < links.size and links[id].name == names[at] }
}

// Both routes run between the same two different sites, and the backup may run either way.
spec fn do_routes_meet(pair: Pair, links: [LinkEntry]) -> Bool {
  any start: Text {
    leads_to(pair.primary, start, links) is some(end)
      and start != end
      and (leads_to(pair.backup, start, links) == end or leads_to(pair.backup, end, links) == start)
  }
}

// The site that you get to by following the route from `start`, or none if it can't be followed.
spec fn leads_to(route: [LinkId], start: Text, links: [LinkEntry]) -> Text? {
  id = route.last() else return start
  site = try leads_to(route[..route.size - 1], start, links)
  link = try links.get(id)
  if site == link.from { link.to } else if site == link.to { link.from } else { none }
}

spec fn holds_radios(circle: Circle, network: Mesh) -> Bool {
  every link in network.links {
    if link.medium is :radio(_) {
      not is_outside(circle, link.west) and not is_outside(circle, link.east)
    }
  }
}

// It's past the edge, and still is when both are settled to the nearest millimeter.
spec fn is_outside(circle: Circle, place: Point) -> Bool {
  km = mesh.distance(circle.center, place)
  km > circle.radius_km and (km * 1e6).round() > (circle.radius_km * 1e6).round()
}
