// Reads the JSON file that an engineer writes, checks it, and turns its names into a Mesh.
import json { Json }
import ./area { Grid, SideKm }
import ./attenuation { Gigahertz, Polarization }
import ./circle { Circle }
import ./gauge { Rate }
import ./mesh { Link, LinkId, Margin, Medium, Mesh, Pair, Point, Promise, Radio, Site }
import ./storm { Storms }

pub data Study { mesh: Mesh, circle: Circle, storms: Storms, grid: Grid, rate: Rate? }

// What's wrong with the file, in words for its author.
pub data Invalid { message: Text }

type Name = Text where not it.is_blank(), "can't be blank"
type Coordinate = F64 where -20_000.0 <= it <= 20_000.0, "must be -20000 to 20000"
type Radius = F64 where 0.01 <= it <= 1000.0, "must be 0.01 to 1000"
type LinkNames = List<Text> where not it.is_empty(), "must name at least one link"
type SiteEntries = List<SiteEntry> where not it.is_empty(), "must have at least one site"

data StudyFile {
  sites: SiteEntries,
  links: List<LinkEntry>,
  pairs: List<PairEntry>,
  storms: Storms,
  area_km: SideKm = 1.0,
  r001_mm_per_h: Rate?,
  circle: CircleEntry?,
}

data CircleEntry { x_km: Coordinate, y_km: Coordinate, radius_km: Radius }
data SiteEntry { name: Name, x_km: Coordinate, y_km: Coordinate }
data PairEntry { name: Name, primary: LinkNames, backup: LinkNames, promise_percent: Promise? }
type LinkKind = radio | fiber

data LinkEntry {
  name: Name,
  from: Text,
  to: Text,
  kind: LinkKind,
  ghz: Gigahertz?,
  polarization: Polarization?,
  margin_db: Margin?,
}

StudyFile is Json

pub fn parse(source: [u8]) -> Study {
  // The circle is the file's own, untouched, or else the one that's worked out from the sites.
  claim if succeeds {
    last json.decode_strict<StudyFile> returned given and match given.circle {
      none => identical(result.circle, Circle.of(result.mesh))
      some(entry) => identical(result.circle.center, Point { x: entry.x_km, y: entry.y_km })
        and identical(result.circle.radius_km, entry.radius_km)
    }
  }

  // No radio link is left out of the storms' way. Circle.of claims that of the circle that it works
  // out.
  claim if succeeds {
    identical(result.circle, Circle.of(result.mesh)) or holds_radios(result.circle, result.mesh)
  }

  // The storms, the areas and the rate are the file's own.
  claim if succeeds {
    last json.decode_strict<StudyFile> returned given
      and identical(result.storms, given.storms)
      and identical(result.grid.side_km, given.area_km)
      and identical(result.rate, given.r001_mm_per_h)
  }

  file = json.decode_strict<StudyFile>(source, accepts_non_finite: false) catch e {
    fail Invalid { message: "{e}" }
  }

  network = build_mesh(file)
  Study {
    mesh: network,
    circle: if file.circle is some(entry) {
      build_circle(entry, network)
    } else {
      Circle.of(network)
    },
    storms: file.storms,
    grid: Grid { side_km: file.area_km },
    rate: file.r001_mm_per_h,
  }
}

// A radio link outside the circle would miss storms, and look safer than it is. A wider circle
// would have other cells than the ones that were asked for, so the study is refused.
fn build_circle(entry: CircleEntry, network: Mesh) -> Circle {
  // No other circle is refused.
  claim succeeds == holds_radios(
    Circle { center: Point { x: entry.x_km, y: entry.y_km }, radius_km: entry.radius_km },
    network,
  )

  center = Point { x: entry.x_km, y: entry.y_km }
  radius_mm = mesh.whole_mm(entry.radius_km)
  for link in network.links {
    if link.medium is :fiber { continue }
    west_mm = mesh.whole_mm(mesh.distance(center, link.west))
    east_mm = mesh.whole_mm(mesh.distance(center, link.east))
    if west_mm > radius_mm or east_mm > radius_mm {
      fail Invalid {
        message: "link \"{link.name}\": a radio link must lie inside the circle, "
          + "but this one reaches {max(west_mm, east_mm) / mesh.mm_per_km} km from its center",
      }
    }
  }

  Circle { center, radius_km: entry.radius_km }
}

spec fn holds_radios(circle: Circle, network: Mesh) -> Bool {
  every link in network.links {
    if link.medium is :radio(_) {
      not is_outside(circle, link.west) and not is_outside(circle, link.east)
    }
  }
}

// An edge is settled to the nearest millimeter.
spec fn is_outside(circle: Circle, place: Point) -> Bool {
  (mesh.distance(circle.center, place) * 1e6).round() > (circle.radius_km * 1e6).round()
}

fn build_mesh(file: StudyFile) -> Mesh {
  // The mesh has the file's links and pairs, and no name is taken for another.
  claim if succeeds {
    result.links.size == file.links.size
      and every at, entry in file.links { entry.describes(result.links[at], file.sites) }
  }

  claim if succeeds {
    result.pairs.size == file.pairs.size and every at, entry in file.pairs {
      result.pairs[at].name == entry.name
        and are_named(result.pairs[at].primary, entry.primary, file.links)
        and are_named(result.pairs[at].backup, entry.backup, file.links)
        and identical(result.pairs[at].promise, entry.promise_percent)
    }
  }

  // No promise is left unjudged for want of the rate.
  claim if succeeds and file.r001_mm_per_h is none {
    every pair in result.pairs { pair.promise is none }
  }

  // No route stops short of its partner, or belongs to another customer.
  claim if succeeds {
    every pair in result.pairs { do_routes_meet(pair, file.links) }
  }

  site_ids = index_names("sites", file.sites.map(site => site.name))
  link_ids = index_names("links", file.links.map(link => link.name))
  _ = index_names("pairs", file.pairs.map(pair => pair.name))

  sites = file.sites.map(site => Site { name: site.name, at: Point { x: site.x_km, y: site.y_km } })
  links = file.links.map(link => build_link(link, sites, site_ids))
  pairs = file.pairs.map(pair => build_pair(pair, file.links, link_ids, file.r001_mm_per_h))
  Mesh { sites, links, pairs }
}

spec fn LinkEntry.describes(self, link: Link, sites: [SiteEntry]) -> Bool {
  link.name == @name
    and (any one in sites {
      one.name == @from and any other in sites {
        other.name == @to
          and joins(
            link,
            Point { x: one.x_km, y: one.y_km },
            Point { x: other.x_km, y: other.y_km },
          )
      }
    })
    and @has_medium(link.medium)
}

spec fn joins(link: Link, one: Point, other: Point) -> Bool {
  identical((link.west, link.east), (one, other)) or identical((link.west, link.east), (other, one))
}

spec fn LinkEntry.has_medium(self, medium: Medium) -> Bool {
  :radio(radio) = medium else return @kind is :fiber
  @kind is :radio
    and @margin_db == radio.margin_db
    and @ghz is some(ghz)
    and identical(radio.law, attenuation.power_law(ghz, @polarization else :horizontal))
}

spec fn are_named(route: [LinkId], names: [Text], links: [LinkEntry]) -> Bool {
  route.size == names.size
    and every at, id in route { id < links.size and links[id].name == names[at] }
}

// Both routes run between the same two different sites, and the backup may run either way.
spec fn do_routes_meet(pair: Pair, links: [LinkEntry]) -> Bool {
  any start: Text {
    leads_to(pair.primary, start, links) is some(end)
      and start != end
      and (leads_to(pair.backup, start, links) == end or leads_to(pair.backup, end, links) == start)
  }
}

// The site that you get to by following the route from `start`, or none if it can't be followed.
spec fn leads_to(route: [LinkId], start: Text, links: [LinkEntry]) -> Text? {
  id = route.last() else return start
  site = try leads_to(route[..route.size - 1], start, links)
  link = try links.get(id)
  if site == link.from { link.to } else if site == link.to { link.from } else { none }
}

// Returns each name's position in the list.
fn index_names(what: Str, names: [Text]) -> Map<Text, Size> {
  claim succeeds == every at, name in names { not names[..at].has(name) }
  claim if succeeds {
    every name, at in result { names.get(at) == name }
  }

  var positions = Map<Text, Size>()
  for position, name in names {
    prove positions.has(name) == names[..position].has(name)
    if positions.has(name) { fail Invalid { message: "two {what} are named \"{name}\"" } }
    positions[name] = position
  }

  positions
}

fn build_link(entry: LinkEntry, sites: [Site], site_ids: Map<Text, Size>) -> Link {
  claim if succeeds {
    result.name == entry.name
      and entry.has_medium(result.medium)
      and site_ids.get(entry.from) is some(from)
      and from < sites.size
      and site_ids.get(entry.to) is some(to)
      and to < sites.size
      and joins(result, sites[from].at, sites[to].at)
  }

  from = site_ids.get(entry.from) else fail entry.invalid("there's no site \"{entry.from}\"")
  to = site_ids.get(entry.to) else fail entry.invalid("there's no site \"{entry.to}\"")
  (west, east) = west_first(sites[from].at, sites[to].at)
  var link = Link { name: entry.name, west, east, medium: :fiber }
  match entry.kind {
    // Ignoring these would hide a radio link's outages if its kind were wrong.
    :fiber => if entry.ghz is not none or entry.polarization is not none {
      fail entry.invalid("a fiber link has no ghz or polarization")
    }
    :radio => {
      ghz = entry.ghz else fail entry.invalid("a radio link needs ghz")
      margin_db = entry.margin_db else fail entry.invalid("a radio link needs margin_db")
      if link.length_km() == 0.0 { fail entry.invalid("its two ends are in the same place") }
      law = attenuation.power_law(ghz, entry.polarization else :horizontal)
      link.medium = :radio(Radio { law, margin_db })
    }
  }

  link
}

// Fades and hot spots are measured from one end, and rounding would tell the two ends apart. So a
// link runs from west to east, or else from south to north, however it was written.
fn west_first(one: Point, other: Point) -> (Point, Point) {
  if (other.x, other.y) < (one.x, one.y) { (other, one) } else { (one, other) }
}

// Swapping a radio link's `from` and `to` gives the trials the very same link.
pub proof fn direction_is_ignored(entry: LinkEntry, sites: [Site], site_ids: Map<Text, Size>) {
  require entry.kind is :radio
  require every site in sites { site.at.is_finite() }
  claim if build_link(entry, sites, site_ids) returns one
      and build_link(
        LinkEntry { ..entry, from: entry.to, to: entry.from },
        sites,
        site_ids,
      ) returns other {
    identical(one, other)
  }
}

fn LinkEntry.invalid(self, problem: Str) -> Invalid {
  Invalid { message: "link \"{@name}\": {problem}" }
}

fn build_pair(
  entry: PairEntry,
  links: [LinkEntry],
  link_ids: Map<Text, Size>,
  rate: Rate?,
) -> Pair {
  claim if succeeds { do_routes_meet(result, links) }

  name = entry.name
  (primary, one) = build_route("the primary route of \"{name}\"", entry.primary, links, link_ids)
  (backup, other) = build_route("the backup route of \"{name}\"", entry.backup, links, link_ids)
  if one.from == one.to or (other != one and other != one.reversed()) {
    fail Invalid {
      message: "the routes of \"{name}\" must join the same two different sites, "
        + "but the primary runs {one.in_words()} and the backup {other.in_words()}",
    }
  }

  if entry.promise_percent is not none and rate is none {
    fail Invalid { message: "the promise_percent of \"{name}\" needs the study's r001_mm_per_h" }
  }

  Pair { name, primary, backup, promise: entry.promise_percent }
}

// The names of the sites at which a route begins and ends.
data Ends { from: Text, to: Text }

fn Ends.reversed(self) -> Ends { Ends { from: @to, to: @from } }

fn Ends.in_words(self) -> Text { "from \"{@from}\" to \"{@to}\"" }

// Each link has to go on from where the last one ended, since a route with a link left out would
// look safer than it is.
fn build_route(
  title: Str,
  names: LinkNames,
  links: [LinkEntry],
  link_ids: Map<Text, Size>,
) -> (List<LinkId>, Ends) {
  claim if succeeds {
    result.0.size == names.size and every at, id in result.0 { link_ids.get(names[at]) == id }
  }

  claim if succeeds { leads_to(result.0, result.1.from, links) == result.1.to }

  var route = List<LinkId>()
  var ways = List<Ends>()  // How the route may run so far, as its first link can go either way.
  for name in names {
    invariant every way in ways { leads_to(route, way.from, links) == way.to }

    id = link_ids.get(name) else fail Invalid { message: "{title}: there's no link \"{name}\"" }
    link = links[id]
    ways = if route.is_empty() {
      [Ends { from: link.from, to: link.to }, Ends { from: link.to, to: link.from }]
    } else {
      ways.filter_map(way => Ends { ..way, to: try link.other_end(way.to) })
    }

    if ways.is_empty() {
      fail Invalid { message: "{title}: \"{name}\" doesn't go on from the link before it" }
    }

    route.push(id)
  }

  // Both ways are only left if every link joins the same two sites, and then either will do.
  (route, ways[0])
}

fn LinkEntry.other_end(self, site: Str) -> Str? {
  if site == @from { @to } else if site == @to { @from } else { none }
}
