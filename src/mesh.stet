// The city's network: its sites, the links between them, and the pairs of diverse routes.
import vectors { Vec2 }
import ./attenuation { PowerLaw }

// Kilometers east (x) and north (y) of any origin.
pub type Point = Vec2<F64>

pub data Site { name: Text, at: Point }

// A position in the mesh's list of links.
pub type LinkId = Size

// The ends go by where they are, whichever way the study wrote them. If one is due south of the
// other, it counts as the west end.
pub data Link { name: Text, west: Point, east: Point, medium: Medium }
pub type Medium = radio(Radio) | fiber
pub data Radio { law: PowerLaw, margin_db: Margin }
pub type Margin = F64 where it >= 0.0, "can't be negative"

pub data Pair { name: Text, primary: List<LinkId>, backup: List<LinkId>, promise: Promise? = none }

// The percentage of the year in which a customer is to have a working route.
pub type Promise = F64 where 0.0 <= it <= 100.0, "must be 0 to 100"

pub data Mesh { sites: List<Site>, links: List<Link>, pairs: List<Pair> }

pub fn distance(a: Point, b: Point) -> F64 { (a - b).length() }

// A float can't hold a decimal such as 0.3 km exactly, but it can hold its whole millimeters. So
// use those wherever an edge or a tie decides something.
pub const mm_per_km = 1_000_000.0

pub fn whole_mm(km: F64) -> F64 { (km * mm_per_km).round() }

pub fn distance_mm(a: Point, b: Point) -> F64 {
  Point { x: whole_mm(a.x) - whole_mm(b.x), y: whole_mm(a.y) - whole_mm(b.y) }.length()
}

pub fn Link.length_km(self) -> F64 { distance(@west, @east) }

pub fn Mesh.link_name(self, id: LinkId) -> Text { @links[id].name }

pub fn Mesh.has_radio(self, route: [LinkId]) -> Bool {
  route.any(id => @links[id].medium is :radio(_))
}
