// The form of a study's file, with the bounds that are checked as it's read.
part of study

type Name = Text where not it.is_blank(), "can't be blank"
type Coordinate = F64 where -20_000.0 <= it <= 20_000.0, "must be -20000 to 20000"
type Radius = F64 where 0.01 <= it <= 1000.0, "must be 0.01 to 1000"
type LinkNames = List<Text> where not it.is_empty(), "must name at least one link"
type SiteEntries = List<SiteEntry> where not it.is_empty(), "must have at least one site"

data StudyFile {
  sites: SiteEntries,
  links: List<LinkEntry>,
  pairs: List<PairEntry>,
  storms: Storms,
  area_km: SideKm = 1.0,
  r001_mm_per_h: Rate?,
  circle: CircleEntry?,
}

data CircleEntry { x_km: Coordinate, y_km: Coordinate, radius_km: Radius }
data SiteEntry { name: Name, x_km: Coordinate, y_km: Coordinate }
data PairEntry { name: Name, primary: LinkNames, backup: LinkNames, promise_percent: Promise? }
type LinkKind = radio | fiber

data LinkEntry {
  name: Name,
  from: Text,
  to: Text,
  kind: LinkKind,
  ghz: Gigahertz?,
  polarization: Polarization?,
  margin_db: Margin?,
}

StudyFile is Json
