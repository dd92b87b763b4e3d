// Shows that the way around that a link is written doesn't matter, and that rounding can't put a
// link outside the circle.
part of study

// Swapping a radio link's `from` and `to` gives the trials the very same link.
pub proof fn direction_is_ignored(entry: LinkEntry, sites: [Site], site_ids: Map<Text, Size>) {
  require entry.kind is :radio
  require every site in sites { site.at.is_finite() }
  claim if build_link(entry, sites, site_ids) returns one
      and build_link(
        LinkEntry { ..entry, from: entry.to, to: entry.from },
        sites,
        site_ids,
      ) returns other {
    identical(one, other)
  }
}

proof fn rounding_keeps_inside(km: F64, radius_km: Radius) {
  require not (km < 0.0)
  claim if mesh.whole_mm(km) > mesh.whole_mm(radius_km) { km > radius_km }

  if km <= radius_km { prove 0.0 <= km * 1e6 <= radius_km * 1e6 <= 1e9 }
}
