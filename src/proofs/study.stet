// Shows that the way around that a link is written doesn't matter.
part of study

// Swapping a radio link's `from` and `to` gives the trials the very same link.
pub proof fn direction_is_ignored(entry: LinkEntry, sites: [Site], site_ids: Map<Text, Size>) {
  require entry.kind is :radio
  require every site in sites { site.at.is_finite() }
  claim if build_link(entry, sites, site_ids) returns one
      and build_link(
        LinkEntry { ..entry, from: entry.to, to: entry.from },
        sites,
        site_ids,
      ) returns other {
    identical(one, other)
  }
}
