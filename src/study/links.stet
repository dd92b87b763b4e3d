// Turns a link's entry into a Link, with its ends and its radio.
part of study

fn build_link(entry: LinkEntry, sites: [Site], site_ids: Map<Text, Size>) -> Link {
  claim if succeeds {
    result.name == entry.name
      and entry.has_medium(result.medium)
      and site_ids.get(entry.from) is some(from)
      and from < sites.size
      and site_ids.get(entry.to) is some(to)
      and to < sites.size
      and joins(result, sites[from].at, sites[to].at)
  }

  from = site_ids.get(entry.from) else fail entry.invalid("there's no site \"{entry.from}\"")
  to = site_ids.get(entry.to) else fail entry.invalid("there's no site \"{entry.to}\"")
  (west, east) = west_first(sites[from].at, sites[to].at)
  var link = Link { name: entry.name, west, east, medium: :fiber }
  match entry.kind {
    // Ignoring these would hide a radio link's outages if its kind were wrong.
    :fiber => if entry.ghz is not none or entry.polarization is not none {
      fail entry.invalid("a fiber link has no ghz or polarization")
    }
    :radio => {
      ghz = entry.ghz else fail entry.invalid("a radio link needs ghz")
      margin_db = entry.margin_db else fail entry.invalid("a radio link needs margin_db")
      if link.length_km() == 0.0 { fail entry.invalid("its two ends are in the same place") }
      law = attenuation.power_law(ghz, entry.polarization else :horizontal)
      link.medium = :radio(Radio { law, margin_db })
    }
  }

  link
}

// Fades and hot spots are measured from one end, and rounding would tell the two ends apart. So a
// link runs from west to east, or else from south to north, however it was written.
fn west_first(one: Point, other: Point) -> (Point, Point) {
  if (other.x, other.y) < (one.x, one.y) { (other, one) } else { (one, other) }
}

fn LinkEntry.invalid(self, problem: Str) -> Invalid {
  Invalid { message: "link \"{@name}\": {problem}" }
}
