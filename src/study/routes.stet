// Follows a pair's two routes from link to link, and checks that they meet.
part of study

fn build_pair(
  entry: PairEntry,
  links: [LinkEntry],
  link_ids: Map<Text, Size>,
  rate: Rate?,
) -> Pair {
  claim if succeeds { do_routes_meet(result, links) }

  name = entry.name
  (primary, one) = build_route("the primary route of \"{name}\"", entry.primary, links, link_ids)
  (backup, other) = build_route("the backup route of \"{name}\"", entry.backup, links, link_ids)
  if one.from == one.to or (other != one and other != one.reversed()) {
    fail Invalid {
      message: "the routes of \"{name}\" must join the same two different sites, "
        + "but the primary runs {one.in_words()} and the backup {other.in_words()}",
    }
  }

  if entry.promise_percent is not none and rate is none {
    fail Invalid { message: "the promise_percent of \"{name}\" needs the study's r001_mm_per_h" }
  }

  Pair { name, primary, backup, promise: entry.promise_percent }
}

// The names of the sites at which a route begins and ends.
data Ends { from: Text, to: Text }

fn Ends.reversed(self) -> Ends { Ends { from: @to, to: @from } }

fn Ends.in_words(self) -> Text { "from \"{@from}\" to \"{@to}\"" }

// Each link has to go on from where the last one ended, since a route with a link left out would
// look safer than it is.
fn build_route(
  title: Str,
  names: LinkNames,
  links: [LinkEntry],
  link_ids: Map<Text, Size>,
) -> (List<LinkId>, Ends) {
  claim if succeeds {
    result.0.size == names.size and every at, id in result.0 { link_ids.get(names[at]) == id }
  }

  claim if succeeds { leads_to(result.0, result.1.from, links) == result.1.to }

  var route = List<LinkId>()
  var ways = List<Ends>()  // How the route may run so far, as its first link can go either way.
  for name in names {
    invariant every way in ways { leads_to(route, way.from, links) == way.to }

    id = link_ids.get(name) else fail Invalid { message: "{title}: there's no link \"{name}\"" }
    link = links[id]
    ways = if route.is_empty() {
      [Ends { from: link.from, to: link.to }, Ends { from: link.to, to: link.from }]
    } else {
      ways.filter_map(way => Ends { ..way, to: try link.other_end(way.to) })
    }

    if ways.is_empty() {
      fail Invalid { message: "{title}: \"{name}\" doesn't go on from the link before it" }
    }

    route.push(id)
  }

  // Both ways are only left if every link joins the same two sites, and then either will do.
  (route, ways[0])
}

fn LinkEntry.other_end(self, site: Str) -> Str? {
  if site == @from { @to } else if site == @to { @from } else { none }
}
