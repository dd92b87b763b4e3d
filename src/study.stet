// Reads the JSON file that an engineer writes, checks it, and turns its names into a Mesh.
part study/form, study/links, study/routes, study/circle, study/rules, proofs/study

import json { Json }
import ./area { Grid, SideKm }
import ./attenuation { Gigahertz, Polarization }
import ./circle { Circle }
import ./gauge { Rate }
import ./mesh { Link, LinkId, Margin, Medium, Mesh, Pair, Point, Promise, Radio, Site }
import ./storm { Storms }

pub data Study { mesh: Mesh, circle: Circle, storms: Storms, grid: Grid, rate: Rate? }

// What's wrong with the file, in words for its author.
pub data Invalid { message: Text }

pub fn parse(source: [u8]) -> Study {
  // The circle is the file's own, untouched, or else the one that's worked out from the sites.
  claim if succeeds {
    last json.decode_strict<StudyFile> returned given and match given.circle {
      none => identical(result.circle, Circle.of(result.mesh))
      some(entry) => identical(result.circle.center, Point { x: entry.x_km, y: entry.y_km })
        and identical(result.circle.radius_km, entry.radius_km)
    }
  }

  // Either way, no radio link is left out of the storms' way.
  claim if succeeds { holds_radios(result.circle, result.mesh) }

  // The storms, the areas and the rate are the file's own.
  claim if succeeds {
    last json.decode_strict<StudyFile> returned given
      and identical(result.storms, given.storms)
      and identical(result.grid.side_km, given.area_km)
      and identical(result.rate, given.r001_mm_per_h)
  }

  file = json.decode_strict<StudyFile>(source, accepts_non_finite: false) catch e {
    fail Invalid { message: "{e}" }
  }

  network = build_mesh(file)
  Study {
    mesh: network,
    circle: if file.circle is some(entry) {
      build_circle(entry, network)
    } else {
      Circle.of(network)
    },
    storms: file.storms,
    grid: Grid { side_km: file.area_km },
    rate: file.r001_mm_per_h,
  }
}

fn build_mesh(file: StudyFile) -> Mesh {
  // The mesh has the file's links and pairs, and no name is taken for another.
  claim if succeeds {
    result.links.size == file.links.size
      and every at, entry in file.links { entry.describes(result.links[at], file.sites) }
  }

  claim if succeeds {
    result.pairs.size == file.pairs.size and every at, entry in file.pairs {
      result.pairs[at].name == entry.name
        and are_named(result.pairs[at].primary, entry.primary, file.links)
        and are_named(result.pairs[at].backup, entry.backup, file.links)
        and identical(result.pairs[at].promise, entry.promise_percent)
    }
  }

  // No promise is left unjudged for want of the rate.
  claim if succeeds and file.r001_mm_per_h is none {
    every pair in result.pairs { pair.promise is none }
  }

  // No route stops short of its partner, or belongs to another customer.
  claim if succeeds {
    every pair in result.pairs { do_routes_meet(pair, file.links) }
  }

  site_ids = index_names("sites", file.sites.map(site => site.name))
  link_ids = index_names("links", file.links.map(link => link.name))
  _ = index_names("pairs", file.pairs.map(pair => pair.name))

  sites = file.sites.map(site => Site { name: site.name, at: Point { x: site.x_km, y: site.y_km } })
  links = file.links.map(link => build_link(link, sites, site_ids))
  pairs = file.pairs.map(pair => build_pair(pair, file.links, link_ids, file.r001_mm_per_h))
  Mesh { sites, links, pairs }
}

// Returns each name's position in the list.
fn index_names(what: Str, names: [Text]) -> Map<Text, Size> {
  claim succeeds == every at, name in names { not names[..at].has(name) }
  claim if succeeds {
    every name, at in result { names.get(at) == name }
  }

  var positions = Map<Text, Size>()
  for position, name in names {
    prove positions.has(name) == names[..position].has(name)
    if positions.has(name) { fail Invalid { message: "two {what} are named \"{name}\"" } }
    positions[name] = position
  }

  positions
}
