// Checks the circle that a study gives.
part of study

// A radio link outside the circle would miss storms, and look safer than it is. A wider circle
// would have other cells than the ones that were asked for, so the study is refused.
fn build_circle(entry: CircleEntry, network: Mesh) -> Circle {
  // No other circle is refused.
  claim succeeds == holds_radios(
    Circle { center: Point { x: entry.x_km, y: entry.y_km }, radius_km: entry.radius_km },
    network,
  )

  center = Point { x: entry.x_km, y: entry.y_km }
  radius_mm = mesh.whole_mm(entry.radius_km)
  for link in network.links {
    if link.medium is :fiber { continue }
    west_mm = mesh.whole_mm(mesh.distance(center, link.west))
    east_mm = mesh.whole_mm(mesh.distance(center, link.east))
    if west_mm > radius_mm or east_mm > radius_mm {
      proof rounding_keeps_inside(mesh.distance(center, link.west), entry.radius_km)
      proof rounding_keeps_inside(mesh.distance(center, link.east), entry.radius_km)
      fail Invalid {
        message: "link \"{link.name}\": a radio link must lie inside the circle, "
          + "but this one reaches {max(west_mm, east_mm) / mesh.mm_per_km} km from its center",
      }
    }
  }

  Circle { center, radius_km: entry.radius_km }
}
