test "a circle holds every place that it's around" {
  places = [(0.0, 0.0), (6.0, 8.0), (5.0, 1.0)].map(((x, y)) => Point { x, y })
  expect Circle.around(places) == Circle { center: Point { x: 3.0, y: 4.0 }, radius_km: 5.0 }
  expect Circle.around(places[..1]).radius_km == 0.0
}

test "no place lies outside its circle, in whatever order they come" (spots: List<(i16, i16)>) {
  places = (spots + [(7, -7)]).map(((x, y)) => Point { x: F64(x), y: F64(y) })
  circle = Circle.around(places)
  expect places.all(place => mesh.distance(place, circle.center) <= circle.radius_km)
  expect circle == Circle.around(places.reversed())
}
