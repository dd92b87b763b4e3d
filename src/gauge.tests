import ./mesh { Point }
import ./samples { smooth_cell }

const town = Circle { center: Point { x: 0.0, y: 0.0 }, radius_km: 2.0 }

test "the gauge counts the seconds of rain that's strictly above the rate" {
  // The dome is at 50 mm/h 541 meters from its center, and only reaches 100 in second 300.
  expect [1e-9, 50.0, 99.99, 100.0].map(rate => read(rate, town, smooth_cell).seconds)
    == [199, 109, 1, 0]
}

test "the gauge is at the circle's center" {
  aside = Circle { ..town, center: Point { x: 1.0, y: 0.6 } }
  expect [40.0, 41.0].map(rate => read(rate, aside, smooth_cell).seconds) == [17, 0]
}

test "roughness can take the rain on the gauge above the core rate" {
  expect read(100.0, town, Cell { ..smooth_cell, roughness: 1.0 }).seconds > 0
}

test "a storm's weight is the two radii, and even the smallest isn't rounded" {
  expect read(1.0, town, smooth_cell).storm_weight == Integer.from_int(3 << 59)

  point = Circle { ..town, radius_km: 0.0 }
  radius_km = each(0.01, 0.01.nextafter(1.0), 999.9)
  weight = read(1.0, point, Cell { ..smooth_cell, radius_km }).storm_weight
  expect weight.to_float() == radius_km.ldexp(59)
}

test "the weight for minutes is that times the speed, and isn't rounded either" {
  km_per_h = each(0.1, 0.1.nextafter(1.0), 36.0, 999.9)
  reading = read(1.0, town, Cell { ..smooth_cell, km_per_h })
  expect reading.minute_weight.divide_to_float(reading.storm_weight) == km_per_h.ldexp(59)
}
