# Prints a dense study with the harbor's storms. Each of 500 customers, on a 25 by 20 grid, has a
# radio link to each of two hubs.
function radio(name, hub) {
  return sprintf(",\n{\"name\": \"%s-%s\", \"from\": \"%s\", \"to\": \"%s\", %s}",
    name, hub, name, hub, "\"kind\": \"radio\", \"ghz\": 23, \"margin_db\": 35")
}
BEGIN {
  for (x = 0; x < 25; x++) for (y = 0; y < 20; y++) {
    name = x "_" y
    sites = sites sprintf(",\n{\"name\": \"%s\", \"x_km\": %g, \"y_km\": %g}",
      name, 0.3 * (x - 12), 0.3 * (y - 9.5))
    links = links radio(name, "west") radio(name, "east")
    pairs = pairs (pairs ? ",\n" : "") "{\"name\": \"" name "\", " \
      "\"primary\": [\"" name "-west\"], \"backup\": [\"" name "-east\", \"hubs\"]}"
  }
  print "{\"storms\": {\"radius_km\": {\"min\": 1.5, \"max\": 6},"
  print "\"core_mm_per_h\": {\"min\": 30, \"max\": 160},"
  print "\"speed_km_per_h\": {\"min\": 15, \"max\": 60},"
  print "\"heading_degrees\": {\"min\": 20, \"max\": 120}},"
  print "\"sites\": [{\"name\": \"west\", \"x_km\": -1, \"y_km\": 0},"
  print "{\"name\": \"east\", \"x_km\": 1, \"y_km\": 0}" sites "],"
  print "\"links\": [{\"name\": \"hubs\", \"from\": \"west\", \"to\": \"east\", \"kind\": \"fiber\"}"
  print links "], \"pairs\": [" pairs "]}"
}
