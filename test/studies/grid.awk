# Prints a study for the scripts. A grid of `n` by `n` sites, 1 km apart, is joined by radio
# links. Each of the `pairs` goes both ways around a block that's `side` links wide.
function item(text) { printf "%s%s\n", comma, text; comma = "," }
function list(name) { printf "], \"%s\": [\n", name; comma = "" }
function link(way, x, y, x2, y2) {
  item(sprintf("{\"name\": \"%s%d_%d\", \"from\": \"%d_%d\", \"to\": \"%d_%d\", %s}",
    way, x, y, x, y, x2, y2, "\"kind\": \"radio\", \"ghz\": 80, \"margin_db\": 25"))
}
function leg(way, x, y,    step, names) {
  for (step = 0; step < side; step++) {
    names = names sprintf("%s\"%s%d_%d\"", step ? ", " : "", way, x, y)
    if (way == "e") x++; else y++
  }
  return names
}
BEGIN {
  print "{\"storms\": {\"radius_km\": {\"min\": 1, \"max\": 5},"
  print "\"core_mm_per_h\": {\"min\": 30, \"max\": 160},"
  print "\"speed_km_per_h\": {\"min\": 15, \"max\": 60}}, \"sites\": ["
  for (x = 0; x < n; x++) for (y = 0; y < n; y++)
    item(sprintf("{\"name\": \"%d_%d\", \"x_km\": %d, \"y_km\": %d}", x, y, x, y))
  list("links")
  for (x = 0; x < n; x++) for (y = 0; y < n; y++) {
    if (x + 1 < n) link("e", x, y, x + 1, y)
    if (y + 1 < n) link("n", x, y, x, y + 1)
  }
  list("pairs")
  for (pair = 0; pair < pairs; pair++) {
    x = int(pair / (n - side)) % (n - side)
    y = pair % (n - side)
    item(sprintf("{\"name\": \"%d\", \"primary\": [%s, %s], \"backup\": [%s, %s]}",
      pair, leg("e", x, y), leg("n", x + side, y), leg("n", x, y), leg("e", x, y + side)))
  }
  print "]}"
}
