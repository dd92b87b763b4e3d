// Lays out the findings as plain text. Names only appear in tables, which make them safe to print.
import unicode
import ./findings { AreaFinding, Basis, Findings, PairFinding }
import ./yearly { Yearly, min_wet_cells }

// Shows each pair's `areas_shown` worst areas, and adds up the rest on one line.
pub fn as_text(found: Findings, areas_shown: Int) -> Text {
  heading = "{found.cells.with_noun("cell")}, {found.trial_seconds.with_noun("trial second")}"
  sections = [
    "{heading}, seed {found.seed}\n",
    pair_section(found),
    yearly_section(found),
    shared_link_section(found),
    area_section(found, areas_shown),
    link_section(found),
  ]

  sections.filter(text => not text.is_empty()).join("\n")
}

fn pair_section(found: Findings) -> Text {
  rows: List<List<Text>> = found.pairs.map(pair => [
    pair.name,
    pair.joint_seconds.with_commas(),
    percent(pair.joint_seconds, found.trial_seconds),
    pair.joint_cells.with_commas(),
    pair.primary_seconds.with_commas(),
    pair.backup_seconds.with_commas(),
    percent(pair.joint_seconds, min(pair.primary_seconds, pair.backup_seconds)),
  ])

  section(
    "Outage seconds by pair, worst first",
    ["Pair", "Joint", "Of trials", "Cells", "Primary", "Backup", "Overlap"],
    [:left, :right, :right, :right, :right, :right, :right],
    rows,
  )
}

fn yearly_section(found: Findings) -> Text {
  match found.year {
    :no_rate => ""
    :too_few_wet_cells(basis) =>
      "No yearly figures: {in_words(basis)}, and {min_wet_cells} are needed\n"
    :scaled(basis, figures) => yearly_table(basis, found.pairs, figures.pairs)
  }
}

fn in_words(basis: Basis) -> Text {
  "{basis.wet_cells.with_noun("wet cell")} at {basis.rate.without_exponent()} mm/h"
}

fn yearly_table(basis: Basis, pairs: [PairFinding], years: [Yearly]) -> Text {
  rows = List.filled_by(pairs.size, at => yearly_row(pairs[at], years[at]))
  section(
    "Outage minutes a year, from {in_words(basis)}",
    [
      "Pair", "Primary", "Backup", "Joint", "Low", "High", "Storms a year", "Availability",
      "Promise", "Verdict",
    ],
    [:left, :right, :right, :right, :right, :right, :right, :right, :right],
    rows,
  )
}

fn yearly_row(pair: PairFinding, year: Yearly) -> List<Text> {
  [
    pair.name,
    two_decimals(year.primary_minutes),
    two_decimals(year.backup_minutes),
    two_decimals(year.joint_minutes),
    two_decimals(year.low_minutes),
    two_decimals(year.high_minutes),
    two_decimals(year.storms),
    availability(year.availability_percent),
    if pair.promise is some(promise) { "{promise.without_exponent()}%" } else { "-" },
    year.verdict?.name else "-",
  ]
}

fn shared_link_section(found: Findings) -> Text {
  var rows = List<List<Text>>()
  for pair in found.pairs {
    if not pair.shared_links.is_empty() { rows.push([pair.name, pair.shared_links.join(", ")]) }
  }

  section("Pairs whose routes aren't diverse", ["Pair", "Links on both routes"], [], rows)
}

fn area_section(found: Findings, shown: Int) -> Text {
  var rows = List<List<Text>>()
  for pair in found.pairs {
    listed = pair.areas.first_items(shown)
    for square in listed { rows.push(area_row(pair, square)) }
    if listed.size < pair.areas.size { rows.push(other_areas_row(pair, pair.areas[listed.size..])) }
  }

  section(
    "Shared areas behind the joint outages, in {found.area_km} km squares",
    ["Pair", "Joint", "Share", "Center (km)", "Nearest site", "Links most to blame"],
    [:left, :right, :right],
    rows,
  )
}

fn area_row(pair: PairFinding, square: AreaFinding) -> List<Text> {
  worst = square.causes.first() else panic("an area is only listed if it has a cause")
  [
    pair.name,
    square.joint_seconds.with_commas(),
    percent(square.joint_seconds, pair.joint_seconds),
    "{square.x_km.to_fixed(2)}, {square.y_km.to_fixed(2)}",
    square.nearest_site,
    "{worst.primary_link} + {worst.backup_link}",
  ]
}

fn other_areas_row(pair: PairFinding, others: [AreaFinding]) -> List<Text> {
  seconds = others.sum(square => square.joint_seconds)
  count = others.size.with_noun("other")
  [pair.name, seconds.with_commas(), percent(seconds, pair.joint_seconds), count]
}

fn link_section(found: Findings) -> Text {
  var header: List<Text> = ["Link", "Outage", "Of trials"]
  var rows: List<List<Text>> = found.links.map(link => [
    link.name,
    link.outage_seconds.with_commas(),
    percent(link.outage_seconds, found.trial_seconds),
  ])

  if found.year is :scaled(_, figures) {
    header.push("Minutes a year")
    for at, edit row in rows { row.push(two_decimals(figures.link_minutes[at])) }
  }

  section("Outage seconds by link, worst first", header, [:left, :right, :right, :right], rows)
}

// A section with no rows is left out.
fn section(title: Str, header: List<Text>, aligns: [unicode.Align], rows: [List<Text>]) -> Text {
  if rows.is_empty() { return "" }
  "{title}\n{unicode.format_table([header] + rows, aligns)}"
}

// An outage that's rare is never rounded down to look like none, and a part is never rounded up to
// look like the whole.
fn percent(part: Int, whole: Int) -> Text {
  if whole == 0 { return "-" }
  value = 100.0 * F64(part) / F64(whole)
  if part > 0 and value < 0.01 { return "<0.01%" }
  if part < whole and value > 99.99 { return ">99.99%" }
  "{value.to_fixed(2)}%"
}

fn two_decimals(amount: F64) -> Text {
  if 0.0 < amount < 0.01 { return "<0.01" }
  fixed = amount.to_fixed(2)
  whole = fixed[..fixed.size - 3].to_int() else panic("a yearly figure fits in an Int")
  "{whole.with_commas()}{fixed.last_bytes(3)}"
}

// Rounds down by cutting digits off, since multiplying first would take 99.9998 to 99.9997.
fn availability(value: F64) -> Text {
  digits = value.without_exponent()
  (whole, fraction) = digits.cut('.')
  "{whole}.{(fraction else "").first_bytes(4).pad_end(4, '0')}%"
}
