// Changes to a study's JSON, so that a test can start from a sample.

pub type ListEnd = front | back

// Adds entries to a study's "sites", "links" or "pairs". At the front, they change the positions of
// all the others. The list can't be empty, and has to close on a line of its own.
pub fn adding(source: Str, list: Str, entries: [Text], at: ListEnd = :back) -> Text {
  (before, some(rest)) = source.cut_text("\"{list}\": [") else panic("the study has that list")
  (old_entries, some(after)) = rest.cut_text("\n  ]") else panic("the list closes")
  all: List<Text> = match at {
    :front => entries + [old_entries]
    :back => [old_entries] + entries
  }

  "{before}\"{list}\": [{all.join(", ")}\n  ]{after}"
}

// Gives the study a field that it doesn't have yet.
pub fn with_field(source: Str, name: Str, value: Str) -> Text {
  source.replace(`"storms"`, "\"{name}\": {value}, \"storms\"")
}

pub fn with_circle(source: Str, x_km: F64, y_km: F64, radius_km: F64) -> Text {
  with_field(source, "circle", "\{\"x_km\": {x_km}, \"y_km\": {y_km}, \"radius_km\": {radius_km}}")
}

// This replaces any rate that the study has.
pub fn with_rate(source: Str, mm_per_h: F64) -> Text {
  with_field(without_rate(source), "r001_mm_per_h", "{mm_per_h}")
}

pub fn without_rate(source: Str) -> Text {
  (before, some(rest)) = source.cut_text(`"r001_mm_per_h"`) else return source
  (_, some(after)) = rest.cut(',') else panic("the rate isn't the last field")
  "{before}{after}"
}

pub fn with_speeds(source: Str, min: F64, max: F64) -> Text {
  (before, some(rest)) = source.cut_text(`"speed_km_per_h"`) else panic("the study has speeds")
  (_, some(after)) = rest.cut('}') else panic("the speeds close")
  "{before}\"speed_km_per_h\": \{\"min\": {min}, \"max\": {max}}{after}"
}

// The study has to give its roughness, and no headings.
pub fn with_headings(source: Str, min: F64, max: F64) -> Text {
  headings = "\"heading_degrees\": \{\"min\": {min}, \"max\": {max}}"
  source.replace(`"roughness"`, "{headings}, \"roughness\"")
}
