// Lays out the findings as JSON, in which each pair and link has its own yearly figures.
import format { Flat }
import json { Json }
import ./findings { Findings, LinkFinding, PairFinding, Year }
import ./yearly { Yearly }

// With no rate, the optional fields are none, which leaves them out. With too few wet cells, a
// yearly figure is `some(none)`, which is written as null.
pub data Report {
  seed: Int,
  cells: Int,
  trial_seconds: Int,
  area_km: F64,
  pairs: List<PairRow>,
  links: List<LinkRow>,
  wet_cells: Int? = none,
}

pub data PairRow { counts: Flat<PairFinding>, yearly: Yearly?? = none }
pub data LinkRow { counts: Flat<LinkFinding>, yearly_minutes: F64?? = none }

pub Report is Json

pub fn as_json(found: Findings) -> Text { json.pretty(json.encode(lay_out(found))) + "\n" }

fn lay_out(found: Findings) -> Report {
  claim result.seed == found.seed and identical(result.area_km, found.area_km)
  claim result.cells == found.cells and result.trial_seconds == found.trial_seconds

  // Each pair and link keeps its place and its counts, and has the figures that are its own.
  claim result.pairs.size == found.pairs.size and every at, row in result.pairs {
    identical(row.counts.value, found.pairs[at]) and match found.year {
      :no_rate => row.yearly is none
      :too_few_wet_cells(_) => row.yearly is some(none)
      :scaled(_, figures) =>
        row.yearly is some(some(own)) and identical(figures.pairs.get(at), some(own))
    }
  }

  claim result.links.size == found.links.size and every at, row in result.links {
    row.counts.value == found.links[at] and match found.year {
      :no_rate => row.yearly_minutes is none
      :too_few_wet_cells(_) => row.yearly_minutes is some(none)
      :scaled(_, figures) =>
        row.yearly_minutes is some(some(own)) and identical(figures.link_minutes.get(at), some(own))
    }
  }

  Report {
    seed: found.seed,
    cells: found.cells,
    trial_seconds: found.trial_seconds,
    area_km: found.area_km,
    pairs: List.filled_by(found.pairs.size, at => PairRow {
      counts: Flat(found.pairs[at]),
      yearly: field_for(found.year, figures => figures.pairs[at]),
    }),
    links: List.filled_by(found.links.size, at => LinkRow {
      counts: Flat(found.links[at]),
      yearly_minutes: field_for(found.year, figures => figures.link_minutes[at]),
    }),
    wet_cells: match found.year {
      :no_rate => none
      :too_few_wet_cells(basis) | :scaled(basis, _) => basis.wet_cells
    },
  }
}

fn field_for<T>(year: Year, pick: fn(findings.Figures) -> T) -> T?? {
  match year {
    :no_rate => none
    :too_few_wet_cells(_) => some(none)
    :scaled(_, figures) => some(some(pick(figures)))
  }
}
