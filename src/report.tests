import ./findings { CauseFinding, Figures, LinkFinding }

fn area_at(x_km: F64, joint_seconds: Int) -> AreaFinding {
  causes = [CauseFinding { primary_link: "roof", backup_link: "mast", joint_seconds }]
  AreaFinding { x_km, y_km: -1.0, nearest_site: "Depot", joint_seconds, causes }
}

const clinic = PairFinding {
  name: "clinic",
  joint_seconds: 1000,
  joint_cells: 7,
  primary_seconds: 4000,
  backup_seconds: 2000,
  shared_links: ["duct"],
  areas: [area_at(0.5, 600), area_at(1.0, 300), area_at(1.5, 100)],
}

const school = PairFinding {
  name: "school",
  joint_seconds: 0,
  joint_cells: 0,
  primary_seconds: 4000,
  backup_seconds: 0,
  shared_links: [],
  areas: [],
}

const sample = Findings {
  seed: 9,
  cells: 50,
  trial_seconds: 80_000,
  area_km: 0.5,
  pairs: [clinic, school],
  links: [LinkFinding { name: "roof", outage_seconds: 4000 }],
  year: :no_rate,
}

test "a report has every section" {
  expect as_text(sample, 1) == """
    50 cells, 80,000 trial seconds, seed 9

    Outage seconds by pair, worst first
    Pair    Joint  Of trials  Cells  Primary  Backup  Overlap
    clinic  1,000      1.25%      7    4,000   2,000   50.00%
    school      0      0.00%      0    4,000       0        -

    Pairs whose routes aren't diverse
    Pair    Links on both routes
    clinic  duct

    Shared areas behind the joint outages, in 0.5 km squares
    Pair    Joint   Share  Center (km)  Nearest site  Links most to blame
    clinic    600  60.00%  0.50, -1.00  Depot         roof + mast
    clinic    400  40.00%  2 others

    Outage seconds by link, worst first
    Link  Outage  Of trials
    roof   4,000      5.00%

    """
}

test "there's no line for other areas if all are shown" {
  expect not as_text(sample, each(3, 4)).contains("other")
}

test "empty sections are left out" {
  expect as_text(Findings { ..sample, pairs: [], links: [] }, 3)
    == "50 cells, 80,000 trial seconds, seed 9\n"
}

test "a name can't send commands to the terminal" {
  pairs = [PairFinding { ..clinic, name: "\u{1b}[2J" }]
  expect not as_text(Findings { ..sample, pairs }, 3).contains("\u{1b}")
}

test percent {
  0, 0            => "-"
  0, 5            => "0.00%"
  1, 1_000_000    => "<0.01%"
  1, 3            => "33.33%"
  9999, 10_000    => "99.99%"
  99_999, 100_000 => ">99.99%"
  5, 5            => "100.00%"
}

test "minutes and storms have two decimals, and a few are never shown as none" {
  expect [0.0, 1e-9, 0.00999, 0.01, 6.126, 999.996, 525_600.0].map(amount => two_decimals(amount))
    == ["0.00", "<0.01", "<0.01", "0.01", "6.13", "1,000.00", "525,600.00"]
}

test "availability is rounded down" {
  expect [0.0, 1e-9, 99.5, 99.99999999999, 100.0].map(value => availability(value))
    == ["0.0000%", "0.0000%", "99.5000%", "99.9999%", "100.0000%"]
}

test "an availability that has just four decimals keeps them" {
  for units in 990_000..1_000_000 {
    expect availability(F64(units) / 10_000.0) == "99.{(units % 10_000).zero_pad(4)}%"
  }
}

test "the rate and a promise keep all their digits" {
  year = Yearly {
    primary_minutes: 0.0,
    backup_minutes: 0.0,
    joint_minutes: 0.0,
    low_minutes: 0.0,
    high_minutes: 0.0,
    storms: 0.0,
    availability_percent: 100.0,
    verdict: :kept,
  }

  (promise, shown) = each((99.9999999999999, "99.9999999999999%"), (1e-8, "0.00000001%"))
  pairs = [PairFinding { ..school, promise }]
  basis = Basis { rate: 1.25e-7, wet_cells: 1200 }
  figures = Figures { pairs: [year], link_minutes: [0.0] }
  text = as_text(Findings { ..sample, pairs, year: :scaled(basis, figures) }, 3)
  expect text.contains("from 1,200 wet cells at 0.000000125 mm/h\n")
  expect text.contains(" {shown}  kept\n")
}

test "a study with no pairs is still told that it has too few wet cells" {
  basis = Basis { rate: 42.0, wet_cells: 1 }
  found = Findings { ..sample, pairs: [], links: [], year: :too_few_wet_cells(basis) }
  expect as_text(found, 3)
    .ends_with("\nNo yearly figures: 1 wet cell at 42 mm/h, and 30 are needed\n")
}
