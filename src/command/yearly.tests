// The yearly figures, and the verdicts on promises.
import json
import random
import server/scenarios { CommandResult, run_command }
import ../made_up { any_study, with_or_without_circle, with_promises }
import ../main { Few, json_for, report_in, with_tool }
import ../mesh { LinkId }
import ../samples { promises, squalls }
import ../study
import ../study_edits { with_circle, with_field, with_rate, with_speeds }
import ../yearly { Yearly }
import ../yearly_model

test "a promise is kept, broken or unsure, and the exit code is 0" with scenarios {
  with_tool(() => {
    expect run_command("- --cells 150 --seed 1", input: promises)
      == CommandResult { stdout: report_in("promises.txt") }
  })
}

const depot: Str = embed "../../test/studies/depot.json"

test "a pair that never failed may yet do so, unless a route is all fiber" with scenarios {
  with_tool(() => {
    expect run_command("- --cells 150 --seed 2 --workers 3", input: depot)
      == CommandResult { stdout: report_in("depot.txt") }
  })
}

const surgery: Str = embed "../../test/studies/surgery.json"

test "the 30th wet cell brings the yearly figures" with scenarios {
  with_tool(() => {
    expect run_command("- --cells 75 --seed 3", input: surgery)
      == CommandResult { stdout: report_in("surgery-29-wet-cells.txt") }
    expect run_command("- --cells 76 --seed 3", input: surgery)
      == CommandResult { stdout: report_in("surgery-30-wet-cells.txt") }
  })
}

test "with too few wet cells, the JSON's yearly figures are null" with scenarios {
  input = with_rate(surgery, 160.0)
  with_tool(() => {
    expect run_command("- --cells 3 --seed 1 --json", input: input)
      == CommandResult { stdout: report_in("surgery-no-wet-cells.report.json") }
  })
}

test "the JSON's yearly figures have their names, and no promise has a null verdict"
    with scenarios {
  with_tool(() => {
    found = json.parse(run_command("- --cells 150 --json", input: promises).stdout)
    library = found.at("pairs").item(3).at("yearly")
    expect library.entries().map(member => "{member.name}").join(" ")
      == "primary_minutes backup_minutes joint_minutes low_minutes high_minutes storms "
        + "availability_percent verdict"
    expect List.filled_by(4, at => found.at("pairs").item(at).at("yearly").at("verdict").json())
      == [`"broken"`, `"kept"`, `"unsure"`, "null"]
  })
}

test "the JSON's yearly figures aren't rounded" with scenarios {
  input = with_field(with_rate(squalls, 42.0), "area_km", "10")
    .replace(`["to-west", "hubs"]`, `["to-west", "hubs"], "promise_percent": 99.999`)
  with_tool(() => {
    expect run_command("- --cells 100 --seed 5 --json", input: input)
      == CommandResult { stdout: report_in("squalls-with-a-promise.report.json") }
  })
}

test "a study with no pairs still gets its links' minutes" with scenarios {
  input = with_rate(squalls, 42.0)
    .replace(`{"name": "Surgery", "primary": ["to-east"], "backup": ["to-west", "hubs"]}`, "")
  with_tool(() => {
    expect run_command("- --cells 100 --seed 5", input: input)
      == CommandResult { stdout: report_in("squalls-with-no-pairs.txt") }
  })
}

const shed: Str = embed "../../test/studies/shed.json"

test "nothing is down for more than the whole year" with scenarios {
  set_time_limit(120s)
  with_tool(() => {
    expect run_command("- --cells 6000 --seed 1", input: shed)
      == CommandResult { stdout: report_in("shed.txt") }
  })
}

// School is promised 3.68 minutes a year, and a long run gives it 4.33.
fn with_stricter_school() -> Text {
  backup = `["school-west", "hubs"], "promise_percent": 99.999`
  promises.replace(backup, backup + "3")
}

test "speed weighs in the minutes a year, but not in the storms a year" with scenarios {
  stalling = with_speeds(with_stricter_school(), 0.1, 60.0)
  on_circle = with_circle(with_speeds(with_stricter_school(), 1.0, 400.0), 0.5, -0.25, 4.0)
  with_tool(() => {
    expect run_command("- --cells 300 --seed 54", input: stalling)
      == CommandResult { stdout: report_in("promises-with-stalling-cells.txt") }
    expect run_command("- --cells 400 --seed 2 --workers 3", input: on_circle)
      == CommandResult { stdout: report_in("promises-at-wide-speeds-on-a-circle.txt") }
  })
}

// These are the digits that the two radii alone give as a weight.
test "with only one speed, it cancels out of every figure, to the last digit" with scenarios {
  with_tool(() => {
    found = json_for(with_speeds(promises, 47.3, 47.3), 1, "--cells 150")
    expect found.links.map(link => link.yearly_minutes else none)
      == [45.9771175607657, 45.828877148062965, 19.513374067819317, 15.814111570166858, 0.0]
    expect (found.pairs[2].yearly else none) == Yearly {
      primary_minutes: 19.513374067819317,
      backup_minutes: 15.814111570166858,
      joint_minutes: 5.407140768884521,
      low_minutes: 2.6860405233816445,
      high_minutes: 11.2818410143874,
      storms: 3.4457414177164565,
      availability_percent: 99.99897124414595,
      verdict: :unsure,
    }
  })
}

test "the yearly figures for any small study are the model's" (seed: Int, count: Few)
    with scenarios {
  set_time_limit(120s)
  var rng = random.new(seed)
  promised = with_promises(any_study(edit rng), edit rng)
  (source, circle) = with_or_without_circle(promised, edit rng)
  plan = study.parse(source)
  expected = yearly_model.run(plan, circle, seed, 80)
  with_tool(() => {
    found = json_for(source, seed, "--cells 80 --workers {count}")
    expect found.wet_cells == expected.wet_cells()
    for id, link in plan.mesh.links {
      listed =
        found.links.first_where(row => row.counts.value.name == link.name) else panic("it's listed")
      some(minutes) = listed.yearly_minutes else panic("the study has a rate")
      expect (minutes is none) == (expected.wet_cells() < 30)
      expect yearly_model.is_near(minutes else continue, expected.route_minutes([LinkId(id)]))
    }

    for pair in plan.mesh.pairs {
      listed =
        found.pairs.first_where(row => row.counts.value.name == pair.name) else panic("it's listed")
      some(year) = listed.yearly else panic("the study has a rate")
      expect (year is none) == (expected.wet_cells() < 30)
      expect yearly_model.are_near(year else continue, expected.figures(pair))
    }
  })
}

test "the rate and promises change no count, and the workers no figure" (seed: Int, count: Few)
    with scenarios {
  set_time_limit(120s)
  var rng = random.new(seed)
  bare = any_study(edit rng)
  source = with_promises(bare, edit rng)
  with_tool(() => {
    var found = json_for(source, seed, "--cells 80 --workers {count}")
    expect found == json_for(source, seed, "--cells 80 --workers 1")

    found.wet_cells = none
    for edit pair in found.pairs { pair.yearly = none }
    for edit link in found.links { link.yearly_minutes = none }
    expect found == json_for(bare, seed, "--cells 80 --workers 1")
  })
}
