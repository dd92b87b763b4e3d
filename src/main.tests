// These tests run the real main on a simulated machine. They cover the command line, and those in
// command/ use the same helpers to try the rules, one subject to a file.
import json
import random
import server/scenarios { CommandResult, run_command, start_command, write_file }
import ./made_up { any_circle, any_study, with_or_without_circle, with_promises }
import ./mesh { LinkId }
import ./model
import ./samples { clinic, ducts, own_circle, promises }
import ./study_edits { adding, with_circle, with_rate, with_speeds, without_rate }
import ./yearly
import ./yearly_model

pub fn with_tool(scene: fn()) {
  scenarios.run(main, autostart: false, () => {
    write_file("town.json", samples.town)
    scene()
  })
}

pub fn run_study(source: Str) -> CommandResult {
  write_file("study.json", source)
  run_command("study.json --cells 12 --seed 1")
}

pub fn findings_for(source: Str, seed: Int, options: Str) -> findings.Findings {
  outcome = run_command("- --json --seed={seed} {options}", input: source)
  json.decode<findings.Findings>(outcome.stdout)
}

const reports = embed "../test/expected/"

// Returns the report that a file in test/expected holds.
pub fn report_in(file: Str) -> Text {
  (_, bytes) = reports.first_where(entry => entry.0 == file) else panic("there's no such report")
  bytes.utf8() else panic("a report is text")
}

// A number of cells or workers.
pub type Few = Int where 1 <= it <= 5

test "the town's report" with scenarios {
  with_tool(() => {
    expect run_command("town.json --cells 8 --areas 2")
      == CommandResult { stdout: report_in("town.txt") }
  })
}

test "the seed changes the report, and the number of workers doesn't" with scenarios {
  with_tool(() => {
    for count in [1, 2, 3, 16] {
      expect run_command("town.json --cells 8 --areas 2 --workers {count}").stdout
        == report_in("town.txt")
    }

    other = run_command("town.json --cells 8 --areas 2 --seed 2").stdout
    expect other.contains("seed 2") and other.lines()[1..] != report_in("town.txt").lines()[1..]
  })
}

test "the JSON has the report's figures, and every area" with scenarios {
  with_tool(() => {
    found =
      json.decode<findings.Findings>(run_command("town.json --cells 8 --areas 1 --json").stdout)
    expect report.as_text(found, 2) == report_in("town.txt")
    for pair in found.pairs {
      expect pair.areas.sum(square => square.joint_seconds) == pair.joint_seconds
    }
  })
}

// Reading the JSON back into the type that wrote it wouldn't notice a field's name changing.
test "the JSON keeps its field names" with scenarios {
  with_tool(() => {
    expect run_command("town.json --cells 1 --json")
      == CommandResult { stdout: report_in("town.report.json") }
  })
}

test "the findings for any small study are the model's" (seed: Int, cells: Few, count: Few)
    with scenarios {
  var rng = random.new(seed)
  (source, city) = with_or_without_circle(any_study(edit rng), edit rng)
  with_tool(() => {
    expect findings_for(source, seed, "--cells {cells} --workers {count}")
      == model.findings_of(study.parse(source), city, seed, cells)
  })
}

test "a study can come from standard input" with scenarios {
  with_tool(() => {
    expect run_command("- --cells 8 --areas 2", input: samples.town).stdout == report_in("town.txt")
  })
}

test "a customer can be served from two hubs that are joined by fiber" with scenarios {
  with_tool(() => {
    expect run_study(clinic) == CommandResult { stdout: report_in("clinic.txt") }
  })
}

const surgery: Str = embed "../test/studies/surgery.json"

test "a promise is kept, broken or unsure, and the exit code is 0" with scenarios {
  with_tool(() => {
    expect run_command("- --cells 150 --seed 1", input: promises)
      == CommandResult { stdout: report_in("promises.txt") }
  })
}

const depot: Str = embed "../test/studies/depot.json"

test "a pair that never failed may yet do so, unless a route is all fiber" with scenarios {
  with_tool(() => {
    expect run_command("- --cells 150 --seed 2 --workers 3", input: depot)
      == CommandResult { stdout: report_in("depot.txt") }
  })
}

test "the 30th wet cell brings the yearly figures" with scenarios {
  with_tool(() => {
    expect run_command("- --cells 75 --seed 3", input: surgery)
      == CommandResult { stdout: report_in("surgery-29-wet-cells.txt") }
    expect run_command("- --cells 76 --seed 3", input: surgery)
      == CommandResult { stdout: report_in("surgery-30-wet-cells.txt") }
  })
}

const shed: Str = embed "../test/studies/shed.json"

test "nothing is down for more than the whole year" with scenarios {
  set_time_limit(120s)
  with_tool(() => {
    expect run_command("- --cells 6000 --seed 1", input: shed)
      == CommandResult { stdout: report_in("shed.txt") }
  })
}

test "with too few wet cells, the JSON's yearly figures are null" with scenarios {
  input = with_rate(surgery, 160.0)
  with_tool(() => {
    expect run_command("- --cells 3 --seed 1 --json", input: input)
      == CommandResult { stdout: report_in("surgery-no-wet-cells.report.json") }
  })
}

test "the JSON's yearly figures have their names, and no promise has a null verdict"
    with scenarios {
  with_tool(() => {
    found = json.parse(run_command("- --cells 150 --json", input: promises).stdout)
    library = found.at("pairs").item(3).at("yearly")
    expect library.entries().map(member => "{member.name}").join(" ")
      == "primary_minutes backup_minutes joint_minutes low_minutes high_minutes storms "
        + "availability_percent verdict"
    expect List.filled_by(4, at => found.at("pairs").item(at).at("yearly").at("verdict").json())
      == [`"broken"`, `"kept"`, `"unsure"`, "null"]
  })
}

test "the yearly figures for any small study are the model's" (seed: Int, count: Few)
    with scenarios {
  set_time_limit(120s)
  var rng = random.new(seed)
  promised = with_promises(any_study(edit rng), edit rng)
  (source, city) = with_or_without_circle(promised, edit rng)
  plan = study.parse(source)
  expected = yearly_model.run(plan, city, seed, 80)
  with_tool(() => {
    found = findings_for(source, seed, "--cells 80 --workers {count}")
    expect found.wet_cells == expected.wet_cells()
    for id, link in plan.mesh.links {
      listed = found.links.first_where(other => other.name == link.name) else panic("it's listed")
      some(minutes) = listed.yearly_minutes else panic("the study has a rate")
      expect (minutes is none) == (expected.wet_cells() < 30)
      expect yearly_model.is_near(minutes else continue, expected.route_minutes([LinkId(id)]))
    }

    for pair in plan.mesh.pairs {
      listed = found.pairs.first_where(other => other.name == pair.name) else panic("it's listed")
      some(year) = listed.yearly else panic("the study has a rate")
      expect (year is none) == (expected.wet_cells() < 30)
      expect yearly_model.are_near(year else continue, expected.figures(pair))
    }
  })
}

test "the rate and promises change no count, and the workers no figure" (seed: Int, count: Few)
    with scenarios {
  set_time_limit(120s)
  var rng = random.new(seed)
  bare = any_study(edit rng)
  source = with_promises(bare, edit rng)
  with_tool(() => {
    var found = findings_for(source, seed, "--cells 80 --workers {count}")
    expect found == findings_for(source, seed, "--cells 80 --workers 1")

    found.wet_cells = none
    for edit pair in found.pairs { pair.yearly = none }
    for edit link in found.links { link.yearly_minutes = none }
    expect found == findings_for(bare, seed, "--cells 80 --workers 1")
  })
}

test "an option that's out of range exits with 2" with scenarios {
  option =
    each("--cells 0", "--cells 1000000001", "--workers 0", "--workers 257", "--areas 0", "--seed x")
  with_tool(() => {
    outcome = run_command("town.json {option}")
    expect outcome.exit_code == 2 and outcome.stdout == ""
    expect outcome.stderr.contains(option.cut(' ').0)
  })
}

test "a reader that goes away ends the tool with 141" with scenarios {
  with_tool(() => {
    process = start_command("town.json --cells 1")
    process.close_output()
    expect process.wait_for_exit(1m) == 141
  })
}

// School is promised 3.68 minutes a year, and a long run gives it 4.33.
fn with_stricter_school() -> Text {
  backup = `["school-west", "hubs"], "promise_percent": 99.999`
  promises.replace(backup, backup + "3")
}

test "speed weighs in the minutes a year, but not in the storms a year" with scenarios {
  stalling = with_speeds(with_stricter_school(), 0.1, 60.0)
  on_circle = with_circle(with_speeds(with_stricter_school(), 1.0, 400.0), 0.5, -0.25, 4.0)
  with_tool(() => {
    expect run_command("- --cells 300 --seed 54", input: stalling)
      == CommandResult { stdout: report_in("promises-with-stalling-cells.txt") }
    expect run_command("- --cells 400 --seed 2 --workers 3", input: on_circle)
      == CommandResult { stdout: report_in("promises-at-wide-speeds-on-a-circle.txt") }
  })
}

// These are the digits that the two radii alone give as a weight.
test "with only one speed, it cancels out of every figure, to the last digit" with scenarios {
  with_tool(() => {
    found = findings_for(with_speeds(promises, 47.3, 47.3), 1, "--cells 150")
    expect found.links.map(link => link.yearly_minutes else none)
      == [45.9771175607657, 45.828877148062965, 19.513374067819317, 15.814111570166858, 0.0]
    expect (found.pairs[2].yearly else none) == yearly.Yearly {
      primary_minutes: 19.513374067819317,
      backup_minutes: 15.814111570166858,
      joint_minutes: 5.407140768884521,
      low_minutes: 2.6860405233816445,
      high_minutes: 11.2818410143874,
      storms: 3.4457414177164565,
      availability_percent: 99.99897124414595,
      verdict: :unsure,
    }
  })
}

const masts: Str = embed "../test/studies/masts.json"

test "routes along the same masts get the same blame from either end" with scenarios {
  backward = masts
    .replace(`["ab80", "bc80", "cd80"]`, `["cd80", "bc80", "ab80"]`)
    .replace(`"ab38", "from": "A", "to": "B"`, `"ab38", "from": "B", "to": "A"`)
    .replace(`"bc38", "from": "B", "to": "C"`, `"bc38", "from": "C", "to": "B"`)
    .replace(`"cd38", "from": "C", "to": "D"`, `"cd38", "from": "D", "to": "C"`)
  input = each(copy masts, backward)
  with_tool(() => {
    expect run_command("- --cells 10 --seed 3 --areas 4", input: input)
      == CommandResult { stdout: report_in("masts.txt") }
  })
}

const bend: Str = embed "../test/studies/bend.json"

test "a link that's written the other way around gets the same blame" with scenarios {
  backward = bend
    .replace(`["bc1", "ab1"]`, `["ab1", "bc1"]`)
    .replace(`"ab2", "from": "A", "to": "B"`, `"ab2", "from": "B", "to": "A"`)
  input = each(copy bend, backward)
  with_tool(() => {
    expect run_command("- --cells 10 --seed 3 --json", input: input)
      == CommandResult { stdout: report_in("bend.report.json") }
  })
}

test "the way around that links and routes are written changes nothing" (seed: Int, wording: Int)
    with scenarios {
  set_time_limit(120s)
  var rng = random.new(seed), same_rng = random.new(seed)
  one = with_promises(any_study(edit rng), edit rng)
  other = with_promises(any_study(edit same_rng, wording), edit same_rng)
  with_tool(() => {
    expect findings_for(one, seed, "--cells 80 --workers 1")
      == findings_for(other, seed, "--cells 80 --workers 1")
  })
}
