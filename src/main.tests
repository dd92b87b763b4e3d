// These tests run the real main on a simulated machine. They cover the command line, and those in
// command/ use the same helpers to try the rules, one subject to a file.
import json
import server/scenarios { CommandResult, run_command, start_command, write_file }
import ./json_report { Report }
import ./samples

pub fn with_tool(scene: fn()) {
  scenarios.run(main, autostart: false, () => {
    write_file("town.json", samples.town)
    scene()
  })
}

pub fn run_study(source: Str) -> CommandResult {
  write_file("study.json", source)
  run_command("study.json --cells 12 --seed 1")
}

pub fn json_for(source: Str, seed: Int, options: Str) -> Report {
  outcome = run_command("- --json --seed={seed} {options}", input: source)
  json.decode<Report>(outcome.stdout)
}

const reports = embed "../test/expected/"

// Returns the report that a file in test/expected holds.
pub fn report_in(file: Str) -> Text {
  (_, bytes) = reports.first_where(entry => entry.0 == file) else panic("there's no such report")
  bytes.utf8() else panic("a report is text")
}

// A number of cells or workers.
pub type Few = Int where 1 <= it <= 5

test "the seed changes the report, and the number of workers doesn't" with scenarios {
  with_tool(() => {
    for count in [1, 2, 3, 16] {
      expect run_command("town.json --cells 8 --areas 2 --workers {count}").stdout
        == report_in("town.txt")
    }

    other = run_command("town.json --cells 8 --areas 2 --seed 2").stdout
    expect other.contains("seed 2") and other.lines()[1..] != report_in("town.txt").lines()[1..]
  })
}

test "the JSON has the report's figures, and every area" with scenarios {
  with_tool(() => {
    printed = json.decode<Report>(run_command("town.json --cells 8 --areas 1 --json").stdout)
    found = findings.Findings {
      seed: printed.seed,
      cells: printed.cells,
      trial_seconds: printed.trial_seconds,
      area_km: printed.area_km,
      pairs: printed.pairs.map(row => row.counts.value),
      links: printed.links.map(row => row.counts.value),
      year: :no_rate,
    }

    expect report.as_text(found, 2) == report_in("town.txt")
    for pair in found.pairs {
      expect pair.areas.sum(square => square.joint_seconds) == pair.joint_seconds
    }
  })
}

// Reading the JSON back into the type that wrote it wouldn't notice a field's name changing.
test "the JSON keeps its field names" with scenarios {
  with_tool(() => {
    expect run_command("town.json --cells 1 --json")
      == CommandResult { stdout: report_in("town.report.json") }
  })
}

test "a study can come from standard input" with scenarios {
  with_tool(() => {
    expect run_command("- --cells 8 --areas 2", input: samples.town).stdout == report_in("town.txt")
  })
}

test "an option that's out of range exits with 2" with scenarios {
  option =
    each("--cells 0", "--cells 1000000001", "--workers 0", "--workers 257", "--areas 0", "--seed x")
  with_tool(() => {
    outcome = run_command("town.json {option}")
    expect outcome.exit_code == 2 and outcome.stdout == ""
    expect outcome.stderr.contains(option.cut(' ').0)
  })
}

test "the message for too many workers gives the limit" with scenarios {
  stderr = "storm-trials: --workers must be 1 to 256 (see --help)\n"
  with_tool(() => {
    expect run_command("town.json --workers 257") == CommandResult { exit_code: 2, stderr }
  })
}

test "a reader that goes away ends the tool with 141" with scenarios {
  with_tool(() => {
    process = start_command("town.json --cells 1")
    process.close_output()
    expect process.wait_for_exit(1m) == 141
  })
}
