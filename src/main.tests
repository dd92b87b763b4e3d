// These tests run the real main on a simulated machine.
import json
import random
import server/scenarios { CommandResult, run_command, start_command, write_file }
import ./model
import ./samples

fn with_tool(scene: fn()) {
  scenarios.run(main, autostart: false, () => {
    write_file("town.json", samples.town)
    scene()
  })
}

test "the town's report" with scenarios {
  with_tool(() => {
    expect run_command("town.json --cells 8 --areas 2") == CommandResult { stdout: town_report }
  })
}

const town_report: Str = embed "../test/town.txt"

test "the seed changes the report, and the number of workers doesn't" with scenarios {
  with_tool(() => {
    for count in [1, 2, 3, 16] {
      expect run_command("town.json --cells 8 --areas 2 --workers {count}").stdout == town_report
    }

    other = run_command("town.json --cells 8 --areas 2 --seed 2").stdout
    expect other.contains("seed 2") and other.lines()[1..] != town_report.lines()[1..]
  })
}

test "the JSON has the report's figures, and every area" with scenarios {
  with_tool(() => {
    found =
      json.decode<findings.Findings>(run_command("town.json --cells 8 --areas 1 --json").stdout)
    expect report.as_text(found, 2) == town_report
    for pair in found.pairs {
      expect pair.areas.sum(square => square.joint_seconds) == pair.joint_seconds
    }
  })
}

// Reading the JSON back into the type that wrote it wouldn't notice a field's name changing.
test "the JSON keeps its field names" with scenarios {
  with_tool(() => {
    expect run_command("town.json --cells 1 --json") == CommandResult { stdout: town_findings }
  })
}

const town_findings: Str = embed "../test/town-findings.json"

type Few = Int where 1 <= it <= 5

test "the findings for any small study are the model's" (seed: Int, cells: Few, count: Few)
    with scenarios {
  var rng = random.new(seed)
  source = model.any_study(edit rng)
  with_tool(() => {
    outcome = run_command("- --json --seed={seed} --cells {cells} --workers {count}", input: source)
    expect json.decode<findings.Findings>(outcome.stdout)
      == model.findings_of(study.parse(source), seed, cells)
  })
}

test "a study can come from standard input" with scenarios {
  with_tool(() => {
    expect run_command("- --cells 8 --areas 2", input: samples.town).stdout == town_report
  })
}

test "a mistake in the study exits with 1, and a missing one with 2" with scenarios {
  with_tool(() => {
    write_file("typo.json", samples.town.replace(`["wn"]`, `["nw"]`))
    expect run_command("typo.json") == CommandResult {
      exit_code: 1,
      stderr: "storm-trials: typo.json: the primary route of \"safe\": there's no link \"nw\"\n",
    }

    expect run_command("x")
      == CommandResult { exit_code: 2, stderr: "storm-trials: \"x\": no such file or folder\n" }
  })
}

test "an option that's out of range exits with 2" with scenarios {
  option =
    each("--cells 0", "--cells 1000000001", "--workers 0", "--workers 257", "--areas 0", "--seed x")
  with_tool(() => {
    outcome = run_command("town.json {option}")
    expect outcome.exit_code == 2 and outcome.stdout == ""
    expect outcome.stderr.contains(option.cut(' ').0)
  })
}

test "a reader that goes away ends the tool with 141" with scenarios {
  with_tool(() => {
    process = start_command("town.json --cells 1")
    process.close_output()
    expect process.wait_for_exit(1m) == 141
  })
}
