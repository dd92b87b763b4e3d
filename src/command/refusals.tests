// Studies that the command refuses, and what it says. study.tests has each mistake in more detail.
import server/scenarios { CommandResult, run_command, write_file }
import ../main { run_study, with_tool }
import ../samples { clinic, ducts, harbor, own_circle, promises }
import ../study_edits { adding, with_rate, without_rate }

test "a mistake in the study exits with 1, and a missing one with 2" with scenarios {
  with_tool(() => {
    write_file("typo.json", samples.town.replace(`["wn"]`, `["nw"]`))
    expect run_command("typo.json") == CommandResult {
      exit_code: 1,
      stderr: "storm-trials: typo.json: the primary route of \"safe\": there's no link \"nw\"\n",
    }

    expect run_command("x")
      == CommandResult { exit_code: 2, stderr: "storm-trials: \"x\": no such file or folder\n" }
  })
}

fn refusal(pair: Str, primary: (Str, Str), backup: (Str, Str)) -> CommandResult {
  stderr = "storm-trials: study.json: the routes of \"{pair}\" must join the same two different "
    + "sites, but the primary runs from \"{primary.0}\" to \"{primary.1}\" "
    + "and the backup from \"{backup.0}\" to \"{backup.1}\"\n"
  CommandResult { exit_code: 1, stderr }
}

test "a route that stops short is refused" with scenarios {
  with_tool(() => {
    expect run_study(clinic.replace(`["hubs", "to-west"]`, `["to-west"]`))
      == refusal("Surgery", ("Clinic", "East"), ("West", "Clinic"))
    expect run_study(harbor.replace(`["campus-ridge", "ridge-exchange"]`, `["campus-ridge"]`))
      == refusal("Campus", ("Campus", "Exchange"), ("Campus", "Ridge Mast"))
  })
}

test "another customer's route is refused" with scenarios {
  var school = adding(clinic, "sites", [
    `{"name": "School", "x_km": 1, "y_km": 3}`,
    `{"name": "Mast", "x_km": 3, "y_km": 3}`,
  ])

  school = adding(school, "links", [
    `{"name": "school-mast", "from": "School", "to": "Mast", "kind": "radio", "ghz": 38, "margin_db": 25}`,
  ])

  school = adding(school, "pairs", [
    `{"name": "Pharmacy", "primary": ["to-east"], "backup": ["school-mast"]}`,
  ])

  with_tool(() => {
    expect run_study(school) == refusal("Pharmacy", ("Clinic", "East"), ("School", "Mast"))
    expect run_study(harbor.replace(`["bank-silo", "exchange-silo"]`, `["port-stadium"]`))
      == refusal("Bank", ("Bank", "Exchange"), ("Port", "Stadium"))
  })
}

test "routes that end where they began are refused" with scenarios {
  rings = clinic
    .replace(`["to-east"]`, `["to-east", "hubs", "to-west"]`)
    .replace(`["hubs", "to-west"]`, `["to-west", "hubs", "to-east"]`)
  with_tool(() => {
    expect run_study(rings) == refusal("Surgery", ("Clinic", "Clinic"), ("Clinic", "Clinic"))
  })
}

test "promises with no rate are refused, by the first pair that has one" with scenarios {
  source = without_rate(promises)
    .replace(`["school-west", "hubs"], "promise_percent": 99.999`, `["school-west", "hubs"]`)
  stderr = "storm-trials: study.json: the promise_percent of \"Surgery\" needs the study's "
    + "r001_mm_per_h\n"
  with_tool(() => {
    expect run_study(source) == CommandResult { exit_code: 1, stderr }
  })
}

test "a rate of 0 is refused" with scenarios {
  source = with_rate(promises, 0.0)
  stderr = "storm-trials: study.json: \"r001_mm_per_h\": must be above 0 and at most 10000\n"
  with_tool(() => {
    expect run_study(source) == CommandResult { exit_code: 1, stderr }
  })
}

test "a circle with a field that's out of range or missing is refused" with scenarios {
  with_tool(() => {
    expect run_study(ducts.replace(`"radius_km": 8`, `"radius_km": 1000.5`)) == CommandResult {
      exit_code: 1,
      stderr: "storm-trials: study.json: \"circle.radius_km\": must be 0.01 to 1000\n",
    }

    expect run_study(ducts.replace(`"y_km": 0, `, "")) == CommandResult {
      exit_code: 1,
      stderr: "storm-trials: study.json: \"circle.y_km\": is needed\n",
    }
  })
}

test "a circle that leaves out a radio link gives no report" with scenarios {
  stderr = "storm-trials: study.json: link \"clinic-west\": a radio link must lie inside the "
    + "circle, but this one reaches 2.657536 km from its center\n"
  with_tool(() => {
    expect run_study(own_circle.replace(`"radius_km": 4`, `"radius_km": 2.5`))
      == CommandResult { exit_code: 1, stderr }
  })
}
