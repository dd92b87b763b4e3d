// Studies that the command refuses, and what it says. study.tests has each mistake in more detail.
import server/scenarios { CommandResult, run_command, write_file }
import ../main { run_study, with_tool }
import ../samples { clinic, ducts, harbor, own_circle, promises, squalls }
import ../study_edits { adding, with_circle, with_headings, with_rate, without_rate }

test "a mistake in the study exits with 1, and a missing one with 2" with scenarios {
  with_tool(() => {
    write_file("typo.json", samples.town.replace(`["wn"]`, `["nw"]`))
    expect run_command("typo.json") == CommandResult {
      exit_code: 1,
      stderr: "storm-trials: typo.json: the primary route of \"safe\": there's no link \"nw\"\n",
    }

    expect run_command("x")
      == CommandResult { exit_code: 2, stderr: "storm-trials: \"x\": no such file or folder\n" }
  })
}

fn refusal(message: Str) -> CommandResult {
  CommandResult { exit_code: 1, stderr: "storm-trials: study.json: {message}\n" }
}

fn routes_apart(pair: Str, primary: (Str, Str), backup: (Str, Str)) -> CommandResult {
  message = "the routes of \"{pair}\" must join the same two different sites, "
    + "but the primary runs from \"{primary.0}\" to \"{primary.1}\" "
    + "and the backup from \"{backup.0}\" to \"{backup.1}\""
  refusal(message)
}

test "a route that stops short is refused" with scenarios {
  with_tool(() => {
    expect run_study(clinic.replace(`["hubs", "to-west"]`, `["to-west"]`))
      == routes_apart("Surgery", ("Clinic", "East"), ("West", "Clinic"))
    expect run_study(harbor.replace(`["campus-ridge", "ridge-exchange"]`, `["campus-ridge"]`))
      == routes_apart("Campus", ("Campus", "Exchange"), ("Campus", "Ridge Mast"))
  })
}

test "another customer's route is refused" with scenarios {
  var school = adding(clinic, "sites", [
    `{"name": "School", "x_km": 1, "y_km": 3}`,
    `{"name": "Mast", "x_km": 3, "y_km": 3}`,
  ])

  school = adding(school, "links", [
    `{"name": "school-mast", "from": "School", "to": "Mast", "kind": "radio", "ghz": 38, "margin_db": 25}`,
  ])

  school = adding(school, "pairs", [
    `{"name": "Pharmacy", "primary": ["to-east"], "backup": ["school-mast"]}`,
  ])

  with_tool(() => {
    expect run_study(school) == routes_apart("Pharmacy", ("Clinic", "East"), ("School", "Mast"))
    expect run_study(harbor.replace(`["bank-silo", "exchange-silo"]`, `["port-stadium"]`))
      == routes_apart("Bank", ("Bank", "Exchange"), ("Port", "Stadium"))
  })
}

test "routes that end where they began are refused" with scenarios {
  rings = clinic
    .replace(`["to-east"]`, `["to-east", "hubs", "to-west"]`)
    .replace(`["hubs", "to-west"]`, `["to-west", "hubs", "to-east"]`)
  with_tool(() => {
    expect run_study(rings) == routes_apart("Surgery", ("Clinic", "Clinic"), ("Clinic", "Clinic"))
  })
}

test "a route with a link left out is refused" with scenarios {
  with_exchange = adding(squalls, "sites", [`{"name": "Exchange", "x_km": 4, "y_km": 2}`])
  with_trunk = adding(with_exchange, "links", [
    `{"name": "trunk", "from": "East", "to": "Exchange", "kind": "fiber"}`,
  ])

  source = with_trunk
    .replace(`["to-east"]`, `["to-east", "trunk"]`)
    .replace(`["to-west", "hubs"]`, `["to-west", "trunk"]`)
  with_tool(() => {
    expect run_study(source)
      == refusal(`the backup route of "Surgery": "trunk" doesn't go on from the link before it`)
  })
}

test "promises with no rate are refused, by the first pair that has one" with scenarios {
  source = without_rate(promises)
    .replace(`["school-west", "hubs"], "promise_percent": 99.999`, `["school-west", "hubs"]`)
  with_tool(() => {
    expect run_study(source)
      == refusal(`the promise_percent of "Surgery" needs the study's r001_mm_per_h`)
  })
}

test "a rate of 0 is refused" with scenarios {
  with_tool(() => {
    expect run_study(with_rate(promises, 0.0))
      == refusal(`"r001_mm_per_h": must be above 0 and at most 10000`)
  })
}

test "headings that wrap around from 330 to 30 are refused" with scenarios {
  with_tool(() => {
    expect run_study(with_headings(squalls, 330.0, 30.0))
      == refusal(`"storms.heading_degrees": has a min that's above its max`)
  })
}

test "a circle with a field that's out of range or missing is refused" with scenarios {
  with_tool(() => {
    expect run_study(ducts.replace(`"radius_km": 8`, `"radius_km": 1000.5`))
      == refusal(`"circle.radius_km": must be 0.01 to 1000`)
    expect run_study(ducts.replace(`"y_km": 0, `, "")) == refusal(`"circle.y_km": is needed`)
  })
}

test "a circle that leaves out a radio link gives no report" with scenarios {
  rule = "a radio link must lie inside the circle"
  with_tool(() => {
    expect run_study(own_circle.replace(`"radius_km": 4`, `"radius_km": 2.5`))
      == refusal("link \"clinic-west\": {rule}, but this one reaches 2.657536 km from its center")
    expect run_study(with_circle(squalls, 0.0, 0.0, 2.2))
      == refusal("link \"to-east\": {rule}, but this one reaches 2.370654 km from its center")
  })
}
