// The outage seconds of links, routes and pairs, and the areas behind them.
import random
import server/scenarios { CommandResult, run_command }
import ../made_up { any_study, with_or_without_circle }
import ../main { Few, json_for, report_in, run_study, with_tool }
import ../model
import ../samples { clinic, squalls }
import ../study
import ../study_edits { with_headings }

test "the town's report" with scenarios {
  with_tool(() => {
    expect run_command("town.json --cells 8 --areas 2")
      == CommandResult { stdout: report_in("town.txt") }
  })
}

test "a customer can be served from two hubs that are joined by fiber" with scenarios {
  with_tool(() => {
    expect run_study(clinic) == CommandResult { stdout: report_in("clinic.txt") }
  })
}

test "headings can run across north, and a link can be vertically polarized" with scenarios {
  input = with_headings(squalls, -30.0, 30.0)
    .replace(`"margin_db": 25`, `"margin_db": 25, "polarization": "vertical"`)
  with_tool(() => {
    expect run_command("- --cells 8 --seed 4 --areas 1", input: input)
      == CommandResult { stdout: report_in("squalls-heading-north.txt") }
  })
}

test "cells are rough unless the study says otherwise" with scenarios {
  with_tool(() => {
    expect run_command("- --cells 20 --seed 4", input: squalls.replace(`, "roughness": 0`, ""))
      == CommandResult { stdout: report_in("squalls-rough.txt") }
  })
}

test "the findings for any small study are the model's" (seed: Int, cells: Few, count: Few)
    with scenarios {
  var rng = random.new(seed)
  (source, circle) = with_or_without_circle(any_study(edit rng), edit rng)
  with_tool(() => {
    expect json_for(source, seed, "--cells {cells} --workers {count}")
      == model.report_of(study.parse(source), circle, seed, cells)
  })
}
