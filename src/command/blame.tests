// Blame, which mustn't depend on the way around that a link or a route is written.
import random
import server/scenarios { CommandResult, run_command }
import ../made_up { any_study, with_promises }
import ../main { json_for, report_in, with_tool }

const masts: Str = embed "../../test/studies/masts.json"

test "routes along the same masts get the same blame from either end" with scenarios {
  backward = masts
    .replace(`["ab80", "bc80", "cd80"]`, `["cd80", "bc80", "ab80"]`)
    .replace(`"ab38", "from": "A", "to": "B"`, `"ab38", "from": "B", "to": "A"`)
    .replace(`"bc38", "from": "B", "to": "C"`, `"bc38", "from": "C", "to": "B"`)
    .replace(`"cd38", "from": "C", "to": "D"`, `"cd38", "from": "D", "to": "C"`)
  input = each(copy masts, backward)
  with_tool(() => {
    expect run_command("- --cells 10 --seed 3 --areas 4", input: input)
      == CommandResult { stdout: report_in("masts.txt") }
  })
}

const bend: Str = embed "../../test/studies/bend.json"

test "a link that's written the other way around gets the same blame" with scenarios {
  backward = bend
    .replace(`["bc1", "ab1"]`, `["ab1", "bc1"]`)
    .replace(`"ab2", "from": "A", "to": "B"`, `"ab2", "from": "B", "to": "A"`)
  input = each(copy bend, backward)
  with_tool(() => {
    expect run_command("- --cells 10 --seed 3 --json", input: input)
      == CommandResult { stdout: report_in("bend.report.json") }
  })
}

test "the way around that links and routes are written changes nothing" (seed: Int, wording: Int)
    with scenarios {
  set_time_limit(120s)
  var rng = random.new(seed), same_rng = random.new(seed)
  one = with_promises(any_study(edit rng), edit rng)
  other = with_promises(any_study(edit same_rng, wording), edit same_rng)
  with_tool(() => {
    expect json_for(one, seed, "--cells 80 --workers 1")
      == json_for(other, seed, "--cells 80 --workers 1")
  })
}
