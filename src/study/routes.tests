test "a route's links run either way, but each goes on from the last" {
  expect problem_with(`["ab", "cb"]`, each(`["cb", "ab"]`, `["ac", "ab", "cb", "ac"]`)) == "nothing"
  expect problem_with(`["ab", "cb"]`, `["ab", "cb", "ab"]`)
    == `the primary route of "clinic": "ab" doesn't go on from the link before it`
}

test "the message has the ends of both routes, whichever is at fault" {
  rule = `the routes of "clinic" must join the same two different sites`
  expect problem_with(`["ab", "cb"]`, `["ac", "ab", "cb"]`)
    == rule + `, but the primary runs from "C" to "C" and the backup from "A" to "C"`
  expect problem_with(`["ac"]`, `["ac", "ac"]`)
    == rule + `, but the primary runs from "A" to "C" and the backup from "A" to "A"`
  expect problem_with(`["ac"]`, `["cb", "ac"]`)
    == rule + `, but the primary runs from "A" to "C" and the backup from "B" to "A"`
}

// There are few, so that routes often meet, double back and share links. All are in one place.
type Stop = a | b | c

// A link joins every two stops in each direction, and each stop to itself. A hop may take either.
data Hop { to: Stop, is_backward: Bool }
data Walk { start: Stop, hops: List<Hop> } where not hops.is_empty()
type Walks = List<Walk> where it.size <= 8

fn Walk.ends(self) -> Set<Stop> { Set.of([@start, @hops[@hops.size - 1].to]) }

fn Walk.as_route(self) -> Text {
  var at = @start, names = List<Text>()
  for hop in @hops {
    names.push(if hop.is_backward { "{hop.to.name}{at.name}" } else { "{at.name}{hop.to.name}" })
    at = hop.to
  }

  json.encode(names)
}

// Each pair is named for its position.
fn study_of(walks: [(Walk, Walk)]) -> Text {
  stops = Stop.all.map(stop => stop.name)
  sites = stops.map(stop => "\{\"name\": \"{stop}\", \"x_km\": 0, \"y_km\": 0}")
  links = stops.flat_map(from => stops.map(to => {
    "\{\"name\": \"{from}{to}\", \"from\": \"{from}\", \"to\": \"{to}\", \"kind\": \"fiber\"}"
  }))

  pairs = List.filled_by(walks.size, at => {
    (primary, backup) = (walks[at].0.as_route(), walks[at].1.as_route())
    "\{\"name\": \"{at}\", \"primary\": {primary}, \"backup\": {backup}}"
  })

  (_, some(storms)) = sample.cut_text(`"storms"`) else panic("the sample has storms")
  "\{\"sites\": [{sites.join(", ")}], \"links\": [{links.join(", ")}], "
    + "\"pairs\": [{pairs.join(", ")}], \"storms\"{storms}"
}

fn do_meet(walks: (Walk, Walk)) -> Bool {
  walks.0.ends().size == 2 and walks.0.ends() == walks.1.ends()
}

test "routes are accepted just if they join the same two sites" (walks: Walks) {
  pairs = walks.flat_map(primary => walks.map(backup => (primary, backup)))
  expect problem_in(study_of(pairs.filter(do_meet))) == "nothing"
  for pair in pairs.filter(pair => not do_meet(pair)) {
    expect problem_in(study_of([pair])).starts_with(`the routes of "0" must join`)
  }

  if pairs.find_where(pair => not do_meet(pair)) is some(first) {
    expect problem_in(study_of(pairs)).starts_with("the routes of \"{first}\" must join")
  }
}
