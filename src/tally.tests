import ./area { Square }
import ./blame { Cause }
import ./gauge { no_reading }
import ./mesh { Point }
import ./samples { dry_cell, figures, radio_link, smooth_cell }

// The second pair's routes share link 1.
const network = Mesh {
  sites: [],
  links: List.filled(4, radio_link((0.0, 0.0), (1.0, 0.0), 10.0)),
  pairs: [
    Pair { name: "diverse", primary: [0, 1], backup: [2] },
    Pair { name: "shared", primary: [0, 1], backup: [1, 3] },
  ],
}

// Link n has its hot spot at x = n.
fn spell_of(seconds: Size, links: [LinkId]) -> Spell {
  Spell {
    start: 7,
    end: 7 + seconds,
    faded: Map.of(links, link => (link, Point { x: F64(link), y: 0.0 })),
  }
}

fn tally_of(trials: [List<Spell>]) -> Tally {
  var tally = Tally.new(network)
  for spells in trials {
    tally.add(Tally.of_trial(network, Grid { side_km: 1.0 }, dry_cell, spells, no_reading))
  }

  tally
}

fn PairTally.counts(self) -> (Int, Int, Int) { (@primary_seconds, @backup_seconds, @joint_seconds) }

test "routes that fail one after the other have no joint outage" {
  tally = tally_of([[spell_of(10, [0]), spell_of(20, [2]), spell_of(5, [])]])
  expect tally.seconds == 35 and tally.link_seconds == [10, 0, 20, 0]
  expect tally.pairs[0].counts() == (10, 20, 0)
}

test "two faded links on one route count once" {
  expect tally_of([[spell_of(10, [0, 1, 2])]]).pairs[0].counts() == (10, 10, 10)
}

test "a link on both routes takes both down" {
  expect tally_of([[spell_of(3, [1])]]).pairs.map(pair => pair.counts()) == [(3, 0, 0), (3, 3, 3)]
}

test "a cell counts once however many joint outages it causes" {
  twice = [spell_of(1, [0, 2]), spell_of(1, []), spell_of(1, [1, 2])]
  tally = tally_of([twice, [spell_of(9, [0])], [spell_of(4, [0, 2])]])
  expect tally.trials == 3 and tally.pairs.map(pair => pair.joint_cells) == [2, 1]
}

test "joint seconds are charged to their causes" {
  tally = tally_of([[spell_of(2, [0, 2]), spell_of(30, [0, 1, 2])], [spell_of(5, [0, 2])]])
  expect tally.pairs[0].causes == Map.of_pairs([
    (Cause { square: Square { column: 1, row: 0 }, primary_link: 0, backup_link: 2 }, 7),
    (Cause { square: Square { column: 2, row: 0 }, primary_link: 1, backup_link: 2 }, 30),
  ])
}

test "a tie is settled in each second of a spell, as the rain moves" {
  // The cell passes from link 0's hot spot to link 1's, and is midway between them in second 300.
  faded =
    Map.of([(0, -0.5), (1, 0.5), (2, 0.0)], ((link, x)) => (LinkId(link), Point { x, y: 0.0 }))
  spell = Spell { start: 290, end: 330, faded }
  tally = Tally.of_trial(network, Grid { side_km: 9.0 }, smooth_cell, [spell], no_reading)
  expect tally.pairs[0].causes.map((cause, seconds) => (cause.primary_link, seconds))
    == [(0, 11), (1, 29)]
}

type SampleLink = Int where 0 <= it < 4

test "the order of the trials makes no difference" (trials: List<List<List<SampleLink>>>) {
  spells = trials.map(seconds => seconds.map(links => spell_of(1, links.map(link => Size(link)))))
  expect figures(tally_of(spells)) == figures(tally_of(spells.reversed()))
}

test "each trial's outage and gauge seconds are weighted by its own weights" {
  var tally = Tally.new(network)
  for (minute_weight, storm_weight, seconds, spells) in [
    (2, 3, 5, [spell_of(3, [0, 2]), spell_of(4, [0])]),
    (10, 4, 0, [spell_of(1, [1, 2]), spell_of(6, [2])]),
    (100, 8, 1, [spell_of(1, [0]), spell_of(9, [])]),
  ] {
    reading = Reading {
      seconds,
      minute_weight: Integer.from_int(minute_weight),
      storm_weight: Integer.from_int(storm_weight),
    }

    tally.add(Tally.of_trial(network, Grid { side_km: 1.0 }, dry_cell, spells, reading))
  }

  sums = tally.pairs[0].sums
  expect tally.gauge.wet_cells == 2
  expect "{tally.gauge.minute_weighted} {tally.gauge.squares} {tally.link_sums}"
    == "110 10100 [114, 10, 76, 0]"
  expect "{sums.primary} {sums.backup} {sums.joint}" == "124 76 16"
  expect "{sums.storms} {tally.gauge.storm_weighted}" == "7 23"
  expect "{sums.joint_squares} {sums.joint_by_gauge}" == "136 60"
}
