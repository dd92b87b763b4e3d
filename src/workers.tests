import big { Integer }
import random
import ./mesh { LinkId }
import ./plain
import ./samples { figures, town }
import ./study_edits { with_rate, with_speeds }

data PairCounts { primary: Int = 0, backup: Int = 0, joint: Int = 0, cells: Int = 0 }
data Counts { trials: Int, seconds: Int, links: List<Int>, pairs: List<PairCounts> }

fn counts_of(totals: Tally) -> Counts {
  pairs = totals.pairs.map(pair => PairCounts {
    primary: pair.primary_seconds,
    backup: pair.backup_seconds,
    joint: pair.joint_seconds,
    cells: pair.joint_cells,
  })

  Counts { trials: totals.trials, seconds: totals.seconds, links: totals.link_seconds, pairs }
}

// Counts as the spec describes, one second at a time, with no workers, spells or Tally.
fn count_plainly(plan: Study, seed: Int, cells: Int) -> Counts {
  var counts = Counts {
    trials: cells,
    seconds: 0,
    links: List.filled(plan.mesh.links.size, 0),
    pairs: List.filled(plan.mesh.pairs.size, PairCounts {}),
  }

  for number in 0..cells {
    cell = plan.storms.draw_cell(plan.circle, seed, number)
    var hit = Set<Int>()
    for second in 0..cell.seconds {
      counts.seconds += 1
      down = plan.mesh.links.map(link => plain.is_faded(link, cell, second))
      for link, is_down in down { counts.links[link] += Int(is_down) }
      for at, pair in plan.mesh.pairs {
        primary = pair.primary.any(link => down[link])
        backup = pair.backup.any(link => down[link])
        counts.pairs[at].primary += Int(primary)
        counts.pairs[at].backup += Int(backup)
        counts.pairs[at].joint += Int(primary and backup)
        if primary and backup and hit.add(at) { counts.pairs[at].cells += 1 }
      }
    }
  }

  counts
}

type Few = Int where 1 <= it <= 6

test "the workers agree with a plain count" (seed: Int, cells: Few, workers: Few) {
  plan = study.parse(town)
  expect counts_of(run_trials(plan, seed, cells, workers)) == count_plainly(plan, seed, cells)
}

test "slow cells, which take hours to cross, agree with a plain count" {
  plan = study.parse(with_speeds(town, 0.5, 0.6))
  counts = counts_of(run_trials(plan, 1, 2, 2))
  expect counts == count_plainly(plan, 1, 2)
  expect counts.pairs[1].joint > 3600
}

test "a long run agrees with a plain count" {
  set_time_limit(120s)
  plan = study.parse(with_speeds(town, 1000.0, 1000.0))
  expect counts_of(run_trials(plan, -1, 5000, 4)) == count_plainly(plan, -1, 5000)
}

test "the most workers can share a single cell" {
  plan = study.parse(town)
  expect counts_of(run_trials(plan, 1, 1, 256)) == count_plainly(plan, 1, 1)
}

fn are_joint_tallies_in_bounds() -> Bool {
  Ledger.totals().pairs.all(pair => {
    pair.joint_seconds <= pair.primary_seconds
      and pair.joint_seconds <= pair.backup_seconds
      and pair.sums.joint.compare(pair.sums.primary) <= 0
      and pair.sums.joint.compare(pair.sums.backup) <= 0
  })
}

test "however the workers take turns, joint tallies stay in bounds and the result is the same" {
  plan = study.parse(each(copy town, with_rate(town, 5.0)))
  alone = run_trials(plan, 1, 6, 1)
  expect alone.pairs[1].joint_cells >= 2
    and alone.pairs[1].joint_seconds < alone.pairs[1].backup_seconds

  with Ledger = open_books(plan, 6) {
    always(are_joint_tallies_in_bounds, () => {
      simulate(only: [], () => cores.each(3, _ => work(plan, 1)))
    })

    expect figures(Ledger.totals()) == figures(alone)
  }
}

test "run_trials gives one worker's result, in any order that several take" {
  plan = study.parse(each(copy town, with_rate(town, 5.0)))
  together = simulate(only: [], () => run_trials(plan, 2, 5, 4))
  expect figures(together) == figures(run_trials(plan, 2, 5, 1))
}

// How many separate times it comes true, in these seconds.
fn count_starts(seconds: [Bool]) -> Int {
  seconds.chunks_by(is_true => is_true).count(run => run[0])
}

fn count_outages(faded: [List<Bool>], one: [LinkId], other: [LinkId]) -> Int {
  count_starts(faded.map(down => one.any(id => down[id]) and other.any(id => down[id])))
}

// Both runs have the same cell but for its speed. One is a power of two times the other, so each
// second of the fast run is exactly one of the slow run's. Rounding can then move an outage, or a
// shower on the gauge, by no more than one of the fast run's seconds.
test "a cell counts for as much in the minutes a year at any speed" (seed: Int) {
  set_time_limit(120s)
  var rng = random.new(seed)
  speed = 0.1 * 5000.0.pow(rng.float())
  times = 2.0.powi(rng.between(1, (1000.0 / speed).log2().floor().to_int_clamped(1, 13)))
  slow_plan = study.parse(with_rate(with_speeds(town, speed, speed), 5.0))
  fast_plan = study.parse(with_rate(with_speeds(town, speed * times, speed * times), 5.0))
  (slow, fast) = (run_trials(slow_plan, seed, 1, 1), run_trials(fast_plan, seed, 1, 1))

  cell = slow_plan.storms.draw_cell(slow_plan.circle, seed, 0)
  wet = List.filled_by(cell.seconds, at => plain.rain_on(slow_plan.circle.center, cell, at) > 5.0)
  faded = List.filled_by(cell.seconds, second => {
    slow_plan.mesh.links.map(link => plain.is_faded(link, cell, second))
  })

  // Each is a sum from both runs, and the number of times that it's rounded.
  var sums: List<(Integer, Integer, Int)> = [
    (slow.gauge.minute_weighted, fast.gauge.minute_weighted, count_starts(wet)),
  ]

  for id, sum in slow.link_sums {
    sums.push((sum, fast.link_sums[id], count_outages(faded, [id], [id])))
  }

  for at, pair in slow_plan.mesh.pairs {
    (one, other) = (slow.pairs[at].sums, fast.pairs[at].sums)
    sums.push((one.primary, other.primary, count_outages(faded, pair.primary, pair.primary)))
    sums.push((one.backup, other.backup, count_outages(faded, pair.backup, pair.backup)))
    sums.push((one.joint, other.joint, count_outages(faded, pair.primary, pair.backup)))
  }

  fast_cell = fast_plan.storms.draw_cell(fast_plan.circle, seed, 0)
  one_second = gauge.read(fast_plan.rate, fast_plan.circle, fast_cell).minute_weight
  for (one, other, roundings) in sums {
    expect one.sub(other).abs().compare(one_second.mul_int(roundings)) <= 0
  }
}
