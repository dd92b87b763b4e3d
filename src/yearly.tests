import ./gauge { Reading }
import ./mesh { Link }
import ./samples { radio_link }

const radio = radio_link((0.0, 0.0), (1.0, 0.0), 10.0)

const network = Mesh {
  sites: [],
  links: [radio, radio, Link { ..radio, medium: :fiber }],
  pairs: [],
}

const radios = Pair { name: "radios", primary: [2, 0], backup: [1, 2] }

// The seconds of rain on the gauge, of the joint outage, and of each route's outage by itself.
data Trial {
  gauge: u32,
  joint: u32 = 0,
  primary: u32 = 0,
  backup: u32 = 0,
  storm_weight: u32 = 1,
  speed: u32 = 1,
} where storm_weight > 0 and speed > 0

fn figures_of(trials: [Trial], pair: Pair = radios) -> Yearly? {
  var sums = PairSums.new(), gauge = GaugeSums.new()
  for trial in trials {
    storm_weight = Integer.from_int(trial.storm_weight).shl(52)
    minute_weight = storm_weight.mul_int(trial.speed).shl(52)
    reading = Reading { seconds: trial.gauge, minute_weight, storm_weight }
    joint = Int(trial.joint)
    sums.add(PairSums.of_trial(reading, joint + trial.primary, joint + trial.backup, joint))
    gauge.add(GaugeSums.of_trial(reading))
  }

  (try Scale.of(gauge)).pair_figures(network, pair, sums)
}

fn verdict_of(trials: [Trial], promise: Promise) -> Verdict? {
  (try figures_of(trials, Pair { ..radios, promise })).verdict
}

test "there are figures from 30 wet cells, however many were dry" {
  dry = List.filled(50, Trial { gauge: 0, joint: 9 })
  expect figures_of(dry + List.filled(each(0, 1, 29), Trial { gauge: 9 })) is none
  expect figures_of(dry + List.filled(30, Trial { gauge: 1 })) is not none
}

test "an outage that goes with the gauge has the gauge's minutes" {
  expect figures_of(List.filled(30, Trial { gauge: 60, joint: 60, primary: 60, backup: 30 }))
    == Yearly {
      primary_minutes: 105.12,
      backup_minutes: 78.84,
      joint_minutes: 52.56,
      low_minutes: 52.56,
      high_minutes: 52.56 + 5.256,
      storms: 52.56,
      availability_percent: 99.99,
      verdict: none,
    }
}

test "a promise is kept if High just equals what it allows" {
  (wet_cells, promise) = each((30, 99.999), (60, 99.9995), (100, 99.9997), (3000, 99.99999))
  quiet = List.filled(wet_cells, Trial { gauge: 7 })
  expect verdict_of(quiet, promise) == :kept
  expect verdict_of(quiet, promise.nextafter(100.0)) == :unsure
}

test "a promise isn't broken if Low just equals what it allows" {
  (joint, promise) = each((3, 99.9997), (100, 99.99), (1000, 99.9), (100_000, 90.0))
  steady = List.filled(30, Trial { gauge: 100, joint: u32(joint) })
  expect verdict_of(steady, promise) == :unsure
  expect verdict_of(steady, promise.nextafter(100.0)) == :broken
}

test "a promise allows the rest of the year" {
  expect [0.0, 5e-324, 50.0, 99.0, 99.995, 99.9997, 100.0].map(promise => allowed_minutes(promise))
    == [525_600.0, 525_600.0, 262_800.0, 5256.0, 26.28, 1.5768, 0.0]
}

test "a pair with no radio on either one of its routes keeps any promise" {
  pair = each(Pair { ..radios, primary: [2] }, Pair { ..radios, backup: [2] })
  year = figures_of(List.filled(30, Trial { gauge: 1 }), Pair { ..pair, promise: 100.0 })
  expect year?.high_minutes == 0.0 and year?.verdict == :kept
}

test "the range is worked out before it's held within the year" {
  wet = List.filled(30, Trial { gauge: 1 })
  year = figures_of(wet + [Trial { gauge: 0, joint: 4_000_000_000 }]) else panic("30 are wet")
  expect (year.low_minutes, year.joint_minutes, year.high_minutes) == (0.0, 525_600.0, 525_600.0)
  expect year.availability_percent == 0.0
}

test "any trials' figures are in order, whichever came first" (more: List<Trial>) {
  trials = List.filled(30, Trial { gauge: 1 }) + more
  year = figures_of(trials) else panic("30 are wet")
  expect 0.0 <= year.low_minutes <= year.joint_minutes <= year.high_minutes <= 525_600.0
  expect year.joint_minutes <= min(year.primary_minutes, year.backup_minutes)
  expect (year.availability_percent + year.joint_minutes / 5256.0 - 100.0).abs() < 1e-12
  expect figures_of(trials.reversed()) == year
}
