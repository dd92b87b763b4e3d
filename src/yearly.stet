// Scales the trials to a year, in which the gauge has 52.56 minutes above the rate, and judges each
// promise. Fractions are worked out exactly and rounded once, so two that are equal give the same
// float. That matters, as a High often just equals what a promise allows.
import big { Integer }
import json { Json }
import ./mesh { Mesh, Pair, Promise }
import ./weighted { GaugeSums, PairSums }

pub const min_wet_cells = 30
const minutes_per_year = 525_600

// The gauge is above the rate for 0.01% of a year, which is one part in this many.
const gauge_parts = 10_000

type Amount = F64 where 0.0 <= it <= F64.max_value()

pub type Verdict = kept | broken | unsure

pub data Yearly {
  primary_minutes: F64,
  backup_minutes: F64,
  joint_minutes: F64,
  low_minutes: F64,
  high_minutes: F64,
  storms: F64,
  availability_percent: F64,
  verdict: Verdict?,
}
  // PairSums proves this of the exact sums, but no proof can see into `divide_to_float`.
  where joint_minutes <= min(primary_minutes, backup_minutes)

pub Yearly is Json { writes_null = true }

// The joint minutes lie in their range, and the verdict goes by the whole of it. So nobody is told
// that a promise is kept when the joint minutes break it, or the other way around.
pub spec fn Yearly.is_sound(self, promise: Promise?) -> Bool {
  0.0 <= @low_minutes <= @joint_minutes <= @high_minutes <= 525_600.0 and match promise {
    none => @verdict is none
    some(percent) => @verdict is not none
      and (@verdict == :kept) == (@high_minutes <= allowed_minutes(percent))
      and (@verdict == :broken) == (@low_minutes > allowed_minutes(percent))
  }
}

// Every figure comes from one of these, so there are none unless the gauge had enough wet cells.
pub type Scale { gauge: GaugeSums }

pub fn Scale.of(gauge: GaugeSums) -> Scale? {
  claim (result is none) == (gauge.wet_cells < 30)

  if gauge.wet_cells < min_wet_cells { none } else { Scale { gauge } }
}

pub fn Scale.link_minutes(self, sum: Integer) -> F64 { within_year(minutes(sum, @gauge)) }

pub fn Scale.pair_figures(self, network: Mesh, pair: Pair, sums: PairSums) -> Yearly {
  claim result.is_sound(pair.promise)

  // Rain can't take down a route with no radio, so no outage was missed, and High comes to 0.
  can_fail = network.has_radio(pair.primary) and network.has_radio(pair.backup)
  missed = if can_fail { missed_minutes(@gauge) } else { 0.0 }
  joint = minutes(sums.joint, @gauge)
  (low, high) = range_around(joint, error_minutes(sums, @gauge), missed)
  Yearly {
    primary_minutes: within_year(minutes(sums.primary, @gauge)),
    backup_minutes: within_year(minutes(sums.backup, @gauge)),
    joint_minutes: within_year(joint),
    low_minutes: low,
    high_minutes: high,
    storms: storms_a_year(sums, @gauge),
    availability_percent: availability_percent(sums.joint, @gauge),
    verdict: pair.promise.map(promise => judge(low, high, allowed_minutes(promise))),
  }
}

// Returns Low and High.
fn range_around(joint: Amount, error: Amount, missed: Amount) -> (F64, F64) {
  claim 0.0 <= result.0 <= within_year(joint) <= result.1 <= 525_600.0

  (within_year(joint - error), within_year(joint + error + missed))
}

fn within_year(amount: F64) -> F64 { amount.clamp(0.0, F64(minutes_per_year)) }

// 52.56 × part / whole, where 52.56 is the gauge's minutes in a year.
fn of_gauge_minutes(part: Integer, whole: Integer) -> Amount {
  divide(part.mul_int(minutes_per_year), whole.mul_int(gauge_parts))
}

// 52.56 × q
fn minutes(sum: Integer, gauge: GaugeSums) -> Amount {
  of_gauge_minutes(sum, gauge.minute_weighted)
}

// The sums give storms for each of the gauge's seconds, and a year has 60 × 52.56 of those.
fn storms_a_year(sums: PairSums, gauge: GaugeSums) -> Amount {
  of_gauge_minutes(sums.storms.mul_int(60), gauge.storm_weighted)
}

// 3 × 52.56 / the wet cells, for rare outages that the run missed.
fn missed_minutes(gauge: GaugeSums) -> Amount {
  of_gauge_minutes(Integer.from_int(3), Integer.from_int(gauge.wet_cells))
}

// 1.96 × 52.56 × √(Σ(w·s − q·w·g)²) / Σ(w·g). No trial knows q, so the square is multiplied out.
fn error_minutes(sums: PairSums, gauge: GaugeSums) -> Amount {
  (joint, wet) = (sums.joint, gauge.minute_weighted)  // q is joint / wet.
  scatter = sums.joint_squares.mul(wet.pow(2))
    .sub(sums.joint_by_gauge.mul(joint).mul(wet).mul_int(2))
    .add(gauge.squares.mul(joint.pow(2)))

  gauge_minutes = F64(minutes_per_year) / F64(gauge_parts)
  1.96 * gauge_minutes * divide(scatter, wet.pow(4)).sqrt()
}

// 100 − q / 100, or 0 if the outage fills the year.
fn availability_percent(joint: Integer, gauge: GaugeSums) -> F64 {
  year = gauge.minute_weighted.mul_int(gauge_parts)
  left = year.sub(joint)
  if left.negative { 0.0 } else { divide(left.mul_int(100), year) }
}

// (100 − promise) × 5,256, by the promise's decimal digits. As floats, 100 − 99.9997 is under
// 0.0003.
fn allowed_minutes(promise: Promise) -> Amount {
  (digits, exponent) = promise.decimal_digits() else panic("a promise is finite")
  ten = Integer.from_int(10)
  scale = ten.pow(max(-exponent, 0))
  left = scale.mul_int(100).sub(ten.pow(max(exponent, 0)).mul_int(digits))
  divide(left.mul_int(minutes_per_year), scale.mul_int(100))
}

fn judge(low: F64, high: F64, allowed: F64) -> Verdict {
  if high <= allowed { :kept } else if low > allowed { :broken } else { :unsure }
}

fn divide(dividend: Integer, divisor: Integer) -> Amount {
  dividend.divide_to_float(divisor) else panic("a wet cell has some weight")
}
