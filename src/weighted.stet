// The weighted sums that the yearly figures come from. In each trial, w is the weight for minutes,
// u is the weight for storms, g is the gauge's seconds and s is the seconds of an outage.
//
// A sum of floats would depend on which worker came first, so these are exact whole numbers. Their
// squares are too large even for an i128.
import big { Integer }
import ./gauge { Reading }

pub const zero = Integer.from_int(0)

// Most of a trial's sums are 0, and skipping those saves a copy while the ledger is locked.
pub fn add_to(edit sum: Integer, more: Integer) {
  claim sum.value() == (old sum).value() + more.value()

  if not more.is_zero() { sum = sum.add(more) }
}

// The gauge's seconds, weighted for minutes a year and for storms a year.
pub type GaugeSums {
  pub readonly wet_cells: Int = 0,
  pub readonly minute_weighted: Integer = zero,  // Σ(w·g)
  pub readonly squares: Integer = zero,          // Σ(w·g)²
  pub readonly storm_weighted: Integer = zero,   // Σ(u·g)
}

pub fn GaugeSums.new() -> GaugeSums { GaugeSums {} }

pub fn GaugeSums.of_trial(reading: Reading) -> GaugeSums {
  minute_weighted = reading.minute_weight.mul_int(reading.seconds)
  GaugeSums {
    wet_cells: Int(reading.seconds > 0),
    minute_weighted,
    squares: minute_weighted.mul(minute_weighted),
    storm_weighted: reading.storm_weight.mul_int(reading.seconds),
  }
}

pub spec fn GaugeSums.is_total_of(self, one: GaugeSums, other: GaugeSums) -> Bool {
  @wet_cells == one.wet_cells + other.wet_cells
    and @minute_weighted.value() == one.minute_weighted.value() + other.minute_weighted.value()
    and @squares.value() == one.squares.value() + other.squares.value()
    and @storm_weighted.value() == one.storm_weighted.value() + other.storm_weighted.value()
}

pub fn GaugeSums.add(edit self, other: GaugeSums) {
  claim @is_total_of(old self, other)

  @wet_cells += other.wet_cells
  add_to(edit @minute_weighted, other.minute_weighted)
  add_to(edit @squares, other.squares)
  add_to(edit @storm_weighted, other.storm_weighted)
}

pub type PairSums {
  pub readonly primary: Integer = zero,  // Σ(w·s), as are the next two.
  pub readonly backup: Integer = zero,
  pub readonly joint: Integer = zero,
  pub readonly storms: Integer = zero,          // Σu, for the trials that had a joint outage.
  pub readonly joint_squares: Integer = zero,   // Σ(w·s)²
  pub readonly joint_by_gauge: Integer = zero,  // Σ(w·s × w·g)
}
  // However the trials are weighted, a pair is never down for longer than either of its routes.
  claim 0 <= @joint.value() <= min(@primary.value(), @backup.value())

pub fn PairSums.new() -> PairSums { PairSums {} }

// The numbers are the trial's outage seconds.
pub fn PairSums.of_trial(reading: Reading, primary: Int, backup: Int, joint: Int) -> PairSums {
  proved require 0 <= joint <= min(primary, backup)

  weight = reading.minute_weight
  weighted_joint = weight.mul_int(joint)
  PairSums {
    primary: weight.mul_int(primary),
    backup: weight.mul_int(backup),
    joint: weighted_joint,
    storms: if joint > 0 { reading.storm_weight } else { zero },
    joint_squares: weighted_joint.mul(weighted_joint),
    joint_by_gauge: weighted_joint.mul(weight).mul_int(reading.seconds),
  }
}

pub spec fn PairSums.is_total_of(self, one: PairSums, other: PairSums) -> Bool {
  @primary.value() == one.primary.value() + other.primary.value()
    and @backup.value() == one.backup.value() + other.backup.value()
    and @joint.value() == one.joint.value() + other.joint.value()
    and @storms.value() == one.storms.value() + other.storms.value()
    and @joint_squares.value() == one.joint_squares.value() + other.joint_squares.value()
    and @joint_by_gauge.value() == one.joint_by_gauge.value() + other.joint_by_gauge.value()
}

pub fn PairSums.add(edit self, other: PairSums) {
  claim @is_total_of(old self, other)

  add_to(edit @primary, other.primary)
  add_to(edit @backup, other.backup)
  add_to(edit @joint, other.joint)
  add_to(edit @storms, other.storms)
  add_to(edit @joint_squares, other.joint_squares)
  add_to(edit @joint_by_gauge, other.joint_by_gauge)
}
