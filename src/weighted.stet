// The weighted sums that the yearly figures come from. In each trial, w is the weight, g is the
// gauge's seconds and s is the seconds of an outage.
//
// A sum of floats would depend on which worker came first, so these are exact whole numbers. Their
// squares are too large even for an i128.
import big { Integer }
import ./gauge { Reading }

pub const zero = Integer.from_int(0)

// Most of a trial's sums are 0, and skipping those saves a copy while the ledger is locked.
pub fn add_to(edit sum: Integer, more: Integer) {
  if not more.is_zero() { sum = sum.add(more) }
}

pub type GaugeSums {
  pub readonly wet_cells: Int = 0,
  pub readonly seconds: Integer = zero,  // Σ(w·g)
  pub readonly squares: Integer = zero,  // Σ(w·g)²
}

pub fn GaugeSums.new() -> GaugeSums { GaugeSums {} }

pub fn GaugeSums.of_trial(reading: Reading) -> GaugeSums {
  seconds = reading.weight.mul_int(reading.seconds)
  GaugeSums { wet_cells: Int(reading.seconds > 0), seconds, squares: seconds.mul(seconds) }
}

pub fn GaugeSums.add(edit self, other: GaugeSums) {
  @wet_cells += other.wet_cells
  add_to(edit @seconds, other.seconds)
  add_to(edit @squares, other.squares)
}

pub type PairSums {
  pub readonly primary: Integer = zero,  // Σ(w·s), as are the next two.
  pub readonly backup: Integer = zero,
  pub readonly joint: Integer = zero,
  pub readonly storms: Integer = zero,          // Σw, for the trials that had a joint outage.
  pub readonly joint_squares: Integer = zero,   // Σ(w·s)²
  pub readonly joint_by_gauge: Integer = zero,  // Σ(w·s × w·g)
}

pub fn PairSums.new() -> PairSums { PairSums {} }

// The numbers are the trial's outage seconds.
pub fn PairSums.of_trial(reading: Reading, primary: Int, backup: Int, joint: Int) -> PairSums {
  weight = reading.weight
  weighted_joint = weight.mul_int(joint)
  PairSums {
    primary: weight.mul_int(primary),
    backup: weight.mul_int(backup),
    joint: weighted_joint,
    storms: if joint > 0 { weight } else { zero },
    joint_squares: weighted_joint.mul(weighted_joint),
    joint_by_gauge: weighted_joint.mul(weight).mul_int(reading.seconds),
  }
}

pub fn PairSums.add(edit self, other: PairSums) {
  add_to(edit @primary, other.primary)
  add_to(edit @backup, other.backup)
  add_to(edit @joint, other.joint)
  add_to(edit @storms, other.storms)
  add_to(edit @joint_squares, other.joint_squares)
  add_to(edit @joint_by_gauge, other.joint_by_gauge)
}
