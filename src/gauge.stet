// The rain gauge at the center of the circle, which ties the trials to a real year.
import big { Integer }
import ./circle { Circle }
import ./storm { Cell }

// The rain rate, in mm/h, that the city exceeds for 0.01% of a year.
pub type Rate = F64 where 0.0 < it <= 10_000.0, "must be above 0 and at most 10000"

pub data Reading {
  seconds: Size,           // g, the trial's seconds of rain above the rate.
  minute_weight: Integer,  // w, for minutes a year.
  storm_weight: Integer,   // u, for storms a year.
} where not minute_weight.negative and not storm_weight.negative

// A study with no rate has no gauge, and its trials weigh nothing.
pub const no_reading = Reading {
  seconds: 0,
  minute_weight: Integer.from_int(0),
  storm_weight: Integer.from_int(0),
}

pub fn read(rate: Rate?, circle: Circle, cell: Cell) -> Reading {
  claim if rate is some(limit) {
    result.seconds == range_list(0, cell.seconds)
      .count(second => { cell.rate_at(circle.center - cell.center_at(second)) > limit })
  }

  mm_per_h = rate else return no_reading
  var seconds: Size = 0
  for second in 0..cell.seconds {
    if cell.rate_at(circle.center - cell.center_at(second)) > mm_per_h { seconds += 1 }
  }

  // Every trial's cell touches the circle, but in real weather a wider one does so more often.
  storm_weight = in_whole_units(circle.radius_km + cell.radius_km)

  // A cell at half the speed has twice the seconds, so each counts for half as much. Otherwise a
  // few cells that stall would decide the minutes.
  Reading { seconds, minute_weight: storm_weight.mul(in_whole_units(cell.km_per_h)), storm_weight }
}

// Every float from the smallest radius or speed up is a whole number of these units, so no weight
// is rounded. The unit cancels out of every figure.
fn in_whole_units(amount: F64) -> Integer {
  Integer.from_float(amount * 2.0.powi(59)) else panic("radii and speeds are bounded")
}
