// The rain gauge at the center of the city, which ties the trials to a real year.
import big { Integer }
import ./storm { Cell, City }

// The rain rate, in mm/h, that the city exceeds for 0.01% of a year.
pub type Rate = F64 where 0.0 < it <= 10_000.0, "must be above 0 and at most 10000"

// One trial's seconds of rain above the rate, which is g, and its weight w.
pub data Reading { seconds: Size, weight: Integer } where not weight.negative

// A study with no rate has no gauge, and its trials weigh nothing.
pub const no_reading = Reading { seconds: 0, weight: Integer.from_int(0) }

// Every float from the smallest radius up is a whole number of these, so no weight is rounded. The
// unit cancels out of every figure.
const weight_units_per_km = 2.0.powi(59)

pub fn read(rate: Rate?, city: City, cell: Cell) -> Reading {
  claim if rate is some(limit) {
    result.seconds == range_list(0, cell.seconds)
      .count(second => { cell.rate_at(city.center - cell.center_at(second)) > limit })
  }

  mm_per_h = rate else return no_reading
  var seconds: Size = 0
  for second in 0..cell.seconds {
    if cell.rate_at(city.center - cell.center_at(second)) > mm_per_h { seconds += 1 }
  }

  // Every trial's cell touches the city, but in real weather a wider one does so more often.
  weight = Integer.from_float((city.radius_km + cell.radius_km) * weight_units_per_km)
    else panic("the bounds on sites and storms keep a radius finite")

  Reading { seconds, weight }
}
