// The rain gauge at the center of the city, which ties the trials to a real year.

// The rain rate, in mm/h, that the city exceeds for 0.01% of a year.
pub type Rate = F64 where 0.0 < it <= 10_000.0, "must be above 0 and at most 10000"
