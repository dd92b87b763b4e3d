// How much a radio signal loses in rain, by the power law of Recommendation ITU-R P.838-3 for a
// level path.
import json { Json }

// The recommendation's curves are fitted over this range.
pub type Gigahertz = F64 where 1.0 <= it <= 1000.0, "must be 1 to 1000"

pub type Polarization = horizontal | vertical

pub Polarization is Json

// Rain of R mm/h costs k * R^alpha dB for each kilometer.
pub data PowerLaw { k: F64, alpha: F64 }

pub fn power_law(frequency: Gigahertz, polarization: Polarization) -> PowerLaw {
  (log_k, alpha) = match polarization {
    :horizontal => (log_k_horizontal.at(frequency), alpha_horizontal.at(frequency))
    :vertical => (log_k_vertical.at(frequency), alpha_vertical.at(frequency))
  }

  PowerLaw { k: F64(10).pow(log_k), alpha }
}

pub fn PowerLaw.db_per_km(self, mm_per_h: F64) -> F64 { @k * mm_per_h.pow(@alpha) }

// A straight line plus some bell curves, over the logarithm of the frequency. Each bell is a
// height, a center and a width.
data Curve { bells: List<(F64, F64, F64)>, slope: F64, intercept: F64 }

fn Curve.at(self, frequency: Gigahertz) -> F64 {
  x = frequency.log10()
  var value = @slope * x + @intercept
  for (height, center, width) in @bells {
    value += height * (-((x - center) / width).powi(2)).exp()
  }

  value
}

// These are the recommendation's tables 1 to 4.
const log_k_horizontal = Curve {
  bells: [
    (-5.33980, -0.10008, 1.13098),
    (-0.35351, 1.26970, 0.45400),
    (-0.23789, 0.86036, 0.15354),
    (-0.94158, 0.64552, 0.16817),
  ],
  slope: -0.18961,
  intercept: 0.71147,
}

const log_k_vertical = Curve {
  bells: [
    (-3.80595, 0.56934, 0.81061),
    (-3.44965, -0.22911, 0.51059),
    (-0.39902, 0.73042, 0.11899),
    (0.50167, 1.07319, 0.27195),
  ],
  slope: -0.16398,
  intercept: 0.63297,
}

const alpha_horizontal = Curve {
  bells: [
    (-0.14318, 1.82442, -0.55187),
    (0.29591, 0.77564, 0.19822),
    (0.32177, 0.63773, 0.13164),
    (-5.37610, -0.96230, 1.47828),
    (16.1721, -3.29980, 3.43990),
  ],
  slope: 0.67849,
  intercept: -1.95537,
}

const alpha_vertical = Curve {
  bells: [
    (-0.07771, 2.33840, -0.76284),
    (0.56727, 0.95545, 0.54039),
    (-0.20238, 1.14520, 0.26809),
    (-48.2991, 0.791669, 0.116226),
    (48.5833, 0.791459, 0.116479),
  ],
  slope: -0.053739,
  intercept: 0.83433,
}
