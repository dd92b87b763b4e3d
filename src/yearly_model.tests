// Works out the yearly figures from NOTES.md, in plain floats, with every trial kept in a list. Of
// the real code, it only uses `draw_cell`.
import ./circle { Circle }
import ./mesh { LinkId, Pair }
import ./model
import ./plain
import ./study { Study }
import ./yearly { Yearly }

// `faded` says for each second which links are down.
data Trial { w: F64, u: F64, g: Int, faded: List<List<Bool>> }

pub type Run { plan: Study, trials: List<Trial> }

// `given` is the circle that the study's file gives, if any.
pub fn run(plan: Study, given: Circle?, seed: Int, cells: Int) -> Run {
  rate = plan.rate else panic("the study has a rate")
  circle = given else model.circle_of(plan.mesh)
  trials = List.filled_by(cells, number => {
    cell = plan.storms.draw_cell(circle, seed, number)
    rain = List.filled_by(cell.seconds, second => plain.rain_on(circle.center, cell, second))
    faded = List.filled_by(cell.seconds, second => {
      plan.mesh.links.map(link => plain.is_faded(link, cell, second))
    })

    u = circle.radius_km + cell.radius_km
    Trial {
      w: u * cell.km_per_second.length() * 3600.0,
      u,
      g: rain.count(now => now > rate),
      faded,
    }
  })

  Run { plan, trials }
}

fn Trial.both_down(self, one: [LinkId], other: [LinkId]) -> Int {
  @faded.count(down => one.any(id => down[id]) and other.any(id => down[id]))
}

pub fn Run.wet_cells(self) -> Int { @trials.count(trial => trial.g != 0) }

fn Run.weigh(self, s: fn(Trial) -> Int) -> F64 { @trials.sum(trial => trial.w * F64(s(trial))) }

fn Run.q(self, s: fn(Trial) -> Int) -> F64 { @weigh(s) / @weigh(trial => trial.g) }

fn held(minutes: F64) -> F64 { min(max(minutes, 0.0), 525_600.0) }

pub fn Run.route_minutes(self, route: [LinkId]) -> F64 {
  held(52.56 * @q(trial => trial.both_down(route, route)))
}

pub fn Run.figures(self, pair: Pair) -> Yearly {
  q = @q(trial => trial.both_down(pair.primary, pair.backup))
  squares = @trials.sum(trial => {
    (trial.w * F64(trial.both_down(pair.primary, pair.backup)) - q * trial.w * F64(trial.g)).powi(2)
  })

  e = 1.96 * 52.56 * squares.sqrt() / @weigh(trial => trial.g)
  is_safe = pair.primary.all(id => @plan.mesh.links[id].medium is :fiber)
    or pair.backup.all(id => @plan.mesh.links[id].medium is :fiber)
  low = held(52.56 * q - e)
  high = if is_safe { 0.0 } else { held(52.56 * q + e + 3.0 * 52.56 / F64(@wet_cells())) }
  storms = @trials.sum(trial => trial.u * F64(min(trial.both_down(pair.primary, pair.backup), 1)))
  Yearly {
    primary_minutes: @route_minutes(pair.primary),
    backup_minutes: @route_minutes(pair.backup),
    joint_minutes: held(52.56 * q),
    low_minutes: low,
    high_minutes: high,
    storms: 3153.6 * storms / @trials.sum(trial => trial.u * F64(trial.g)),
    availability_percent: 100.0 * (525_600.0 - held(52.56 * q)) / 525_600.0,
    verdict: pair.promise.map(promise => {
      allowed = (100.0 - promise) * 5256.0
      if high <= allowed { :kept } else if low > allowed { :broken } else { :unsure }
    }),
  }
}

// The model rounds at every step, and the program hardly at all.
pub fn is_near(one: F64, other: F64) -> Bool { (one - other).abs() <= 1e-11 * max(other, 1.0) }

pub fn are_near(one: Yearly, other: Yearly) -> Bool {
  is_near(one.primary_minutes, other.primary_minutes)
    and is_near(one.backup_minutes, other.backup_minutes)
    and is_near(one.joint_minutes, other.joint_minutes)
    and is_near(one.low_minutes, other.low_minutes)
    and is_near(one.high_minutes, other.high_minutes)
    and is_near(one.storms, other.storms)
    and is_near(one.availability_percent, other.availability_percent)
    and one.verdict == other.verdict
}
