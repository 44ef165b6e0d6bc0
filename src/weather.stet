// Invents a year of weather. The same seed always gives the same year.
import random { Rng }
import ./calendar { Step, steps_per_day, steps_per_year }
import ./drift { Drift }
import ./sky { Sky, midday, winter }
import ./units { steps_per_hour }

// The last forecasts of the year look into the next one.
const invented_steps = steps_per_year + 2 * steps_per_day

pub type Weather { seed: Int, skies: List<Sky> } where skies.size == invented_steps

pub fn Weather.invent(seed: Int) -> Weather {
  var rng = random.new(seed), skies = List<Sky>()
  var eastward = Drift.new(36.0, edit rng), northward = Drift.new(36.0, edit rng)
  var gusts = Drift.new(1.5, edit rng), clouds = Drift.new(14.0, edit rng)
  var warmth = Drift.new(90.0, edit rng)
  storms = storm_winds(edit rng)
  for step in 0..invented_steps {
    (east, north) = (eastward.next(edit rng), northward.next(edit rng))
    breeze = 1.0 + (east * east + north * north).sqrt() * (4.8 + 1.1 * winter(step))
    wind = max(breeze, storms[step]) * (1.0 + 0.07 * gusts.next(edit rng))
    cloud = 50.0 + 10.0 * winter(step) + 32.0 * clouds.next(edit rng) + 2.0 * storms[step]

    // The air lags three weeks behind the seasons, and three hours behind the sun.
    season = winter(step + steps_per_year - 21 * steps_per_day)
    afternoon = midday(step + 21 * steps_per_hour)
    degrees = 11.0 - 7.0 * season + 2.5 * afternoon + 3.0 * warmth.next(edit rng)
    skies.push(Sky.nearest(wind, cloud, degrees))
  }

  Weather { seed, skies }
}

// Returns the wind that storms bring in each step, in meters per second. About ten of them come in
// a year, most in winter.
fn storm_winds(edit rng: Rng) -> List<F64> {
  var winds = List.filled(invented_steps, 0.0)
  for start in 0..invented_steps by steps_per_day {
    if not rng.chance(0.028 + 0.024 * winter(start)) { continue }

    first = start + rng.below(steps_per_day)
    length = rng.between(18, 40) * steps_per_hour
    peak = 24.0 + 9.0 * rng.float()
    for step in first..min(first + length, invented_steps) {
      from_peak = 2.0 * F64(step - first) / F64(length) - 1.0
      winds[step] = max(winds[step], peak * (1.0 - from_peak * from_peak))
    }
  }

  winds
}

pub fn Weather.at(self, step: Step) -> Sky {
  require step < invented_steps

  @skies[step]
}
