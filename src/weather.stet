// Invents a year of weather, and forecasts of it. The same seed always gives the same of both.
import random { Rng }
import ./calendar { Step, steps_per_day, steps_per_year }
import ./drift { Drift }
import ./forecast { Forecast, Quality, forecast_steps }
import ./sky { Sky, midday, winter }
import ./units { steps_per_hour }

// The last forecasts of the year look into the next one.
const invented_steps = steps_per_year + 2 * steps_per_day

pub type Weather { seed: Int, skies: List<Sky> } where skies.size == invented_steps

pub fn Weather.invent(seed: Int) -> Weather {
  var rng = random.new(seed), skies = List<Sky>()
  var eastward = Drift.new(36.0, edit rng), northward = Drift.new(36.0, edit rng)
  var gusts = Drift.new(1.5, edit rng), clouds = Drift.new(14.0, edit rng)
  var warmth = Drift.new(90.0, edit rng)
  storms = storm_winds(edit rng)
  for step in 0..invented_steps {
    (east, north) = (eastward.next(edit rng), northward.next(edit rng))
    breeze = 1.0 + (east * east + north * north).sqrt() * (4.8 + 1.1 * winter(step))
    wind = max(breeze, storms[step]) * (1.0 + 0.07 * gusts.next(edit rng))
    cloud = 50.0 + 10.0 * winter(step) + 32.0 * clouds.next(edit rng) + 2.0 * storms[step]

    // The air lags three weeks behind the seasons, and three hours behind the sun.
    season = winter(step + steps_per_year - 21 * steps_per_day)
    afternoon = midday(step + 21 * steps_per_hour)
    degrees = 11.0 - 7.0 * season + 2.5 * afternoon + 3.0 * warmth.next(edit rng)
    skies.push(Sky.nearest(wind, cloud, degrees))
  }

  Weather { seed, skies }
}

// Returns the wind that storms bring in each step, in meters per second. About ten of them come in
// a year, most in winter.
fn storm_winds(edit rng: Rng) -> List<F64> {
  var winds = List.filled(invented_steps, 0.0)
  for start in 0..invented_steps by steps_per_day {
    if not rng.chance(0.028 + 0.024 * winter(start)) { continue }

    first = start + rng.below(steps_per_day)
    length = rng.between(18, 40) * steps_per_hour
    peak = 24.0 + 9.0 * rng.float()
    for step in first..min(first + length, invented_steps) {
      from_peak = 2.0 * F64(step - first) / F64(length) - 1.0
      winds[step] = max(winds[step], peak * (1.0 - from_peak * from_peak))
    }
  }

  winds
}

pub fn Weather.at(self, step: Step) -> Sky {
  require step < invented_steps

  @skies[step]
}

// A forecast is the real weather spoiled in two ways. All of it comes too early or too late, and
// its numbers drift off, more so the further ahead they are.
pub fn Weather.forecast(self, issued_at: Step, quality: Quality) -> Forecast {
  require issued_at < steps_per_year

  var rng = random.stream(@seed, 1 + issued_at), skies = List<Sky>()
  var wind_error = Drift.new(8.0, edit rng), cloud_error = Drift.new(8.0, edit rng)
  var temperature_error = Drift.new(24.0, edit rng)
  most_early = (quality.error * 2.0 * F64(steps_per_hour)).to_int() else panic("it's a few hours")
  early_by = rng.between(-most_early, most_early)
  for lead in 0..forecast_steps {
    // There's no weather before the first step, so a late forecast repeats that one.
    real = @at(max(issued_at + lead + early_by, 0))
    spread = quality.error * (0.6 + F64(lead) / F64(forecast_steps))
    skies.push(
      Sky.nearest(
        F64(real.wind) / 10.0 * (0.2 * spread * wind_error.next(edit rng)).exp(),
        F64(real.cloud) + 20.0 * spread * cloud_error.next(edit rng),
        F64(real.temperature) + 1.2 * spread * temperature_error.next(edit rng),
      )
    )
  }

  Forecast { issued_at, skies }
}
