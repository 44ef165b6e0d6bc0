// What the operator expects of the next twelve hours, given the present and the forecast.
import ./battery { Battery }
import ./calendar { Step }
import ./customers { Loads }
import ./demand
import ./diesel { Diesel }
import ./equipment { Renewables }
import ./forecast { Forecast }
import ./jobs { Jobs }
import ./sky { Sky }
import ./units { steps_per_hour }

pub const horizon = 12 * steps_per_hour

// If the forecast is wrong now, it's taken to stay wrong, by less and less, for this long.
const error_fades_in = 4 * steps_per_hour

// All that the operator knows, apart from the forecast.
pub data Present { sky: Sky, renewables: Renewables, battery: Battery, diesel: Diesel, jobs: Jobs }

pub fn Present.now(self) -> Step { @jobs.now }

// Returns what the customers would need, with the work that's due by then.
pub fn Present.needs(self, step: Step, sky: Sky) -> Loads {
  demand.needs(step, sky).plus(@jobs.due_at(step))
}

// A gap is what's needed beyond wind and sun. It's negative when they give more than that.
pub fn Present.gap(self, step: Step, sky: Sky) -> Int {
  @needs(step, sky).total() - @renewables.energy(sky, step)
}

// Returns the weather that's expected `lead` steps from now.
pub fn Present.expected_sky(self, forecast: Forecast, lead: Size) -> Sky {
  (for_now, for_then) = (forecast.at(@now()), forecast.at(@now() + lead))
  if lead >= error_fades_in { return for_then }

  share = 1.0 - F64(lead) / F64(error_fades_in)
  Sky.nearest(
    (F64(for_then.wind) + share * F64(@sky.wind - for_now.wind)) / 10.0,
    F64(for_then.cloud) + share * F64(@sky.cloud - for_now.cloud),
    F64(for_then.temperature) + share * F64(@sky.temperature - for_now.temperature),
  )
}

// Returns the real gap in this step, and then the expected gap in each of the others.
pub fn Present.gaps(self, forecast: Forecast) -> List<Int> {
  claim result.size == horizon and result[0] == @gap(@now(), @sky)

  List.filled_by(horizon, lead => {
    @gap(@now() + lead, if lead == 0 { @sky } else { @expected_sky(forecast, lead) })
  })
}
