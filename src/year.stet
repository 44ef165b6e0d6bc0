// A year being run. This is the only module that holds both the real weather and the island.
import ./calendar { Step, steps_per_year }
import ./equipment { Equipment }
import ./forecast { Forecast, Quality, issue_interval }
import ./island { Island, Record }
import ./logbook { Logbook }
import ./operator { Policy }
import ./sky { Sky }
import ./weather { Weather }

// What's settled before a year starts. `weather` is the seed that the weather is invented from.
pub data Plan { equipment: Equipment, weather: Size = 1, quality: Quality = :fair }

pub type Year {
  pub readonly plan: Plan,
  pub readonly island: Island,
  pub readonly logbook: Logbook,
  // The latest that has been issued.
  pub readonly forecast: Forecast,
  weather: Weather,
}

pub fn Year.new(plan: Plan) -> Year {
  weather = Weather.invent(plan.weather)
  Year {
    plan,
    island: Island.new(plan.equipment),
    logbook: Logbook.new(plan.equipment),
    forecast: weather.forecast(0, plan.quality),
    weather,
  }
}

// Returns the step that will be run next.
pub fn Year.now(self) -> Step { @island.now() }

pub fn Year.latest(self) -> read Record { @logbook.records[@now() - 1] }

// Returns the forecast that the operator had in a step, or the latest one for a step that's to
// come.
pub fn Year.forecast_for(self, step: Step) -> Sky {
  if step < @now() { @logbook.records[step].forecast } else { @forecast.at(step) }
}

pub fn Year.is_over(self) -> Bool { @now() >= steps_per_year }

// Runs this many steps, or to the end of the year if that comes first.
pub fn Year.run(edit self, steps: Size, policy: Policy) {
  for now in @now()..min(@now() + steps, steps_per_year) {
    if now % issue_interval == 0 { @forecast = @weather.forecast(now, @plan.quality) }
    @logbook.add(@island.step(@weather.at(now), @forecast, policy))
  }
}
