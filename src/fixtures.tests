// Helpers that several modules' tests share.
import ./battery { Battery, intake_for }
import ./calendar { Step }
import ./customers { Loads }
import ./diesel { Diesel }
import ./equipment { Equipment }
import ./forecast { Forecast, forecast_steps }
import ./jobs { Jobs }
import ./outlook { Present }
import ./sky { Sky }
import ./units { Wh }

// At 15 °C the island needs 115 kW at night. Each turbine gives 100 kW when it's windy.
pub const calm = Sky { wind: 0, temperature: 15 }
pub const windy = Sky { wind: 150, temperature: 15 }

pub fn charged(take battery: Battery, charge: Wh) -> Battery {
  while battery.charge < charge {
    battery.take_in(min(intake_for(charge - battery.charge), battery.can_take()))
  }

  battery
}

// Returns a forecast of one kind of weather, which turns to another after `lead` steps.
pub fn turning(issued_at: Step, first: Sky, lead: Size, then: Sky) -> Forecast {
  Forecast {
    issued_at,
    skies: List.filled_by(forecast_steps, at => if at < lead { first } else { then }),
  }
}

// Returns an island with four turbines and 800 kWh of batteries, and with no job done early so far.
pub fn present_at(now: Step, sky: Sky, charge_kwh: Size, diesel: Diesel) -> Present {
  equipment = Equipment { turbines: 4, batteries: 8 }
  var jobs = Jobs.new()
  for _ in 0..now { jobs.advance(Loads {}) }
  battery = charged(equipment.empty_battery(), charge_kwh * 1000)
  Present { sky, equipment, battery, diesel, jobs }
}
