// The islands, weather and years that several modules' tests share.
import ./battery { Battery, intake_for }
import ./calendar { Step, steps_per_year }
import ./customers { Loads, Priorities }
import ./diesel { Diesel }
import ./equipment { Count, Equipment }
import ./forecast { Forecast, forecast_steps }
import ./grid { Request, Supply }
import ./island { Island }
import ./jobs { Jobs }
import ./logbook { Totals }
import ./operator { Policy }
import ./outcome { Outcome }
import ./outlook { Present }
import ./sky { Sky }
import ./units { Wh }
import ./year { Plan, Year }

// At 15 °C the island needs 115 kW at night. Each turbine gives 100 kW when it's windy.
pub const calm = Sky { wind: 0, temperature: 15 }
pub const windy = Sky { wind: 150, temperature: 15 }

pub fn charged(take battery: Battery, charge: Wh) -> Battery {
  while battery.charge < charge {
    battery.take_in(min(intake_for(charge - battery.charge), battery.can_take()))
  }

  battery
}

// Returns a forecast of one kind of weather, which turns to another after `lead` steps.
pub fn turning(issued_at: Step, first: Sky, lead: Size, then: Sky) -> Forecast {
  Forecast {
    issued_at,
    skies: List.filled_by(forecast_steps, at => if at < lead { first } else { then }),
  }
}

// Returns an island with four turbines and 800 kWh of batteries, and with no job done early so far.
pub fn present_at(now: Step, sky: Sky, charge_kwh: Size, diesel: Diesel) -> Present {
  equipment = Equipment { turbines: 4, batteries: 8 }
  var jobs = Jobs.new()
  for _ in 0..now { jobs.advance(Loads {}) }
  battery = charged(equipment.empty_battery(), charge_kwh * 1000)
  Present { sky, equipment, battery, diesel, jobs }
}

// Returns an island at 04:00, whose nine turbines have filled its batteries. Its diesel is cold.
pub fn full_island(batteries: Count) -> Island {
  var island = Island.new(Equipment { turbines: 9, batteries })
  for _ in 0..16 {
    _ = island.step(windy, turning(0, windy, 0, windy), Policy {})
  }

  expect island.battery.charge == 100_000 * batteries and island.diesel.warmed == 0
  island
}

// Returns a whole year whose orders change on 1 April. It has blackouts for every customer, and of
// every cause that its batteries allow, so that a figure in the wrong place on a page shows. The
// diesel is too small only with none.
pub fn eventful_year(batteries: Count = 2) -> Year {
  equipment = Equipment { turbines: 3, solar_fields: 4, batteries }
  priorities = Priorities { first: :dairy, second: :homes, last: :freezer }
  var year = Year.new(Plan { equipment, weather: 5, quality: :poor })
  year.run(90 * 96, Policy { diesel_reserve: 0, priorities })
  year.run(steps_per_year, Policy { diesel_reserve: 40, last_reserve: 15 })
  year
}

// Returns a made-up year on an island with no equipment.
pub fn outcome_with(liters: Size = 0, cut: Loads = Loads {}) -> Outcome {
  var battery = Battery.new(0, 0)
  flows = grid.settle(Supply {}, Request { needs: cut }, edit battery)
  Outcome {
    plan: Plan { equipment: Equipment {} },
    diesel_reserve: 0,
    job_reserve: 0,
    last_reserve: 0,
    priorities: Priorities {},
    fewest_batteries: 0,
    most_batteries: 0,
    totals: Totals { flows, fuel_milliliters: liters * 1000 },
    blackouts: 0,
  }
}
