// The islands, weather and years that several modules' tests share.
import random
import ./battery { Battery, intake_for }
import ./calendar { Month, Step, steps_per_year }
import ./customers { Loads, Priorities }
import ./diesel { Diesel }
import ./equipment { Count, Equipment, Renewables, empty_store }
import ./forecast { Forecast, Quality, forecast_steps }
import ./grid { Request, Supply }
import ./island { Island }
import ./jobs { Jobs }
import ./logbook { Logbook, Totals }
import ./operator { Policy }
import ./outcome { Outcome }
import ./outlook { Present }
import ./sky { Sky }
import ./units { Wh }
import ./year { Plan, Year }

// At 15 °C the island needs 115 kW at night. Each turbine gives 100 kW when it's windy.
pub const calm = Sky { wind: 0, temperature: 15 }
pub const windy = Sky { wind: 150, temperature: 15 }

pub fn charged(take battery: Battery, charge: Wh) -> Battery {
  while battery.charge < charge {
    battery.take_in(min(intake_for(charge - battery.charge), battery.can_take()))
  }

  battery
}

// Returns a forecast of one kind of weather, which turns to another after `lead` steps.
pub fn turning(issued_at: Step, first: Sky, lead: Size, then: Sky) -> Forecast {
  Forecast {
    issued_at,
    skies: List.filled_by(forecast_steps, at => if at < lead { first } else { then }),
  }
}

pub const windy_all_day = turning(0, windy, 0, windy)

// Runs four windy hours, and then two that are like `sky`. That's a surprise, unless `forecast` has
// it.
pub fn wind_turns_to(
  sky: Sky,
  equipment: Equipment,
  policy: Policy = Policy {},
  forecast: Forecast = windy_all_day,
) -> Logbook {
  var island = Island.new(equipment), logbook = Logbook.new(island.renewables)
  for step in 0..24 {
    logbook.add(island.step(if step < 16 { windy } else { sky }, forecast, policy))
  }

  logbook
}

// Returns an island with four turbines and 800 kWh of batteries, and with no job done early so far.
pub fn present_at(now: Step, sky: Sky, charge_kwh: Size, diesel: Diesel) -> Present {
  var jobs = Jobs.new()
  for _ in 0..now { jobs.advance(Loads {}) }
  battery = charged(empty_store(batteries: 8), charge_kwh * 1000)
  Present { sky, renewables: Renewables { turbines: 4 }, battery, diesel, jobs }
}

// Returns an island at 04:00, whose nine turbines have filled its batteries. Its diesel is cold.
pub fn full_island(batteries: Count) -> Island {
  var island = Island.new(Equipment { turbines: 9, batteries })
  for _ in 0..16 { _ = island.step(windy, windy_all_day, Policy {}) }

  expect island.battery.charge == 100_000 * batteries and island.diesel.warmed == 0
  island
}

// This is what a fresh program offers, in weather 1 with a fair forecast.
pub const first_island = Plan {
  equipment: Equipment { turbines: 3, solar_fields: 4, batteries: 2 },
}

pub fn first_island_with(batteries: Count) -> Plan {
  Plan { equipment: Equipment { ..first_island.equipment, batteries } }
}

pub fn year_after(steps: Size, plan: Plan = first_island, policy: Policy = Policy {}) -> Year {
  var year = Year.new(plan)
  year.run(steps, policy)
  year
}

// Returns the step that begins at a time such as "25 Oct 13:00".
pub fn step_at(time: Str) -> Step {
  [day, title, clock] = time.words().list() else panic("{time} isn't a date and a time")
  (hour, some(minute)) = clock.cut(':') else panic("{clock} isn't a time")
  month = Month.all.first_where(month => month.title == title) else panic("{title} isn't a month")
  month.first_step() + (number_in(day) - 1) * 96 + number_in(hour) * 4 + number_in(minute) / 15
}

pub fn number_in(text: Str) -> Int { text.trim().to_int() else panic("{text} isn't a number") }

expect step_at("1 Jan 00:00") == 0 and step_at("25 Oct 13:15") == 297 * 96 + 53

// Returns how many blackouts each cause has, in the order of their letters.
pub fn tally(logbook: Logbook) -> Text {
  letters = logbook.blackouts.map(blackout => "{blackout.cause.letter}")
  var found = letters.sorted()
  found.dedup()
  found.map(letter => "{letter} {letters.count(other => other == letter)}").join(", ")
}

// Returns a whole year whose orders change on 1 April. It has blackouts for every customer, and of
// every cause that its batteries allow, so that a figure in the wrong place on a page shows. The
// diesel is too small only with none.
pub fn eventful_year(batteries: Count = 2) -> Year {
  plan = Plan { ..first_island_with(batteries), weather: 5, quality: :poor }
  priorities = Priorities { first: :dairy, second: :homes, last: :freezer }
  var year = year_after(step_at("1 Apr 00:00"), plan, Policy { diesel_reserve: 0, priorities })
  year.run(steps_per_year, Policy { diesel_reserve: 40, last_reserve: 15 })
  year
}

// Returns a made-up year on an island with no equipment.
pub fn outcome_with(liters: Size = 0, cut: Loads = Loads {}) -> Outcome {
  var battery = Battery.new(0, 0)
  flows = grid.settle(Supply {}, Request { needs: cut }, edit battery)
  Outcome {
    plan: Plan { equipment: Equipment {} },
    diesel_reserve: 0,
    job_reserve: 0,
    last_reserve: 0,
    priorities: Priorities {},
    fewest_batteries: 0,
    most_batteries: 0,
    totals: Totals { flows, fuel_milliliters: liters * 1000 },
    blackouts: 0,
  }
}

pub type Few = Int where 0 <= it <= 5

// A January in which batteries come and go every few steps, so that it has many blackouts.
pub data BusyJanuary {
  turbines: Few,
  solar_fields: Few,
  weather: u8,
  quality: Quality,
  policy: Policy,
}

pub fn BusyJanuary.run(self) -> Year {
  equipment = Equipment { turbines: @turbines, solar_fields: @solar_fields }
  var year = Year.new(Plan { equipment, weather: @weather, quality: @quality })
  var rng = random.new(@weather)
  while year.now() < step_at("1 Feb 00:00") {
    year.run(rng.between(1, 12), @policy)
    year.set_batteries(rng.below(4))
  }

  year
}
