// What's remembered of a finished year, to compare it with others.
import ./amounts { nearest }
import ./costs { Prices, batteries_cost, cost_as_built, cuts_cost, fuel_cost, renewables_cost }
import ./customers { Priorities }
import ./equipment { Count }
import ./logbook { Totals }
import ./year { Plan, Year }

// The reserves are means over the year, since students can change them as they go.
pub data Outcome {
  plan: Plan,
  diesel_reserve: Size,
  job_reserve: Size,
  last_reserve: Size,
  // This is none if the year's steps didn't all have the same.
  priorities: Priorities?,
  fewest_batteries: Count,
  most_batteries: Count,
  totals: Totals,
  blackouts: Size,
}

pub fn outcome_of(year: Year) -> Outcome? {
  // Each battery is paid for in just the steps that had it, and the sum is rounded once, halves up.
  claim if result is some(outcome) {
    built = year.plan.equipment
    paid = outcome.equipment_cost() - 30_000 * built.turbines - 8000 * built.solar_fields
    35_040 * paid - 17_520
      <= 7000 * year.logbook.records.sum(record => record.batteries)
      < 35_040 * paid + 17_520
  }

  // A year that keeps what was built costs just what the build screen said.
  claim if result is some(outcome)
      and year.logbook.records.all(record => record.batteries == year.plan.equipment.batteries) {
    outcome.equipment_cost() == cost_as_built(year.plan.equipment)
  }

  if not year.is_over() { return none }

  records = year.logbook.records[..]
  spec built = year.plan.equipment.batteries
  prove if records.all(record => record.batteries == built) {
    year.logbook.totals.battery_steps == 35_040 * built
  } by {
    sum_bounds(records, record => record.batteries, built, built)
  }

  priorities = records[0].policy.priorities
  batteries = records.map(record => record.batteries)
  Outcome {
    plan: year.plan,
    diesel_reserve: nearest(records.sum(record => record.policy.diesel_reserve), records.size),
    job_reserve: nearest(records.sum(record => record.policy.job_reserve), records.size),
    last_reserve: nearest(records.sum(record => record.policy.last_reserve), records.size),
    priorities: if records.all(record => record.policy.priorities == priorities) {
      priorities
    } else {
      none
    },
    fewest_batteries: batteries.min() else panic("a year has steps"),
    most_batteries: batteries.max() else panic("a year has steps"),
    totals: year.logbook.totals,
    blackouts: year.logbook.blackouts.size,
  }
}

pub fn Outcome.equipment_cost(self) -> Size {
  renewables_cost(@plan.equipment.renewables()) + batteries_cost(@totals.battery_steps)
}

pub fn Outcome.cost(self, prices: Prices) -> Size {
  @equipment_cost() + fuel_cost(@totals.fuel_milliliters) + cuts_cost(@totals.flows.cut, prices)
}
