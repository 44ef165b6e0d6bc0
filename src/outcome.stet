// What's remembered of a finished year, to compare it with others.
import ./amounts { nearest }
import ./costs { Prices, cuts_cost, equipment_cost, fuel_cost }
import ./customers { Priorities }
import ./logbook { Totals }
import ./year { Plan, Year }

// The reserves are means over the year, since students can change them as they go.
pub data Outcome {
  plan: Plan,
  diesel_reserve: Size,
  job_reserve: Size,
  last_reserve: Size,
  // This is none if the year's steps didn't all have the same.
  priorities: Priorities?,
  totals: Totals,
  blackouts: Size,
}

pub fn outcome_of(year: Year) -> Outcome? {
  if not year.is_over() { return none }

  records = year.logbook.records[..]
  priorities = records[0].policy.priorities
  Outcome {
    plan: year.plan,
    diesel_reserve: nearest(records.sum(record => record.policy.diesel_reserve), records.size),
    job_reserve: nearest(records.sum(record => record.policy.job_reserve), records.size),
    last_reserve: nearest(records.sum(record => record.policy.last_reserve), records.size),
    priorities: if records.all(record => record.policy.priorities == priorities) {
      priorities
    } else {
      none
    },
    totals: year.logbook.totals,
    blackouts: year.logbook.blackouts.size,
  }
}

pub fn Outcome.cost(self, prices: Prices) -> Size {
  equipment_cost(@plan.equipment)
    + fuel_cost(@totals.fuel_milliliters)
    + cuts_cost(@totals.flows.cut, prices)
}
