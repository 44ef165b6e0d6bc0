// What's remembered of a finished year, to compare it with others.
import ./amounts { nearest }
import ./costs { Prices, cuts_cost, equipment_cost, fuel_cost }
import ./logbook { Totals }
import ./year { Plan, Year }

// `diesel_reserve` is the mean over the year, since students can change it as they go.
pub data Outcome { plan: Plan, diesel_reserve: Size, totals: Totals, blackouts: Size }

pub fn outcome_of(year: Year) -> Outcome? {
  if not year.is_over() { return none }

  records = year.logbook.records[..]
  Outcome {
    plan: year.plan,
    diesel_reserve: nearest(records.sum(record => record.policy.diesel_reserve), records.size),
    totals: year.logbook.totals,
    blackouts: year.logbook.blackouts.size,
  }
}

pub fn Outcome.cost(self, prices: Prices) -> Size {
  equipment_cost(@plan.equipment)
    + fuel_cost(@totals.fuel_milliliters)
    + cuts_cost(@totals.flows.cut, prices)
}
