// The island's machines, and one step of running them. It's given the weather a step at a time, so
// nothing here can know what's coming.
import ./battery { Battery }
import ./calendar { Step, steps_per_day }
import ./customers { Customer }
import ./demand
import ./diesel { Activity, Diesel, max_output, warm_up_steps }
import ./equipment { Equipment }
import ./forecast { Forecast }
import ./grid { Flows, Request, Supply, cuts_lowest_first, cuts_only_as_needed, exact_total }
import ./jobs { Jobs }
import ./operator { Policy, Reason }
import ./outlook { Present }
import ./sky { Sky }
import ./units { Wh }

pub type Island {
  pub readonly equipment: Equipment,
  pub readonly battery: Battery,
  pub readonly diesel: Diesel,
  pub readonly jobs: Jobs,
}

// What happened in one step.
pub data Record {
  sky: Sky,
  // What the latest forecast said that the weather would be.
  forecast: Sky,
  policy: Policy,
  // The jobs at the start of the step.
  jobs: Jobs,
  flows: Flows,
  diesel: Activity,
  fuel_milliliters: Size,
  reason: Reason,
  // The battery at the end of the step.
  battery: Battery,
  // What the operator expected of wind and sun one warm-up later.
  expected_later: Wh,
}

// The island has run on diesel until now, and its new batteries are empty.
pub fn Island.new(equipment: Equipment) -> Island {
  Island { equipment, battery: equipment.empty_battery(), diesel: Diesel.warm(), jobs: Jobs.new() }
}

pub fn Island.now(self) -> Step { @jobs.now }

pub fn Island.step(edit self, sky: Sky, forecast: Forecast, policy: Policy) -> Record uses nothing {
  claim @now() == (old self).now() + 1 and result.battery == @battery
  claim @battery.charge == old @battery.charge + result.flows.stored - result.flows.discharged
  claim result.flows.supply.wind == @equipment.wind_energy(sky) and @equipment == old @equipment
  claim result.flows.supply.sun == @equipment.sun_energy(sky, old @jobs.now)
  claim cuts_lowest_first(result.flows, policy.priorities)
  claim cuts_only_as_needed(
    result.flows,
    @battery,
    policy.priorities.first,
    @battery.level(policy.last_reserve),
  )

  // The last reserve goes to nobody but the first priority.
  claim if result.flows.discharged > 0 and @battery.charge < @battery.level(policy.last_reserve) {
    result.flows.used() == result.flows.served.get(policy.priorities.first)
  }

  // All that a customer needs, with the work that's due, is either served or reported as cut.
  claim every customer: Customer {
    result.flows.served.get(customer) + result.flows.cut.get(customer)
      == demand.needs(old @jobs.now, sky).get(customer)
        + (old @jobs).due_at(old @jobs.now).get(customer)
  }

  // Work only leaves the list by being due, or by getting its energy early.
  claim every customer: Customer {
    (old @jobs).remaining.get(customer)
        - (old @jobs).due_at(old @jobs.now).get(customer)
        - result.flows.early_work.get(customer)
      == if @jobs.now % steps_per_day == 0 { 0 } else { @jobs.remaining.get(customer) }
  }

  // The diesel gives nothing until it's warm, and it only gets warmer by burning fuel.
  claim if result.flows.supply.diesel > 0 { old @diesel.warmed == 4 }
  claim @diesel.warmed <= if result.fuel_milliliters > 0 { old @diesel.warmed + 1 } else { 0 }

  // Nobody is left in the dark beside a diesel that's off or taking it easy.
  claim if exact_total(result.flows.cut) > 0 {
    result.diesel is :warming or result.flows.supply.diesel == max_output
  }

  now = @now()
  present = Present { sky, equipment: @equipment, battery: @battery, diesel: @diesel, jobs: @jobs }
  orders = operator.decide(present, forecast, policy)
  burn = @diesel.step(orders.diesel)
  supply = Supply {
    wind: @equipment.wind_energy(sky),
    sun: @equipment.sun_energy(sky, now),
    diesel: burn.energy,
  }

  request = Request {
    needs: present.needs(now, sky),
    early_work: orders.early_work,
    priorities: policy.priorities,
    kept: @battery.level(policy.last_reserve),
  }

  flows = grid.settle(supply, request, edit @battery)
  @jobs.advance(flows.early_work)

  later_sky = present.expected_sky(forecast, warm_up_steps)
  Record {
    sky,
    forecast: forecast.at(now),
    policy,
    jobs: present.jobs,
    flows,
    diesel: burn.activity,
    fuel_milliliters: burn.milliliters,
    reason: orders.reason,
    battery: @battery,
    expected_later: @equipment.renewables(later_sky, now + warm_up_steps),
  }
}
