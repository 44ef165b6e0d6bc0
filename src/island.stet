// The island's machines, and one step of running them. It's given the weather a step at a time, so
// nothing here can know what's coming.
import ./battery { Battery }
import ./books { Books, accounts_for }
import ./calendar { Step, steps_per_day }
import ./customers { Customer }
import ./demand
import ./diesel { Activity, Diesel, max_output, warm_up_steps }
import ./equipment { Count, Equipment, Renewables, capacity_of, empty_store, rate_of }
import ./forecast { Forecast }
import ./grid { Flows, Request, Supply, cuts_lowest_first, cuts_only_as_needed, exact_total }
import ./jobs { Jobs }
import ./operator { Policy, Reason }
import ./outlook { Present }
import ./sky { Sky }
import ./units { Wh }

pub type Island {
  pub readonly renewables: Renewables,
  // `battery` is as the latest step left it, and only takes on this number when the next begins.
  pub readonly next_batteries: Count,
  pub readonly battery: Battery,
  pub readonly diesel: Diesel,
  pub readonly jobs: Jobs,
}

// What happened in one step. Only this module can make or change one, so all that's shown or added
// up keeps these claims.
pub type Record {
  pub readonly sky: Sky,
  // What the latest forecast said that the weather would be.
  pub readonly forecast: Sky,
  // What it said of the weather one warm-up later.
  pub readonly forecast_later: Sky,
  pub readonly policy: Policy,
  // The jobs at the start of the step.
  pub readonly jobs: Jobs,
  pub readonly batteries: Count,
  // The charge that no longer fitted when the step began, since batteries had been sent back.
  pub readonly charge_sent_back: Wh,
  pub readonly flows: Flows,
  pub readonly diesel: Activity,
  pub readonly fuel_milliliters: Size,
  pub readonly reason: Reason,
  // The battery at the end of the step.
  pub readonly battery: Battery,
  // What the operator expected of wind and sun one warm-up later.
  pub readonly expected_later: Wh,
}
  // Each battery adds 100 kWh and 100 kW to the store.
  claim @battery.capacity == 100_000 * @batteries and @battery.rate == 25_000 * @batteries

  claim cuts_lowest_first(@flows, @policy.priorities)
  claim cuts_only_as_needed(
    @flows,
    @battery,
    @policy.priorities.first,
    @battery.level(@policy.last_reserve),
  )
  claim @flows.discharged <= @battery.rate and @flows.stored + @flows.lost <= @battery.rate

  // The last reserve goes to nobody but the first priority.
  claim if @flows.discharged > 0 and @battery.charge < @battery.level(@policy.last_reserve) {
    exact_total(@flows.served) + exact_total(@flows.early_work)
      == @flows.served.get(@policy.priorities.first)
  }

  // A job that could wait never takes the battery below the two reserves together.
  claim if exact_total(@flows.early_work) > 0 and @flows.discharged > 0 {
    @battery.charge >= @battery.level(min(@policy.diesel_reserve + @policy.last_reserve, 100))
  }

  // Nothing is thrown away while a job waits that could have used it.
  claim every customer: Customer {
    if @flows.spilled > 0 {
      @flows.early_work.get(customer) == @jobs.could_do_early(customer)
    }
  }

  // Nobody is left in the dark beside a diesel that's off or taking it easy.
  claim if exact_total(@flows.cut) > 0 { @diesel is :warming or @flows.supply.diesel == max_output }

  // What the diesel is said to do is what it did.
  claim (@diesel is :off) == (@reason is :enough or @reason is :stopping)
  claim (@diesel is :running) == (@flows.supply.diesel > 0)
  claim @fuel_milliliters == if @diesel is :off { 0 } else { 3000 + @flows.supply.diesel / 4 }

pub fn Record.books(self) -> Books {
  claim accounts_for(result, @flows, @charge_sent_back)

  Books.new(@flows, @charge_sent_back)
}

// The island has run on diesel until now, and its new batteries are empty.
pub fn Island.new(equipment: Equipment) -> Island {
  Island {
    renewables: equipment.renewables(),
    next_batteries: equipment.batteries,
    battery: empty_store(equipment.batteries),
    diesel: Diesel.warm(),
    jobs: Jobs.new(),
  }
}

pub fn Island.now(self) -> Step { @jobs.now }

pub fn Island.set_batteries(edit self, count: Count) { @next_batteries = count }

pub fn Island.step(edit self, sky: Sky, forecast: Forecast, policy: Policy) -> Record uses nothing {
  claim @now() == (old self).now() + 1 and result.battery == @battery
  claim @battery.charge == old @battery.charge + result.books().stored - result.books().discharged
  claim result.batteries == @next_batteries == old @next_batteries
  claim result.flows.supply.wind == @renewables.wind_energy(sky) and @renewables == old @renewables
  claim result.flows.supply.sun == @renewables.sun_energy(sky, old @jobs.now)

  // A hired battery brings no charge, and those that are sent back take only what no longer fits.
  claim result.charge_sent_back == max(old @battery.charge - @battery.capacity, 0)

  // The record has the weather and the orders that the step was run with.
  claim result.sky == sky and result.policy == policy and result.jobs == old @jobs
  claim result.forecast == forecast.at(old @jobs.now)
  claim result.forecast_later == forecast.at(old @jobs.now + 4)

  // The operator is given the present as it is, and the forecast and orders as they came.
  claim before operator.decide(present, told, orders) {
    present.sky == sky
      and told == forecast
      and orders == policy
      and present.renewables == old @renewables
      and present.battery.capacity == 100_000 * old @next_batteries
      and present.battery.rate == 25_000 * old @next_batteries
      and present.battery.charge == min(old @battery.charge, present.battery.capacity)
      and present.diesel == old @diesel
      and present.jobs == old @jobs
  }

  // The diesel is on just when the operator says so, and the reason that's shown is the operator's.
  claim last operator.decide returned orders
    and result.reason == orders.reason
    and (result.diesel is :off) == (orders.diesel is :stop)

  // It's never stopped while a storm has the turbines stopped.
  claim if @renewables.turbines > 0 and sky.wind >= 250 and old @diesel.warmed > 0 {
    result.diesel is not :off
  }

  // All that a customer needs, with the work that's due, is either served or reported as cut.
  claim every customer: Customer {
    result.flows.served.get(customer) + result.flows.cut.get(customer)
      == demand.needs(old @jobs.now, sky).get(customer)
        + (old @jobs).due_at(old @jobs.now).get(customer)
  }

  // Work only leaves the list by being due, or by getting its energy early.
  claim every customer: Customer {
    (old @jobs).remaining.get(customer)
        - (old @jobs).due_at(old @jobs.now).get(customer)
        - result.flows.early_work.get(customer)
      == if @jobs.now % steps_per_day == 0 { 0 } else { @jobs.remaining.get(customer) }
  }

  // The diesel gives nothing until it's warm. It gets warmer only by burning fuel, and always does.
  claim (result.flows.supply.diesel > 0)
    == (old @diesel.warmed == 4 and result.fuel_milliliters > 0)
  claim @diesel.warmed
    == if result.fuel_milliliters > 0 { min(old @diesel.warmed + 1, 4) } else { 0 }

  now = @now()
  charge_sent_back = @battery.resize(capacity_of(@next_batteries), rate_of(@next_batteries))
  present = Present {
    sky,
    renewables: @renewables,
    battery: @battery,
    diesel: @diesel,
    jobs: @jobs,
  }

  orders = operator.decide(present, forecast, policy)
  burn = @diesel.step(orders.diesel)
  supply = Supply {
    wind: @renewables.wind_energy(sky),
    sun: @renewables.sun_energy(sky, now),
    diesel: burn.energy,
  }

  request = Request {
    needs: present.needs(now, sky),
    early_work: orders.early_work,
    priorities: policy.priorities,
    kept: @battery.level(policy.last_reserve),
  }

  flows = grid.settle(supply, request, edit @battery)
  @jobs.advance(flows.early_work)

  later_sky = present.expected_sky(forecast, warm_up_steps)
  Record {
    sky,
    forecast: forecast.at(now),
    forecast_later: forecast.at(now + warm_up_steps),
    policy,
    jobs: present.jobs,
    batteries: @next_batteries,
    charge_sent_back,
    flows,
    diesel: burn.activity,
    fuel_milliliters: burn.milliliters,
    reason: orders.reason,
    battery: @battery,
    expected_later: @renewables.energy(later_sky, now + warm_up_steps),
  }
}
