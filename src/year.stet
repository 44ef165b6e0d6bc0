// A year being run. This is the only module that holds both the real weather and the island.
import ./blackouts { foretold }
import ./calendar { Step, steps_per_year }
import ./diesel { Activity }
import ./equipment { Count, Equipment }
import ./forecast { Forecast, Quality, issue_interval }
import ./island { Island, Record }
import ./logbook { Logbook }
import ./operator { Policy }
import ./sky { Sky }
import ./weather { Weather }

// What's settled before a year starts. `weather` is the seed that the weather is invented from.
pub data Plan { equipment: Equipment, weather: Size = 1, quality: Quality = :fair }

pub type Year {
  pub readonly plan: Plan,
  pub readonly island: Island,
  pub readonly logbook: Logbook,
  // The latest that has been issued.
  pub readonly forecast: Forecast,
  weather: Weather,
}
  // The turbines, the solar fields and the weather are the ones that were planned, and no step is
  // left out of the logbook.
  claim @island.renewables == @logbook.renewables == @plan.equipment.renewables()
  claim @weather == Weather.invent(@plan.weather)
  claim @logbook.records.size == @island.jobs.now <= steps_per_year

  // The forecast is the forecaster's own, and the latest that was out by the step that was run
  // last.
  claim @forecast == @weather.forecast(last_issue(max(@island.jobs.now - 1, 0)), @plan.quality)

  // Each step's record is in its place, with that step's weather.
  claim every step, record in @logbook.records {
    record.jobs.now == step and record.sky == @weather.at(step)
  }

  // It also has what the latest forecast said of that step, and of the one an hour later.
  claim every step, record in @logbook.records {
    latest = @weather.forecast(last_issue(step), @plan.quality)
    record.forecast == latest.at(step) and record.forecast_later == latest.at(step + 4)
  }

  // All that was stored and neither discharged nor sent back is still in the battery.
  claim @island.battery.charge
    == @logbook.totals.flows.stored
      - @logbook.totals.flows.discharged
      - @logbook.totals.charge_sent_back

  // The diesel gives nothing unless it burned fuel in the four steps before. It starts the year
  // warm.
  claim has_burned(@logbook.records, @logbook.records.size, @island.diesel.warmed)
  claim every step, record in @logbook.records {
    if record.flows.supply.diesel > 0 { has_burned(@logbook.records, step, 4) }
  }

  // The diesel is as the latest step left it.
  claim if @logbook.records.last() is some(latest) {
    (@island.diesel.warmed > 0) == (latest.diesel is not :off)
      and (@island.diesel.warmed == 4 or latest.diesel is not :running)
  } else {
    @island.diesel.warmed == 4
  }

  // In a storm, a diesel that was on in the step before is still on, and one that was running still
  // runs.
  claim every step, record in @logbook.records {
    if @plan.equipment.turbines > 0 and record.sky.wind >= 250 {
      earlier = if step == 0 { Activity.running } else { @logbook.records[step - 1].diesel }
      (earlier is :off or record.diesel is not :off)
        and (earlier is not :running or record.diesel is :running)
    }
  }

// A forecast comes out every six hours.
spec fn last_issue(step: Int) -> Int { step / 24 * 24 }

// A step is judged by the forecast that was out an hour before it, or else by the year's first.
pub proof fn is_judged_by_the_earlier_forecast(year: Year, step: Step) {
  require step < year.logbook.records.size

  claim if year.weather.forecast(last_issue(max(step - 4, 0)), year.plan.quality) returns held {
    foretold(year.logbook.records, step) == held.at(step)
  }
}

// If the diesel isn't running in a storm, the storm came first: the diesel hasn't run since the
// step before it began. So an S's story is true.
pub proof fn storm_came_first(year: Year, since: Step, step: Step) {
  require since <= step < year.logbook.records.size and year.plan.equipment.turbines > 0
  require every at in since + 1..=step { year.logbook.records[at].sky.wind >= 250 }
  require year.logbook.records[step].diesel is not :running

  claim year.logbook.records[since].diesel is not :running

  if since < step { storm_came_first(year, since, step - 1) }
}

spec fn has_burned(records: [Record], until: Int, steps: Int) -> Bool {
  every step, record in records {
    if until - steps <= step < until { record.fuel_milliliters > 0 }
  }
}

// `year` has the steps of `earlier`, and then only steps that were run with `policy` and with the
// batteries that had been chosen. That choice still stands.
pub spec fn goes_on_with(policy: Policy, year: Year, earlier: Year) -> Bool {
  (records, so_far) = (year.logbook.records, earlier.logbook.records)
  year.next_batteries() == earlier.next_batteries()
    and records.size >= so_far.size
    and every step, record in records {
      if step < so_far.size {
        record == so_far[step]
      } else {
        record.policy == policy and record.batteries == earlier.next_batteries()
      }
    }
}

pub fn Year.new(plan: Plan) -> Year {
  claim result.plan == plan and result.logbook.records.is_empty()
  claim result.next_batteries() == plan.equipment.batteries

  weather = Weather.invent(plan.weather)
  Year {
    plan,
    island: Island.new(plan.equipment),
    logbook: Logbook.new(plan.equipment.renewables()),
    forecast: weather.forecast(0, plan.quality),
    weather,
  }
}

// Returns the step that will be run next.
pub fn Year.now(self) -> Step { @island.now() }

pub fn Year.latest(self) -> read Record { @logbook.records[@now() - 1] }

// Returns the forecast that the operator had in a step, or the latest one for a step that's to
// come.
pub fn Year.forecast_for(self, step: Step) -> Sky {
  if step < @now() { @logbook.records[step].forecast } else { @forecast.at(step) }
}

pub fn Year.is_over(self) -> Bool { @now() >= steps_per_year }

pub fn Year.next_batteries(self) -> Count { @island.next_batteries }

pub fn Year.set_batteries(edit self, count: Count) {
  // What was built stays as it was, and so do the charge and every step so far.
  claim @next_batteries() == count
  claim @plan == old @plan and @logbook == old @logbook and @island.battery == old @island.battery

  @island.set_batteries(count)
}

// Runs this many steps, or to the end of the year if that comes first.
pub fn Year.run(edit self, steps: Size, policy: Policy) {
  claim goes_on_with(policy, self, old self)
  claim @logbook.records.size == min(old @logbook.records.size + steps, steps_per_year)
  claim @plan == old @plan

  for now in @now()..min(@now() + steps, steps_per_year) {
    invariant @logbook.records.size == now and @plan == old @plan

    @step(policy)
  }
}

fn Year.step(edit self, policy: Policy) {
  proved require @logbook.records.size < steps_per_year

  // The operator can't peek. It gets this step's weather, and the forecaster's latest forecast.
  claim before Island.step(_, sky, forecast, _) {
    now = old @logbook.records.size
    sky == (old @weather).at(now)
      and forecast == (old @weather).forecast(last_issue(now), old @plan.quality)
  }

  claim goes_on_with(policy, self, old self)
  claim @logbook.records.size == old @logbook.records.size + 1 and @plan == old @plan

  now = @now()
  if now % issue_interval == 0 { @forecast = @weather.forecast(now, @plan.quality) }
  @logbook.add(@island.step(@weather.at(now), @forecast, policy))
}
