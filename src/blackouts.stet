// What a blackout is, and what caused it.
import ./amounts { kilowatts }
import ./calendar { Step }
import ./customers { Loads }
import ./demand
import ./diesel { max_output, warm_up_steps }
import ./equipment { Renewables }
import ./grid { exact_total }
import ./island { Record }
import ./sky { Sky }
import ./units { from_kw }

// The letter marks a blackout on the graphs.
pub table Cause  | letter: Str | title: Str {
  wrong_forecast | "F"         | "Forecast was wrong"
  misjudged      | "O"         | "Operator misjudged"
  storm          | "S"         | "Storm stopped turbines"
  overload       | "D"         | "Diesel was too small"
  peak           | "P"         | "Peak drained battery"
  kept_back      | "L"         | "Last reserve was kept"
}

// A forecast that's out by less than this isn't called wrong, since a story couldn't show its
// error.
const least_error = from_kw(1)

// Returns what was said of a step by the forecast that the operator held an hour before, when there
// was still time to warm the diesel. In the year's first hour, that's the first forecast.
pub fn foretold(records: [Record], step: Step) -> Sky {
  if step < warm_up_steps { return records[step].forecast }
  records[step - warm_up_steps].forecast_later
}

// Somebody was cut in this step, and `cause` is the first that fits.
pub spec fn is_cause(cause: Cause, record: Record, said: Sky, renewables: Renewables) -> Bool {
  (cut, battery) = (exact_total(record.flows.cut), record.battery)
  was_too_much = record.flows.discharged + cut > battery.rate
  could_cover = cut <= battery.charge and not was_too_much
  was_flat_out = record.flows.supply.diesel == 60_000
  was_storm = renewables.turbines > 0 and record.sky.wind >= 250
  (came, now) = (record.sky, record.jobs.now)
  looked_better = renewables.energy(said, now) - exact_total(demand.needs(now, said))
    >= renewables.energy(came, now) - exact_total(demand.needs(now, came)) + 250
  cut > 0 and match cause {
    :kept_back => could_cover
    :overload => was_flat_out and was_too_much
    :peak => not could_cover and was_flat_out and not was_too_much
    :storm => not could_cover and not was_flat_out and was_storm
    :wrong_forecast => not could_cover and not was_flat_out and not was_storm and looked_better
    :misjudged => not could_cover and not was_flat_out and not was_storm and not looked_better
  }
}

// Returns why somebody was cut in this step, or none if nobody was. `said` is what was foretold.
pub fn cause_of(record: Record, said: Sky, renewables: Renewables) -> Cause? {
  claim (result is none) == (exact_total(record.flows.cut) == 0)
  claim if result is some(cause) { is_cause(cause, record, said, renewables) }

  // Students aren't blamed for a reserve that they didn't set, or for a cut of the first priority.
  claim if result == :kept_back {
    record.policy.last_reserve > 0 and record.flows.cut.get(record.policy.priorities.first) == 0
  }

  // The diesel is too small only for a need that it couldn't have met with charged batteries.
  claim if result == :overload {
    exact_total(record.flows.served) + exact_total(record.flows.cut)
      > record.flows.supply.wind + record.flows.supply.sun + max_output + record.battery.rate
  }

  // The forecast is never blamed for a step that was at least as good as it said.
  claim if result == :wrong_forecast {
    (came, now) = (record.sky, record.jobs.now)
    renewables.energy(came, now) < renewables.energy(said, now)
      or exact_total(demand.needs(now, came)) > exact_total(demand.needs(now, said))
  }

  // Nor is it blamed for an error that students can't see, in whole kW or whole degrees.
  claim if result == :wrong_forecast {
    (came, now) = (record.sky, record.jobs.now)
    kilowatts(renewables.energy(came, now)) < kilowatts(renewables.energy(said, now))
      or came.temperature != said.temperature
  }

  // The weather and the operator are blamed only while the diesel is on its way.
  claim if result is some(:storm | :wrong_forecast | :misjudged) { record.diesel is :warming }

  cut = record.flows.cut.total()
  if cut == 0 { return none }

  unused_power = record.battery.rate - record.flows.discharged
  if cut <= min(record.battery.charge, unused_power) { return :kept_back }
  if record.diesel is :running {
    return if cut > unused_power { :overload } else { :peak }
  }

  if renewables.is_stopped_by_storm(record.sky) { return :storm }

  step = record.jobs.now
  error = surplus(said, step, renewables) - surplus(record.sky, step, renewables)
  if error >= least_error { :wrong_forecast } else { :misjudged }
}

// Returns wind and sun, less what customers need. Jobs are left out, since weather doesn't change
// them.
fn surplus(sky: Sky, step: Step, renewables: Renewables) -> Int {
  renewables.energy(sky, step) - demand.needs(step, sky).total()
}

// An unbroken run of steps with the same cause, from `start` until just before `end`.
pub data Blackout { start: Step, end: Step, cause: Cause, cut: Loads }

pub fn Blackout.steps(self) -> Size { @end - @start }
