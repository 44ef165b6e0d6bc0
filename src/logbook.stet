// The record of a year so far: every step, the totals and the blackouts.
import ./blackouts { Blackout, Cause, cause_of, foretold, is_cause }
import ./books { Books, accounts_for }
import ./calendar { Step }
import ./customers { Customer }
import ./equipment { Renewables }
import ./grid { Flows, exact_total }
import ./island { Record }
import ./units { Wh }

pub data Totals {
  flows: Flows = Flows.zero(),
  charge_sent_back: Wh = 0,
  fuel_milliliters: Size = 0,
  // The steps in which the diesel was on, and those in which somebody was cut.
  diesel_steps: Size = 0,
  dark_steps: Size = 0,
  // Each battery is counted once for each step that had it.
  battery_steps: Size = 0,
}

// Every total is the sum of the same figure in each step.
pub spec fn adds_up(totals: Totals, records: [Record]) -> Bool {
  flows = totals.flows
  flows.supply.wind == records.sum(record => record.flows.supply.wind)
    and flows.supply.sun == records.sum(record => record.flows.supply.sun)
    and flows.supply.diesel == records.sum(record => record.flows.supply.diesel)
    and flows.discharged == records.sum(record => record.flows.discharged)
    and flows.stored == records.sum(record => record.flows.stored)
    and flows.lost == records.sum(record => record.flows.lost)
    and flows.spilled == records.sum(record => record.flows.spilled)
    and totals.charge_sent_back == records.sum(record => record.charge_sent_back)
    and totals.fuel_milliliters == records.sum(record => record.fuel_milliliters)
    and totals.diesel_steps == records.count(record => record.diesel is not :off)
    and totals.dark_steps == records.count(record => exact_total(record.flows.cut) > 0)
    and totals.battery_steps == records.sum(record => record.batteries)
    and adds_up_for(:homes, flows, records)
    and adds_up_for(:dairy, flows, records)
    and adds_up_for(:freezer, flows, records)
}

spec fn adds_up_for(customer: Customer, flows: Flows, records: [Record]) -> Bool {
  flows.served.get(customer) == records.sum(record => record.flows.served.get(customer))
    and flows.early_work.get(customer)
      == records.sum(record => record.flows.early_work.get(customer))
    and flows.cut.get(customer) == records.sum(record => record.flows.cut.get(customer))
}

fn Totals.add(edit self, record: Record) {
  @flows = @flows.plus(record.flows)
  @charge_sent_back += record.charge_sent_back
  @fuel_milliliters += record.fuel_milliliters
  if record.diesel is not :off { @diesel_steps += 1 }
  if record.flows.cut.total() > 0 { @dark_steps += 1 }
  @battery_steps += record.batteries
}

pub fn Totals.books(self) -> Books {
  claim accounts_for(result, @flows, @charge_sent_back)

  Books.new(@flows, @charge_sent_back)
}

pub fn totals_of(records: [Record]) -> Totals {
  claim adds_up(result, records)

  var totals = Totals {}
  for at, record in records {
    invariant adds_up(totals, records[..at])

    totals.add(record)
  }

  totals
}

// A blackout has the cause of each of its steps, and just what each customer lost in them.
spec fn is_true_to(blackout: Blackout, records: [Record], renewables: Renewables) -> Bool {
  if not (blackout.start < blackout.end <= records.size) { return false }

  during = records[blackout.start..blackout.end]
  blackout.cut.homes == during.sum(record => record.flows.cut.homes)
    and blackout.cut.dairy == during.sum(record => record.flows.cut.dairy)
    and blackout.cut.freezer == during.sum(record => record.flows.cut.freezer)
    and every step in blackout.start..blackout.end {
      is_cause(blackout.cause, records[step], foretold(records, step), renewables)
    }
}

pub type Logbook {
  pub readonly renewables: Renewables,
  // A step's record is at that index.
  pub readonly records: List<Record> = [],
  pub readonly totals: Totals = Totals {},
  pub readonly blackouts: List<Blackout> = [],
}
  // The totals that a class is judged by are the sums of the steps.
  claim adds_up(@totals, @records)
  claim exact_total(@totals.flows.cut) == @records.sum(record => exact_total(record.flows.cut))

  claim every blackout in @blackouts { is_true_to(blackout, @records, @renewables) }

  // No step with a cut is left out of the blackouts.
  claim every step, record in @records {
    if exact_total(record.flows.cut) > 0 {
      any blackout in @blackouts { blackout.start <= step < blackout.end }
    }
  }

  // Blackouts are in order, and one follows straight on from another only if its cause is new.
  claim every at in 1..@blackouts.size {
    (earlier, later) = (@blackouts[at - 1], @blackouts[at])
    earlier.end < later.start or (earlier.end == later.start and earlier.cause != later.cause)
  }

  // Every watt-hour that was cut, and every step with a cut, is counted in a blackout once.
  claim @blackouts.sum(blackout => exact_total(blackout.cut)) == exact_total(@totals.flows.cut)
  claim @blackouts.sum(blackout => blackout.end - blackout.start)
    == @records.count(record => exact_total(record.flows.cut) > 0)

pub fn Logbook.new(renewables: Renewables) -> Logbook { Logbook { renewables } }

pub fn Logbook.add(edit self, record: Record) {
  claim @records == old @records + [record] and @renewables == old @renewables

  // A step with a cut ends up in a blackout that has its cause.
  claim if exact_total(record.flows.cut) > 0 {
    @blackouts.last() is some(latest)
      and latest.end == @records.size
      and is_cause(latest.cause, record, foretold(@records, @records.size - 1), @renewables)
  }

  step = @records.size
  @totals.add(record)
  @records.push(record)
  if cause_of(record, foretold(@records, step), @renewables) is some(cause) {
    add_dark_step(edit @blackouts, step, cause, record)
  }
}

fn add_dark_step(edit blackouts: List<Blackout>, step: Step, cause: Cause, record: Record) {
  if edit blackouts.last() is some(latest) and latest.end == step and latest.cause == cause {
    latest.end += 1
    latest.cut = latest.cut.plus(record.flows.cut)
  } else {
    blackouts.push(Blackout { start: step, end: step + 1, cause, cut: record.flows.cut })
  }
}
