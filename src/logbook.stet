// The record of a year so far: every step, the totals and the blackouts.
import ./blackouts { Blackout, Cause, cause_of }
import ./calendar { Step }
import ./equipment { Equipment }
import ./grid { Flows, exact_total }
import ./island { Record }

pub data Totals {
  flows: Flows = Flows.zero(),
  fuel_milliliters: Size = 0,
  // The steps in which the diesel was on, and those in which somebody was cut.
  diesel_steps: Size = 0,
  dark_steps: Size = 0,
}

fn Totals.add(edit self, record: Record) {
  @flows = @flows.plus(record.flows)
  @fuel_milliliters += record.fuel_milliliters
  if record.diesel is not :off { @diesel_steps += 1 }
  if record.flows.cut.total() > 0 { @dark_steps += 1 }
}

pub fn totals_of(records: [Record]) -> Totals {
  var totals = Totals {}
  for record in records { totals.add(record) }
  totals
}

pub type Logbook {
  pub readonly equipment: Equipment,
  // A step's record is at that index.
  pub readonly records: List<Record> = [],
  pub readonly totals: Totals = Totals {},
  pub readonly blackouts: List<Blackout> = [],
}
  // The totals that a class is judged by are the sums of the steps.
  claim @totals.fuel_milliliters == @records.sum(record => record.fuel_milliliters)
  claim @totals.flows.spilled == @records.sum(record => record.flows.spilled)
  claim exact_total(@totals.flows.cut) == @records.sum(record => exact_total(record.flows.cut))

  // Every watt-hour that was cut, and every step with a cut, is counted in a blackout once.
  claim @blackouts.sum(blackout => exact_total(blackout.cut)) == exact_total(@totals.flows.cut)
  claim @blackouts.sum(blackout => blackout.end - blackout.start)
    == @records.count(record => exact_total(record.flows.cut) > 0)

pub fn Logbook.new(equipment: Equipment) -> Logbook { Logbook { equipment } }

pub fn Logbook.add(edit self, record: Record) {
  claim @records == old @records + [record]

  // A step with a cut ends up in a blackout that has its cause.
  claim if exact_total(record.flows.cut) > 0 {
    @blackouts.last() is some(latest)
      and latest.end == @records.size
      and cause_of(record, @equipment) == latest.cause
  }

  if cause_of(record, @equipment) is some(cause) {
    add_dark_step(edit @blackouts, @records.size, cause, record)
  }

  @totals.add(record)
  @records.push(record)
}

fn add_dark_step(edit blackouts: List<Blackout>, step: Step, cause: Cause, record: Record) {
  if edit blackouts.last() is some(latest) and latest.end == step and latest.cause == cause {
    latest.end += 1
    latest.cut = latest.cut.plus(record.flows.cut)
  } else {
    blackouts.push(Blackout { start: step, end: step + 1, cause, cut: record.flows.cut })
  }
}
