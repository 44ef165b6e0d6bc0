// Tells how things stood in a blackout's first step.
import ./amounts { charge_text, kilowatts }
import ./blackouts { Blackout, Cause, foretold }
import ./calendar { Step }
import ./diesel { warm_up_steps }
import ./island { Record }
import ./logbook { Logbook }
import ./units { steps_per_hour }

// Each sentence comes whole, with its full stop, or is none if this story has no need of it.
pub fn story_of(blackout: Blackout, logbook: Logbook) -> Text {
  record = logbook.records[blackout.start]
  given_kw = kilowatts(record.flows.supply.wind + record.flows.supply.sun)
  sentences: List<Text?> = [
    need_sentence(record),
    supply_sentence(given_kw, logbook.records, blackout.start),
    forecast_sentence(given_kw, blackout, logbook),
    cause_sentence(blackout.cause),
    battery_sentence(record),
    sent_back_sentence(logbook.records, blackout.start),
  ]

  sentences.filter_map(sentence => sentence).join(" ")
}

fn need_sentence(record: Record) -> Text {
  "The island needed {kilowatts(record.flows.served.total() + record.flows.cut.total())} kW."
}

// In the year's first hour, there's no earlier step in which anything was expected.
fn supply_sentence(given_kw: Size, records: [Record], step: Step) -> Text {
  earlier = records.get(step - warm_up_steps) else return "Wind and sun gave {given_kw} kW."
  "Wind and sun gave {given_kw} kW, "
    + "and an hour before, the operator had expected {kilowatts(earlier.expected_later)} kW."
}

// A forecast that was wrong, but promised no more than the `given_kw` that the story shows, had the
// temperature wrong.
fn forecast_sentence(given_kw: Size, blackout: Blackout, logbook: Logbook) -> Text? {
  if blackout.cause is not (:wrong_forecast | :misjudged) { return none }

  step = blackout.start
  (said, came) = (foretold(logbook.records, step), logbook.records[step].sky)
  promised_kw = kilowatts(logbook.renewables.energy(said, step))
  if blackout.cause is :misjudged or promised_kw > given_kw {
    return "The forecast had said {promised_kw} kW."
  }

  "The forecast had said {promised_kw} kW, "
    + "but {said.temperature}°C was forecast and {came.temperature}°C came."
}

table cause_sentence(cause: Cause) -> Str {
  :wrong_forecast or :misjudged => "The diesel wasn't warm yet."
  :storm                        => "A storm came before the diesel was warm."
  :overload                     => "The diesel was running flat out."
  :peak                         => "The diesel was flat out, and the battery had too little charge."
  :kept_back                    => "There was enough for everyone, with the last reserve."
}

fn battery_sentence(record: Record) -> Text {
  battery = record.battery
  if battery.capacity == 0 { return "There was no battery." }
  if record.flows.discharged == battery.rate {
    return "The battery was at its limit of {kilowatts(battery.rate)} kW."
  }

  if battery.charge == 0 {
    state = if record.flows.discharged > 0 { "ran empty" } else { "was empty" }
    return "The battery {state}, with the diesel reserve set to {record.policy.diesel_reserve}%."
  }

  "The battery kept {charge_text(battery)} for the first priority."
}

// Tells if this step, or one in the hour before it, had fewer batteries than the step before.
fn sent_back_sentence(records: [Record], step: Step) -> Text? {
  for at in max(step - steps_per_hour, 1)..=step {
    if records[at].batteries < records[at - 1].batteries {
      return "A battery had just been sent back."
    }
  }

  none
}
