// The list of every blackout, with the story of the one that's selected.
import extra/term_ui as ui
import ./amounts { charge_text, energy_text, kilowatts }
import ./blackouts { Blackout, Cause, foretold }
import ./calendar { Step, date_text, duration_text, time_text }
import ./customers { Customer }
import ./diesel { warm_up_steps }
import ./graphs
import ./island { Record }
import ./logbook { Logbook }
import ./playback { Playback }
import ./units { steps_per_hour }

const columns = [
  ui.TableColumn { title: "Began", width: :fixed(12), align: :right },
  ui.TableColumn { title: "Lasted", width: :fixed(8), align: :right },
  ui.TableColumn { title: "Cause", width: :fixed(24) },
  ui.TableColumn { title: "Homes", width: :fixed(9), align: :right },
  ui.TableColumn { title: "Dairy", width: :fixed(9), align: :right },
  ui.TableColumn { title: "Freezer", width: :fixed(9), align: :right },
]

pub fn show(edit playback: Playback) {
  blackouts = playback.year.logbook.blackouts[..]
  if blackouts.is_empty() {
    ui.label("Nobody has been cut this year.")
    return ui.spacer()
  }

  if ui.is_pressed(:enter) {
    playback.is_graphing_blackout = not playback.is_graphing_blackout
  }

  playback.blackout = ui.table_list(
    "blackouts",
    columns,
    blackouts.size,
    playback.blackout,
    height: if playback.is_graphing_blackout { :fixed(2) } else { :fill },
    (row, column) => ui.label(cell_text(blackouts[row], column), align: columns[column].align),
  )

  selected = blackouts[playback.blackout]
  if playback.is_graphing_blackout {
    graphs.show(playback.year, selected.start, :quarter_hour)
  } else {
    ui.separator()
  }

  ui.column(height: :fixed(4), () => ui.text(story(selected, playback.year.logbook)))
}

fn cell_text(blackout: Blackout, column: Size) -> Text {
  match column {
    0 => "{date_text(blackout.start)} {time_text(blackout.start)}"
    1 => duration_text(blackout.steps())
    2 => "{blackout.cause.letter} {blackout.cause.title}"
    else => {
      cut = blackout.cut.get(Customer.all[column - 3])
      if cut == 0 { "-" } else { energy_text(cut) }
    }
  }
}

// Tells how things stood in a blackout's first step.
fn story(blackout: Blackout, logbook: Logbook) -> Text {
  record = logbook.records[blackout.start]
  flows = record.flows
  needed = kilowatts(flows.served.total() + flows.cut.total())
  given = kilowatts(flows.supply.wind + flows.supply.sun)

  var story = "The island needed {needed} kW. Wind and sun gave {given} kW"
  if logbook.records.get(blackout.start - warm_up_steps) is some(earlier) {
    story.add(
      ", and an hour before, the operator had expected {kilowatts(earlier.expected_later)} kW"
    )
  }

  if blackout.cause is :wrong_forecast | :misjudged {
    story.add(". {forecast_text(blackout, logbook)}")
  }

  story.add(". {cause_text(blackout.cause)} {battery_text(record)}")
  if was_battery_just_sent_back(logbook.records, blackout.start) {
    story.add(" A battery had just been sent back.")
  }

  story
}

// Returns whether this step, or one in the hour before it, had fewer batteries than the step
// before.
fn was_battery_just_sent_back(records: [Record], step: Step) -> Bool {
  for at in max(step - steps_per_hour, 1)..=step {
    if records[at].batteries < records[at - 1].batteries { return true }
  }

  false
}

// A forecast that was wrong, but isn't seen to overstate wind and sun, had the temperature wrong.
fn forecast_text(blackout: Blackout, logbook: Logbook) -> Text {
  (step, renewables) = (blackout.start, logbook.renewables)
  (said, came) = (foretold(logbook.records, step), logbook.records[step].sky)
  promised = kilowatts(renewables.energy(said, step))
  given = kilowatts(renewables.energy(came, step))
  text = "The forecast had said {promised} kW"
  if blackout.cause is :misjudged or promised > given { return text }
  "{text}, but {said.temperature}°C was forecast and {came.temperature}°C came"
}

table cause_text(cause: Cause) -> Str {
  :wrong_forecast or :misjudged => "The diesel wasn't warm yet."
  :storm                        => "A storm came before the diesel was warm."
  :overload                     => "The diesel was running flat out."
  :peak                         => "The diesel was flat out, and the battery had too little charge."
  :kept_back                    => "There was enough for everyone, with the last reserve."
}

fn battery_text(record: Record) -> Text {
  battery = record.battery
  if battery.capacity == 0 { return "There was no battery." }
  if record.flows.discharged == battery.rate {
    return "The battery was at its limit of {kilowatts(battery.rate)} kW."
  }

  if battery.charge == 0 {
    state = if record.flows.discharged > 0 { "ran empty" } else { "was empty" }
    return "The battery {state}, with the diesel reserve set to {record.policy.diesel_reserve}%."
  }

  "The battery kept {charge_text(battery)} for the first priority."
}
