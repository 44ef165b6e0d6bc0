// The page that runs a study of the diesel reserve, and shows what it has found.
import extra/term_ui as ui
import extra/tui { Style }
import ./amounts { energy_text, fuel_text }
import ./app { App }
import ./calendar { steps_per_day }
import ./costs { Prices, cost_text }
import ./customers { priorities_text }
import ./dials
import ./findings
import ./look
import ./outcome { Outcome }
import ./study { Row, Study, reserve_count, reserve_of, weather_count, year_count }

// Keys are answered between beats, so each runs only a small part of a year.
const beat = 1ms
const steps_per_beat = 30 * steps_per_day

pub fn show(edit app: App) {
  keep_time(edit app.study, is_waiting: app.question is not none)
  ui.column(height: :fill, () => {
    subject(app.study)
    reserves(app.study.outcomes, app.prices)
  })

  ui.column(width: :fixed(dials.width), () => dials.show_prices(edit app))
  var keys: List<(Str, Str)> = [("↑↓←→", "prices")]
  if app.study.is_finished() {
    unseen = app.study.choices.plan.weather
    ui.label("The study hasn't seen weather {unseen}, so test its advice there.")
    keys.push(("Enter", "use the advice"))
  } else {
    ui.label("Each reserve is being run for a whole year in each weather.")
  }

  look.key_line(keys + [("Esc", "leave the study"), ("?", "help"), ("q", "quit")])
  if ui.is_pressed(:enter) { app.use_best_reserve() }
  if ui.is_pressed(:escape) { app.screen = :building }
}

fn keep_time(edit study: Study, is_waiting: Bool) {
  if not study.is_finished() and not is_waiting and ui.every("study", beat) {
    study.run(steps_per_beat)
  }
}

fn subject(study: Study) {
  (plan, policy) = (study.choices.plan, study.choices.policy)
  look.heading("Study of the diesel reserve: {study.outcomes.size} of {year_count} years run")
  ui.label(
    "{plan.equipment.turbines.with_noun("turbine", "turbines")}, "
      + "{plan.equipment.solar_fields.with_noun("solar field", "solar fields")} and "
      + "{plan.equipment.batteries.with_noun("battery", "batteries")}"
  )
  ui.label(
    "Weathers {study.weather(0)} to {study.weather(weather_count - 1)}, with a {plan.quality.name} forecast"
  )
  ui.label(
    "Job reserve {policy.job_reserve}%, last reserve {policy.last_reserve}%, "
      + "priorities {priorities_text(policy.priorities)}"
  )
}

const headings: List<Text> = [
  "Reserve", "Mean fuel", "Mean cut", "Most cut", "Mean cost", "Wins", "Extra",
]

const widths = [7, 11, 11, 11, 12, 5, 11]

// The bars have what's left of 80 columns.
const bar_width = 80 - widths.sum() - 1

fn reserves(outcomes: [Outcome], prices: Prices) {
  ui.label(look.row_text(headings, widths), style: look.strong)
  best = findings.best(outcomes, prices) else {
    for row in 0..reserve_count {
      ui.label(look.row_text(figures(outcomes, row, prices), widths))
    }

    return
  }

  extras = List.filled_by(reserve_count, row => findings.extra(outcomes, row, prices))
  largest = extras.max() else panic("there are rows")
  for row in 0..reserve_count {
    standing = ["{findings.wins(outcomes, row, prices)}", cost_text(extras[row])]
    mark = if row == best { "best" } else { bar(extras[row], largest) }
    ui.label(
      "{look.row_text(figures(outcomes, row, prices) + standing, widths)} {mark}",
      style: if row == best { Style { bold: true, color: :green } } else { Style {} },
    )
  }
}

// Returns a row's reserve, and once its own years are done, the figures that come from them.
fn figures(outcomes: [Outcome], row: Row, prices: Prices) -> List<Text> {
  reserve = "{reserve_of(row)}%"
  years = findings.years_of(outcomes, row) else return [reserve]
  cuts = years.map(year => year.totals.flows.cut.total())
  [
    reserve,
    fuel_text(years.sum(year => year.totals.fuel_milliliters), weather_count),
    energy_text(cuts.sum(), weather_count),
    energy_text(cuts.max() else panic("a row has years")),
    cost_text(findings.mean_cost(outcomes, row, prices)),
  ]
}

// A bar is rounded up to an eighth of a cell, so that any amount shows.
fn bar(amount: Size, largest: Size) -> Text {
  if amount == 0 { return "" }

  eighths = (8 * bar_width * amount).ceil_div(largest)
  "█".repeat(eighths / 8) + ["", "▏", "▎", "▍", "▌", "▋", "▊", "▉"][eighths % 8]
}

test bar {
  0, 0      => ""
  1, 22_000 => "▏"
  50, 100   => "█████▌"
  100, 100  => "███████████"
}
