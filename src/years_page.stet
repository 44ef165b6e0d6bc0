// The table that compares the years that have been finished, the latest first.
import extra/term_ui as ui
import ./amounts { energy_text, fuel_text }
import ./calendar { duration_text }
import ./costs { Prices, cost_text, cuts_cost, fuel_cost }
import ./customers { priorities_text }
import ./look
import ./outcome { Outcome }

const titles: List<Text> = [
  "#", "Built", "Weather", "Reserve", "Fuel", "Wasted", "Blackouts", "Cost",
]

const widths = [3, 9, 9, 8, 10, 11, 17, 12]

// Page 4, where the arrow keys select a row, and there's more about that year under the table.
pub fn show(outcomes: [Outcome], prices: Prices, edit selected: Size) {
  if outcomes.is_empty() { return no_years() }

  headings()
  latest = outcomes.size - 1
  selected =
    ui.list("years", outcomes.size, selected, row => year_row(outcomes, latest - row, prices))
  ui.separator()
  details(outcomes, latest - selected, prices)
}

// Where the arrow keys have another job, the table has just as many years as fit.
pub fn show_latest(outcomes: [Outcome], prices: Prices) {
  if outcomes.is_empty() { return no_years() }

  headings()
  ui.with_size((_, rows) => {
    for at in reverse max(outcomes.size - rows, 0)..outcomes.size { year_row(outcomes, at, prices) }
  })
}

fn no_years() {
  ui.label("Finished years will be compared here.", style: look.muted)
  ui.spacer()
}

fn headings() { ui.label(look.row_text(titles, widths), style: look.strong) }

fn year_row(outcomes: [Outcome], at: Size, prices: Prices) {
  outcome = outcomes[at]
  (plan, totals) = (outcome.plan, outcome.totals)
  cells: List<Text> = [
    "{at + 1}",
    "{plan.equipment.turbines}/{plan.equipment.solar_fields}/{plan.equipment.batteries}",
    "{plan.weather} {plan.quality.name}",
    "{outcome.diesel_reserve}%",
    fuel_text(totals.fuel_milliliters),
    energy_text(totals.flows.spilled),
    "{outcome.blackouts} ({duration_text(totals.dark_steps)})",
    cost_text(outcome.cost(prices)),
  ]

  ui.label(look.row_text(cells, widths))
}

fn details(outcomes: [Outcome], at: Size, prices: Prices) {
  outcome = outcomes[at]
  look.heading("Year {at + 1}")
  look.entry(
    "Costs",
    "{cost_text(outcome.equipment_cost())} equipment, "
      + "{cost_text(fuel_cost(outcome.totals.fuel_milliliters))} fuel, "
      + "{cost_text(cuts_cost(outcome.totals.flows.cut, prices))} cuts",
  )
  look.entry(
    "Prices",
    "${prices.homes} homes, ${prices.dairy} dairy, ${prices.freezer} freezer, for each kWh that's cut",
  )
  look.entry(
    "Mean reserves",
    "job reserve {outcome.job_reserve}%, last reserve {outcome.last_reserve}%",
  )
  look.entry("Priorities", outcome.priorities.map(order => priorities_text(order)) else "changed")
  (fewest, most) = (outcome.fewest_batteries, outcome.most_batteries)
  look.entry("Batteries", if fewest == most { "{most}" } else { "{fewest} to {most}" })
}
