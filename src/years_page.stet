// The table that compares the years that have been finished, the latest first.
import extra/term_ui as ui
import ./amounts { energy_text, fuel_text }
import ./calendar { duration_text }
import ./costs { Prices, cost_text }
import ./look
import ./outcome { Outcome }

const widths = [3, 9, 9, 8, 10, 11, 17, 12]

fn row_text(cells: [Text; 8]) -> Text {
  List.filled_by(8, at => cells[at].pad_start(widths[at])).join("")
}

// Where the arrow keys have another job, it can't scroll, and shows as many years as fit.
pub fn show(outcomes: [Outcome], prices: Prices, can_scroll: Bool) {
  if outcomes.is_empty() {
    ui.label("Finished years will be compared here.", style: look.muted)
    return ui.spacer()
  }

  ui.label(
    row_text(["#", "Built", "Weather", "Reserve", "Fuel", "Wasted", "Blackouts", "Cost"]),
    style: look.strong,
  )
  if can_scroll {
    ui.scroll_list(
      "years",
      outcomes.size,
      row => year_row(outcomes, outcomes.size - 1 - row, prices),
    )
  } else {
    ui.with_size((_, rows) => {
      for at in reverse max(outcomes.size - rows, 0)..outcomes.size {
        year_row(outcomes, at, prices)
      }
    })
  }
}

fn year_row(outcomes: [Outcome], at: Size, prices: Prices) {
  outcome = outcomes[at]
  (plan, totals) = (outcome.plan, outcome.totals)
  ui.label(row_text([
    "{at + 1}",
    "{plan.equipment.turbines}/{plan.equipment.solar_fields}/{plan.equipment.batteries}",
    "{plan.weather} {plan.quality.name}",
    "{outcome.diesel_reserve}%",
    fuel_text(totals.fuel_milliliters),
    energy_text(totals.flows.spilled),
    "{outcome.blackouts} ({duration_text(totals.dark_steps)})",
    cost_text(outcome.cost(prices)),
  ]))
}
