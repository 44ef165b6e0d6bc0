// The lists of dials, and the arrow keys that work them.
import extra/term_ui as ui
import extra/tui { Style }
import ./app { App }
import ./choices { Choices, Dial }
import ./costs { cost_text }
import ./customers { Customer }
import ./equipment { Count }
import ./look

pub const width = 26

table heading_above(dial: Dial) -> Str? {
  :turbines       => "Equipment"
  :weather        => "The year"
  :diesel_reserve => "Orders for the operator"
  else            => none
}

pub fn show(dials: [Dial], edit selected: Dial, edit choices: Choices) {
  for dial in dials {
    if heading_above(dial) is some(title) { look.heading(title) }

    dial_row(dial.title, choices.reading(dial), is_selected: dial == selected)
  }

  if ui.is_pressed(:up) { selected = dial_below(selected, dials, rows: -1) }
  if ui.is_pressed(:down) { selected = dial_below(selected, dials, rows: 1) }
  if ui.is_pressed(:left) { choices.turn(selected, :down) }
  if ui.is_pressed(:right) { choices.turn(selected, :up) }
}

// Returns the dial that's this many rows further down, going round at the ends.
fn dial_below(dial: Dial, dials: [Dial], rows: Int) -> Dial {
  at = dials.find(dial) else panic("the selected dial is on the screen")
  dials[(at + rows).floor_mod(dials.size)]
}

// During a year, this has keys of its own, which are shown where a dial has its arrows.
pub fn show_batteries(count: Count) {
  ui.label(" {"Batteries".pad_end(width - 9)}[ {"{count}".pad_start(4)} ]")
}

pub fn show_prices(edit app: App) {
  look.heading("Price of a kWh that's cut")
  for customer in Customer.all {
    dial_row(
      customer.title,
      cost_text(app.prices.get(customer)),
      is_selected: customer == app.price_dial,
    )
  }

  if ui.is_pressed(:up) { app.move_price_selection(-1) }
  if ui.is_pressed(:down) { app.move_price_selection(1) }
  if ui.is_pressed(:left) { app.turn_price(:down) }
  if ui.is_pressed(:right) { app.turn_price(:up) }
}

fn dial_row(title: Str, reading: Str, is_selected: Bool) {
  value = if is_selected { "‹ {reading.pad_start(4)} ›" } else { "  {reading.pad_start(4)}  " }
  ui.label(" {title.pad_end(width - 9)}{value}", style: Style { reverse: is_selected })
}
