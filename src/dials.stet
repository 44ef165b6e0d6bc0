// The list of dials, and the arrow keys that work it.
import extra/term_ui as ui
import extra/tui { Style }
import ./app { App }
import ./choices { Dial }
import ./look

pub const width = 26

table heading_above(dial: Dial) -> Str? {
  :turbines       => "Equipment"
  :weather        => "The year"
  :diesel_reserve => "Orders for the operator"
  else            => none
}

pub fn show(edit app: App) {
  for dial in app.dials() {
    if heading_above(dial) is some(title) { look.heading(title) }

    is_selected = dial == app.dial
    reading = app.choices.reading(dial).pad_start(4)
    value = if is_selected { "‹ {reading} ›" } else { "  {reading}  " }
    ui.label(" {dial.title.pad_end(width - 9)}{value}", style: Style { reverse: is_selected })
  }

  if ui.is_pressed(:up) { app.move_selection(-1) }
  if ui.is_pressed(:down) { app.move_selection(1) }
  if ui.is_pressed(:left) { app.choices.turn(app.dial, :down) }
  if ui.is_pressed(:right) { app.choices.turn(app.dial, :up) }
}
