// The screen on which students equip the island before a year starts.
import extra/term_ui as ui
import ./app { App }
import ./dials
import ./look
import ./years_page

pub fn show(edit app: App) {
  ui.row(height: :fixed(16), gap: 2, padding: (0, 1), () => {
    ui.column(width: :fixed(dials.width), () => dials.show(edit app))
  })

  years_page.show(app.earlier_years, can_scroll: false)
  ui.label(app.dial.hint())
  look.key_line([("↑↓", "choose"), ("←→", "change"), ("Enter", "start the year"), ("q", "quit")])
  if ui.is_pressed(:enter) { app.start_year() }
}
