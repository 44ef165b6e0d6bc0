// The frame around every page, and the keys that work everywhere.
import extra/term_ui as ui
import extra/tui { Style }
import ./app { App }
import ./build_page

pub fn show(edit app: App) {
  ui.label(" Wind and Sun Island", style: Style { reverse: true, bold: true })
  build_page.show(edit app)
  if ui.is_pressed(:char('q')) { ui.quit() }
}
