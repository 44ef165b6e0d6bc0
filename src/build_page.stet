// The screen on which students equip the island before a year starts.
import extra/term_ui as ui
import ./app { App }
import ./choices { Dial }
import ./costs { cost_as_built, cost_text }
import ./dials
import ./diesel
import ./equipment { Equipment, battery_kwh, solar_kw, turbine_kw }
import ./look
import ./picture
import ./years_page

pub fn show(edit app: App) {
  // Unlike a column, this takes only the rows that the hint and the keys leave.
  ui.with_size((_, _) => {
    ui.row(height: :fixed(16), gap: 2, padding: (0, 1), () => {
      ui.column(
        width: :fixed(dials.width),
        () => dials.show(Dial.all, edit app.dial, edit app.choices),
      )
      ui.column(width: :fill, () => island_so_far(app.choices.plan.equipment))
    })

    years_page.show_latest(app.earlier_years, app.prices)
  })

  ui.label(app.dial.hint())
  look.key_line([
    ("↑↓", "choose"),
    ("←→", "change"),
    ("Enter", "start the year"),
    ("s", "study"),
    ("?", "help"),
    ("q", "quit"),
  ])
  if ui.is_pressed(:enter) { app.start_year() }
  if ui.is_pressed(:char('s')) { app.open_study() }
}

fn island_so_far(equipment: Equipment) {
  ui.canvas(height: :fixed(picture.height), (edit frame) => picture.draw(edit frame, equipment))
  wind = equipment.turbines * turbine_kw
  sun = equipment.solar_fields * solar_kw
  ui.label("Wind {wind} kW, sun {sun} kW, battery {equipment.batteries * battery_kwh} kWh")
  ui.label(
    "Diesel {diesel.max_kw} kW. {cost_text(cost_as_built(equipment))} a year, plus fuel and cuts"
  )
}
