// The graphs of a stretch of the year, one above another on the same time axis.
import extra/term_ui as ui
import extra/tui { Color, Frame, Run, Style }
import ./amounts { kilowatts, nearest, percent }
import ./calendar { Step, date_text, steps_per_day, time_text }
import ./chart { Column, Layer, scale_width }
import ./diesel { Activity }
import ./equipment { turbine_kw }
import ./island { Record }
import ./logbook { totals_of }
import ./look
import ./outlook { horizon }
import ./units { Wh, steps_per_hour }
import ./year { Year }

// A column shows `steps`, and the time axis has a label every `label_steps`.
pub table Zoom | steps: Size        | label_steps: Size {
  quarter_hour | 1                  | 3 * steps_per_hour
  hour         | steps_per_hour     | 12 * steps_per_hour
  six_hours    | 6 * steps_per_hour | 3 * steps_per_day
}

// The stretch of time that's on the screen.
data Window { first: Step, zoom: Zoom, columns: Size }

fn Window.start_of(self, column: Size) -> Step { @first + column * @zoom.steps }

// Returns a column's records. There are none for the future.
fn Window.records(self, year: Year, column: Size) -> [Record] {
  records = year.logbook.records[..]
  records[min(@start_of(column), records.size)..min(@start_of(column + 1), records.size)]
}

// Shows the time up to `focus`, and a little of what comes after it.
pub fn show(year: Year, focus: Step, zoom: Zoom) {
  ui.with_size((width, _) => {
    columns = max(width - scale_width, 0)
    ahead = min(horizon / zoom.steps, columns / 4)
    first = max(focus / zoom.steps + 1 + ahead - columns, 0) * zoom.steps
    window = Window { first, zoom, columns }

    legend("Supply, kW", [
      ("wind", look.wind),
      ("sun", look.sun),
      ("diesel", look.diesel),
      ("battery", look.battery),
      ("cut", look.cut),
      ("wasted", look.wasted),
    ])
    graph(window, 6, 400, column => power_column(window.records(year, column)))
    legend("Available, kW", [("wind", look.wind), ("sun", look.sun)], line: "forecast")
    graph(
      window,
      4,
      max(year.island.renewables.turbines, 1) * turbine_kw,
      column => weather_column(year, window, column),
    )
    legend("Battery, %", [("charge", look.battery)], line: "reserves")
    graph(window, 3, 100, column => battery_column(window.records(year, column)))
    legend("Fuel, L/h", [("running", look.diesel), ("warming up", look.warming)])
    graph(window, 2, 80, column => fuel_column(window.records(year, column)))
    ui.canvas(height: :fixed(2), (edit frame) => {
      draw_blackouts(edit frame, year, window)
      draw_time_axis(edit frame, window)
    })
  })
}

fn legend(title: Str, layers: [(Str, Color)], line: Str? = none) {
  var runs: List<Run> = [Run { text: title, style: look.strong }]
  for (name, color) in layers { runs.push(Run { text: " ■{name}", style: Style { color } }) }
  if line is some(name) { runs.push(Run { text: " ⠒⠒{name}" }) }
  ui.styled_text(runs, wraps: false)
}

fn graph(window: Window, share: u16, least_top: Size, column_at: fn(Size) -> Column) {
  ui.canvas(height: :weighted(share), (edit frame) => {
    chart.draw(edit frame, List.filled_by(window.columns, at => column_at(at)), least_top)
  })
}

// What's cut is at the bottom, where even a thin layer can be drawn. What's spilled is on top, and
// taken off the wind first, then the sun, then the diesel.
fn power_column(records: [Record]) -> Column {
  if records.is_empty() { return Column {} }

  flows = totals_of(records).flows
  supply = flows.supply
  useful = supply.total() - flows.spilled
  diesel = min(supply.diesel, useful)
  sun = min(supply.sun, useful - diesel)
  layers = [
    (flows.cut.total(), look.cut),
    (useful - diesel - sun, look.wind),
    (sun, look.sun),
    (diesel, look.diesel),
    (flows.discharged, look.battery),
    (flows.spilled, look.wasted),
  ]

  Column {
    layers: layers.map(((energy, color)) => Layer {
      value: kilowatts(energy, records.size),
      color,
    }),
  }
}

fn weather_column(year: Year, window: Window, column: Size) -> Column {
  (start, records) = (window.start_of(column), window.records(year, column))
  end = if records.is_empty() { window.start_of(column + 1) } else { start + records.size }
  if end > year.now() + horizon { return Column {} }

  var forecast: Wh = 0
  for step in start..end {
    forecast += year.island.renewables.energy(year.forecast_for(step), step)
  }

  mark = kilowatts(forecast, end - start)
  if records.is_empty() { return Column { mark } }

  supply = totals_of(records).flows.supply
  wind = Layer { value: kilowatts(supply.wind, records.size), color: look.wind }
  Column {
    layers: [wind, Layer { value: kilowatts(supply.sun, records.size), color: look.sun }],
    mark,
  }
}

fn battery_column(records: [Record]) -> Column {
  latest = records.last() else return Column {}
  value = percent(
    records.sum(record => record.battery.charge),
    records.sum(record => record.battery.capacity),
  )
  Column { layers: [Layer { value, color: look.battery }], mark: latest.policy.reserves() }
}

fn fuel_column(records: [Record]) -> Column {
  if records.is_empty() { return Column {} }

  layers = [(Activity.warming, look.warming), (Activity.running, look.diesel)].map(
    ((activity, color)) => {
      milliliters =
        records.sum(record => if record.diesel == activity { record.fuel_milliliters } else { 0 })
      Layer { value: nearest(milliliters * steps_per_hour, 1000 * records.size), color }
    }
  )

  Column { layers }
}

// A column with a blackout in it gets the letter of that blackout's cause.
fn draw_blackouts(edit frame: Frame, year: Year, window: Window) {
  frame.put(0, 0, "Cuts └{"─".repeat(window.columns)}", look.muted)
  for blackout in year.logbook.blackouts {
    for step in max(blackout.start, window.first)..min(
      blackout.end,
      window.start_of(window.columns),
    ) {
      column = scale_width + (step - window.first) / window.zoom.steps
      frame.put(column, 0, blackout.cause.letter, Style { ..look.alarm, reverse: true })
    }
  }
}

fn draw_time_axis(edit frame: Frame, window: Window) {
  for column in 0..window.columns {
    step = window.start_of(column)
    if step % window.zoom.label_steps != 0 { continue }

    label = if step % steps_per_day == 0 { date_text(step) } else { time_text(step) }
    if column + label.size < window.columns {
      frame.put(scale_width + column, 1, "╵{label}", look.muted)
    }
  }
}
