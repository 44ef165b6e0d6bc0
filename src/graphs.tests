import ./equipment { Equipment }
import ./operator { Policy }
import ./year { Plan }

fn year_after(steps: Size) -> Year {
  var year = Year.new(Plan { equipment: Equipment { turbines: 6, solar_fields: 4, batteries: 1 } })
  year.run(steps, Policy {})
  year
}

test "the layers of power add up to what was made, discharged and cut" {
  for record in year_after(1000).logbook.records {
    flows = record.flows
    total = kilowatts(flows.supply.total() + flows.discharged + flows.cut.total())
    layers = power_column([record]).layers

    // Each of the six layers is rounded by itself.
    expect (layers.sum(layer => layer.value) - total).abs() <= 3
    expect layers[5] == Layer { value: kilowatts(flows.spilled), color: look.wasted }
  }
}

test "the future shows the forecast, and nothing of the real weather" {
  year = year_after(8)
  window = Window { first: 0, zoom: :hour, columns: 20 }
  expect not weather_column(year, window, 1).layers.is_empty()
  expect weather_column(year, window, 2) is Column { layers: [], mark: some(_) }
  expect weather_column(year, window, 14) == Column {}
}

test "a diesel that's flat out burns 72 liters an hour" {
  flat_out = year_after(1000).logbook.records.filter(record => record.flows.supply.diesel == 60_000)
  expect fuel_column(flat_out).layers.map(layer => layer.value) == [0, 72]
}

test "a blackout is marked with its cause, in the column of its step" {
  var year = year_after(1), frame = Frame.new((20, 1))
  while year.logbook.blackouts.is_empty() { year.run(1, Policy {}) }
  blackout = year.logbook.blackouts[0]
  draw_blackouts(edit frame, year, Window {
    first: blackout.start - 2,
    zoom: :quarter_hour,
    columns: 4,
  })

  expect frame.text().trim() == "Cuts └──{blackout.cause.letter}─"
}
