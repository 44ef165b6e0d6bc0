import ./equipment { Count, Equipment, Renewables }
import ./fixtures { eventful_year, full_island, step_at, windy, windy_all_day, year_after }
import ./operator { Policy }
import ./screens { rendered, seen_in }
import ./year { Plan }

// It has much wind to spill, and little room to store it.
const windy_island = Plan { equipment: Equipment { turbines: 6, solar_fields: 4, batteries: 1 } }

test "the layers of power add up to what was made, discharged and cut" {
  for record in year_after(1000, windy_island).logbook.records {
    flows = record.flows
    total = kilowatts(flows.supply.total() + flows.discharged + flows.cut.total())
    layers = power_column([record]).layers

    // Each of the six layers is rounded by itself.
    expect (layers.sum(layer => layer.value) - total).abs() <= 3
    expect layers[5] == Layer { value: kilowatts(flows.spilled), color: look.wasted }
  }
}

test "the future shows the forecast, and nothing of the real weather" {
  year = year_after(8, windy_island)
  window = Window { first: 0, zoom: :hour, columns: 20 }
  expect not weather_column(year, window, 1).layers.is_empty()
  expect weather_column(year, window, 2) is Column { layers: [], mark: some(_) }
  expect weather_column(year, window, 14) == Column {}
}

test "a diesel that's flat out burns 72 liters an hour" {
  flat_out = year_after(1000, windy_island).logbook.records
    .filter(record => record.flows.supply.diesel == 60_000)
  expect fuel_column(flat_out).layers.map(layer => layer.value) == [0, 72]
}

test "a blackout is marked with its cause, in the column of its step" {
  var year = year_after(1, windy_island), frame = Frame.new((20, 1))
  while year.logbook.blackouts.is_empty() { year.run(1, Policy {}) }
  blackout = year.logbook.blackouts[0]
  draw_blackouts(edit frame, year, Window {
    first: blackout.start - 2,
    zoom: :quarter_hour,
    columns: 4,
  })

  expect frame.text().trim() == "Cuts └──{blackout.cause.letter}─"
}

test "power that was cut isn't drawn as the diesel's" {
  year = year_after(step_at("14 Jan 00:00"))

  // On 13 January a peak drains the battery. An eighth of these four rows is 12.5 kW.
  short = year.logbook.records.filter(record => kilowatts(record.flows.cut.total()) >= 13)
  expect short.size > 5
  for record in short {
    var frame = Frame.new((scale_width + 1, 4))
    chart.draw(edit frame, [power_column([record])], 400)
    expect seen_in(frame, scale_width).has(look.cut)
  }
}

test "every cut in a year is seen in red, at about its own size" {
  set_time_limit(120s)
  for record in eventful_year().logbook.records.filter(record => record.flows.cut.total() > 0) {
    var frame = Frame.new((scale_width + 1, 5))
    chart.draw(edit frame, [power_column([record])], 400)

    // An eighth of a cell is 10 kW. Only a cut that fills a cell can be blurred at its top.
    eighths = nearest(kilowatts(record.flows.cut.total()), 10)
    red = seen_in(frame, scale_width).count(color => color == look.cut)
    expect if eighths <= 8 { red == eighths } else { (red - eighths).abs() <= 4 }
  }
}

// Here is a plain model of the graphs, in which a layer's color is looked up in its legend.

fn drawn_graph(rows: Size, least_top: Size, columns: [Column]) -> List<List<Run>> {
  var frame = Frame.new((scale_width + columns.size, rows))
  chart.draw(edit frame, columns, least_top)
  frame.runs()
}

fn layer(legend: [Run], name: Str, value: Size) -> Layer {
  entry =
    legend.first_where(run => run.text.trim() == "■{name}") else panic("no {name} in the legend")
  Layer { value, color: entry.style.color }
}

fn supply_model(legend: [Run], records: [Record]) -> Column {
  flows = totals_of(records).flows
  var made = [flows.supply.wind, flows.supply.sun, flows.supply.diesel], spilled = flows.spilled
  for edit energy in made {
    taken = min(energy, spilled)
    energy -= taken
    spilled -= taken
  }

  energies = [
    ("cut", flows.cut.total()),
    ("wind", made[0]),
    ("sun", made[1]),
    ("diesel", made[2]),
    ("battery", flows.discharged),
    ("wasted", flows.spilled),
  ]
  Column {
    layers: energies.map(((name, energy)) => layer(legend, name, kilowatts(energy, records.size))),
  }
}

fn available_model(legend: [Run], records: [Record], renewables: Renewables) -> Column {
  supply = totals_of(records).flows.supply
  forecast = records.sum(record => renewables.energy(record.forecast, record.jobs.now))
  Column {
    layers: [
      layer(legend, "wind", kilowatts(supply.wind, records.size)),
      layer(legend, "sun", kilowatts(supply.sun, records.size)),
    ],
    mark: kilowatts(forecast, records.size),
  }
}

fn battery_model(legend: [Run], records: [Record]) -> Column {
  charge = percent(records.sum(record => record.battery.charge), 200_000 * records.size)
  policy = records[records.size - 1].policy
  Column {
    layers: [layer(legend, "charge", charge)],
    mark: min(policy.diesel_reserve + policy.last_reserve, 100),
  }
}

fn fuel_model(legend: [Run], records: [Record]) -> Column {
  burned = records.sum(record => record.fuel_milliliters)
  warming = 3000 * records.count(record => record.diesel is :warming)
  Column {
    layers: [
      layer(legend, "warming up", nearest(warming, 250 * records.size)),
      layer(legend, "running", nearest(burned - warming, 250 * records.size)),
    ],
  }
}

test "each graph shows what its legend says, at every zoom" {
  set_time_limit(120s)
  year = eventful_year()
  records = year.logbook.records[..]
  storm = year.logbook.blackouts.first_where(
    blackout => blackout.cause is :storm and blackout.start > 2000
  ) else panic("no storm")

  // Each zoom has the steps in a column, and how many of the 60 columns come after the focus.
  for (zoom, steps, ahead) in [
    (Zoom.quarter_hour, 1, 15),
    (Zoom.hour, 4, 12),
    (Zoom.six_hours, 24, 2),
  ] {
    frame = rendered(:graphs(year, storm.start, zoom), (scale_width + 60, 66))
    (rows, lines) = (frame.runs(), frame.text())
    expect [0, 25, 42, 55].map(row => "{lines.lines()[row]}") == [
      "Supply, kW ■wind ■sun ■diesel ■battery ■cut ■wasted",
      "Available, kW ■wind ■sun ⠒⠒forecast",
      "Battery, % ■charge ⠒⠒reserves",
      "Fuel, L/h ■running ■warming up",
    ]

    first = storm.start / steps + ahead - 59
    parts = List.filled_by(60, at => copy records[(first + at) * steps..(first + at + 1) * steps])
    renewables = year.plan.equipment.renewables()
    expect rows[1..25] == drawn_graph(24, 400, parts.map(part => supply_model(rows[0], part)))
    expect rows[26..42]
      == drawn_graph(16, 300, parts.map(part => available_model(rows[25], part, renewables)))
    expect rows[43..55] == drawn_graph(12, 100, parts.map(part => battery_model(rows[42], part)))
    expect rows[56..64] == drawn_graph(8, 80, parts.map(part => fuel_model(rows[55], part)))

    marks = lines.lines()[64].char_list()[scale_width..]
    expect marks.map(mark => mark != '─') == parts.map(part => totals_of(part).dark_steps > 0)
  }
}

test "no two things on the graphs have the same color" {
  colors = [look.wind, look.sun, look.diesel, look.warming, look.battery, look.cut, look.wasted]
  expect colors.all(color => colors.count(other => other == color) == 1)
}

test "the line over the future is the latest forecast" {
  year = year_after(130, windy_island)
  window = Window { first: 130, zoom: :quarter_hour, columns: 48 }
  for step in 130..178 {
    mark = kilowatts(year.plan.equipment.renewables().energy(year.forecast.at(step), step))
    expect weather_column(year, window, step - 130) == Column { mark }
  }
}

test "the time axis has each label in the column of its step" {
  var frame = Frame.new((scale_width + 36, 2))
  draw_time_axis(edit frame, Window { first: step_at("31 Jan 22:00"), zoom: :hour, columns: 36 })
  expect frame.text().lines()[1] == "        ╵1 Feb      ╵12:00      ╵2 Feb"
}

test "the battery's dotted line is at the two reserves together, up to 100%" {
  (diesel_reserve, last_reserve, level) = each((20, 0, 20), (20, 20, 40), (70, 50, 100))
  var year = year_after(1, windy_island)
  year.run(1, Policy { diesel_reserve, last_reserve })
  expect battery_column(year.logbook.records).mark == level
}

// Returns a windy step with each number of batteries, after four were filled.
fn steps_with(counts: [Count]) -> List<Record> {
  var island = full_island(batteries: 4)
  counts.map(count => {
    island.set_batteries(count)
    island.step(windy, windy_all_day, Policy {})
  })
}

fn charge_drawn(counts: [Count]) -> Size { battery_column(steps_with(counts)).layers[0].value }

test charge_drawn {
  [4, 4, 4, 1] => 100
  [4, 4, 0, 0] => 100
  [0, 0]       => 0
  // They hold 400 kWh of 400, and then 0 of 0, and then 22.5 of 100.
  [4, 0, 1]    => 85
}

test "charge that was sent back isn't drawn as supply" {
  records = steps_with([1])
  expect records[0].charge_sent_back == 300_000
  expect power_column(records).layers.sum(layer => layer.value) == 900
}
