import ./calendar { date_text }
import ./fixtures { eventful_year }
import ./island { Record }
import ./player { Player, enter }
import ./screens { rendered, row_of, rows_of }

fn cause_row(logbook: Logbook, cause: Cause) -> Text {
  var count = 0, steps = 0, cut = 0
  for blackout in logbook.blackouts {
    if blackout.cause != cause { continue }

    count += 1
    steps += blackout.end - blackout.start
    cut += blackout.cut.homes + blackout.cut.dairy + blackout.cut.freezer
  }

  has_batteries = logbook.totals.battery_steps > 0
  expect (count > 0) == match cause {
    :overload => not has_batteries
    :peak | :kept_back => has_batteries
    else => true
  }

  "{count} {duration_text(steps)} {energy_text(cut)}"
}

fn customer_row(logbook: Logbook, customer: Customer) -> Text {
  cuts = logbook.records.map(record => record.flows.cut.get(customer))
  count = logbook.blackouts.count(blackout => cuts[blackout.start..blackout.end].sum() > 0)
  expect count > 0
  "{count} {duration_text(cuts.count(cut => cut > 0))} {energy_text(cuts.sum())}"
}

test "each figure in the report is beside its own name" {
  set_time_limit(120s)
  logbook = eventful_year(batteries: each(2, 0)).logbook
  (totals, flows) = (logbook.totals, logbook.totals.flows)
  (wind, sun, diesel) = (flows.supply.wind, flows.supply.sun, flows.supply.diesel)
  made = wind + sun + diesel
  used = flows.served.total() + flows.early_work.total()
  both_sides = (made + flows.discharged).with_commas()

  var figures = Frame.new((figures_width, 22))
  figures.put_frame(0, 0, rendered(:report_page(logbook), (80, 22)))
  expect rows_of(figures.text()) == [
    "Fuel used {fuel_text(totals.fuel_milliliters)} diesel on {duration_text(totals.diesel_steps)}",
    "Power wasted {energy_text(flows.spilled)} {percent(flows.spilled, made)}% of what was made",
    "Blackouts {logbook.blackouts.size} lasting {duration_text(totals.dark_steps)}",
    "",
    "Blackouts by cause Time Cut",
    "F Forecast was wrong {cause_row(logbook, :wrong_forecast)}",
    "O Operator misjudged {cause_row(logbook, :misjudged)}",
    "S Storm stopped turbines {cause_row(logbook, :storm)}",
    "D Diesel was too small {cause_row(logbook, :overload)}",
    "P Peak drained battery {cause_row(logbook, :peak)}",
    "L Last reserve was kept {cause_row(logbook, :kept_back)}",
    "",
    "Blackouts by customer",
    "Homes {customer_row(logbook, :homes)}",
    "Dairy {customer_row(logbook, :dairy)}",
    "Freezer {customer_row(logbook, :freezer)}",
    "",
    "Wh in {both_sides} Wh out {both_sides}",
    "Wind {wind.with_commas()} Used {used.with_commas()}",
    "Sun {sun.with_commas()} Stored {flows.stored.with_commas()}",
    "Diesel {diesel.with_commas()} Lost {flows.lost.with_commas()}",
    "Battery {flows.discharged.with_commas()} Spilled {flows.spilled.with_commas()}",
  ]
}

// Returns the rows of a graph that has a bar for each month, of thousands of `measure`.
fn graph_of(title: Str, logbook: Logbook, measure: fn(Record) -> Size) -> List<Text> {
  var columns = List<Column>(), frame = Frame.new((54, 18))
  for month in Month.all {
    var total = 0
    for day in 0..365 {
      if not date_text(day * 96).ends_with(month.title) { continue }

      total += logbook.records[day * 96..day * 96 + 96].sum(record => measure(record))
    }

    bar = Column { layers: [Layer { value: nearest(total, 1000), color: :red }] }
    columns.extend([bar, bar, bar, Column {}])
  }

  chart.draw(edit frame, columns, 10)
  "{title}\n{frame.text()}\n      Jan Feb Mar Apr May Jun Jul Aug Sep Oct Nov Dec".lines()
    .map(line => "{line}")
}

test "each graph in the report has its own figure, month by month" {
  set_time_limit(120s)
  logbook = eventful_year().logbook
  screen = rendered(:report_page(logbook), (50 + 54, 60)).text()
  expect screen.lines().map(line => "{line.last_bytes(max(line.size - 50, 0))}")
    == graph_of("Fuel used, L", logbook, record => record.fuel_milliliters)
      + graph_of("Power wasted, kWh", logbook, record => record.flows.spilled)
      + graph_of("Power cut, kWh", logbook, record => record.flows.cut.total())
}

test "the report comes up at the end of the year, with the logbook's figures" {
  set_time_limit(120s)
  var player = Player {}
  screen = player.press("{enter}e")
  totals = player.logbook().totals
  expect screen.contains("The year is over") and not screen.contains("…")
  expect row_of(screen, "Fuel used").contains(fuel_text(totals.fuel_milliliters))
  expect row_of(screen, "Power wasted").contains(energy_text(totals.flows.spilled))
  expect row_of(screen, "  Dairy").contains(energy_text(totals.flows.cut.dairy))

  storms = player.logbook().blackouts.count(blackout => blackout.cause is :storm)
  expect row_of(screen, "S Storm stopped turbines").words().get(4) == "{storms}"

  books = row_of(screen, "Wh in").words().list()
  expect books[2] == books[5]
  expect books[2] == (totals.flows.supply.total() + totals.flows.discharged).with_commas()
  expect player.press("1").contains("Orders for the operator")
}
