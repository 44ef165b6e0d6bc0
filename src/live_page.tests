import extra/tui { Frame }
import ./amounts { percent }
import ./battery { Battery }
import ./customers { Loads }
import ./demand
import ./equipment { Equipment }
import ./fixtures { calm, charged, eventful_year, turning, windy, windy_all_day }
import ./grid { Request, Supply, settle }
import ./island { Island }
import ./operator { Policy }
import ./screens { rendered, rows_of }

fn balance_with(wind: Wh) -> Text {
  var battery = charged(Battery.new(1000, 100), 90)
  flows = settle(Supply { wind }, Request { needs: Loads { homes: 50 } }, edit battery)
  balance_text(Books.new(flows, charge_sent_back: 0))
}

test balance_with {
  0   => "Wh: 50 discharged = 50 used"
  20  => "Wh: 20 made + 30 discharged = 50 used"
  200 => "Wh: 200 made = 50 used + 90 stored + 10 lost + 50 spilled"
}

test "the balance fits on a row even when 99 full batteries are sent back from the largest island" {
  var battery = Battery.new(0, 0)
  flows =
    settle(Supply { wind: 3_712_500 }, Request { needs: Loads { homes: 100_000 } }, edit battery)
  balance = balance_text(Books.new(flows, charge_sent_back: 9_900_000))
  expect balance == "Wh: 3712500 made+9900000 discharged = 100000 used+9900000 lost+3612500 spilled"
  expect balance.size <= 80
}

expect sum_text([(0, "made")]) == "0"

test "whatever the operator says fits on a row, with every job delayed" {
  said = "Operator: {reason_text(each(Reason.all))} Delaying hot water, cheese, ice."
  expect said.size <= 80
}

test "a job is called delayed only while it could run and doesn't" {
  var island = Island.new(Equipment {})
  day = List.filled_by(96, now => island.step(calm, turning(now, calm, 0, calm), Policy {}))
  expect operator_text(day[0]) == "Operator: Running the diesel. Delaying hot water, ice."
  expect not operator_text(day[8 * 4 - 1]).contains("cheese")
  expect operator_text(day[95]) == "Operator: Running the diesel."
}

test "a job that runs early isn't called delayed" {
  var island = Island.new(Equipment { turbines: 9 })
  record = island.step(windy, windy_all_day, Policy {})
  expect record.flows.early_work == Loads { homes: 15_000, freezer: 12_500 }
  expect operator_text(record) == "Operator: All clear. Stopping the diesel."
}

test reason_text {
  :enough     => "No diesel is needed yet."
  :short_now  => "Short of power! Starting the diesel."
  :short_soon => "A gap is coming. Starting the diesel."
  :warming    => "Waiting for the diesel to warm up."
  :covering   => "Running the diesel."
  :stopping   => "All clear. Stopping the diesel."
}

fn customer_row(record: Record, customer: Customer, name: Str, job: Str) -> Text {
  (cut, early) = (record.flows.cut.get(customer), record.flows.early_work.get(customer))
  if cut > 0 { return "{name} CUT BY {max(kilowatts(cut), 1)} kW" }

  power = record.flows.served.get(customer) + early
  has_job = power > demand.needs(record.jobs.now, record.sky).get(customer)
  if has_job { "{name} + {job} {kilowatts(power)} kW" } else { "{name} {kilowatts(power)} kW" }
}

fn rows_for(record: Record) -> List<Text> {
  (sky, output) = (record.sky, record.flows.supply.diesel)
  [
    "Now",
    "{(F64(sky.wind) / 10.0).to_fixed(1)} m/s {sky.cloud}% cloud {sky.temperature}°C",
    customer_row(record, :homes, "Homes", "hot water"),
    customer_row(record, :dairy, "Dairy", "cheese"),
    customer_row(record, :freezer, "Freezer", "ice"),
    "Battery {percent(record.battery.charge, 200_000)}%",
    if output > 0 {
      "Diesel {kilowatts(output)} kW"
    } else if record.fuel_milliliters > 0 {
      "Diesel warming up"
    } else {
      "Diesel off"
    },
  ]
}

// This lets `rendered` draw the present by itself.
pub fn show_present(record: Record) { present(record) }

test "each figure of the present is beside its own name, in every blackout and in other steps" {
  set_time_limit(120s)
  for step, record in eventful_year().logbook.records {
    if record.flows.cut.total() == 0 and step % 101 != 0 { continue }

    frame = rendered(:present(record), (dials.width, 7))
    expect rows_of(frame.text()) == rows_for(record)
  }
}

test "the page shows the latest step, and the year's totals" {
  set_time_limit(120s)
  year = eventful_year()
  (latest, logbook) = (year.logbook.records[35_039], year.logbook)
  playback = Playback { year, zoom: :quarter_hour }
  frame = rendered(:live_page(playback, Choices {}), (80, 22))
  graphed = rendered(:graphs(year, 35_039, :quarter_hour), (53, 20))

  // Leave just the panel, by drawing blanks over the graphs.
  var panel = Frame.new((80, 22))
  panel.put_frame(0, 0, frame)
  panel.put_frame(0, 0, Frame.new((53, 20)))
  totals = logbook.totals
  expect rows_of(panel.text())[7..]
    == ["Batteries [ 2 ]"] + rows_for(latest) + [
      "This year",
      "Fuel used {fuel_text(totals.fuel_milliliters)}",
      "Power wasted {energy_text(totals.flows.spilled)}",
      "Blackouts {logbook.blackouts.size} ({duration_text(totals.dark_steps)})",
      "↳ {logbook.blackouts[logbook.blackouts.size - 1].cause.title}",
      operator_text(latest),
      balance_text(Books.new(latest.flows, charge_sent_back: 0)),
    ]

  panel.put_frame(0, 0, graphed)
  expect panel.text() == frame.text()
}
