import ./amounts { fuel_text }
import ./blackouts { Cause }
import ./calendar { duration_text, steps_per_day }
import ./fixtures { first_island, first_island_with, step_at, tally, year_after }
import ./forecast { forecast_steps }
import ./outcome { outcome_of }

const two_months = 60 * steps_per_day

test "a whole year ends on time, and its books balance" {
  set_time_limit(120s)
  var year = year_after(steps_per_year - 1)
  expect not year.is_over()
  year.run(1000, Policy {})
  expect year.is_over() and year.logbook.records.size == 35_040

  books = year.logbook.totals.books()
  expect books.supply.total()
    == books.used + books.lost + books.spilled + year.island.battery.charge
  for cause in [Cause.wrong_forecast, :storm, :peak] {
    expect year.logbook.blackouts.any(blackout => blackout.cause == cause)
  }

  var listed = List<Step>()
  for blackout in year.logbook.blackouts {
    for step in blackout.start..blackout.end { listed.push(step) }
  }

  dark = List
    .filled_by(steps_per_year, step => step)
    .filter(step => year.logbook.records[step].flows.cut.total() > 0)
  expect listed == dark
}

test "all year, each step gets its own weather, and the latest forecast that has been issued" {
  set_time_limit(120s)
  plan =
    each(first_island, Plan { equipment: Equipment { turbines: 1 }, weather: 7, quality: :poor })
  weather = Weather.invent(plan.weather)
  records = year_after(steps_per_year, plan).logbook.records
  for issued_at in 0..steps_per_year by 24 {
    forecast = weather.forecast(issued_at, plan.quality)
    for step in issued_at..issued_at + 24 {
      expect records[step].sky == weather.at(step) and records[step].forecast == forecast.at(step)
    }
  }
}

test "the weather and its forecasts don't depend on what's built or ordered" {
  first = year_after(500).logbook.records
  second =
    year_after(500, Plan { equipment: Equipment {} }, Policy { last_reserve: 50 }).logbook.records
  expect first.map(record => (record.sky, record.forecast))
    == second.map(record => (record.sky, record.forecast))
}

test "the result doesn't depend on how fast the year is run" {
  var year = Year.new(first_island)
  for _ in 0..100 { year.run(7, Policy {}) }
  expect year.logbook.records == year_after(700).logbook.records
}

test "a higher reserve costs fuel, and prevents blackouts" {
  set_time_limit(120s)
  low = year_after(two_months, policy: Policy { diesel_reserve: 10 }).logbook.totals
  high = year_after(two_months, policy: Policy { diesel_reserve: 90 }).logbook.totals
  expect high.fuel_milliliters > low.fuel_milliliters and high.flows.spilled > low.flows.spilled
  expect high.dark_steps * 2 < low.dark_steps
}

test "a better forecast prevents blackouts" {
  set_time_limit(120s)
  good = year_after(two_months, Plan { ..first_island, quality: :good }).logbook.totals
  poor = year_after(two_months, Plan { ..first_island, quality: :poor }).logbook.totals
  expect good.dark_steps < poor.dark_steps
}

// This checks both the operator's planning and the causes in the report.
test "an exact forecast is never blamed for a blackout, even with no reserve" {
  set_time_limit(120s)
  equipment = Equipment { turbines: 5, solar_fields: 6, batteries: each(0, 1, 4) }
  weather = Weather.invent(1)
  var island = Island.new(equipment), logbook = Logbook.new(island.renewables)
  for now in 0..two_months {
    skies = List.filled_by(forecast_steps, lead => weather.at(now + lead))
    policy = Policy { diesel_reserve: 0, job_reserve: 0 }
    logbook.add(island.step(skies[0], Forecast { issued_at: now, skies }, policy))
  }

  expect logbook.records.count(record => record.reason is :short_soon) > 10
  expect logbook.blackouts.filter(blackout => blackout.cause is not (:overload | :peak)) == []
}

test "the ice takes the power that a lightly loaded diesel would spill" {
  // The island needs 8 kW less than it makes with the diesel at its least.
  flows = year_after(step_at("2 Jan 11:30") + 1, first_island_with(batteries: 0)).latest().flows
  expect flows.supply.diesel == 15_000
  expect flows.early_work.freezer == 2060 and flows.spilled == 0
}

test "the diesel isn't called too small for a peak that found the batteries empty" {
  set_time_limit(120s)

  // With a diesel reserve of 20%, the same diesel has only one such blackout in the whole year.
  logbook = year_after(two_months, policy: Policy { diesel_reserve: 0 }).logbook
  at_peaks =
    logbook.blackouts.filter(blackout => logbook.records[blackout.start].diesel is :running)
  expect at_peaks.size > 10
  expect at_peaks.count(blackout => blackout.cause is :overload) == 0
}

fn summary(logbook: Logbook) -> Text {
  "{fuel_text(logbook.totals.fuel_milliliters)}, {duration_text(logbook.totals.dark_steps)}: "
    + tally(logbook)
}

test "the island as it comes has one peak, on 13 January at 18:30" {
  set_time_limit(120s)
  logbook = year_after(steps_per_year).logbook
  expect summary(logbook) == "266,095 L, 8 h 30: F 6, P 1, S 5"
  expect logbook.blackouts.first_where(blackout => blackout.cause is :peak)?.start
    == step_at("13 Jan 18:30")
}

test "with no diesel reserve, the diesel is never too small" {
  set_time_limit(120s)
  expect summary(year_after(steps_per_year, policy: Policy { diesel_reserve: 0 }).logbook)
    == "264,546 L, 97 h 30: F 101, O 17, P 82, S 6"
}

test "with no batteries, the diesel is too small for every peak" {
  set_time_limit(120s)
  logbook = year_after(steps_per_year, first_island_with(batteries: 0)).logbook
  expect fuel_text(logbook.totals.fuel_milliliters) == "282,026 L"
  expect tally(logbook) == "D 104, F 103, O 24, S 6"
}

test "with nine batteries and nothing to charge them but the diesel, every blackout is a peak" {
  set_time_limit(120s)
  plan = Plan { equipment: Equipment { batteries: 9 } }
  expect tally(year_after(steps_per_year, plan, Policy { diesel_reserve: 0 }).logbook) == "P 340"
}

test "the forecast isn't blamed for a lull that it foretold" {
  set_time_limit(120s)

  // The forecast said 61 kW and 96 kW came. The operator expected 128.
  lull = step_at("24 Feb 01:15")
  logbook = year_after(lull + 1, policy: Policy { diesel_reserve: 0 }).logbook
  record = logbook.records[lull]
  expect logbook.renewables.energy(record.forecast, lull) < record.flows.supply.wind
  expect logbook.blackouts.last() is some(latest) and latest.start == lull
  expect logbook.blackouts.last()?.cause == :misjudged
}

test "a last reserve doesn't eat the diesel reserve" {
  set_time_limit(120s)
  year = year_after(steps_per_year, policy: Policy { last_reserve: 20 })
  expect summary(year.logbook) == "267,364 L, 11 h: L 16, S 4"
  expect outcome_of(year)?.diesel_reserve == 20
}

test "reserves that add up to 100% or more give the same year" {
  set_time_limit(120s)
  over = year_after(steps_per_year, policy: Policy { diesel_reserve: 70, last_reserve: 50 }).logbook
  expect summary(over) == "283,007 L, 5 h 30: L 4, S 3" and over.totals.flows.cut.homes == 0

  full = year_after(steps_per_year, policy: Policy { diesel_reserve: 50, last_reserve: 50 }).logbook
  expect full.totals == over.totals and full.blackouts == over.blackouts
}

test "a year's books still balance when charged batteries are sent back" {
  var year = Year.new(Plan { equipment: Equipment { turbines: 9, batteries: 4 } })
  counts = [4, 1, 99, 3, 0, 2]
  for count in counts {
    year.set_batteries(count)
    year.run(500, Policy { diesel_reserve: 100 })
  }

  (records, books) = (year.logbook.records[..], year.logbook.totals.books())
  expect records.all(record => record.batteries == counts[record.jobs.now / 500])
  expect records.count(record => record.charge_sent_back > 0) == 3
  expect books.supply.total()
    == books.used + books.lost + books.spilled + year.island.battery.charge
}
