import ./customers { Loads, Priorities }
import ./equipment { Equipment }
import ./fixtures { eventful_year, outcome_with }
import ./logbook { Totals }
import ./operator { Policy }
import ./outcome { outcome_of }
import ./screens { rendered, rows_of }
import ./year { Plan, Year }

// Returns the rows of page 4, on a screen that has room for two years.
fn page_4(outcomes: [Outcome], prices: Prices, selected: Size) -> List<Text> {
  rows_of(rendered(:years_page(outcomes, prices, selected), (80, 10)).text())
}

fn latest_two(outcomes: [Outcome]) -> List<Text> {
  rows_of(rendered(:latest_years(outcomes), (80, 3)).text())
}

test "each year's figures are under their own headings, the latest year first" {
  set_time_limit(120s)
  year = eventful_year()
  (totals, blackouts) = (year.logbook.totals, year.logbook.blackouts.size)
  earlier = Outcome {
    ..outcome_with(),
    plan: Plan { equipment: Equipment { turbines: 1, batteries: 10 }, weather: 12, quality: :good },
    diesel_reserve: 55,
    totals: Totals {
      fuel_milliliters: 2_000_000,
      diesel_steps: 400,
      dark_steps: 9,
      battery_steps: 10 * 35_040,
    },
    blackouts: 7,
  }

  outcomes = [earlier, outcome_of(year) else panic("the year is over")]
  page = page_4(outcomes, Prices {}, 0)

  // The diesel reserve was 0% for 90 days and 40% for 275. Fuel costs $3 for 2,000 mL.
  cut = totals.flows.cut
  cost = 136_000
    + (totals.fuel_milliliters * 3 + 1000) / 2000
    + (20 * cut.homes + 15 * cut.dairy + 10 * cut.freezer + 500) / 1000
  expect page[..3] == [
    "# Built Weather Reserve Fuel Wasted Blackouts Cost",
    "2 3/4/2 5 poor 30% {fuel_text(totals.fuel_milliliters)} {energy_text(totals.flows.spilled)} "
      + "{blackouts} ({duration_text(totals.dark_steps)}) ${cost.with_commas()}",
    "1 1/0/10 12 good 55% 2,000 L 0 Wh 7 (2 h 15) $103,000",
  ]
  expect latest_two(outcomes) == page[..3]

  // The last reserve was 0% and then 15%, and the priorities changed with it.
  expect page[7..]
    == ["Mean reserves job reserve 60%, last reserve 11%", "Priorities changed", "Batteries 2"]
}

test "the selected year's costs and orders are under the table, each beside its name" {
  chosen = Outcome {
    ..outcome_with(liters: 2000, cut: Loads { homes: 1000, dairy: 10_000, freezer: 100_000 }),
    plan: Plan { equipment: Equipment { turbines: 1 } },
    job_reserve: 45,
    last_reserve: 5,
    priorities: Priorities { first: :freezer, second: :homes, last: :dairy },
  }

  page = page_4([chosen, outcome_with()], Prices { homes: 5, dairy: 100, freezer: 30 }, 1)
  expect page[2].ends_with(" $37,005")
  expect page[4..] == [
    "Year 1",
    "Costs $30,000 equipment, $3,000 fuel, $4,005 cuts",
    "Prices $5 homes, $100 dairy, $30 freezer, for each kWh that's cut",
    "Mean reserves job reserve 45%, last reserve 5%",
    "Priorities freezer, homes, dairy",
    "Batteries 0",
  ]
}

test "where there's no room for every year, the latest are shown, or those by the selected one" {
  outcomes = List.filled(5, outcome_with())
  expect latest_two(outcomes).map(row => "{row.first_bytes(2)}") == ["# ", "5 ", "4 "]
  expect page_4(outcomes, Prices {}, 4)[..3].map(row => "{row.first_bytes(2)}")
    == ["# ", "2 ", "1 "]
}

test "batteries are paid for by the step, and even one step counts for the fewest and the most" {
  set_time_limit(120s)
  var year = Year.new(Plan { equipment: Equipment { batteries: 2 } })
  for (count, steps) in [(2, 1), (99, 1), (3, 35_037), (1, 1)] {
    year.set_batteries(count)
    year.run(steps, Policy {})
  }

  // The mean is 105,213 / 35,040, which costs $21,018.58.
  page = page_4([outcome_of(year) else panic("the year is over")], Prices {}, 0)
  expect page[1].starts_with("1 0/0/2 ") and page[5].starts_with("Costs $21,019 equipment")
  expect page[9] == "Batteries 1 to 99"
}
