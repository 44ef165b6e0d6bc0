import ./customers { Loads, Priorities }
import ./equipment { Equipment }
import ./fixtures { eventful_year, outcome_with }
import ./logbook { Totals }
import ./operator { Policy }
import ./outcome { outcome_of }
import ./player { Details, Player, details_in, down, enter, table_in, up }
import ./screens { rendered, row_of, rows_of }
import ./year { Plan, Year }

// Returns the rows of page 4, on a screen that has room for two years.
fn page_4(outcomes: [Outcome], prices: Prices, selected: Size) -> List<Text> {
  rows_of(rendered(:years_page(outcomes, prices, selected), (80, 10)).text())
}

fn latest_two(outcomes: [Outcome]) -> List<Text> {
  rows_of(rendered(:latest_years(outcomes), (80, 3)).text())
}

test "each year's figures are under their own headings, the latest year first" {
  set_time_limit(120s)
  year = eventful_year()
  (totals, blackouts) = (year.logbook.totals, year.logbook.blackouts.size)
  earlier = Outcome {
    ..outcome_with(),
    plan: Plan { equipment: Equipment { turbines: 1, batteries: 10 }, weather: 12, quality: :good },
    diesel_reserve: 55,
    totals: Totals {
      fuel_milliliters: 2_000_000,
      diesel_steps: 400,
      dark_steps: 9,
      battery_steps: 10 * 35_040,
    },
    blackouts: 7,
  }

  outcomes = [earlier, outcome_of(year) else panic("the year is over")]
  page = page_4(outcomes, Prices {}, 0)

  // The diesel reserve was 0% for 90 days and 40% for 275. Fuel costs $3 for 2,000 mL.
  cut = totals.flows.cut
  cost = 136_000
    + (totals.fuel_milliliters * 3 + 1000) / 2000
    + (20 * cut.homes + 15 * cut.dairy + 10 * cut.freezer + 500) / 1000
  expect page[..3] == [
    "# Built Weather Reserve Fuel Wasted Blackouts Cost",
    "2 3/4/2 5 poor 30% {fuel_text(totals.fuel_milliliters)} {energy_text(totals.flows.spilled)} "
      + "{blackouts} ({duration_text(totals.dark_steps)}) ${cost.with_commas()}",
    "1 1/0/10 12 good 55% 2,000 L 0 Wh 7 (2 h 15) $103,000",
  ]
  expect latest_two(outcomes) == page[..3]

  // The last reserve was 0% and then 15%, and the priorities changed with it.
  expect page[7..]
    == ["Mean reserves job reserve 60%, last reserve 11%", "Priorities changed", "Batteries 2"]
}

test "the selected year's costs and orders are under the table, each beside its name" {
  chosen = Outcome {
    ..outcome_with(liters: 2000, cut: Loads { homes: 1000, dairy: 10_000, freezer: 100_000 }),
    plan: Plan { equipment: Equipment { turbines: 1 } },
    job_reserve: 45,
    last_reserve: 5,
    priorities: Priorities { first: :freezer, second: :homes, last: :dairy },
  }

  page = page_4([chosen, outcome_with()], Prices { homes: 5, dairy: 100, freezer: 30 }, 1)
  expect page[2].ends_with(" $37,005")
  expect page[4..] == [
    "Year 1",
    "Costs $30,000 equipment, $3,000 fuel, $4,005 cuts",
    "Prices $5 homes, $100 dairy, $30 freezer, for each kWh that's cut",
    "Mean reserves job reserve 45%, last reserve 5%",
    "Priorities freezer, homes, dairy",
    "Batteries 0",
  ]
}

test "where there's no room for every year, the latest are shown, or those by the selected one" {
  outcomes = List.filled(5, outcome_with())
  expect latest_two(outcomes).map(row => "{row.first_bytes(2)}") == ["# ", "5 ", "4 "]
  expect page_4(outcomes, Prices {}, 4)[..3].map(row => "{row.first_bytes(2)}")
    == ["# ", "2 ", "1 "]
}

test "batteries are paid for by the step, and even one step counts for the fewest and the most" {
  set_time_limit(120s)
  var year = Year.new(Plan { equipment: Equipment { batteries: 2 } })
  for (count, steps) in [(2, 1), (99, 1), (3, 35_037), (1, 1)] {
    year.set_batteries(count)
    year.run(steps, Policy {})
  }

  // The mean is 105,213 / 35,040, which costs $21,018.58.
  page = page_4([outcome_of(year) else panic("the year is over")], Prices {}, 0)
  expect page[1].starts_with("1 0/0/2 ") and page[5].starts_with("Costs $21,019 equipment")
  expect page[9] == "Batteries 1 to 99"
}

test "finished years are compared, and an abandoned one isn't" {
  set_time_limit(120s)
  var player = Player {}
  expect player.press("{enter}ny").contains("Finished years will be compared here.")

  // The reserve is 20% for the first step only.
  _ = player.press(enter)
  player.set(:diesel_reserve, "30%")
  first = row_of(player.press("e4"), "  1")
  expect first.words().list()[..5] == ["1", "3/4/2", "1", "fair", "30%"]

  outcome = player.app.outcomes()[0]
  expect (
    outcome.cost(Prices {}) - 136_000 - outcome.totals.fuel_milliliters * 3 / 2000 - 5220
  ).abs() <= 1
  expect first.trim().ends_with(outcome.cost(Prices {}).with_commas())
  expect row_of(player.press("n"), "  1").trim() == first.trim() and player.app.outcomes().size == 1
}

test "a year's cost includes its cuts" {
  set_time_limit(120s)
  var player = Player {}
  expect table_in(player.press("{enter}e4"))[0].ends_with(" $541,900")
}

test "weathers 2 to 6 each have their own cost, with a diesel reserve of 30%" {
  set_time_limit(120s)
  var player = Player {}
  player.set(:diesel_reserve, "30%")
  for (weather, cost) in [
    (2, "$573,328"),
    (3, "$521,206"),
    (4, "$547,441"),
    (5, "$551,751"),
    (6, "$541,090"),
  ] {
    player.set(:weather, "{weather}")
    expect table_in(player.press("{enter}e4"))[0].ends_with(" {cost}")
    _ = player.press("n")
  }
}

test "page 4 has the latest year's costs and orders, and the arrows choose another's" {
  set_time_limit(120s)
  var player = Player {}
  _ = player.press("{enter}en{enter}")
  player.wait(1s)
  player.set(:job_reserve, "80%")
  player.set(:dairy, "1st")
  latest = rows_of(player.press("e4"))
  expect latest.has("Year 2") and latest.has("Priorities changed")
  expect latest.has("Mean reserves job reserve 80%, last reserve 0%")
  expect ui.highlighted_text(player.frame()).contains(row_of(player.screen(), "  2").trim())

  expect details_in(player.press(down)) == Details {
    title: "Year 1",
    costs: "Costs $136,000 equipment, $399,142 fuel, $6,758 cuts",
    prices: "Prices $20 homes, $15 dairy, $10 freezer, for each kWh that's cut",
    reserves: "Mean reserves job reserve 60%, last reserve 0%",
    priorities: "Priorities homes, dairy, freezer",
    batteries: "Batteries 2",
  }

  expect rows_of(player.press(up)) == latest

  // The latest is chosen again when a year starts, and when it ends.
  expect player.press("{down}n{enter}4").contains("Year 2")
    and player.press(down).contains("Year 1")
  expect rows_of(player.press("e4")).has("Year 3")
    and player.screen().contains("dairy, homes, freezer")
}

test "priorities that were different for just one step have changed" {
  set_time_limit(120s)
  var player = Player {}
  _ = player.press(enter)
  player.set(:freezer, "2nd")
  _ = player.press(".")
  player.set(:freezer, "3rd")
  expect rows_of(player.press("e4")).has("Priorities changed")
}
