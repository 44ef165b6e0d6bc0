import ./equipment { Equipment }
import ./fixtures { eventful_year, rows_of }
import ./logbook { Totals }
import ./outcome { outcome_of }
import ./year { Plan }

test "each year's figures are under their own headings, the latest year first" {
  set_time_limit(120s)
  year = eventful_year()
  (totals, blackouts) = (year.logbook.totals, year.logbook.blackouts.size)
  earlier = Outcome {
    plan: Plan { equipment: Equipment { turbines: 1, batteries: 10 }, weather: 12, quality: :good },
    diesel_reserve: 55,
    totals: Totals { fuel_milliliters: 2_000_000, diesel_steps: 400, dark_steps: 9 },
    blackouts: 7,
  }

  outcomes = [earlier, outcome_of(year) else panic("the year is over")]
  can_scroll = each(true, false)
  var session = ui.Session.new((80, 3))
  frame = session.render((edit provider) => with ui.View = edit provider {
    show(outcomes, Prices {}, can_scroll)
  })

  // The diesel reserve was 0% for 90 days and 40% for 275. Fuel costs $3 for 2,000 mL.
  cut = totals.flows.cut
  cost = 136_000
    + (totals.fuel_milliliters * 3 + 1000) / 2000
    + (20 * cut.homes + 15 * cut.dairy + 10 * cut.freezer + 500) / 1000
  expect rows_of(frame.text()) == [
    "# Built Weather Reserve Fuel Wasted Blackouts Cost",
    "2 3/4/2 5 poor 30% {fuel_text(totals.fuel_milliliters)} {energy_text(totals.flows.spilled)} "
      + "{blackouts} ({duration_text(totals.dark_steps)}) ${cost.with_commas()}",
    "1 1/0/10 12 good 55% 2,000 L 0 Wh 7 (2 h 15) $103,000",
  ]
}

test "where there's no room for every year, the latest are shown" {
  outcomes = List.filled(5, Outcome {
    plan: Plan { equipment: Equipment {} },
    diesel_reserve: 0,
    totals: Totals {},
    blackouts: 0,
  })

  var session = ui.Session.new((80, 3))
  frame = session.render((edit provider) => with ui.View = edit provider {
    show(outcomes, Prices {}, false)
  })

  expect rows_of(frame.text()).map(row => "{row.first_bytes(2)}") == ["# ", "5 ", "4 "]
}
