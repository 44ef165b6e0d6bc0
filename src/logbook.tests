import ./customers { Loads }
import ./equipment { Equipment }
import ./fixtures { calm, turning, wind_turns_to, windy }
import ./island { Island }
import ./operator { Policy }
import ./sky { Sky, Temperature }
import ./units { from_kw }

fn outline(logbook: Logbook) -> List<(Step, Step, Cause)> {
  logbook.blackouts.map(blackout => (blackout.start, blackout.end, blackout.cause))
}

test "a lull that wasn't forecast is one blackout, with all that was cut" {
  logbook = wind_turns_to(calm, Equipment { turbines: 3 })
  cut = Loads { homes: 35_000, dairy: 15_000, freezer: 65_000 }
  expect logbook.blackouts == [Blackout { start: 16, end: 20, cause: :wrong_forecast, cut }]
  expect logbook.totals == totals_of(logbook.records)
  expect logbook.totals.dark_steps == 4 and logbook.totals.diesel_steps == 8
}

test "a storm is named as the cause" {
  expect outline(wind_turns_to(Sky { ..calm, wind: 250 }, Equipment { turbines: 3 }))
    == [(16, 20, :storm)]
}

test "a new cause starts a new blackout" {
  frost = Sky { wind: 0, temperature: -30 }
  logbook = wind_turns_to(frost, Equipment { turbines: 3 })
  expect outline(logbook) == [(16, 20, :wrong_forecast), (20, 24, :overload)]

  // Heating and the morning's milking bring the need to 315 kW, and the diesel gives 240.
  expect logbook.records[20].flows.cut == Loads { dairy: from_kw(40), freezer: from_kw(35) }
}

test "the last reserve is blamed only if it could have prevented the cut" {
  policy = Policy { last_reserve: 100 }
  expect outline(wind_turns_to(calm, Equipment { turbines: 6, batteries: 2 }, policy))
    == [(16, 20, :kept_back)]

  // One battery can't give the 115 kW that's missing.
  expect outline(wind_turns_to(calm, Equipment { turbines: 6, batteries: 1 }, policy))
    == [(16, 20, :wrong_forecast)]
}

// Runs until 06:15 with no wind and one battery, which the diesel is too busy to charge.
fn frozen_at(temperature: Temperature) -> Logbook {
  (equipment, frost) = (Equipment { batteries: 1 }, Sky { temperature })
  var island = Island.new(equipment), logbook = Logbook.new(island.renewables)
  for _ in 0..25 {
    logbook.add(island.step(frost, turning(0, frost, 0, frost), Policy {}))
  }

  logbook
}

test "the diesel is too small only for a cut that's beyond the batteries' power" {
  // At 06:00 and -30 °C the island needs 340 kW, which is just the diesel's 240 and a
  // battery's 100.
  expect outline(frozen_at(-30)) == [(0, 25, :peak)]
  expect outline(frozen_at(-31)) == [(0, 24, :peak), (24, 25, :overload)]
}

// Returns the cause of a cut in step `lull`, when a windy day turns calm. Forecasts before step
// `corrected_at` say that it will stay windy, and later ones have the lull.
fn cause_of_lull(lull: Step, corrected_at: Step) -> Cause? {
  equipment = Equipment { turbines: 3 }
  var island = Island.new(equipment), logbook = Logbook.new(island.renewables)
  for step in 0..=lull {
    forecast = turning(0, windy, lull, if step < corrected_at { windy } else { calm })
    logbook.add(island.step(if step < lull { windy } else { calm }, forecast, Policy {}))
  }

  logbook.blackouts.last()?.cause
}

test "the forecast that's judged is the one that was held an hour before" {
  expect cause_of_lull(16, corrected_at: 13) == :wrong_forecast

  // That's just in time to warm the diesel.
  expect cause_of_lull(16, corrected_at: 12) is none
}

test "a cut in the year's first hour is judged by the first forecast" {
  expect cause_of_lull(each(1..4), corrected_at: 24) == :wrong_forecast
}

test "the forecast is blamed only if it made the step look at least 1 kW better" {
  equipment = Equipment { turbines: 3 }
  record = wind_turns_to(calm, equipment).records[16]
  (said, cause) = each(
    (calm, Cause.misjudged),
    (Sky { ..calm, wind: 31 }, Cause.misjudged),
    (Sky { ..calm, wind: 32 }, Cause.wrong_forecast),
    // A wind that's too light to turn a turbine is no better than none.
    (Sky { ..calm, wind: 30 }, Cause.misjudged),
    // The island needs least at 15 °C, and the 2 kW more at 14 °C outweigh this wind.
    (Sky { wind: 31, temperature: 14 }, Cause.misjudged),
  )
  expect cause_of(record, said, equipment.renewables()) == cause

  // It's wrong about the temperature alone, on either side.
  other = wind_turns_to(Sky { ..calm, temperature: each(14, 16) }, equipment).records[16]
  expect cause_of(other, calm, equipment.renewables()) == :wrong_forecast
}

test "a forecast that's out by 250 Wh is wrong, and one that's out by 249 isn't" {
  equipment = Equipment { turbines: 3 }
  (wind, said, cause) = each(
    // It promised 750 Wh more wind, and a need of 500 Wh more.
    (42, Sky { wind: 45, temperature: 14 }, Cause.wrong_forecast),
    // It promised 7,749 Wh more wind, and a need of 7,500 Wh more.
    (50, Sky { wind: 67, temperature: 0 }, Cause.misjudged),
  )
  record = wind_turns_to(Sky { ..calm, wind }, equipment).records[16]
  expect cause_of(record, said, equipment.renewables()) == cause
}
