import ./demand
import ./equipment { Equipment }
import ./fixtures {
  BusyJanuary, Few, calm, eventful_year, step_at, turning, wind_turns_to, windy, windy_all_day,
}
import ./island { Island }
import ./operator { Policy }
import ./player { Player, down, enter, start, story_in, table_in, up }
import ./screens { rendered, rows_of }
import ./sky { Sky }
import ./weather { Weather }

fn first_story(logbook: Logbook) -> Text { story_of(logbook.blackouts[0], logbook) }

test "a story sets what came beside what was expected" {
  expect first_story(wind_turns_to(calm, Equipment { turbines: 3 }))
    == "The island needed 115 kW. Wind and sun gave 0 kW, and an hour before, the operator had "
      + "expected 300 kW. The forecast had said 300 kW. The diesel wasn't warm yet. "
      + "There was no battery."
}

test "a story says why the battery didn't help" {
  expect first_story(wind_turns_to(calm, Equipment { turbines: 3, batteries: 1 }))
    .ends_with("at its limit of 100 kW.")
  expect first_story(
    wind_turns_to(calm, Equipment { turbines: 6, batteries: 2 }, Policy { last_reserve: 100 })
  ).ends_with("kept 96% for the first priority.")
}

test "a story in the year's first hour has the first forecast, and no expectation" {
  equipment = Equipment { turbines: 3 }
  var island = Island.new(equipment), logbook = Logbook.new(island.renewables)
  for sky in [windy, calm] { logbook.add(island.step(sky, windy_all_day, Policy {})) }

  expect first_story(logbook)
    == "The island needed 115 kW. Wind and sun gave 0 kW. The forecast had said 300 kW. "
      + "The diesel wasn't warm yet. There was no battery."
}

test "every story of a year has its own figures, cause and battery" {
  set_time_limit(120s)
  year = eventful_year(batteries: each(2, 0))
  (logbook, weather) = (year.logbook, Weather.invent(year.plan.weather))
  for blackout in logbook.blackouts {
    (first, hour_before) = (logbook.records[blackout.start], logbook.records[blackout.start - 4])
    needs = demand.needs(blackout.start, first.sky).plus(first.jobs.due_at(blackout.start))
    given = logbook.renewables.energy(first.sky, blackout.start)
    said = weather.forecast((blackout.start - 4) / 24 * 24, year.plan.quality).at(blackout.start)
    promised = logbook.renewables.energy(said, blackout.start)
    forecast = "The forecast had said {kilowatts(promised)} kW"
    told = story_of(blackout, logbook)
    expect told.starts_with(
      "The island needed {kilowatts(needs.total())} kW. Wind and sun gave {kilowatts(given)} kW, "
        + "and an hour before, the operator had expected {kilowatts(hour_before.expected_later)} kW. "
        + match blackout.cause {
          :wrong_forecast if kilowatts(promised) <= kilowatts(given) =>
            "{forecast}, but {said.temperature}°C was forecast and {first.sky.temperature}°C came. "
              + "The diesel wasn't warm yet."
          :wrong_forecast | :misjudged => "{forecast}. The diesel wasn't warm yet."
          :storm => "A storm came before the diesel was warm."
          :overload => "The diesel was running flat out."
          :peak => "The diesel was flat out, and the battery had too little charge."
          :kept_back => "There was enough for everyone, with the last reserve."
        }
    )

    expect told.ends_with(
      if year.plan.equipment.batteries == 0 {
        "There was no battery."
      } else if first.flows.discharged == 50_000 {
        "The battery was at its limit of 200 kW."
      } else if first.battery.charge + first.flows.discharged == 0 {
        "The battery was empty, with the diesel reserve set to {first.policy.diesel_reserve}%."
      } else if first.battery.charge == 0 {
        "The battery ran empty, with the diesel reserve set to {first.policy.diesel_reserve}%."
      } else {
        "The battery kept {charge_text(first.battery)} for the first priority."
      }
    )
  }
}

test "the longest kind of story fits its four rows, with the widest figures" {
  // All the batteries go, and then a new one has one step in which to charge.
  equipment = Equipment { turbines: 9, batteries: 8 }
  var island = Island.new(equipment), logbook = Logbook.new(island.renewables)
  forecast = turning(0, windy, 16, calm)
  for step in 0..16 {
    if step >= 14 { island.set_batteries(step - 14) }
    logbook.add(island.step(windy, forecast, Policy {}))
  }

  logbook.add(island.step(Sky { temperature: 14 }, forecast, Policy { diesel_reserve: 100 }))
  told = first_story(logbook)
  expect told.ends_with(
    "but 15°C was forecast and 14°C came. The diesel wasn't warm yet. "
      + "The battery ran empty, with the diesel reserve set to 100%. A battery had just been sent back."
  )

  // Wind and sun can be expected to give 14,850 kW, but here they gave less than was needed.
  widest = told
    .replace("expected 0 kW", "expected 14850 kW")
    .replace(" 0 kW", " 500 kW")
    .replace("15°C", "-15°C")
    .replace("14°C", "-16°C")
  expect rows_of(rendered(:paragraph(widest), (80, 4)).text()).join(" ") == widest
}

test "a story ends by saying so just when batteries went in the hour up to it" (
  january: BusyJanuary,
) {
  set_time_limit(120s)
  logbook = january.run().logbook
  for blackout in logbook.blackouts {
    counts = logbook.records[..blackout.start + 1].last_items(6).map(record => record.batteries)
    expect story_of(blackout, logbook).ends_with(". A battery had just been sent back.")
      == not counts.is_sorted()
  }
}

// Returns all that the records bear out about a step with a cut. What would have happened in
// another year isn't among it.
fn facts_of(step: Step, logbook: Logbook) -> List<Text> {
  (records, record) = (logbook.records[..=step], logbook.records[step])
  (flows, battery, renewables) = (record.flows, record.battery, logbook.renewables)
  needs = demand.needs(step, record.sky).plus(record.jobs.due_at(step)).total()
  given = renewables.energy(record.sky, step)
  (missing, had) = (needs - given - flows.supply.diesel, battery.charge + flows.discharged)
  was_flat_out = flows.supply.diesel == 60_000
  before_storm = records.find_last_where(earlier => earlier.sky.wind < 250) else 0

  gave = "Wind and sun gave {kilowatts(given)} kW"
  expected = kilowatts(records[max(step - 4, 0)].expected_later)
  said = foretold(records, step)
  forecast = "The forecast had said {kilowatts(renewables.energy(said, step))} kW"
  reserve = "with the diesel reserve set to {record.policy.diesel_reserve}%"
  candidates: List<(Text, Bool)> = [
    ("The island needed {kilowatts(needs)} kW", true),
    (gave, true),
    ("{gave}, and an hour before, the operator had expected {expected} kW", step >= 4),
    (forecast, true),
    (
      "{forecast}, but {said.temperature}°C was forecast and {record.sky.temperature}°C came",
      said.temperature != record.sky.temperature,
    ),
    ("The diesel wasn't warm yet", record.diesel is :warming),
    (
      "A storm came before the diesel was warm",
      before_storm < step and records[before_storm..].all(since => since.diesel is not :running),
    ),
    ("The diesel was running flat out", was_flat_out),
    (
      "The diesel was flat out, and the battery had too little charge",
      was_flat_out and had < missing <= battery.rate,
    ),
    ("There was enough for everyone, with the last reserve", missing <= min(had, battery.rate)),
    ("There was no battery", record.batteries == 0),
    (
      "The battery was at its limit of {100 * record.batteries} kW",
      0 < flows.discharged == 25_000 * record.batteries,
    ),
    ("The battery ran empty, {reserve}", had > 0 and battery.charge == 0),
    ("The battery was empty, {reserve}", had == 0 and record.batteries > 0),
    (
      "The battery kept {charge_text(battery)} for the first priority",
      0 < battery.charge <= battery.level(record.policy.last_reserve),
    ),
    (
      "A battery had just been sent back",
      not records.last_items(6).map(earlier => earlier.batteries).is_sorted(),
    ),
  ]

  candidates.filter(candidate => candidate.1).map(candidate => candidate.0)
}

test "each sentence of a story is true of what happened" (january: BusyJanuary) {
  set_time_limit(120s)
  logbook = january.run().logbook
  for blackout in logbook.blackouts {
    facts = facts_of(blackout.start, logbook)
    for sentence in story_of(blackout, logbook).trim_suffix(".").split_text(". ") {
      expect facts.has(sentence)
    }
  }
}

type Breeze = Int where 30 <= it <= 45
type Slip = Int where -2 <= it <= 2

// In a light wind, 0.1 m/s is worth less than 1 kW.
test "an F's story shows a figure that the forecast had wrong" (
  turbines: Few,
  wind: Breeze,
  wind_slip: Slip,
  degrees_slip: Slip,
) {
  (equipment, came) = (Equipment { turbines: turbines + 2 }, Sky { ..calm, wind })
  said = Sky { wind: wind + wind_slip, temperature: came.temperature + degrees_slip }

  // The diesel is stopped for a forecast of wind, and the next is too late for it to warm up.
  var island = Island.new(equipment), logbook = Logbook.new(island.renewables)
  logbook.add(island.step(windy, windy_all_day, Policy {}))
  logbook.add(island.step(came, turning(0, said, 0, said), Policy {}))

  blackout = logbook.blackouts[0]
  if blackout.cause is :wrong_forecast {
    told = story_of(blackout, logbook)
    expect figure_after(told, "had said ", " kW") > figure_after(told, "gave ", " kW")
      or figure_after(told, "but ", "°C") != figure_after(told, "forecast and ", "°C")
  }
}

fn figure_after(told: Str, words: Str, unit: Str) -> Int {
  (_, some(rest)) = told.cut_text(words) else panic("'{words}' isn't in {told}")
  rest.cut_text(unit).0.to_int() else panic("no figure follows '{words}' in {told}")
}

test "the story of a cut that follows [ says so, and its cause is as it was" {
  var player = Player {}
  expect player.press("{start}{".".repeat(391)}").contains("5 Jan 01:45")
  expect story_in(player.press("[[.3")).ends_with(
    "The diesel wasn't warm yet. There was no battery. A battery had just been sent back."
  )
  expect table_in(player.screen())[0].starts_with("5 Jan 02:00 15 min O Operator misjudged")
}

test "a story tells of a battery that went an hour before, but no earlier" {
  (steps, ending) = each(
    (62, "There was no battery. A battery had just been sent back."),
    (61, "There was no battery."),
  )
  var player = Player {}
  player.set(:batteries, "0")
  expect story_in(player.press("{start}{".".repeat(steps)}].[.b3")).ends_with(ending)
  expect table_in(player.screen())[0].starts_with("1 Jan 17:00 15 min D Diesel was too small")
}

test "the story of a peak that drained a full battery doesn't say to charge it" {
  var player = Player {}
  player.set(:batteries, "1")
  player.set(:diesel_reserve, "100%")
  expect story_in(player.press("{start}b3")).ends_with(
    "The diesel was flat out, and the battery had too little charge. "
      + "The battery ran empty, with the diesel reserve set to 100%."
  )
  expect table_in(player.screen())[0].starts_with("13 Jan 18:15 15 min P Peak drained battery")
}

test "a forecast that's out by under 1 kW isn't called wrong, and an F's story shows the error" {
  set_time_limit(120s)
  var player = Player {}
  player.set(:solar_fields, "1")
  player.set(:batteries, "0")
  player.set(:weather, "6")
  player.set(:quality, "good")
  _ = player.press(enter)
  expect player.finish().blackouts == "240 (255 h)"

  blackouts = player.logbook().blackouts
  expect blackouts.any(blackout => {
    (blackout.start, blackout.steps(), blackout.cause) == (step_at("29 Jan 09:15"), 4, :misjudged)
  })

  at = blackouts.find_where(blackout => blackout.start == step_at("7 Feb 07:15"))
    else panic("none began")
  expect blackouts[at].cause == :wrong_forecast
  expect story_in(player.press("3{down.repeat(at)}"))
    .contains("The forecast had said 236 kW, but 5°C was forecast and 4°C came.")
}

test "batteries that never had any charge didn't run empty" {
  var player = Player {}
  player.set(:batteries, "0")
  expect story_in(player.press("{start}b]]].3{down}"))
    .ends_with("The battery was empty, with the diesel reserve set to 20%.")
  expect table_in(player.screen())[1].starts_with("1 Jan 17:15 15 min P Peak drained battery")
}

test "what a battery kept is rounded like any other figure, even to 0%" {
  var player = Player {}
  player.set(:diesel_reserve, "0%")
  player.set(:last_reserve, "5%")
  expect story_in(player.press("{start}bbbbb3")).ends_with(
    "The forecast had said 174 kW. The diesel wasn't warm yet. "
      + "The battery kept 0% for the first priority."
  )
  expect player.selected_row().starts_with("10 Jan 08:15 15 min F ")

  expect story_in(player.press(up.repeat(4))).ends_with(
    "There was enough for everyone, with the last reserve. "
      + "The battery kept 5% for the first priority."
  )
  expect player.selected_row().starts_with("1 Jan 18:45 ") and player.selected_row().contains(" L ")
}
