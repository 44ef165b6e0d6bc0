import random
import ./demand
import ./equipment { Equipment }
import ./fixtures {
  calm, eventful_year, step_at, turning, wind_turns_to, windy, windy_all_day, year_after,
}
import ./forecast { Quality }
import ./island { Island }
import ./operator { Policy }
import ./player { Player, down, enter, up }
import ./screens { rendered, rows_of }
import ./sky { Sky }
import ./weather { Weather }
import ./year { Plan, Year }

fn first_story(logbook: Logbook) -> Text { story(logbook.blackouts[0], logbook) }

test "a story sets what came beside what was expected" {
  expect first_story(wind_turns_to(calm, Equipment { turbines: 3 }))
    == "The island needed 115 kW. Wind and sun gave 0 kW, and an hour before, the operator had "
      + "expected 300 kW. The forecast had said 300 kW. The diesel wasn't warm yet. "
      + "There was no battery."
}

test "a story says why the battery didn't help" {
  expect first_story(wind_turns_to(calm, Equipment { turbines: 3, batteries: 1 }))
    .ends_with("at its limit of 100 kW.")
  expect first_story(
    wind_turns_to(calm, Equipment { turbines: 6, batteries: 2 }, Policy { last_reserve: 100 })
  ).ends_with("kept 96% for the first priority.")
}

fn Playback.screen(self, keys: Str, size: (Int, Int)) -> Text {
  rendered(:blackouts_page(self), size, keys).text()
}

fn cut_text(cut: Size) -> Text {
  if cut == 0 { "-" } else { energy_text(cut) }
}

table listed_as(cause: Cause) -> Str {
  :wrong_forecast => "F Forecast was wrong"
  :misjudged      => "O Operator misjudged"
  :storm          => "S Storm stopped turbines"
  :overload       => "D Diesel was too small"
  :peak           => "P Peak drained battery"
  :kept_back      => "L Last reserve was kept"
}

test "every blackout of a year is listed, with each customer's cut under its own name" {
  set_time_limit(120s)
  var playback = Playback { year: eventful_year(batteries: each(2, 0)) }
  count = playback.year.logbook.blackouts.size
  rows = rows_of(playback.screen("", (80, count + 6)))
  expect rows[0] == "Began Lasted Cause Homes Dairy Freezer"
  for at, blackout in playback.year.logbook.blackouts {
    (start, cut) = (blackout.start, blackout.cut)
    expect rows[1 + at]
      == "{date_text(start)} {time_text(start)} {duration_text(blackout.end - start)} "
        + "{listed_as(blackout.cause)} "
        + "{cut_text(cut.homes)} {cut_text(cut.dairy)} {cut_text(cut.freezer)}"
  }
}

test "the story and the graphs are of the blackout that's selected" {
  set_time_limit(120s)
  var playback = Playback { year: eventful_year() }
  list = rows_of(playback.screen(down.repeat(3), (80, 24)))
  logbook = playback.year.logbook
  selected = logbook.blackouts[3]
  expect list[20..].join(" ").trim() == story(selected, logbook)

  graphed = rendered(:graphs(playback.year, selected.start, :quarter_hour), (80, 21))
  expect playback.screen("{down.repeat(3)}{enter}", (80, 27)).contains(graphed.text())
}

test "every story of a year has its own figures, cause and battery" {
  set_time_limit(120s)
  year = eventful_year(batteries: each(2, 0))
  (logbook, weather) = (year.logbook, Weather.invent(year.plan.weather))
  for blackout in logbook.blackouts {
    (first, hour_before) = (logbook.records[blackout.start], logbook.records[blackout.start - 4])
    needs = demand.needs(blackout.start, first.sky).plus(first.jobs.due_at(blackout.start))
    given = logbook.renewables.energy(first.sky, blackout.start)
    said = weather.forecast((blackout.start - 4) / 24 * 24, year.plan.quality).at(blackout.start)
    promised = logbook.renewables.energy(said, blackout.start)
    forecast = "The forecast had said {kilowatts(promised)} kW"
    told = story(blackout, logbook)
    expect told.starts_with(
      "The island needed {kilowatts(needs.total())} kW. Wind and sun gave {kilowatts(given)} kW, "
        + "and an hour before, the operator had expected {kilowatts(hour_before.expected_later)} kW. "
        + match blackout.cause {
          :wrong_forecast if kilowatts(promised) <= kilowatts(given) =>
            "{forecast}, but {said.temperature}°C was forecast and {first.sky.temperature}°C came. "
              + "The diesel wasn't warm yet."
          :wrong_forecast | :misjudged => "{forecast}. The diesel wasn't warm yet."
          :storm => "A storm came before the diesel was warm."
          :overload => "The diesel was running flat out."
          :peak => "The diesel was flat out, and the battery had too little charge."
          :kept_back => "There was enough for everyone, with the last reserve."
        }
    )

    expect told.ends_with(
      if year.plan.equipment.batteries == 0 {
        "There was no battery."
      } else if first.flows.discharged == 50_000 {
        "The battery was at its limit of 200 kW."
      } else if first.battery.charge + first.flows.discharged == 0 {
        "The battery was empty, with the diesel reserve set to {first.policy.diesel_reserve}%."
      } else if first.battery.charge == 0 {
        "The battery ran empty, with the diesel reserve set to {first.policy.diesel_reserve}%."
      } else {
        "The battery kept {charge_text(first.battery)} for the first priority."
      }
    )
  }
}

// The frame takes two of the 24 rows.
test "every story of a year is whole at 80 by 24, under the list or the graphs" {
  set_time_limit(120s)
  var playback = Playback { year: eventful_year(batteries: each(2, 0)) }
  for at in 0..playback.year.logbook.blackouts.size {
    playback.blackout = at
    playback.is_graphing_blackout = at % 2 == 0
    screen = playback.screen("", (80, 22))
    logbook = playback.year.logbook
    expect rows_of(screen)[18..].join(" ").trim() == story(logbook.blackouts[at], logbook)
    expect not screen.contains("…")
  }
}

test "the longest kind of story fits its four rows, with the widest figures" {
  // All the batteries go, and then a new one has one step in which to charge.
  equipment = Equipment { turbines: 9, batteries: 8 }
  var island = Island.new(equipment), logbook = Logbook.new(island.renewables)
  forecast = turning(0, windy, 16, calm)
  for step in 0..16 {
    if step >= 14 { island.set_batteries(step - 14) }
    logbook.add(island.step(windy, forecast, Policy {}))
  }

  logbook.add(island.step(Sky { temperature: 14 }, forecast, Policy { diesel_reserve: 100 }))
  told = first_story(logbook)
  expect told.ends_with(
    "but 15°C was forecast and 14°C came. The diesel wasn't warm yet. "
      + "The battery ran empty, with the diesel reserve set to 100%. A battery had just been sent back."
  )

  // Wind and sun can be expected to give 14,850 kW, but here they gave less than was needed.
  widest = told
    .replace("expected 0 kW", "expected 14850 kW")
    .replace(" 0 kW", " 500 kW")
    .replace("15°C", "-15°C")
    .replace("14°C", "-16°C")
  expect rows_of(rendered(:paragraph(widest), (80, 4)).text()).join(" ") == widest
}

// Returns the row and the story of the blackout that begins at this time.
fn row_and_story(year: Year, began: Str) -> (Text, Text) {
  blackout = year.logbook.blackouts.first_where(blackout => blackout.start == step_at(began))
    else panic("no blackout began then")
  ([0, 1, 2].map(column => cell_text(blackout, column)).join(", "), story(blackout, year.logbook))
}

test "the story of a misjudgment has what was forecast, what was expected and what came" {
  year = year_after(step_at("24 Feb 03:15"), policy: Policy { diesel_reserve: 0 })
  (row, told) = row_and_story(year, "24 Feb 01:15")
  expect row == "24 Feb 01:15, 30 min, O Operator misjudged"
  expect told.contains(
    "Wind and sun gave 96 kW, and an hour before, the operator had expected 128 kW. "
      + "The forecast had said 61 kW. The diesel"
  )
}

test "the story of a forecast that had the wind and sun right gives the temperatures" {
  year = year_after(step_at("29 Mar 02:45"), policy: Policy { diesel_reserve: 0 })
  (row, told) = row_and_story(year, "29 Mar 00:45")
  expect row == "29 Mar 00:45, 45 min, F Forecast was wrong"
  expect told.contains("Wind and sun gave 104 kW")
  expect told.contains("The forecast had said 104 kW, but 8°C was forecast and 7°C came.")
}

test "a story in the year's first hour has the first forecast, and no expectation" {
  equipment = Equipment { turbines: 3 }
  var island = Island.new(equipment), logbook = Logbook.new(island.renewables)
  for sky in [windy, calm] { logbook.add(island.step(sky, windy_all_day, Policy {})) }

  expect first_story(logbook)
    == "The island needed 115 kW. Wind and sun gave 0 kW. The forecast had said 300 kW. "
      + "The diesel wasn't warm yet. There was no battery."
}

type Few = Int where 0 <= it <= 5

// A January in which batteries come and go every few steps, so that it has many blackouts.
data BusyJanuary { turbines: Few, solar_fields: Few, weather: u8, quality: Quality, policy: Policy }

fn BusyJanuary.run(self) -> Year {
  equipment = Equipment { turbines: @turbines, solar_fields: @solar_fields }
  var year = Year.new(Plan { equipment, weather: @weather, quality: @quality })
  var rng = random.new(@weather)
  while year.now() < step_at("1 Feb 00:00") {
    year.run(rng.between(1, 12), @policy)
    year.set_batteries(rng.below(4))
  }

  year
}

test "a story ends by saying so just when batteries went in the hour up to it" (
  january: BusyJanuary,
) {
  set_time_limit(120s)
  logbook = january.run().logbook
  for blackout in logbook.blackouts {
    counts = logbook.records[..blackout.start + 1].last_items(6).map(record => record.batteries)
    expect story(blackout, logbook).ends_with(". A battery had just been sent back.")
      == not counts.is_sorted()
  }
}

test "a month's longest story is whole at 80 by 24" (january: BusyJanuary) {
  set_time_limit(120s)
  year = january.run()
  stories = year.logbook.blackouts.map(blackout => story(blackout, year.logbook))
  if stories.find_max_by(told => told.size) is some(longest) {
    var playback = Playback { year, blackout: longest, is_graphing_blackout: true }
    expect rows_of(playback.screen("", (80, 22)))[18..].join(" ").trim() == stories[longest]
  }
}

// Returns all that the records bear out about a step with a cut. What would have happened in
// another year isn't among it.
fn facts_of(step: Step, logbook: Logbook) -> List<Text> {
  (records, record) = (logbook.records[..=step], logbook.records[step])
  (flows, battery, renewables) = (record.flows, record.battery, logbook.renewables)
  needs = demand.needs(step, record.sky).plus(record.jobs.due_at(step)).total()
  given = renewables.energy(record.sky, step)
  (missing, had) = (needs - given - flows.supply.diesel, battery.charge + flows.discharged)
  was_flat_out = flows.supply.diesel == 60_000
  before_storm = records.find_last_where(earlier => earlier.sky.wind < 250) else 0

  gave = "Wind and sun gave {kilowatts(given)} kW"
  expected = kilowatts(records[max(step - 4, 0)].expected_later)
  said = foretold(records, step)
  forecast = "The forecast had said {kilowatts(renewables.energy(said, step))} kW"
  reserve = "with the diesel reserve set to {record.policy.diesel_reserve}%"
  candidates: List<(Text, Bool)> = [
    ("The island needed {kilowatts(needs)} kW", true),
    (gave, true),
    ("{gave}, and an hour before, the operator had expected {expected} kW", step >= 4),
    (forecast, true),
    (
      "{forecast}, but {said.temperature}°C was forecast and {record.sky.temperature}°C came",
      said.temperature != record.sky.temperature,
    ),
    ("The diesel wasn't warm yet", record.diesel is :warming),
    (
      "A storm came before the diesel was warm",
      before_storm < step and records[before_storm..].all(since => since.diesel is not :running),
    ),
    ("The diesel was running flat out", was_flat_out),
    (
      "The diesel was flat out, and the battery had too little charge",
      was_flat_out and had < missing <= battery.rate,
    ),
    ("There was enough for everyone, with the last reserve", missing <= min(had, battery.rate)),
    ("There was no battery", record.batteries == 0),
    (
      "The battery was at its limit of {100 * record.batteries} kW",
      0 < flows.discharged == 25_000 * record.batteries,
    ),
    ("The battery ran empty, {reserve}", had > 0 and battery.charge == 0),
    ("The battery was empty, {reserve}", had == 0 and record.batteries > 0),
    (
      "The battery kept {charge_text(battery)} for the first priority",
      0 < battery.charge <= battery.level(record.policy.last_reserve),
    ),
    (
      "A battery had just been sent back",
      not records.last_items(6).map(earlier => earlier.batteries).is_sorted(),
    ),
  ]

  candidates.filter(candidate => candidate.1).map(candidate => candidate.0)
}

test "each sentence of a story is true of what happened" (january: BusyJanuary) {
  set_time_limit(120s)
  logbook = january.run().logbook
  for blackout in logbook.blackouts {
    facts = facts_of(blackout.start, logbook)
    for sentence in story(blackout, logbook).trim_suffix(".").split_text(". ") {
      expect facts.has(sentence)
    }
  }
}

type Breeze = Int where 30 <= it <= 45
type Slip = Int where -2 <= it <= 2

// In a light wind, 0.1 m/s is worth less than 1 kW.
test "an F's story shows a figure that the forecast had wrong" (
  turbines: Few,
  wind: Breeze,
  wind_slip: Slip,
  degrees_slip: Slip,
) {
  (equipment, came) = (Equipment { turbines: turbines + 2 }, Sky { ..calm, wind })
  said = Sky { wind: wind + wind_slip, temperature: came.temperature + degrees_slip }

  // The diesel is stopped for a forecast of wind, and the next is too late for it to warm up.
  var island = Island.new(equipment), logbook = Logbook.new(island.renewables)
  logbook.add(island.step(windy, windy_all_day, Policy {}))
  logbook.add(island.step(came, turning(0, said, 0, said), Policy {}))

  blackout = logbook.blackouts[0]
  if blackout.cause is :wrong_forecast {
    told = story(blackout, logbook)
    expect figure_after(told, "had said ", " kW") > figure_after(told, "gave ", " kW")
      or figure_after(told, "but ", "°C") != figure_after(told, "forecast and ", "°C")
  }
}

fn figure_after(told: Str, words: Str, unit: Str) -> Int {
  (_, some(rest)) = told.cut_text(words) else panic("'{words}' isn't in {told}")
  rest.cut_text(unit).0.to_int() else panic("no figure follows '{words}' in {told}")
}

test "each blackout is listed with its cause, and can be seen on the graphs" {
  var player = Player {}
  expect player.press("{enter}3").contains("Nobody has been cut")
  list = player.press("bbb")
  for blackout in player.logbook().blackouts {
    began = "{date_text(blackout.start)} {time_text(blackout.start)}"
    expect list.lines().any(line => line.contains(began) and line.contains(blackout.cause.title))
  }

  expect player.press(enter).contains("Battery, %")
  expect player.press("{up}{up}") != player.press(down)
}
