import ./choices { Choices, Dial }
import ./equipment { Equipment }
import ./fixtures { number_in, step_at, tally }
import ./player {
  Player, Summary, down, enter, escape, foot_of, left, right, space, start, story_in, table_in, up,
}
import ./screens { row_of, rows_of }
import ./year { Plan }

test "a year that isn't over is abandoned only after y, and waits for the answer" {
  var player = Player {}
  expect player.press("{enter}n").contains("Abandon this year?")
  player.wait(1s)
  expect not player.press(escape).contains("Abandon") and player.now() == 1
  expect player.press("ny").contains("start the year")
}

const quit_question = "Quit and lose these years?"

test "q quits at once if there's nothing to lose" {
  var player = Player {}
  _ = player.press(each("q", "?q", "{enter}nyq", "sq"))
  expect player.session.has_quit()
}

test "q asks on every page of a year that's under way, and nothing happens until it's answered" {
  set_time_limit(120s)
  var player = Player {}
  page = player.press("{enter}bbb{space}{each("1", "2", "3", "3{enter}", "4", "?")}")
  (now, choices) = (player.now(), player.app.choices)
  asking = player.press("q")
  expect asking.contains(quit_question)

  player.wait(1s)
  for key in "e b . + - ] [ z n ? q 1 2 3 4 \t".split(' ').list()
      + [enter, space, up, down, left, right] {
    expect player.press(key) == asking
  }

  expect player.press(escape) == page and not player.session.has_quit()
  expect player.now() == now and player.app.choices == choices

  // The year goes on, unless it's waiting for the help.
  player.wait(1s)
  expect (player.now() > now) != player.app.is_showing_help
  _ = player.press("qy")
  expect player.session.has_quit()
}

test "q asks once a year is finished, even on the build screen" {
  set_time_limit(120s)
  var player = Player {}
  page = player.press(each("{enter}e", "{enter}en", "{enter}en{enter}ny"))
  asking = player.press("q")
  expect asking.contains(quit_question) and player.press("{right}{down}{enter}") == asking
  expect player.press(escape) == page and not player.session.has_quit()
  _ = player.press("qy")
  expect player.session.has_quit()
}

test "the first lesson in README.md goes as it says" {
  set_time_limit(120s)
  var player = Player {}
  report = rows_of(player.press("{enter}e"))
  for beginning in [
    "Blackouts 12 lasting",
    "D Diesel was too small 0 ",
    "L Last reserve was kept 0 ",
    "O Operator misjudged 0 ",
  ] {
    expect report.any(row => row.starts_with(beginning))
  }

  years = table_in(player.press("n{enter}{right.repeat(10)}e4"))
  expect years[0].starts_with("2 3/4/2 1 fair 70%") and years[1].starts_with("1 3/4/2 1 fair 20%")

  [first, safer] = player.app.outcomes() else panic("two years were run")
  expect safer.blackouts < first.blackouts
  expect safer.totals.fuel_milliliters > first.totals.fuel_milliliters
}

test "the year waits while the help is open" {
  var player = Player {}
  screen = player.press("{enter}?")
  expect screen.contains("takes an hour to warm up") and screen.contains("build for a new year")
  player.wait(1s)
  expect player.press(escape).contains("Orders for the operator") and player.now() == 1
}

test "the help is whole at 80 by 24, and it and the hints say that the reserves add up" {
  var player = Player {}
  player.select(:diesel_reserve)
  expect player.screen().contains("added to the last reserve.")
  player.select(:last_reserve)
  expect player.screen().contains("The diesel reserve adds to it.")

  screen = player.press("?")
  expect screen.contains("the last reserve add up") and not screen.contains("…")
  expect screen.contains("The task") and screen.contains("build for a new year, and quit")
  expect screen.contains("study which diesel reserve is cheapest")
  expect rows_of(screen).has("] [ hire a battery, or send one back, losing charge that won't fit")
}

test "no text is cut off at 80 by 24, on the smallest island, the first or the largest" {
  set_time_limit(120s)
  equipment = each(Equipment {}, Choices {}.plan.equipment, Equipment {
    turbines: 99,
    solar_fields: 99,
    batteries: 99,
  })

  var player = Player { app: App { choices: Choices { plan: Plan { equipment } } } }
  for _ in Dial.all { expect not player.press(down).contains("…") }
  expect not player.press(enter).contains("…")
  for _ in 0..200 { expect not player.press(".").contains("…") }
  for keys in ["e", "1", "z", "z", "3", enter, "4", "n"] {
    expect not player.press(keys).contains("…")
  }
}

test "any keys can be pressed, on a screen of any size" (choices: List<u8>, columns: u8, rows: u8) {
  set_time_limit(120s)
  var player = Player { session: ui.Session.new((Int(columns), Int(rows))) }
  _ = player.press(each("{enter}b", "s"))
  for choice in choices.first_items(30) {
    events = player.session.active_events()
    player.session.send_event(events[choice % events.size])
    player.wait(125ms)
    expect player.app.dials().has(player.app.dial)
  }
}

// Returns the number of batteries on the live page after these keys.
fn Player.batteries_after(edit self, keys: Str) -> Int {
  (_, some(rest)) = @press(keys).cut_text("Batteries        [") else panic("it isn't the live page")
  number_in(rest.cut(']').0)
}

test "] hires a battery at once, and the next year starts from what was built" {
  set_time_limit(120s)
  var player = Player {}
  expect player.press("{enter}b").contains("13 Jan 18:30 paused")
    and player.now() == step_at("13 Jan 18:45")
  expect player.batteries_after("") == 2 and player.batteries_after("]") == 3
  expect not player.screen().contains("…")
  expect player.finish() == Summary {
    built: "3/4/2",
    fuel: "264,328 L",
    blackouts: "4 (4 h 30)",
    cost: "$541,350",
    costs: "$142,755 equipment, $396,492 fuel, $2,103 cuts",
    batteries: "2 to 3",
  }

  expect rows_of(player.press("n")).any(row => row.starts_with("Batteries 2"))
  expect player.app.choices == Choices {} and player.batteries_after(enter) == 2
}

test "[ sends a battery back from the report" {
  set_time_limit(120s)
  var player = Player {}
  expect player.press("{enter}bbbbbb").contains("26 Apr 17:45")
  _ = player.press("2[")
  expect player.finish() == Summary {
    built: "3/4/2",
    fuel: "267,947 L",
    blackouts: "38 (17 h 45)",
    cost: "$542,540",
    costs: "$131,220 equipment, $401,920 fuel, $9,400 cuts",
    batteries: "1 to 2",
  }

  expect tally(player.logbook()) == "F 24, O 7, P 2, S 5"
}

test "hired batteries give their power in the very next step" {
  set_time_limit(120s)
  var player = Player {}
  storm = player.press("{enter}bbbb")
  expect storm.contains("27 Jan 05:30") and storm.contains("Freezer     CUT BY 11 kW")
  if each(true, false) {
    screen = player.press("]].")
    expect screen.contains("27 Jan 05:45") and screen.contains(" 52750 discharged")
    expect not screen.contains("CUT BY") and rows_of(screen).any(row => row.ends_with("Battery 1%"))
  } else {
    screen = player.press(".")
    expect screen.contains(" 50000 discharged") and screen.contains("CUT BY")
  }
}

test "[ stops at no batteries, and an earlier blackout keeps its cause and its story" {
  set_time_limit(120s)
  var player = Player {}
  story = story_in(player.press("{enter}b3"))
  expect story.contains("the battery had too little charge. The battery ran empty")
  expect player.batteries_after("[[[1") == 0
  expect player.finish() == Summary {
    built: "3/4/2",
    fuel: "281,818 L",
    blackouts: "223 (184 h 15)",
    cost: "$591,342",
    costs: "$122,490 equipment, $422,728 fuel, $46,124 cuts",
    batteries: "0 to 2",
  }

  expect tally(player.logbook()) == "D 94, F 100, O 22, P 1, S 6"
  list = player.press("3")
  expect table_in(list)[0].starts_with("13 Jan 18:30")
  expect table_in(list)[0].contains("P Peak drained battery") and story_in(list) == story
}

test "a battery that's hired for some months is paid for in just those" {
  set_time_limit(120s)
  var player = Player {}
  expect player.press("{enter}b]bbb").contains("10 Oct 08:00")
  _ = player.press("[")
  expect player.finish() == Summary {
    built: "3/4/2",
    fuel: "264,908 L",
    blackouts: "8 (5 h 45)",
    cost: "$541,953",
    costs: "$141,170 equipment, $397,363 fuel, $3,420 cuts",
    batteries: "2 to 3",
  }
}

test "presses that cancel out change nothing, and nor do those after the year's end" {
  set_time_limit(120s)
  var player = Player {}, untouched = Player {}
  _ = player.press("{enter}b{each("][", "[]")}")
  _ = untouched.press("{enter}b")
  finished = player.finish()
  expect finished == untouched.finish() and player.logbook() == untouched.logbook()
  expect finished.cost == "$541,900" and finished.batteries == "2"
  expect player.batteries_after("]1") == 2 and player.batteries_after("[") == 2
  expect player.finish() == finished
}

test "hiring the first batteries turns a diesel that's too small into a peak" {
  set_time_limit(120s)
  var player = Player {}
  player.set(:batteries, "0")
  screen = player.press("{enter}b")
  expect screen.contains("1 Jan 17:00") and screen.contains("↳ Diesel was too small")
  next = player.press("]]].")
  expect next.contains("1 Jan 17:15") and next.contains("↳ Peak drained battery")
  expect player.logbook().blackouts.last()?.start == player.now() - 1
  expect player.finish() == Summary {
    built: "3/4/0",
    fuel: "264,262 L",
    blackouts: "6 (5 h 45)",
    cost: "$541,678",
    costs: "$142,959 equipment, $396,393 fuel, $2,326 cuts",
    batteries: "0 to 3",
  }
}

test "] stops at 99 batteries, and [ does nothing under a question or the help" {
  var player = Player {}
  player.set(:batteries, "99")
  expect player.batteries_after("{start}]") == 99
  _ = player.press("{each("q", "n", "?")}[")
  expect player.batteries_after(escape) == 99 and player.batteries_after("[") == 98
}

test "the batteries that are chosen on any page are in every later step, however time moves on" {
  set_time_limit(120s)
  var player = Player {}
  _ = player.press("{enter}{each("1", "2", "3", "4")}]]][{each("", ".", "b")}")
  player.wait(1s)
  records = player.logbook().records
  expect records.size > 1 and records[0].batteries == 2
  expect records[1..].all(record => record.batteries == 4)
}

test "the charge of full batteries that are sent back is in the live page's books and the report's" {
  var player = Player {}
  player.set(:turbines, "99")
  _ = player.press(start)
  while player.logbook().totals.flows.stored < 200_000 { _ = player.press(".") }
  before = player.logbook().totals.flows
  expect before.discharged == 0

  balance = row_of(player.press("[[."), "Wh:")
  expect balance.contains("+ 200000 discharged =") and balance.contains("+ 200000 lost")
  [stored, lost, discharged] = foot_of(player.press("2"), 3) else panic("it has three rows")
  expect stored.contains("Stored 200,000") and discharged.starts_with("Battery 200,000 ")
  expect lost.contains("Lost {(before.lost + 200_000).with_commas()}")
}

test "the diesel stays on in a storm that the operator expects to drop" {
  set_time_limit(120s)
  var player = Player {}
  player.set(:weather, "38")
  _ = player.press("{start}bbbb")
  storm = player.press(".".repeat(1486))
  expect storm.contains("27 Oct 09:30") and storm.contains("25.6 m/s")
  expect storm.contains("Operator: Running the diesel.")
  expect rows_of(storm).any(row => row.ends_with("Diesel 60 kW"))

  later = player.press("....")
  expect later.contains("27 Oct 10:30") and not later.contains("CUT BY")
  expect rows_of(later).any(row => row.ends_with("Diesel 172 kW"))
  expect player.finish()
    is Summary { built: "3/4/2", fuel: "283,342 L", blackouts: "5 (1 h 45)", cost: "$562,519", .. }
  fifth = table_in(player.press("3"))[4]
  expect fifth.starts_with("27 Oct 19:00") and fifth.contains("S Storm stopped turbines")
}

test "a diesel that's running when a storm comes stays on" {
  set_time_limit(120s)
  var player = Player {}
  player.set(:weather, "18")
  _ = player.press(start)
  expect player.finish()
    is Summary { built: "3/4/2", fuel: "251,088 L", blackouts: "9 (3 h 30)", cost: "$515,011", .. }

  records = player.logbook().records[step_at("25 Oct 13:00")..step_at("25 Oct 14:00")]
  expect records.map(record => record.sky.wind >= 250) == [false, true, true, true]
  expect records.all(record => record.diesel is :running and record.flows.cut.total() == 0)
}

test "the story of a cut that follows [ says so, and its cause is as it was" {
  var player = Player {}
  expect player.press("{start}{".".repeat(391)}").contains("5 Jan 01:45")
  expect story_in(player.press("[[.3")).ends_with(
    "The diesel wasn't warm yet. There was no battery. A battery had just been sent back."
  )
  expect table_in(player.screen())[0].starts_with("5 Jan 02:00 15 min O Operator misjudged")
}

test "a story tells of a battery that went an hour before, but no earlier" {
  (steps, ending) = each(
    (62, "There was no battery. A battery had just been sent back."),
    (61, "There was no battery."),
  )
  var player = Player {}
  player.set(:batteries, "0")
  expect story_in(player.press("{start}{".".repeat(steps)}].[.b3")).ends_with(ending)
  expect table_in(player.screen())[0].starts_with("1 Jan 17:00 15 min D Diesel was too small")
}

test "the story of a peak that drained a full battery doesn't say to charge it" {
  var player = Player {}
  player.set(:batteries, "1")
  player.set(:diesel_reserve, "100%")
  expect story_in(player.press("{start}b3")).ends_with(
    "The diesel was flat out, and the battery had too little charge. "
      + "The battery ran empty, with the diesel reserve set to 100%."
  )
  expect table_in(player.screen())[0].starts_with("13 Jan 18:15 15 min P Peak drained battery")
}

test "a forecast that's out by under 1 kW isn't called wrong, and an F's story shows the error" {
  set_time_limit(120s)
  var player = Player {}
  player.set(:solar_fields, "1")
  player.set(:batteries, "0")
  player.set(:weather, "6")
  player.set(:quality, "good")
  _ = player.press(enter)
  expect player.finish().blackouts == "240 (255 h)"

  blackouts = player.logbook().blackouts
  expect blackouts.any(blackout => {
    (blackout.start, blackout.steps(), blackout.cause) == (step_at("29 Jan 09:15"), 4, :misjudged)
  })

  at = blackouts.find_where(blackout => blackout.start == step_at("7 Feb 07:15"))
    else panic("none began")
  expect blackouts[at].cause == :wrong_forecast
  expect story_in(player.press("3{down.repeat(at)}"))
    .contains("The forecast had said 236 kW, but 5°C was forecast and 4°C came.")
}

test "batteries that never had any charge didn't run empty" {
  var player = Player {}
  player.set(:batteries, "0")
  expect story_in(player.press("{start}b]]].3{down}"))
    .ends_with("The battery was empty, with the diesel reserve set to 20%.")
  expect table_in(player.screen())[1].starts_with("1 Jan 17:15 15 min P Peak drained battery")
}
