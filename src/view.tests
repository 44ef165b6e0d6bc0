import ./choices { Choices, Dial }
import ./costs { Prices }
import ./equipment { Equipment }
import ./fixtures { number_in, step_at, tally }
import ./player {
  Player, Summary, details_in, down, enter, escape, foot_of, left, right, space, start, story_in,
  table_in, up,
}
import ./screens { row_of, rows_of }
import ./year { Plan }

test "a year that isn't over is abandoned only after y, and waits for the answer" {
  var player = Player {}
  expect player.press("{enter}n").contains("Abandon this year?")
  player.wait(1s)
  expect not player.press(escape).contains("Abandon") and player.now() == 1
  expect player.press("ny").contains("start the year")
}

const quit_question = "Quit and lose these years?"

test "q quits at once if there's nothing to lose" {
  var player = Player {}
  _ = player.press(each("q", "?q", "{enter}nyq", "sq"))
  expect player.session.has_quit()
}

test "q asks on every page of a year that's under way, and nothing happens until it's answered" {
  set_time_limit(120s)
  var player = Player {}
  page = player.press("{enter}bbb{space}{each("1", "2", "3", "3{enter}", "4", "?")}")
  (now, choices) = (player.now(), player.app.choices)
  asking = player.press("q")
  expect asking.contains(quit_question)

  player.wait(1s)
  for key in "e b . + - ] [ z n ? q 1 2 3 4 \t".split(' ').list()
      + [enter, space, up, down, left, right] {
    expect player.press(key) == asking
  }

  expect player.press(escape) == page and not player.session.has_quit()
  expect player.now() == now and player.app.choices == choices

  // The year goes on, unless it's waiting for the help.
  player.wait(1s)
  expect (player.now() > now) != player.app.is_showing_help
  _ = player.press("qy")
  expect player.session.has_quit()
}

test "q asks once a year is finished, even on the build screen" {
  set_time_limit(120s)
  var player = Player {}
  page = player.press(each("{enter}e", "{enter}en", "{enter}en{enter}ny"))
  asking = player.press("q")
  expect asking.contains(quit_question) and player.press("{right}{down}{enter}") == asking
  expect player.press(escape) == page and not player.session.has_quit()
  _ = player.press("qy")
  expect player.session.has_quit()
}

test "the first lesson in README.md goes as it says" {
  set_time_limit(120s)
  var player = Player {}
  report = rows_of(player.press("{enter}e"))
  for beginning in [
    "Blackouts 12 lasting",
    "D Diesel was too small 0 ",
    "L Last reserve was kept 0 ",
    "O Operator misjudged 0 ",
  ] {
    expect report.any(row => row.starts_with(beginning))
  }

  years = table_in(player.press("n{enter}{right.repeat(10)}e4"))
  expect years[0].starts_with("2 3/4/2 1 fair 70%") and years[1].starts_with("1 3/4/2 1 fair 20%")

  [first, safer] = player.app.outcomes() else panic("two years were run")
  expect safer.blackouts < first.blackouts
  expect safer.totals.fuel_milliliters > first.totals.fuel_milliliters
}

test "the year waits while the help is open" {
  var player = Player {}
  screen = player.press("{enter}?")
  expect screen.contains("takes an hour to warm up") and screen.contains("build for a new year")
  player.wait(1s)
  expect player.press(escape).contains("Orders for the operator") and player.now() == 1
}

test "the help is whole at 80 by 24, and it and the hints say that the reserves add up" {
  var player = Player {}
  player.select(:diesel_reserve)
  expect player.screen().contains("added to the last reserve.")
  player.select(:last_reserve)
  expect player.screen().contains("The diesel reserve adds to it.")

  screen = player.press("?")
  expect screen.contains("the last reserve add up") and not screen.contains("…")
  expect screen.contains("The task") and screen.contains("build for a new year, and quit")
  expect screen.contains("study which diesel reserve is cheapest")
  expect rows_of(screen).has("] [ hire a battery, or send one back, losing charge that won't fit")
}

test "no text is cut off at 80 by 24, on the smallest island, the first or the largest" {
  set_time_limit(120s)
  equipment = each(Equipment {}, Choices {}.plan.equipment, Equipment {
    turbines: 99,
    solar_fields: 99,
    batteries: 99,
  })

  var player = Player { app: App { choices: Choices { plan: Plan { equipment } } } }
  for _ in Dial.all { expect not player.press(down).contains("…") }
  expect not player.press(enter).contains("…")
  for _ in 0..200 { expect not player.press(".").contains("…") }
  for keys in ["e", "1", "z", "z", "3", enter, "4", "n"] {
    expect not player.press(keys).contains("…")
  }
}

test "any keys can be pressed, on a screen of any size" (choices: List<u8>, columns: u8, rows: u8) {
  set_time_limit(120s)
  var player = Player { session: ui.Session.new((Int(columns), Int(rows))) }
  _ = player.press(each("{enter}b", "s"))
  for choice in choices.first_items(30) {
    events = player.session.active_events()
    player.session.send_event(events[choice % events.size])
    player.wait(125ms)
    expect player.app.dials().has(player.app.dial)
  }
}

fn Player.years_studied(self) -> Int {
  @app.study.map(study => study.outcomes.size) else panic("no study")
}

// Lets the study run until it has finished this many years, and returns the screen.
fn Player.study_until(edit self, years: Int) -> Text {
  while @years_studied() < years { @wait(125ms) }
  @screen()
}

// Under the title bar, four rows say what's studied. Then come the table's headings.
fn subject_in(screen: Str) -> List<Text> { rows_of(screen)[1..5] }

fn headings_in(screen: Str) -> Text { rows_of(screen)[5] }

// Returns the table's rows, from 0% to 100%.
fn reserves_in(screen: Str) -> List<Text> { rows_of(screen)[6..17] }

fn reserve_row(screen: Str, percent: Int) -> Text { reserves_in(screen)[percent / 10] }

fn wins_in(screen: Str) -> Text {
  reserves_in(screen).map(row => row.words().get(8) else panic("{row} has no wins")).join(" ")
}

// The three dials are just above a row of advice and the line of keys.
fn prices_in(screen: Str) -> List<Text> { rows_of(screen)[19..22] }

test "s opens the study from the build screen, and from nowhere else" {
  var player = Player {}
  before = player.press(each("?", start, "{start}2", "{start}3", "{start}4", "{start}n"))
  expect player.press("s") == before and player.app.study is none
}

test "the study names what's on the dials" {
  var player = Player {}
  expect player.screen().contains("s study")
  player.set(:solar_fields, "5")
  player.set(:batteries, "1")
  player.set(:weather, "2")
  player.set(:quality, "poor")
  player.set_new_policy()
  screen = player.press("s")
  expect subject_in(screen) == [
    "Study of the diesel reserve: 0 of 55 years run",
    "3 turbines, 5 solar fields and 1 battery",
    "Weathers 3 to 7, with a poor forecast",
    "Job reserve 55%, last reserve 10%, priorities freezer, homes, dairy",
  ]
  expect headings_in(screen) == "Reserve Mean fuel Mean cut Most cut Mean cost Wins Extra"
}

test "the study runs only while its page is showing and nothing is asked" {
  set_time_limit(120s)
  (away, back) = each((escape, "s"), ("?", escape), ("q", escape))
  var player = Player {}
  _ = player.press("{enter}ens")
  page = player.study_until(1)
  _ = player.press(away)
  player.wait(5s)
  expect player.press(back) == page and subject_in(page)[0].contains("1 of 55")
  player.wait(5s)
  expect player.years_studied() > 1 and player.app.outcomes().size == 1
}

test "s starts afresh only if a dial other than the diesel reserve isn't as it was" {
  set_time_limit(120s)
  var player = Player {}
  _ = player.press("s")
  _ = player.study_until(1)
  _ = player.press(escape)

  // A dial is given each of its readings in turn, on the build screen or in a year that's
  // abandoned.
  (dial, readings, is_in_year, years_kept) = each(
    (Dial.diesel_reserve, "25%", false, 1),
    (Dial.turbines, "4 3", false, 1),
    (Dial.diesel_reserve, "25%", true, 1),
    (Dial.weather, "2", false, 0),
    (Dial.job_reserve, "65%", true, 0),
  )
  if is_in_year { _ = player.press(enter) }
  for reading in readings.words() { player.set(dial, reading) }
  if is_in_year { _ = player.press("ny") }
  expect player.press("s").contains(": {years_kept} of 55")
}

test "the first island's study can be left and taken up again, and advises 30%" {
  set_time_limit(300s)
  var player = Player {}
  _ = player.press("s")
  expect reserve_row(player.study_until(4), 0) == "0%"

  unfinished = player.study_until(14)
  expect reserve_row(unfinished, 0) == "0% 269,257 L 2,572 kWh 2,932 kWh $568,675"
  expect reserve_row(unfinished, 20) == "20%" and reserve_row(unfinished, 30) == "30%"
  expect subject_in(unfinished)[0].contains("14 of 55")
  expect player.press(enter) == unfinished
  expect rows_of(player.press(escape)).any(row => row.starts_with("Diesel reserve 20%"))
  expect player.press("s") == unfinished
  all_but_one = player.study_until(54)
  expect not all_but_one.contains("best") and not all_but_one.contains("█")

  finished = player.study_until(55)
  expect subject_in(finished)[2] == "Weathers 2 to 6, with a fair forecast"
  expect [0, 20, 30, 50, 100].map(percent => reserve_row(finished, percent)) == [
    "0% 269,257 L 2,572 kWh 2,932 kWh $568,675 0 $21,712 ██████████▊",
    "20% 271,072 L 376 kWh 448 kWh $547,658 0 $695 ▍",
    "30% 271,820 L 238 kWh 294 kWh $546,963 5 $0 best",
    "50% 273,403 L 145 kWh 179 kWh $548,069 0 $1,106 ▋",
    "100% 288,504 L 56 kWh 115 kWh $569,373 0 $22,410 ███████████",
  ]
  expect wins_in(finished) == "0 0 0 5 0 0 0 0 0 0 0" and finished.count("best") == 1
  expect not finished.contains("…") and not player.app.has_years_to_lose()

  // The advice is tried on the dial's own weather, and the study is kept meanwhile.
  building = rows_of(player.press(enter))
  expect ["Diesel reserve 30%", "Weather 1"].all(dial => building.any(row => row.starts_with(dial)))
  page_4 = player.press("{enter}e4")
  years = table_in(page_4)
  expect years[0].starts_with("1 3/4/2 1 fair 30%") and years[0].ends_with(" $541,223")
  expect years[1] == ""
  expect details_in(page_4).costs == "Costs $136,000 equipment, $400,003 fuel, $5,220 cuts"
  expect player.press("ns") == finished

  // New prices need no time to pass. First, a kWh that's cut from homes goes up to $100.
  dear = player.press(right.repeat(16))
  expect reserve_row(dear, 60).ends_with(" $550,693 1 $0 best")
  expect wins_in(dear) == "0 0 0 1 1 1 1 0 1 0 0"
  expect rows_of(player.press(escape))
    .any(row => row.starts_with("1 3/4/2") and row.ends_with(" $550,891"))

  // Then each of the three prices goes down to $0.
  _ = player.press("s")
  free = player.press("{left.repeat(20)}{down}".repeat(3))
  expect reserve_row(free, 0).ends_with(" $539,885 5 $0 best")
  for at, row in reserves_in(finished) {
    amounts = row.cut('$').0
    expect reserves_in(dear)[at].starts_with(amounts) and reserves_in(free)[at].starts_with(amounts)
  }

  _ = player.press(enter)
  expect player.app.choices.policy.diesel_reserve == 0
}

test "each price has a dial of its own, which goes from $0 to $100 by $5" {
  var player = Player {}
  expect prices_in(player.press("s")) == ["Homes ‹ $20 ›", "Dairy $15", "Freezer $10"]
  _ = player.press(right.repeat(30))
  _ = player.press("{up}{left.repeat(30)}")
  turned = player.press("{up}{right}")
  expect prices_in(turned) == ["Homes $100", "Dairy ‹ $20 ›", "Freezer $0"]
  expect player.app.prices == Prices { homes: 100, dairy: 20, freezer: 0 }
  expect player.app.choices == Choices {}

  // They outlast the study that they were set in.
  _ = player.press(escape)
  expect prices_in(player.press("{right}s")) == prices_in(turned)
}

test "a price changes the cost of a year, whenever it was run, and nothing else about it" {
  set_time_limit(120s)
  var player = Player {}
  _ = player.press("{enter}ens{right.repeat(16)}")
  _ = player.press(escape)
  page_4 = player.press("{enter}e4")
  years = table_in(page_4)
  [earlier, later] = player.app.outcomes() else panic("two years were run")
  expect earlier == later and years[0].trim_prefix("2 ") == years[1].trim_prefix("1 ")
  expect not years[1].ends_with("$541,900")
  expect details_in(page_4).prices.starts_with("Prices $100 homes, $15 dairy")
}

// Returns the number of batteries on the live page after these keys.
fn Player.batteries_after(edit self, keys: Str) -> Int {
  (_, some(rest)) = @press(keys).cut_text("Batteries        [") else panic("it isn't the live page")
  number_in(rest.cut(']').0)
}

test "] hires a battery at once, and the next year starts from what was built" {
  set_time_limit(120s)
  var player = Player {}
  expect player.press("{enter}b").contains("13 Jan 18:30 paused")
    and player.now() == step_at("13 Jan 18:45")
  expect player.batteries_after("") == 2 and player.batteries_after("]") == 3
  expect not player.screen().contains("…")
  expect player.finish() == Summary {
    built: "3/4/2",
    fuel: "264,328 L",
    blackouts: "4 (4 h 30)",
    cost: "$541,350",
    costs: "$142,755 equipment, $396,492 fuel, $2,103 cuts",
    batteries: "2 to 3",
  }

  expect rows_of(player.press("n")).any(row => row.starts_with("Batteries 2"))
  expect player.app.choices == Choices {} and player.batteries_after(enter) == 2
}

test "[ sends a battery back from the report" {
  set_time_limit(120s)
  var player = Player {}
  expect player.press("{enter}bbbbbb").contains("26 Apr 17:45")
  _ = player.press("2[")
  expect player.finish() == Summary {
    built: "3/4/2",
    fuel: "267,947 L",
    blackouts: "38 (17 h 45)",
    cost: "$542,540",
    costs: "$131,220 equipment, $401,920 fuel, $9,400 cuts",
    batteries: "1 to 2",
  }

  expect tally(player.logbook()) == "F 24, O 7, P 2, S 5"
}

test "hired batteries give their power in the very next step" {
  set_time_limit(120s)
  var player = Player {}
  storm = player.press("{enter}bbbb")
  expect storm.contains("27 Jan 05:30") and storm.contains("Freezer     CUT BY 11 kW")
  if each(true, false) {
    screen = player.press("]].")
    expect screen.contains("27 Jan 05:45") and screen.contains(" 52750 discharged")
    expect not screen.contains("CUT BY") and rows_of(screen).any(row => row.ends_with("Battery 1%"))
  } else {
    screen = player.press(".")
    expect screen.contains(" 50000 discharged") and screen.contains("CUT BY")
  }
}

test "[ stops at no batteries, and an earlier blackout keeps its cause and its story" {
  set_time_limit(120s)
  var player = Player {}
  story = story_in(player.press("{enter}b3"))
  expect story.contains("the battery had too little charge. The battery ran empty")
  expect player.batteries_after("[[[1") == 0
  expect player.finish() == Summary {
    built: "3/4/2",
    fuel: "281,818 L",
    blackouts: "223 (184 h 15)",
    cost: "$591,342",
    costs: "$122,490 equipment, $422,728 fuel, $46,124 cuts",
    batteries: "0 to 2",
  }

  expect tally(player.logbook()) == "D 94, F 100, O 22, P 1, S 6"
  list = player.press("3")
  expect table_in(list)[0].starts_with("13 Jan 18:30")
  expect table_in(list)[0].contains("P Peak drained battery") and story_in(list) == story
}

test "a battery that's hired for some months is paid for in just those" {
  set_time_limit(120s)
  var player = Player {}
  expect player.press("{enter}b]bbb").contains("10 Oct 08:00")
  _ = player.press("[")
  expect player.finish() == Summary {
    built: "3/4/2",
    fuel: "264,908 L",
    blackouts: "8 (5 h 45)",
    cost: "$541,953",
    costs: "$141,170 equipment, $397,363 fuel, $3,420 cuts",
    batteries: "2 to 3",
  }
}

test "presses that cancel out change nothing, and nor do those after the year's end" {
  set_time_limit(120s)
  var player = Player {}, untouched = Player {}
  _ = player.press("{enter}b{each("][", "[]")}")
  _ = untouched.press("{enter}b")
  finished = player.finish()
  expect finished == untouched.finish() and player.logbook() == untouched.logbook()
  expect finished.cost == "$541,900" and finished.batteries == "2"
  expect player.batteries_after("]1") == 2 and player.batteries_after("[") == 2
  expect player.finish() == finished
}

test "hiring the first batteries turns a diesel that's too small into a peak" {
  set_time_limit(120s)
  var player = Player {}
  player.set(:batteries, "0")
  screen = player.press("{enter}b")
  expect screen.contains("1 Jan 17:00") and screen.contains("↳ Diesel was too small")
  next = player.press("]]].")
  expect next.contains("1 Jan 17:15") and next.contains("↳ Peak drained battery")
  expect player.logbook().blackouts.last()?.start == player.now() - 1
  expect player.finish() == Summary {
    built: "3/4/0",
    fuel: "264,262 L",
    blackouts: "6 (5 h 45)",
    cost: "$541,678",
    costs: "$142,959 equipment, $396,393 fuel, $2,326 cuts",
    batteries: "0 to 3",
  }
}

test "] stops at 99 batteries, and [ does nothing under a question or the help" {
  var player = Player {}
  player.set(:batteries, "99")
  expect player.batteries_after("{start}]") == 99
  _ = player.press("{each("q", "n", "?")}[")
  expect player.batteries_after(escape) == 99 and player.batteries_after("[") == 98
}

test "the batteries that are chosen on any page are in every later step, however time moves on" {
  set_time_limit(120s)
  var player = Player {}
  _ = player.press("{enter}{each("1", "2", "3", "4")}]]][{each("", ".", "b")}")
  player.wait(1s)
  records = player.logbook().records
  expect records.size > 1 and records[0].batteries == 2
  expect records[1..].all(record => record.batteries == 4)
}

test "the charge of full batteries that are sent back is in the live page's books and the report's" {
  var player = Player {}
  player.set(:turbines, "99")
  _ = player.press(start)
  while player.logbook().totals.flows.stored < 200_000 { _ = player.press(".") }
  before = player.logbook().totals.flows
  expect before.discharged == 0

  balance = row_of(player.press("[[."), "Wh:")
  expect balance.contains("+ 200000 discharged =") and balance.contains("+ 200000 lost")
  [stored, lost, discharged] = foot_of(player.press("2"), 3) else panic("it has three rows")
  expect stored.contains("Stored 200,000") and discharged.starts_with("Battery 200,000 ")
  expect lost.contains("Lost {(before.lost + 200_000).with_commas()}")
}

test "the diesel stays on in a storm that the operator expects to drop" {
  set_time_limit(120s)
  var player = Player {}
  player.set(:weather, "38")
  _ = player.press("{start}bbbb")
  storm = player.press(".".repeat(1486))
  expect storm.contains("27 Oct 09:30") and storm.contains("25.6 m/s")
  expect storm.contains("Operator: Running the diesel.")
  expect rows_of(storm).any(row => row.ends_with("Diesel 60 kW"))

  later = player.press("....")
  expect later.contains("27 Oct 10:30") and not later.contains("CUT BY")
  expect rows_of(later).any(row => row.ends_with("Diesel 172 kW"))
  expect player.finish()
    is Summary { built: "3/4/2", fuel: "283,342 L", blackouts: "5 (1 h 45)", cost: "$562,519", .. }
  fifth = table_in(player.press("3"))[4]
  expect fifth.starts_with("27 Oct 19:00") and fifth.contains("S Storm stopped turbines")
}

test "a diesel that's running when a storm comes stays on" {
  set_time_limit(120s)
  var player = Player {}
  player.set(:weather, "18")
  _ = player.press(start)
  expect player.finish()
    is Summary { built: "3/4/2", fuel: "251,088 L", blackouts: "9 (3 h 30)", cost: "$515,011", .. }

  records = player.logbook().records[step_at("25 Oct 13:00")..step_at("25 Oct 14:00")]
  expect records.map(record => record.sky.wind >= 250) == [false, true, true, true]
  expect records.all(record => record.diesel is :running and record.flows.cut.total() == 0)
}

test "the story of a cut that follows [ says so, and its cause is as it was" {
  var player = Player {}
  expect player.press("{start}{".".repeat(391)}").contains("5 Jan 01:45")
  expect story_in(player.press("[[.3")).ends_with(
    "The diesel wasn't warm yet. There was no battery. A battery had just been sent back."
  )
  expect table_in(player.screen())[0].starts_with("5 Jan 02:00 15 min O Operator misjudged")
}

test "a story tells of a battery that went an hour before, but no earlier" {
  (steps, ending) = each(
    (62, "There was no battery. A battery had just been sent back."),
    (61, "There was no battery."),
  )
  var player = Player {}
  player.set(:batteries, "0")
  expect story_in(player.press("{start}{".".repeat(steps)}].[.b3")).ends_with(ending)
  expect table_in(player.screen())[0].starts_with("1 Jan 17:00 15 min D Diesel was too small")
}

test "the story of a peak that drained a full battery doesn't say to charge it" {
  var player = Player {}
  player.set(:batteries, "1")
  player.set(:diesel_reserve, "100%")
  expect story_in(player.press("{start}b3")).ends_with(
    "The diesel was flat out, and the battery had too little charge. "
      + "The battery ran empty, with the diesel reserve set to 100%."
  )
  expect table_in(player.screen())[0].starts_with("13 Jan 18:15 15 min P Peak drained battery")
}

test "a forecast that's out by under 1 kW isn't called wrong, and an F's story shows the error" {
  set_time_limit(120s)
  var player = Player {}
  player.set(:solar_fields, "1")
  player.set(:batteries, "0")
  player.set(:weather, "6")
  player.set(:quality, "good")
  _ = player.press(enter)
  expect player.finish().blackouts == "240 (255 h)"

  blackouts = player.logbook().blackouts
  expect blackouts.any(blackout => {
    (blackout.start, blackout.steps(), blackout.cause) == (step_at("29 Jan 09:15"), 4, :misjudged)
  })

  at = blackouts.find_where(blackout => blackout.start == step_at("7 Feb 07:15"))
    else panic("none began")
  expect blackouts[at].cause == :wrong_forecast
  expect story_in(player.press("3{down.repeat(at)}"))
    .contains("The forecast had said 236 kW, but 5°C was forecast and 4°C came.")
}

test "batteries that never had any charge didn't run empty" {
  var player = Player {}
  player.set(:batteries, "0")
  expect story_in(player.press("{start}b]]].3{down}"))
    .ends_with("The battery was empty, with the diesel reserve set to 20%.")
  expect table_in(player.screen())[1].starts_with("1 Jan 17:15 15 min P Peak drained battery")
}
