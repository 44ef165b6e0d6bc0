// Hiring batteries with `]`, and sending them back with `[`, in the whole program.
import ./choices { Choices, Dial }
import ./fixtures { number_in, step_at, tally }
import ./player { Player, Summary, enter, escape, foot_of, start, story_in, table_in }
import ./screens { row_of, rows_of }

// Returns the number of batteries on the live page after these keys.
fn Player.batteries_after(edit self, keys: Str) -> Int {
  (_, some(rest)) = @press(keys).cut_text("Batteries        [") else panic("it isn't the live page")
  number_in(rest.cut(']').0)
}

test "] hires a battery at once, and the next year starts from what was built" {
  set_time_limit(120s)
  var player = Player {}
  expect player.press("{enter}b").contains("13 Jan 18:30 paused")
    and player.now() == step_at("13 Jan 18:45")
  expect player.batteries_after("") == 2 and player.batteries_after("]") == 3
  expect not player.screen().contains("…")
  expect player.finish() == Summary {
    built: "3/4/2",
    fuel: "264,328 L",
    blackouts: "4 (4 h 30)",
    cost: "$541,350",
    costs: "$142,755 equipment, $396,492 fuel, $2,103 cuts",
    batteries: "2 to 3",
  }

  expect rows_of(player.press("n")).any(row => row.starts_with("Batteries 2"))
  expect player.app.choices == Choices {} and player.batteries_after(enter) == 2
}

test "[ sends a battery back from the report" {
  set_time_limit(120s)
  var player = Player {}
  expect player.press("{enter}bbbbbb").contains("26 Apr 17:45")
  _ = player.press("2[")
  expect player.finish() == Summary {
    built: "3/4/2",
    fuel: "267,947 L",
    blackouts: "38 (17 h 45)",
    cost: "$542,540",
    costs: "$131,220 equipment, $401,920 fuel, $9,400 cuts",
    batteries: "1 to 2",
  }

  expect tally(player.logbook()) == "F 24, O 7, P 2, S 5"
}

test "hired batteries give their power in the very next step" {
  set_time_limit(120s)
  var player = Player {}
  storm = player.press("{enter}bbbb")
  expect storm.contains("27 Jan 05:30") and storm.contains("Freezer     CUT BY 11 kW")
  if each(true, false) {
    screen = player.press("]].")
    expect screen.contains("27 Jan 05:45") and screen.contains(" 52750 discharged")
    expect not screen.contains("CUT BY") and rows_of(screen).any(row => row.ends_with("Battery 1%"))
  } else {
    screen = player.press(".")
    expect screen.contains(" 50000 discharged") and screen.contains("CUT BY")
  }
}

test "[ stops at no batteries, and an earlier blackout keeps its cause and its story" {
  set_time_limit(120s)
  var player = Player {}
  story = story_in(player.press("{enter}b3"))
  expect story.contains("the battery had too little charge. The battery ran empty")
  expect player.batteries_after("[[[1") == 0
  expect player.finish() == Summary {
    built: "3/4/2",
    fuel: "281,818 L",
    blackouts: "223 (184 h 15)",
    cost: "$591,342",
    costs: "$122,490 equipment, $422,728 fuel, $46,124 cuts",
    batteries: "0 to 2",
  }

  expect tally(player.logbook()) == "D 94, F 100, O 22, P 1, S 6"
  list = player.press("3")
  expect table_in(list)[0].starts_with("13 Jan 18:30")
  expect table_in(list)[0].contains("P Peak drained battery") and story_in(list) == story
}

test "a battery that's hired for some months is paid for in just those" {
  set_time_limit(120s)
  var player = Player {}
  expect player.press("{enter}b]bbb").contains("10 Oct 08:00")
  _ = player.press("[")
  expect player.finish() == Summary {
    built: "3/4/2",
    fuel: "264,908 L",
    blackouts: "8 (5 h 45)",
    cost: "$541,953",
    costs: "$141,170 equipment, $397,363 fuel, $3,420 cuts",
    batteries: "2 to 3",
  }
}

test "presses that cancel out change nothing, and nor do those after the year's end" {
  set_time_limit(120s)
  var player = Player {}, untouched = Player {}
  _ = player.press("{enter}b{each("][", "[]")}")
  _ = untouched.press("{enter}b")
  finished = player.finish()
  expect finished == untouched.finish() and player.logbook() == untouched.logbook()
  expect finished.cost == "$541,900" and finished.batteries == "2"
  expect player.batteries_after("]1") == 2 and player.batteries_after("[") == 2
  expect player.finish() == finished
}

test "hiring the first batteries turns a diesel that's too small into a peak" {
  set_time_limit(120s)
  var player = Player {}
  player.set(:batteries, "0")
  screen = player.press("{enter}b")
  expect screen.contains("1 Jan 17:00") and screen.contains("↳ Diesel was too small")
  next = player.press("]]].")
  expect next.contains("1 Jan 17:15") and next.contains("↳ Peak drained battery")
  expect player.logbook().blackouts.last()?.start == player.now() - 1
  expect player.finish() == Summary {
    built: "3/4/0",
    fuel: "264,262 L",
    blackouts: "6 (5 h 45)",
    cost: "$541,678",
    costs: "$142,959 equipment, $396,393 fuel, $2,326 cuts",
    batteries: "0 to 3",
  }
}

test "] stops at 99 batteries, and [ does nothing under a question or the help" {
  var player = Player {}
  player.set(:batteries, "99")
  expect player.batteries_after("{start}]") == 99
  _ = player.press("{each("q", "n", "?")}[")
  expect player.batteries_after(escape) == 99 and player.batteries_after("[") == 98
}

test "the batteries that are chosen on any page are in every later step, however time moves on" {
  set_time_limit(120s)
  var player = Player {}
  _ = player.press("{enter}{each("1", "2", "3", "4")}]]][{each("", ".", "b")}")
  player.wait(1s)
  records = player.logbook().records
  expect records.size > 1 and records[0].batteries == 2
  expect records[1..].all(record => record.batteries == 4)
}

test "the charge of full batteries that are sent back is in the live page's books and the report's" {
  var player = Player {}
  player.set(:turbines, "99")
  _ = player.press(start)
  while player.logbook().totals.flows.stored < 200_000 { _ = player.press(".") }
  before = player.logbook().totals.flows
  expect before.discharged == 0

  balance = row_of(player.press("[[."), "Wh:")
  expect balance.contains("+ 200000 discharged =") and balance.contains("+ 200000 lost")
  [stored, lost, discharged] = foot_of(player.press("2"), 3) else panic("it has three rows")
  expect stored.contains("Stored 200,000") and discharged.starts_with("Battery 200,000 ")
  expect lost.contains("Lost {(before.lost + 200_000).with_commas()}")
}

test "the balance does without its spaces only in the step that's too long for them" {
  var player = Player {}
  for dial in [Dial.turbines, :solar_fields, :batteries] { player.set(dial, "99") }
  _ = player.press("{start}{".".repeat(20)}")
  expect row_of(player.press("{"[".repeat(99)}."), "Wh:")
    == "Wh: 274923 made+2194972 discharged = 72750 used+2194972 lost+202173 spilled"
  expect row_of(player.press("."), "Wh:") == "Wh: 274923 made = 72250 used + 202673 spilled"
}
