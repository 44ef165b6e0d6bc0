// The keys that move a year on, and the orders that its steps are run with.
import ./player { Player, Summary, down, enter, new_policy, right, space, start, up }
import ./screens { rows_of }

test "the year runs at the speed that's shown, and not while it's paused" {
  var player = Player {}
  expect player.press(enter).contains("1 Jan 00:00  6 h/s")
  player.wait(1s)
  expect player.press("+").contains("1 Jan 06:00  1 d/s")
  player.wait(1s)
  expect player.press(space).contains("2 Jan 06:00 paused")
  player.wait(1s)
  expect player.press(".").contains("2 Jan 06:15 paused")
  expect player.press("{space}---").contains(" 1 h/s") and player.press("++++").contains(" 7 d/s")
}

test "each speed runs as much in a second as its name says" {
  (keys, title, hours) =
    each(("-", "1 h/s", 1), ("", "6 h/s", 6), ("+", "1 d/s", 24), ("==", "7 d/s", 168))
  var player = Player {}
  expect player.press("{enter}{keys}").contains(title)
  player.wait(1s)
  expect player.now() == 1 + hours * 4
}

test "z goes round the zooms" {
  var player = Player {}
  hourly = player.press(start)
  expect hourly.contains("╵12:00") and player.press("z").contains("╵4 Jan")
  expect player.press("z").contains("╵03:00") and player.press("z") == hourly
}

test "b stops at the next blackout, and shows who was cut and why" {
  var player = Player {}
  screen = player.press("{enter}b")
  expect screen.contains("CUT BY") and screen.contains("Blackouts     1 (15 min)")
  expect screen.contains("paused") and screen.contains("↳ ")
}

test "each b stops in the first step of one more blackout, and selects it" {
  set_time_limit(120s)
  var player = Player {}
  _ = player.press(enter)
  for at in 0..3 {
    _ = player.press("b")
    blackouts = player.logbook().blackouts
    expect blackouts.size == at + 1 and player.playback().blackout == at
    expect blackouts[at].start == player.now() - 1
  }
}

test "b runs the year to its end if there's no blackout to stop at" {
  set_time_limit(120s)
  var player = Player {}
  player.set(:batteries, "12")
  report = rows_of(player.press("{start}b"))
  for beginning in ["Fuel used 252,672 L ", "Blackouts 0 lasting"] {
    expect report.any(row => row.starts_with(beginning))
  }

  expect player.screen().contains("The year is over")
  expect player.press("3").contains("Nobody has been cut this year.")
  expect player.finish()
    is Summary { cost: "$585,008", costs: "$206,000 equipment, $379,008 fuel, $0 cuts", .. }
}

test "orders can change during the year, and turbines can't" {
  var player = Player {}
  screen = player.press("{enter}{right}{up}{right}")
  expect player.app.choices.policy.diesel_reserve == 25
  expect screen.contains("Freezer priority ‹  2nd ›") and not screen.contains("Turbines")
}

test "during a year, ↓ goes round the orders, from the diesel reserve" {
  var player = Player {}
  _ = player.press(enter)
  for dial in [
    Dial.diesel_reserve,
    :job_reserve,
    :last_reserve,
    :homes,
    :dairy,
    :freezer,
    :diesel_reserve,
  ] {
    expect player.selected_dial().title == dial.title
    _ = player.press(down)
  }
}

test "the orders on the dials are the ones that steps are run with, however time moves on" {
  set_time_limit(120s)
  var player = Player {}
  _ = player.press(enter)
  player.set_new_policy()
  screen = player.screen()
  for row in [
    "Diesel reserve      25%",
    "Job reserve         55%",
    "Last reserve        10%",
    "Homes priority      2nd",
    "Dairy priority      3rd",
    "Freezer priority ‹  1st ›",
  ] {
    expect screen.contains(row)
  }

  // With no key, it's the clock that moves the year on.
  _ = player.press(each("", ".", "b", "e"))
  player.wait(1s)
  records = player.logbook().records
  expect records.size > 1 and records[0].policy == Policy {}
  expect records[1..].all(record => record.policy == new_policy)
}
