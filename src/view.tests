// What's shared by every screen: the questions, the help, and fitting the terminal.
import ./choices { Dial, policy_dials }
import ./equipment { Equipment }
import ./player { Player, down, enter, escape, left, right, space, start, up }
import ./screens { rows_of }
import ./year { Plan }

test "a year that isn't over is abandoned only after y, and waits for the answer" {
  var player = Player {}
  expect player.press("{enter}n").contains("Abandon this year?")
  player.wait(1s)
  expect not player.press(escape).contains("Abandon") and player.now() == 1
  expect player.press("ny").contains("start the year")
}

test "q does nothing while abandoning is asked about, and quits at once afterward" {
  var player = Player {}
  asking = player.press("{start}n")
  expect asking.contains("Abandon this year?") and player.press("q") == asking
  expect player.press("y").contains("start the year") and not player.session.has_quit()
  _ = player.press("q")
  expect player.session.has_quit()
}

const quit_question = "Quit and lose these years?"

test "q quits at once if there's nothing to lose" {
  var player = Player {}
  _ = player.press(each("q", "?q", "{enter}nyq", "sq"))
  expect player.session.has_quit()
}

test "q asks on every page of a year that's under way, and nothing happens until it's answered" {
  set_time_limit(120s)
  var player = Player {}
  page = player.press("{enter}bbb{space}{each("1", "2", "3", "3{enter}", "4", "?")}")
  (now, choices) = (player.now(), player.app.choices)
  asking = player.press("q")
  expect asking.contains(quit_question)

  player.wait(1s)
  for key in "e b . + - ] [ z n ? q 1 2 3 4 \t".split(' ').list()
      + [enter, space, up, down, left, right] {
    expect player.press(key) == asking
  }

  expect player.press(escape) == page and not player.session.has_quit()
  expect player.now() == now and player.app.choices == choices

  // The year goes on, unless it's waiting for the help.
  player.wait(1s)
  expect (player.now() > now) != player.app.is_showing_help
  _ = player.press("qy")
  expect player.session.has_quit()
}

test "q asks once a year is finished, even on the build screen" {
  set_time_limit(120s)
  var player = Player {}
  page = player.press(each("{enter}e", "{enter}en", "{enter}en{enter}ny"))
  asking = player.press("q")
  expect asking.contains(quit_question) and player.press("{right}{down}{enter}") == asking
  expect player.press(escape) == page and not player.session.has_quit()
  _ = player.press("qy")
  expect player.session.has_quit()
}

test "the year waits while the help is open" {
  var player = Player {}
  screen = player.press("{enter}?")
  expect screen.contains("takes an hour to warm up") and screen.contains("build for a new year")
  player.wait(1s)
  expect player.press(escape).contains("Orders for the operator") and player.now() == 1
}

test "the help is whole at 80 by 24, and it and the hints say that the reserves add up" {
  var player = Player {}
  player.select(:diesel_reserve)
  expect player.screen().contains("added to the last reserve.")
  player.select(:last_reserve)
  expect player.screen().contains("The diesel reserve adds to it.")

  screen = player.press("?")
  expect screen.contains("the last reserve add up") and not screen.contains("…")
  expect screen.contains("The task") and screen.contains("build for a new year, and quit")
  expect screen.contains("study which diesel reserve is cheapest")
  expect rows_of(screen).has("] [ hire a battery, or send one back, losing charge that won't fit")
}

test "no text is cut off at 80 by 24, on the smallest island, the first or the largest" {
  set_time_limit(120s)
  equipment = each(Equipment {}, Choices {}.plan.equipment, Equipment {
    turbines: 99,
    solar_fields: 99,
    batteries: 99,
  })

  var player = Player { app: App { choices: Choices { plan: Plan { equipment } } } }
  for _ in Dial.all { expect not player.press(down).contains("…") }
  expect not player.press(enter).contains("…")
  for _ in 0..200 { expect not player.press(".").contains("…") }
  for keys in ["e", "1", "z", "z", "3", enter, "4", "n"] {
    expect not player.press(keys).contains("…")
  }
}

test "any keys can be pressed, on a screen of any size" (choices: List<u8>, columns: u8, rows: u8) {
  set_time_limit(120s)
  var player = Player { session: ui.Session.new((Int(columns), Int(rows))) }
  _ = player.press(each("{enter}b", "s"))
  for choice in choices.first_items(30) {
    events = player.session.active_events()
    player.session.send_event(events[choice % events.size])
    player.wait(125ms)
    if player.app.screen is :year(playback) { expect policy_dials.has(playback.dial) }
  }
}
