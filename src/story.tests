import ./fixtures { step_at }
import ./player { Player, down, enter, start, story_in, table_in, up }

test "the story of a cut that follows [ says so, and its cause is as it was" {
  var player = Player {}
  expect player.press("{start}{".".repeat(391)}").contains("5 Jan 01:45")
  expect story_in(player.press("[[.3")).ends_with(
    "The diesel wasn't warm yet. There was no battery. A battery had just been sent back."
  )
  expect table_in(player.screen())[0].starts_with("5 Jan 02:00 15 min O Operator misjudged")
}

test "a story tells of a battery that went an hour before, but no earlier" {
  (steps, ending) = each(
    (62, "There was no battery. A battery had just been sent back."),
    (61, "There was no battery."),
  )
  var player = Player {}
  player.set(:batteries, "0")
  expect story_in(player.press("{start}{".".repeat(steps)}].[.b3")).ends_with(ending)
  expect table_in(player.screen())[0].starts_with("1 Jan 17:00 15 min D Diesel was too small")
}

test "the story of a peak that drained a full battery doesn't say to charge it" {
  var player = Player {}
  player.set(:batteries, "1")
  player.set(:diesel_reserve, "100%")
  expect story_in(player.press("{start}b3")).ends_with(
    "The diesel was flat out, and the battery had too little charge. "
      + "The battery ran empty, with the diesel reserve set to 100%."
  )
  expect table_in(player.screen())[0].starts_with("13 Jan 18:15 15 min P Peak drained battery")
}

test "a forecast that's out by under 1 kW isn't called wrong, and an F's story shows the error" {
  set_time_limit(120s)
  var player = Player {}
  player.set(:solar_fields, "1")
  player.set(:batteries, "0")
  player.set(:weather, "6")
  player.set(:quality, "good")
  _ = player.press(enter)
  expect player.finish().blackouts == "240 (255 h)"

  blackouts = player.logbook().blackouts
  expect blackouts.any(blackout => {
    (blackout.start, blackout.steps(), blackout.cause) == (step_at("29 Jan 09:15"), 4, :misjudged)
  })

  at = blackouts.find_where(blackout => blackout.start == step_at("7 Feb 07:15"))
    else panic("none began")
  expect blackouts[at].cause == :wrong_forecast
  expect story_in(player.press("3{down.repeat(at)}"))
    .contains("The forecast had said 236 kW, but 5°C was forecast and 4°C came.")
}

test "batteries that never had any charge didn't run empty" {
  var player = Player {}
  player.set(:batteries, "0")
  expect story_in(player.press("{start}b]]].3{down}"))
    .ends_with("The battery was empty, with the diesel reserve set to 20%.")
  expect table_in(player.screen())[1].starts_with("1 Jan 17:15 15 min P Peak drained battery")
}

test "what a battery kept is rounded like any other figure, even to 0%" {
  var player = Player {}
  player.set(:diesel_reserve, "0%")
  player.set(:last_reserve, "5%")
  expect story_in(player.press("{start}bbbbb3")).ends_with(
    "The forecast had said 174 kW. The diesel wasn't warm yet. "
      + "The battery kept 0% for the first priority."
  )
  expect player.selected_row().starts_with("10 Jan 08:15 15 min F ")

  expect story_in(player.press(up.repeat(4))).ends_with(
    "There was enough for everyone, with the last reserve. "
      + "The battery kept 5% for the first priority."
  )
  expect player.selected_row().starts_with("1 Jan 18:45 ") and player.selected_row().contains(" L ")
}
