import ./blackouts { Cause }
import ./fixtures { BusyJanuary, eventful_year, step_at, year_after }
import ./operator { Policy }
import ./player { Player, down, enter, up }
import ./screens { rendered, rows_of }
import ./year { Year }

fn Playback.screen(self, keys: Str, size: (Int, Int)) -> Text {
  rendered(:blackouts_page(self), size, keys).text()
}

// A page of this many rows ends with four for the story.
fn story_on(page: Str, rows: Size) -> Text { rows_of(page)[rows - 4..].join(" ").trim() }

fn cut_text(cut: Size) -> Text {
  if cut == 0 { "-" } else { energy_text(cut) }
}

table listed_as(cause: Cause) -> Str {
  :wrong_forecast => "F Forecast was wrong"
  :misjudged      => "O Operator misjudged"
  :storm          => "S Storm stopped turbines"
  :overload       => "D Diesel was too small"
  :peak           => "P Peak drained battery"
  :kept_back      => "L Last reserve was kept"
}

test "every blackout of a year is listed, with each customer's cut under its own name" {
  set_time_limit(120s)
  var playback = Playback { year: eventful_year(batteries: each(2, 0)) }
  count = playback.year.logbook.blackouts.size
  rows = rows_of(playback.screen("", (80, count + 6)))
  expect rows[0] == "Began Lasted Cause Homes Dairy Freezer"
  for at, blackout in playback.year.logbook.blackouts {
    (start, cut) = (blackout.start, blackout.cut)
    expect rows[1 + at]
      == "{date_text(start)} {time_text(start)} {duration_text(blackout.end - start)} "
        + "{listed_as(blackout.cause)} "
        + "{cut_text(cut.homes)} {cut_text(cut.dairy)} {cut_text(cut.freezer)}"
  }
}

test "the story and the graphs are of the blackout that's selected" {
  set_time_limit(120s)
  var playback = Playback { year: eventful_year() }
  list = playback.screen(down.repeat(3), (80, 24))
  logbook = playback.year.logbook
  selected = logbook.blackouts[3]
  expect story_on(list, rows: 24) == story_of(selected, logbook)

  graphed = rendered(:graphs(playback.year, selected.start, :quarter_hour), (80, 21))
  expect playback.screen("{down.repeat(3)}{enter}", (80, 27)).contains(graphed.text())
}

// The frame takes two of the 24 rows.
test "every story of a year is whole at 80 by 24, under the list or the graphs" {
  set_time_limit(120s)
  var playback = Playback { year: eventful_year(batteries: each(2, 0)) }
  for at in 0..playback.year.logbook.blackouts.size {
    playback.blackout = at
    playback.is_graphing_blackout = at % 2 == 0
    screen = playback.screen("", (80, 22))
    logbook = playback.year.logbook
    expect story_on(screen, rows: 22) == story_of(logbook.blackouts[at], logbook)
    expect not screen.contains("…")
  }
}

test "a month's longest story is whole at 80 by 24" (january: BusyJanuary) {
  set_time_limit(120s)
  year = january.run()
  stories = year.logbook.blackouts.map(blackout => story_of(blackout, year.logbook))
  if stories.find_max_by(told => told.size) is some(longest) {
    var playback = Playback { year, blackout: longest, is_graphing_blackout: true }
    expect story_on(playback.screen("", (80, 22)), rows: 22) == stories[longest]
  }
}

// Returns the row and the story of the blackout that begins at this time.
fn row_and_story(year: Year, began: Str) -> (Text, Text) {
  blackout = year.logbook.blackouts.first_where(blackout => blackout.start == step_at(began))
    else panic("no blackout began then")
  (
    [0, 1, 2].map(column => cell_text(blackout, column)).join(", "),
    story_of(blackout, year.logbook),
  )
}

test "the story of a misjudgment has what was forecast, what was expected and what came" {
  year = year_after(step_at("24 Feb 03:15"), policy: Policy { diesel_reserve: 0 })
  (row, told) = row_and_story(year, "24 Feb 01:15")
  expect row == "24 Feb 01:15, 30 min, O Operator misjudged"
  expect told.contains(
    "Wind and sun gave 96 kW, and an hour before, the operator had expected 128 kW. "
      + "The forecast had said 61 kW. The diesel"
  )
}

test "the story of a forecast that had the wind and sun right gives the temperatures" {
  year = year_after(step_at("29 Mar 02:45"), policy: Policy { diesel_reserve: 0 })
  (row, told) = row_and_story(year, "29 Mar 00:45")
  expect row == "29 Mar 00:45, 45 min, F Forecast was wrong"
  expect told.contains("Wind and sun gave 104 kW")
  expect told.contains("The forecast had said 104 kW, but 8°C was forecast and 7°C came.")
}

test "each blackout is listed with its cause, and can be seen on the graphs" {
  var player = Player {}
  expect player.press("{enter}3").contains("Nobody has been cut")
  list = player.press("bbb")
  for blackout in player.logbook().blackouts {
    began = "{date_text(blackout.start)} {time_text(blackout.start)}"
    expect list.lines().any(line => line.contains(began) and line.contains(blackout.cause.title))
  }

  expect player.press(enter).contains("Battery, %")
  expect player.press("{up}{up}") != player.press(down)
}
