// Plays the whole program by its keys, with no terminal, and reads its pages at 80 by 24.
import extra/term_ui as ui
import extra/tui { Frame }
import ./app { App }
import ./calendar { Step }
import ./choices { Dial }
import ./customers { Priorities }
import ./logbook { Logbook }
import ./operator { Policy }
import ./playback { Playback }
import ./screens { rows_of }
import ./view

pub const up = "\x1b[A"
pub const down = "\x1b[B"
pub const right = "\x1b[C"
pub const left = "\x1b[D"
pub const enter = "\r"
pub const escape = "\x1b"
pub const space = " "

// This starts a year, and pauses it on 1 January at 00:00.
pub const start = "{enter}{space}"

pub data Player { app: App = App {}, session: ui.Session = ui.Session.new((80, 24)) }

pub fn Player.frame(edit self) -> Frame {
  edit app = @app
  @session.render((edit provider) => with ui.View = edit provider { view.show(edit app) })
}

pub fn Player.screen(edit self) -> Text { @frame().text() }

// Returns the screen after these keys.
pub fn Player.press(edit self, keys: Str) -> Text {
  @session.send_keys(keys)
  @screen()
}

// Lets time pass, in beats of a year's quickest timer.
pub fn Player.wait(edit self, time: Duration) {
  for _ in 0..time.ms() / 125 {
    @session.advance(125ms)
    _ = @frame()
  }
}

// Goes down the dials until this one is selected.
pub fn Player.select(edit self, dial: Dial) {
  for _ in Dial.all {
    if @selected_dial().title == dial.title { return }
    _ = @press(down)
  }

  panic("{dial.title} isn't on the screen")
}

// Selects a dial, and turns it one way and then the other until it has this reading.
pub fn Player.set(edit self, dial: Dial, reading: Str) {
  @select(dial)
  for key in [left, right] {
    while @selected_dial().reading != reading {
      before = @screen()
      if @press(key) == before { break }
    }
  }

  expect @selected_dial() == DialRow { title: dial.title, reading }
}

pub data DialRow { title: Text, reading: Text }

// During a year, the dials have graphs on their left.
pub fn Player.selected_dial(edit self) -> DialRow {
  (before, some(after)) = @screen().cut_text("‹") else panic("no dial is selected")
  dial = Dial.all.first_where(dial => before.trim_end().ends_with(dial.title))
    else panic("the selected dial has no title")
  DialRow { title: dial.title, reading: after.cut_text("›").0.trim() }
}

// Returns the row that's selected on page 3 or 4.
pub fn Player.selected_row(edit self) -> Text {
  rows_of(ui.highlighted_text(@frame())).last() else panic("nothing is selected")
}

// Each of these orders differs from a fresh program's.
pub const new_policy = Policy {
  diesel_reserve: 25,
  job_reserve: 55,
  last_reserve: 10,
  priorities: Priorities { first: :freezer, second: :homes, last: :dairy },
}

pub fn Player.set_new_policy(edit self) {
  @set(:diesel_reserve, "25%")
  @set(:job_reserve, "55%")
  @set(:last_reserve, "10%")
  @set(:freezer, "1st")
}

pub fn Player.playback(self) -> read Playback {
  :year(playback) = @app.screen else panic("there's no year")
  playback
}

pub fn Player.logbook(self) -> read Logbook { @playback().year.logbook }

// Returns the step that will be run next.
pub fn Player.now(self) -> Step { @playback().year.now() }

// What page 4 says of a year, apart from its weather, its orders and the power wasted.
pub data Summary {
  built: Text,
  fuel: Text,
  blackouts: Text,
  cost: Text,
  costs: Text,
  batteries: Text,
}

// Runs the year to its end, and turns to page 4.
pub fn Player.finish(edit self) -> Summary {
  page = @press("e4")
  words = table_in(page)[0].words().list()
  [_number, built, _weather, _quality, _reserve, fuel, liters, _wasted, _unit, .., cost] =
    words else panic("no year is listed")
  details = details_in(page)
  Summary {
    built,
    fuel: "{fuel} {liters}",
    blackouts: words[9..words.size - 1].join(" "),
    cost,
    costs: details.costs.strip_prefix("Costs ") else panic("the costs aren't named"),
    batteries: details.batteries.strip_prefix("Batteries ")
      else panic("the batteries aren't named"),
  }
}

// Returns the rows of page 3's or page 4's table, which follow the title bar and the headings.
pub fn table_in(screen: Str) -> List<Text> { rows_of(screen)[2..] }

// Returns the rows that end a year's page, just above its line of keys.
pub fn foot_of(screen: Str, rows: Size) -> List<Text> { rows_of(screen)[23 - rows..23] }

// Returns the story on page 3, which has four rows for it.
pub fn story_in(screen: Str) -> Text { foot_of(screen, 4).join(" ").trim() }

// The rows under page 4's table.
pub data Details {
  title: Text,
  costs: Text,
  prices: Text,
  reserves: Text,
  priorities: Text,
  batteries: Text,
}

pub fn details_in(screen: Str) -> Details {
  [title, costs, prices, reserves, priorities, batteries] =
    foot_of(screen, 6) else panic("it has six")
  Details { title, costs, prices, reserves, priorities, batteries }
}
