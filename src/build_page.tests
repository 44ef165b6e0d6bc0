import ./choices { Choices }
import ./player { Player, Summary, down, enter, escape, left, new_policy, right, up }
import ./screens { rows_of }
import ./year { Plan }

test "the arrows choose a dial and turn it" {
  var player = Player {}
  _ = player.press(right)
  _ = player.press("{down}{left}")
  screen = player.press("{down}{right}{right}")
  equipment = player.app.choices.plan.equipment
  expect (equipment.turbines, equipment.solar_fields, equipment.batteries) == (4, 3, 4)
  expect screen.contains("Batteries        ‹    4 ›") and screen.contains("Each holds 100 kWh")
  expect screen.contains("Wind 400 kW, sun 150 kW, battery 400 kWh") and screen.contains("$172,000")
}

test "the build screen has each kind of equipment beside its own name" {
  equipment = Equipment { turbines: 1, solar_fields: 6, batteries: 5 }
  var player = Player { app: App { choices: Choices { plan: Plan { equipment, weather: 9 } } } }
  screen = player.screen()
  for beginning in [
    "Turbines ‹ 1 ›", "Solar fields 6", "Batteries 5", "Weather 9", "Forecast fair",
  ] {
    expect rows_of(screen).any(row => row.starts_with(beginning))
  }

  expect screen.contains("Wind 100 kW, sun 300 kW, battery 500 kWh")
  expect screen.contains("$113,000 a year, plus fuel and cuts")
  expect (screen.count("●"), screen.count("▞▞"), screen.count("▮")) == (1, 6, 5)
}

test "↓ goes through the dials in order, and → turns each by one notch" {
  var player = Player {}
  rows = Dial.all.map(_ => {
    _ = player.press(right)
    row = player.selected_dial()
    _ = player.press(down)
    "{row.title} {row.reading}"
  })

  expect rows == [
    "Turbines 4",
    "Solar fields 5",
    "Batteries 3",
    "Weather 2",
    "Forecast good",
    "Diesel reserve 25%",
    "Job reserve 65%",
    "Last reserve 5%",
    "Homes priority 1st",
    "Dairy priority 1st",
    "Freezer priority 2nd",
  ]
}

test "the selection goes round from the top to the bottom" {
  var player = Player {}
  expect player.press("{up}{right}").contains("Freezer priority ‹  2nd ›")
}

test "a year starts with what's on the build screen, and cuts the 3rd priority first" {
  var player = Player {}
  player.set(:turbines, "2")
  player.set(:solar_fields, "5")
  player.set(:batteries, "1")
  player.set(:weather, "2")
  player.set(:quality, "poor")
  player.set_new_policy()
  _ = player.press("{enter}b")

  equipment = Equipment { turbines: 2, solar_fields: 5, batteries: 1 }
  expect player.playback().year.plan == Plan { equipment, weather: 2, quality: :poor }
  expect player.logbook().records.all(record => record.policy == new_policy)

  flows = player.playback().year.latest().flows
  expect flows.cut.dairy > 0 and flows.cut.freezer == 0
}

test "the build screen keeps its keys in view on a short terminal" {
  var player = Player { session: ui.Session.new((80, 17)) }
  expect player.screen().contains("start the year")
}

test "the weather stops at 0, which can be studied and run like any other" {
  set_time_limit(120s)
  var player = Player {}
  player.select(:weather)
  _ = player.press(left.repeat(2))
  expect player.selected_dial().reading == "0" and player.press("s").contains("Weathers 1 to 5")

  _ = player.press(escape)
  _ = player.press(enter)
  expect player.finish()
    is Summary { fuel: "270,527 L", blackouts: "8 (2 h 45)", cost: "$544,797", .. }
}
