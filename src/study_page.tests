import ./choices { Choices, Dial }
import ./player { Player, details_in, down, enter, escape, left, right, start, table_in, up }
import ./screens { rows_of }

fn Player.years_studied(self) -> Int { @app.study.outcomes.size }

// Lets the study run until it has finished this many years, and returns the screen.
fn Player.study_until(edit self, years: Int) -> Text {
  while @years_studied() < years { @wait(125ms) }
  @screen()
}

// Under the title bar, four rows say what's studied. Then come the table's headings.
fn subject_in(screen: Str) -> List<Text> { rows_of(screen)[1..5] }

fn headings_in(screen: Str) -> Text { rows_of(screen)[5] }

// Returns the table's rows, from 0% to 100%.
fn reserves_in(screen: Str) -> List<Text> { rows_of(screen)[6..17] }

fn reserve_row(screen: Str, percent: Int) -> Text { reserves_in(screen)[percent / 10] }

fn wins_in(screen: Str) -> Text {
  reserves_in(screen).map(row => row.words().get(8) else panic("{row} has no wins")).join(" ")
}

// The three dials are just above a row of advice and the line of keys.
fn prices_in(screen: Str) -> List<Text> { rows_of(screen)[19..22] }

test "s opens the study from the build screen, and from nowhere else" {
  var player = Player {}
  before = player.press(each("?", start, "{start}2", "{start}3", "{start}4", "{start}n"))
  expect player.press("s") == before
  expect player.app.screen is not :study and player.app.study == App {}.study
}

test "the study names what's on the dials" {
  var player = Player {}
  expect player.screen().contains("s study")
  player.set(:solar_fields, "5")
  player.set(:batteries, "1")
  player.set(:weather, "2")
  player.set(:quality, "poor")
  player.set_new_policy()
  screen = player.press("s")
  expect subject_in(screen) == [
    "Study of the diesel reserve: 0 of 55 years run",
    "3 turbines, 5 solar fields and 1 battery",
    "Weathers 3 to 7, with a poor forecast",
    "Job reserve 55%, last reserve 10%, priorities freezer, homes, dairy",
  ]
  expect headings_in(screen) == "Reserve Mean fuel Mean cut Most cut Mean cost Wins Extra"
}

test "the study runs only while its page is showing and nothing is asked" {
  set_time_limit(120s)
  (away, back) = each((escape, "s"), ("?", escape), ("q", escape))
  var player = Player {}
  _ = player.press("{enter}ens")
  page = player.study_until(1)
  _ = player.press(away)
  player.wait(5s)
  expect player.press(back) == page and subject_in(page)[0].contains("1 of 55")
  player.wait(5s)
  expect player.years_studied() > 1 and player.app.outcomes().size == 1
}

test "s starts afresh only if a dial other than the diesel reserve isn't as it was" {
  set_time_limit(120s)
  var player = Player {}
  _ = player.press("s")
  _ = player.study_until(1)
  _ = player.press(escape)

  // A dial is given each of its readings in turn, on the build screen or in a year that's
  // abandoned.
  (dial, readings, is_in_year, years_kept) = each(
    (Dial.diesel_reserve, "25%", false, 1),
    (Dial.turbines, "4 3", false, 1),
    (Dial.diesel_reserve, "25%", true, 1),
    (Dial.weather, "2", false, 0),
    (Dial.job_reserve, "65%", true, 0),
  )
  if is_in_year { _ = player.press(enter) }
  for reading in readings.words() { player.set(dial, reading) }
  if is_in_year { _ = player.press("ny") }
  expect player.press("s").contains(": {years_kept} of 55")
}

test "the first island's study can be left and taken up again, and advises 30%" {
  set_time_limit(300s)
  var player = Player {}
  _ = player.press("s")
  expect reserve_row(player.study_until(4), 0) == "0%"

  unfinished = player.study_until(14)
  expect reserve_row(unfinished, 0) == "0% 269,257 L 2,572 kWh 2,932 kWh $568,675"
  expect reserve_row(unfinished, 20) == "20%" and reserve_row(unfinished, 30) == "30%"
  expect subject_in(unfinished)[0].contains("14 of 55")
  expect player.press(enter) == unfinished
  expect rows_of(player.press(escape)).any(row => row.starts_with("Diesel reserve 20%"))
  expect player.press("s") == unfinished
  all_but_one = player.study_until(54)
  expect not all_but_one.contains("best") and not all_but_one.contains("█")

  finished = player.study_until(55)
  expect subject_in(finished)[2] == "Weathers 2 to 6, with a fair forecast"
  expect [0, 20, 30, 50, 100].map(percent => reserve_row(finished, percent)) == [
    "0% 269,257 L 2,572 kWh 2,932 kWh $568,675 0 $21,712 ██████████▊",
    "20% 271,072 L 376 kWh 448 kWh $547,658 0 $695 ▍",
    "30% 271,820 L 238 kWh 294 kWh $546,963 5 $0 best",
    "50% 273,403 L 145 kWh 179 kWh $548,069 0 $1,106 ▋",
    "100% 288,504 L 56 kWh 115 kWh $569,373 0 $22,410 ███████████",
  ]
  expect wins_in(finished) == "0 0 0 5 0 0 0 0 0 0 0" and finished.count("best") == 1
  expect not finished.contains("…") and not player.app.has_years_to_lose()

  // The advice is tried on the dial's own weather, and the study is kept meanwhile.
  building = rows_of(player.press(enter))
  expect ["Diesel reserve 30%", "Weather 1"].all(dial => building.any(row => row.starts_with(dial)))
  page_4 = player.press("{enter}e4")
  years = table_in(page_4)
  expect years[0].starts_with("1 3/4/2 1 fair 30%") and years[0].ends_with(" $541,223")
  expect years[1] == ""
  expect details_in(page_4).costs == "Costs $136,000 equipment, $400,003 fuel, $5,220 cuts"
  expect player.press("ns") == finished

  // New prices need no time to pass. First, a kWh that's cut from homes goes up to $100.
  dear = player.press(right.repeat(16))
  expect reserve_row(dear, 60).ends_with(" $550,693 1 $0 best")
  expect wins_in(dear) == "0 0 0 1 1 1 1 0 1 0 0"
  expect rows_of(player.press(escape))
    .any(row => row.starts_with("1 3/4/2") and row.ends_with(" $550,891"))

  // Then each of the three prices goes down to $0.
  _ = player.press("s")
  free = player.press("{left.repeat(20)}{down}".repeat(3))
  expect reserve_row(free, 0).ends_with(" $539,885 5 $0 best")
  for at, row in reserves_in(finished) {
    amounts = row.cut('$').0
    expect reserves_in(dear)[at].starts_with(amounts) and reserves_in(free)[at].starts_with(amounts)
  }

  _ = player.press(enter)
  expect player.app.choices.policy.diesel_reserve == 0
}

test "each price has a dial of its own, which goes from $0 to $100 by $5" {
  var player = Player {}
  expect prices_in(player.press("s")) == ["Homes ‹ $20 ›", "Dairy $15", "Freezer $10"]
  _ = player.press(right.repeat(30))
  _ = player.press("{up}{left.repeat(30)}")
  turned = player.press("{up}{right}")
  expect prices_in(turned) == ["Homes $100", "Dairy ‹ $20 ›", "Freezer $0"]
  expect player.app.prices == Prices { homes: 100, dairy: 20, freezer: 0 }
  expect player.app.choices == Choices {}

  // They outlast the study that they were set in.
  _ = player.press(escape)
  expect prices_in(player.press("{right}s")) == prices_in(turned)
}

test "a price changes the cost of a year, whenever it was run, and nothing else about it" {
  set_time_limit(120s)
  var player = Player {}
  _ = player.press("{enter}ens{right.repeat(16)}")
  _ = player.press(escape)
  page_4 = player.press("{enter}e4")
  years = table_in(page_4)
  [earlier, later] = player.app.outcomes() else panic("two years were run")
  expect earlier == later and years[0].trim_prefix("2 ") == years[1].trim_prefix("1 ")
  expect not years[1].ends_with("$541,900")
  expect details_in(page_4).prices.starts_with("Prices $100 homes, $15 dairy")
}
