// The years that README.md's lesson begins with. test/lesson.stet follows it to its end.
import ./player { Player, enter, right, table_in }
import ./screens { rows_of }

test "the first lesson in README.md goes as it says" {
  set_time_limit(120s)
  var player = Player {}
  report = rows_of(player.press("{enter}e"))
  for beginning in [
    "Blackouts 12 lasting",
    "D Diesel was too small 0 ",
    "L Last reserve was kept 0 ",
    "O Operator misjudged 0 ",
  ] {
    expect report.any(row => row.starts_with(beginning))
  }

  years = table_in(player.press("n{enter}{right.repeat(10)}e4"))
  expect years[0].starts_with("2 3/4/2 1 fair 70%") and years[1].starts_with("1 3/4/2 1 fair 20%")

  [first, safer] = player.app.outcomes() else panic("two years were run")
  expect safer.blackouts < first.blackouts
  expect safer.totals.fuel_milliliters > first.totals.fuel_milliliters
}
