// What the diesel does in the storms of real years, in the whole program.
import ./fixtures { step_at }
import ./player { Player, Summary, start, table_in }
import ./screens { rows_of }

test "the diesel stays on in a storm that the operator expects to drop" {
  set_time_limit(120s)
  var player = Player {}
  player.set(:weather, "38")
  _ = player.press("{start}bbbb")
  storm = player.press(".".repeat(1486))
  expect storm.contains("27 Oct 09:30") and storm.contains("25.6 m/s")
  expect storm.contains("Operator: Running the diesel.")
  expect rows_of(storm).any(row => row.ends_with("Diesel 60 kW"))

  later = player.press("....")
  expect later.contains("27 Oct 10:30") and not later.contains("CUT BY")
  expect rows_of(later).any(row => row.ends_with("Diesel 172 kW"))
  expect player.finish()
    is Summary { built: "3/4/2", fuel: "283,342 L", blackouts: "5 (1 h 45)", cost: "$562,519", .. }
  fifth = table_in(player.press("3"))[4]
  expect fifth.starts_with("27 Oct 19:00") and fifth.contains("S Storm stopped turbines")
}

test "a diesel that's running when a storm comes stays on" {
  set_time_limit(120s)
  var player = Player {}
  player.set(:weather, "18")
  _ = player.press(start)
  expect player.finish()
    is Summary { built: "3/4/2", fuel: "251,088 L", blackouts: "9 (3 h 30)", cost: "$515,011", .. }

  records = player.logbook().records[step_at("25 Oct 13:00")..step_at("25 Oct 14:00")]
  expect records.map(record => record.sky.wind >= 250) == [false, true, true, true]
  expect records.all(record => record.diesel is :running and record.flows.cut.total() == 0)
}

test "a storm alone doesn't start a cold diesel" {
  var player = Player {}
  storm = player.press("{start}b{".".repeat(524)}")
  expect storm.contains("19 Jan 05:30") and storm.contains("26.5 m/s")
  expect ["Battery 76%", "Diesel off"].all(
    figure => rows_of(storm).any(row => row.ends_with(figure))
  )
  expect storm.contains("Operator: No diesel is needed yet.")
  expect player.press(".").contains("Operator: A gap is coming. Starting the diesel.")
}

test "the diesel can be stopped as soon as the wind dips under a storm's" {
  set_time_limit(120s)
  var player = Player {}
  player.set(:quality, "poor")
  player.set(:diesel_reserve, "0%")
  player.set(:last_reserve, "10%")
  storm = player.press("{start}{"b".repeat(185)}{".".repeat(8)}")
  expect storm.contains("10 Oct 09:00") and storm.contains("25.3 m/s")
  expect rows_of(storm).any(row => row.ends_with("Diesel 134 kW"))

  dip = player.press(".")
  expect dip.contains("24.9 m/s") and dip.contains("Operator: All clear. Stopping the diesel.")
}
