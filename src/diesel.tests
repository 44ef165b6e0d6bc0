test "it burns fuel for an hour before it gives anything" {
  var diesel = Diesel.cold()
  for _ in 0..4 {
    expect diesel.step(:run(40_000)) == Burn { activity: :warming, milliliters: 3000 }
  }

  expect diesel.step(:run(40_000))
    == Burn { activity: :running, energy: 40_000, milliliters: 13_000 }
}

test "after a stop it has to warm up again" {
  var diesel = Diesel.warm()
  expect diesel.step(:stop) == Burn { activity: :off }
  expect diesel.step(:run(40_000)).activity == :warming
}

test "it gives from 60 to 240 kW" {
  var diesel = Diesel.warm()
  expect diesel.step(:run(0)).energy == 15_000
  expect diesel.step(:run(1_000_000)).energy == 60_000
}
