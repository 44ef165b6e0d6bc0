import ./calendar

fn mean_in(weather: Weather, month: calendar.Month, measure: fn(Sky) -> Int) -> Int {
  steps = month.days * steps_per_day
  weather.skies[month.first_step()..month.first_step() + steps].sum(sky => measure(sky)) / steps
}

test "a seed always gives the same year, and another seed a different one" {
  weather = Weather.invent(1)
  expect weather.skies == Weather.invent(1).skies
  expect weather.skies != Weather.invent(2).skies
}

test "a year has seasons, calms and storms" {
  weather = Weather.invent(each(1, 2, 3))
  expect mean_in(weather, :july, sky => sky.temperature)
    > mean_in(weather, :january, sky => sky.temperature) + 8
  expect 60 < weather.skies.sum(sky => sky.wind) / invented_steps < 90
  expect weather.skies.count(sky => sky.wind < 30) > 500
  expect weather.skies.any(sky => sky.wind > 250)
}
