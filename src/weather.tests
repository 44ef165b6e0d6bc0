import ./calendar

fn mean_in(weather: Weather, month: calendar.Month, measure: fn(Sky) -> Int) -> Int {
  steps = month.days * steps_per_day
  weather.skies[month.first_step()..month.first_step() + steps].sum(sky => measure(sky)) / steps
}

test "a seed always gives the same year, and another seed a different one" {
  weather = Weather.invent(1)
  expect weather.skies == Weather.invent(1).skies
  expect weather.skies != Weather.invent(2).skies
}

test "a year has seasons, calms and storms" {
  weather = Weather.invent(each(1, 2, 3))
  expect mean_in(weather, :july, sky => sky.temperature)
    > mean_in(weather, :january, sky => sky.temperature) + 8
  expect 60 < weather.skies.sum(sky => sky.wind) / invented_steps < 90
  expect weather.skies.count(sky => sky.wind < 30) > 500
  expect weather.skies.any(sky => sky.wind > 250)
}

// Returns the mean error in the wind, in hundredths of a meter per second.
fn wind_error(weather: Weather, quality: Quality, lead: Step) -> Int {
  var total = 0
  for day in 0..365 {
    now = day * steps_per_day
    total += (
      weather.forecast(now, quality).at(now + lead).wind - weather.at(now + lead).wind
    ).abs()
  }

  total * 10 / 365
}

test "every forecast is wrong, a worse one by more, and more so further ahead" {
  weather = Weather.invent(1)
  fair = wind_error(weather, :fair, 4)
  expect 20 < wind_error(weather, :good, 4) < fair < wind_error(weather, :poor, 4) < 300
  expect fair < wind_error(weather, :fair, 90)
}

test "the first and last steps can be forecast, and the same way each time" {
  weather = Weather.invent(4)
  for now in [0, steps_per_year - 1] {
    expect weather.forecast(now, :poor) == weather.forecast(now, :poor)
  }
}
