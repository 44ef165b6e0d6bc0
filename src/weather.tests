import ./calendar

fn mean_in(weather: Weather, month: calendar.Month, measure: fn(Sky) -> Int) -> Int {
  steps = month.days * steps_per_day
  weather.skies[month.first_step()..month.first_step() + steps].sum(sky => measure(sky)) / steps
}

test "a seed always gives the same year, and another seed a different one" {
  weather = Weather.invent(1)
  expect weather.skies == Weather.invent(1).skies
  expect weather.skies != Weather.invent(2).skies
}

test "a year has seasons, calms and storms" {
  weather = Weather.invent(each(1, 2, 3))
  expect mean_in(weather, :july, sky => sky.temperature)
    > mean_in(weather, :january, sky => sky.temperature) + 8
  expect 60 < weather.skies.sum(sky => sky.wind) / invented_steps < 90
  expect weather.skies.count(sky => sky.wind < 30) > 500
  expect weather.skies.any(sky => sky.wind > 250)
}

// Returns the mean error in the wind, in hundredths of a meter per second.
fn wind_error(weather: Weather, quality: Quality, lead: Step) -> Int {
  var total = 0
  for day in 0..365 {
    now = day * steps_per_day
    total += (
      weather.forecast(now, quality).at(now + lead).wind - weather.at(now + lead).wind
    ).abs()
  }

  total * 10 / 365
}

test "every forecast is wrong, a worse one by more, and more so further ahead" {
  weather = Weather.invent(1)
  fair = wind_error(weather, :fair, 4)
  expect 20 < wind_error(weather, :good, 4) < fair < wind_error(weather, :poor, 4) < 300
  expect fair < wind_error(weather, :fair, 90)
}

test "the first and last steps can be forecast, and the same way each time" {
  weather = Weather.invent(4)
  for now in [0, steps_per_year - 1] {
    expect weather.forecast(now, :poor) == weather.forecast(now, :poor)
  }
}

test "afternoons are warmer than nights, and winter is windier than summer" {
  weather = Weather.invent(1)
  days = List.filled_by(365, day => day * steps_per_day)
  expect days.sum(day => weather.at(day + 15 * 4).temperature - weather.at(day + 3 * 4).temperature)
    > 4 * 365
  expect mean_in(weather, :january, sky => sky.wind) + mean_in(weather, :december, sky => sky.wind)
    > mean_in(weather, :june, sky => sky.wind) + mean_in(weather, :july, sky => sky.wind)
}

// Returns whether a forecast has the real weather's `measure`, even if too early or too late.
fn gives_away(weather: Weather, forecast: Forecast, measure: fn(Sky) -> Int) -> Bool {
  for early_by in -16..=16 {
    var lead = 0
    while lead < forecast_steps
        and measure(forecast.skies[lead])
          == measure(weather.at(max(forecast.issued_at + lead + early_by, 0))) {
      lead += 1
    }

    if lead == forecast_steps { return true }
  }

  false
}

// The claims say that the operator gets only a forecast, which is no use if that's the real thing.
test "no forecast in a year gives the real wind away, and most miss the cloud and temperature" {
  set_time_limit(120s)
  (weather, quality) = (Weather.invent(1), each(Quality.all))
  forecasts = List.filled_by(365 * 4, issue => weather.forecast(issue * 24, quality))
  expect not forecasts.any(forecast => gives_away(weather, forecast, sky => sky.wind))

  // A day can be overcast throughout, and a good forecast's error is often under half a degree.
  expect forecasts.count(forecast => gives_away(weather, forecast, sky => sky.cloud)) < 146
  expect forecasts.count(forecast => gives_away(weather, forecast, sky => sky.temperature)) < 730
}

test "a forecast is about as often too windy as too calm" {
  weather = Weather.invent(1)
  errors = List.filled_by(365, day => {
    now = day * steps_per_day
    weather.forecast(now, :fair).at(now + 8).wind - weather.at(now + 8).wind
  })

  expect errors.count(error => error > 0) > 150 and errors.count(error => error < 0) > 150
}
