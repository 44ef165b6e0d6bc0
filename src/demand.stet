// What each customer needs, apart from its flexible job.
import ./calendar { Step, hour_of_day }
import ./customers { Loads }
import ./sky { Sky }
import ./units { from_kw }

table household_kw(hour: Size) -> Size {
  0..=5   => 35
  6       => 60
  7..=8   => 90
  9..=15  => 60
  16      => 85
  17..=19 => 125
  20..=21 => 95
  else    => 55
}

// The cows are milked twice a day, and the milk is chilled all the time.
table dairy_kw(hour: Size) -> Size {
  5..=7 or 16..=18 => 65
  else             => 15
}

// Homes are heated below 15 °C, and the freezer plant works harder above 0 °C.
pub fn needs(step: Step, sky: Sky) -> Loads {
  hour = hour_of_day(step)
  Loads {
    homes: from_kw(household_kw(hour) + 4 * max(15 - sky.temperature, 0)),
    dairy: from_kw(dairy_kw(hour)),
    freezer: from_kw(35 + 2 * max(sky.temperature, 0)),
  }
}

test "a winter evening needs much more than a summer night" {
  expect needs(18 * 4, Sky { temperature: 2 })
    == Loads { homes: from_kw(177), dairy: from_kw(65), freezer: from_kw(39) }
  expect needs(2 * 4, Sky { temperature: 16 })
    == Loads { homes: from_kw(35), dairy: from_kw(15), freezer: from_kw(67) }
}

test "homes peak in the morning and the evening, and the dairy at its two milkings" {
  day = List.filled_by(24, hour => needs(hour * 4, Sky { temperature: 15 }))
  expect day.map(loads => "{loads.homes / 250}").join(" ")
    == "35 35 35 35 35 35 60 90 90 60 60 60 60 60 60 60 85 125 125 125 95 95 55 55"
  expect day.map(loads => "{loads.dairy / 250}").join(" ")
    == "15 15 15 15 15 65 65 65 15 15 15 15 15 15 15 15 65 65 65 15 15 15 15 15"
}
