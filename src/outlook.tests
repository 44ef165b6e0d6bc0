import ./fixtures { calm, present_at, turning, windy, windy_all_day }
import ./units { from_kw }

test "the forecast's error now fades out over four hours" {
  present = present_at(0, calm, 0, Diesel.cold())
  expect [0, 4, 8, 16].map(lead => present.expected_sky(windy_all_day, lead).wind)
    == [0, 38, 75, 150]
}

test "the gaps follow the forecast, and include the jobs that will be due" {
  gaps = present_at(0, calm, 0, Diesel.cold()).gaps(turning(0, calm, 2, windy))
  expect gaps[1] == from_kw(115) and gaps[2] == -from_kw(285)

  // The hot water is due from 11:00.
  expect gaps[11 * 4] - gaps[11 * 4 - 1] == from_kw(60)
}

test "the errors in cloud and temperature fade out in the same way" {
  present = present_at(0, Sky { cloud: 80, temperature: 2 }, 0, Diesel.cold())
  mild = Sky { cloud: 0, temperature: 10 }
  expect [4, 16].map(lead => present.expected_sky(turning(0, mild, 0, mild), lead))
    == [Sky { cloud: 60, temperature: 4 }, mild]
}
