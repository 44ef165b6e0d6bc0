import ./calendar { steps_per_year }
import ./choices { Dial, Turn }
import ./customers { Priorities }
import ./equipment { Equipment }
import ./playback { Playback }

// No dial is as it comes.
const unusual = Choices {
  plan: Plan {
    equipment: Equipment { turbines: 2, solar_fields: 7, batteries: 3 },
    weather: 40,
    quality: :poor,
  },
  policy: Policy {
    diesel_reserve: 45,
    job_reserve: 35,
    last_reserve: 15,
    priorities: Priorities { first: :freezer, second: :homes, last: :dairy },
  },
}

fn by_hand(weather: Size, diesel_reserve: Percent) -> Outcome {
  policy = Policy { ..unusual.policy, diesel_reserve }
  var playback = Playback.new(Plan { ..unusual.plan, weather }, policy)
  playback.skip_to_end(policy)
  outcome_of(playback.year) else panic("the year is over")
}

test "each year of a study is the one that's run by hand with those dials" {
  set_time_limit(120s)
  var study = Study.new(unusual)
  while study.outcomes.size < 7 { study.run(5000) }
  for at, (weather, reserve) in [(41, 0), (42, 0), (43, 0), (44, 0), (45, 0), (41, 10), (42, 10)] {
    expect study.outcomes[at] == by_hand(weather, reserve)
  }
}

test "a year is counted only once its last step has been run" {
  set_time_limit(120s)
  var study = Study.new(Choices {})
  study.run(steps_per_year - 1)
  expect study.outcomes.is_empty()
  study.run(steps_per_year)
  expect study.outcomes.size == 1 and not study.is_finished()
}

test "a study is for other dials as soon as any but the diesel reserve is turned" {
  dial = each(Dial.all)
  var choices = Choices {}
  choices.turn(dial, if dial is :homes { Turn.down } else { Turn.up })
  expect Study.new(Choices {}).is_for(choices) == (dial is :diesel_reserve)
}
