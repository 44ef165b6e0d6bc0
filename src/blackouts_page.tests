import ./equipment { Equipment }
import ./fixtures { calm, turning, windy }
import ./island { Island }
import ./logbook { Logbook }
import ./operator { Policy }

// The wind drops after four hours, though it's forecast to last.
fn first_story(equipment: Equipment, policy: Policy = Policy {}) -> Text {
  var island = Island.new(equipment), logbook = Logbook.new(equipment)
  for step in 0..24 {
    logbook.add(
      island.step(if step < 16 { windy } else { calm }, turning(0, windy, 0, windy), policy)
    )
  }

  story(logbook.blackouts[0], logbook.records)
}

test "a story sets what came beside what was expected" {
  expect first_story(Equipment { turbines: 3 })
    == "The island needed 115 kW. Wind and sun gave 0 kW, and an hour before, the operator had "
      + "expected 300 kW. The diesel wasn't warm yet. There was no battery."
}

test "a story says why the battery didn't help" {
  expect first_story(Equipment { turbines: 3, batteries: 1 }).ends_with("at its limit of 100 kW.")
  expect first_story(Equipment { turbines: 6, batteries: 2 }, Policy { last_reserve: 100 })
    .ends_with("kept 96% for the first priority.")
}
