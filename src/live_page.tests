import ./battery { Battery }
import ./customers { Loads }
import ./equipment { Equipment }
import ./fixtures { calm, charged, turning }
import ./grid { Request, Supply, settle }
import ./island { Island }
import ./operator { Policy }

fn balance_with(wind: Wh) -> Text {
  var battery = charged(Battery.new(1000, 100), 90)
  balance_text(settle(Supply { wind }, Request { needs: Loads { homes: 50 } }, edit battery))
}

test balance_with {
  0   => "Wh: 50 discharged = 50 used"
  20  => "Wh: 20 made + 30 discharged = 50 used"
  200 => "Wh: 200 made = 50 used + 90 stored + 10 lost + 50 spilled"
}

expect sum_text([(0, "made")]) == "0"

test "whatever the operator says fits on a row, with every job delayed" {
  said = "Operator: {reason_text(each(Reason.all))} Delaying hot water, cheese, ice."
  expect said.size <= 80
}

test "a job is called delayed only while it could run and doesn't" {
  var island = Island.new(Equipment {})
  day = List.filled_by(96, now => island.step(calm, turning(now, calm, 0, calm), Policy {}))
  expect operator_text(day[0]) == "Operator: Running the diesel. Delaying hot water, ice."
  expect not operator_text(day[8 * 4 - 1]).contains("cheese")
  expect operator_text(day[95]) == "Operator: Running the diesel."
}
