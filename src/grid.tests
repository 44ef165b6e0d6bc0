import ./fixtures { charged }

const needs = Loads { homes: 100, dairy: 50, freezer: 80 }
const early_work = Loads { homes: 5, freezer: 15 }

fn battery_with(charge: Wh) -> Battery { charged(Battery.new(200, 120), charge) }

test "a surplus charges the battery, and the rest is spilled" {
  var battery = battery_with(0)
  flows = settle(Supply { wind: 300, sun: 100 }, Request { needs, early_work }, edit battery)
  expect flows.used() == 250 and flows.cut.total() == 0
  expect (flows.stored, flows.lost, flows.spilled) == (108, 12, 30)
  expect battery.charge == 108
}

test "the battery covers a gap" {
  var battery = battery_with(100)
  flows = settle(Supply { diesel: 200 }, Request { needs }, edit battery)
  expect flows.discharged == 30 and flows.served == needs and battery.charge == 70
}

test "the lowest priority is cut first, and by no more than is missing" {
  var battery = battery_with(10)
  flows = settle(Supply { wind: 120 }, Request { needs, early_work }, edit battery)
  expect flows.cut == Loads { dairy: 20, freezer: 80 } and flows.early_work.total() == 0

  priorities = Priorities { first: :freezer, second: :dairy, last: :homes }
  reversed = settle(Supply { wind: 140 }, Request { needs, priorities }, edit battery)
  expect reversed.cut == Loads { homes: 90 }
}

test "the kept charge serves only the first priority" {
  var battery = battery_with(100)
  flows = settle(Supply { wind: 60 }, Request { needs, kept: 90 }, edit battery)
  expect flows.served == Loads { homes: 100 } and battery.charge == 60
}

test "a full battery can't give more than its rate" {
  var battery = battery_with(200)
  flows = settle(Supply {}, Request { needs }, edit battery)
  expect flows.discharged == 120 and flows.cut.total() == 110
}

test "early work gets only what's left, by priority" {
  var battery = battery_with(0)
  flows = settle(Supply { wind: 240 }, Request { needs, early_work }, edit battery)
  expect flows.served == needs and flows.early_work == Loads { homes: 5, freezer: 5 }
}
