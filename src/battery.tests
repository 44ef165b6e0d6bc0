test "a tenth of the intake is lost" {
  var battery = Battery.new(1000, 500)
  battery.take_in(500)
  expect battery.charge == 450
}

test "it gives no more than its rate, or than it holds above the floor" {
  var battery = Battery.new(1000, 500)
  battery.take_in(500)
  battery.take_in(500)
  expect battery.can_give(0) == 500
  expect battery.can_give(battery.level(70)) == 200
  expect battery.can_give(battery.level(100)) == 0
}

test "it fills to the last watt-hour" (capacity: u16) {
  var battery = Battery.new(capacity, 100_000)
  battery.take_in(battery.can_take())
  expect battery.charge == capacity and battery.can_take() == 0
}

// Returns the charge that's kept, and the rest.
fn resized_to(capacity: Wh) -> (Wh, Wh) {
  var battery = Battery.new(1000, 500)
  battery.take_in(500)
  left_over = battery.resize(capacity, capacity / 2)
  (battery.charge, left_over)
}

test resized_to {
  2000 => (450, 0)
  450  => (450, 0)
  449  => (449, 1)
  0    => (0, 450)
}
