// A random number that wanders smoothly around 0, with a standard deviation of 1.
import random { Rng }
import ./units { steps_per_hour }

// `target` jumps about, and `value` follows it, which takes the corners off.
pub type Drift { memory: F64, target: F64, value: F64 }

// `hours` is about how long it takes to move to an unrelated value.
pub fn Drift.new(hours: F64, edit rng: Rng) -> Drift {
  value = rng.normal()
  Drift {
    memory: (-2.0 / (hours * F64(steps_per_hour))).exp(),
    target: value + rng.normal(),
    value,
  }
}

pub fn Drift.next(edit self, edit rng: Rng) -> F64 {
  // Following halves the variance, so the target has twice as much.
  @target = @memory * @target + (2.0 * (1.0 - @memory * @memory)).sqrt() * rng.normal()
  @value = @memory * @value + (1.0 - @memory) * @target
  @value
}

test "it stays around 0, with a standard deviation of 1" {
  var rng = random.new(1), drift = Drift.new(2.0, edit rng), sum = 0.0, squares = 0.0
  for _ in 0..20_000 {
    value = drift.next(edit rng)
    sum += value
    squares += value * value
  }

  expect (sum / 20_000.0).abs() < 0.1 and 0.9 < squares / 20_000.0 < 1.1
}
