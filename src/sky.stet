// The weather at one moment, whether real or forecast.
import math { tau }
import ./calendar { Step, steps_per_day, steps_per_year }

pub data Sky {
  // In tenths of a meter per second.
  wind: Wind = 0,
  // The percentage of the sky that's covered.
  cloud: Cloud = 0,
  // In whole degrees Celsius.
  temperature: Temperature = 10,
}

pub type Wind = Int where 0 <= it <= 600
pub type Cloud = Int where 0 <= it <= 100
pub type Temperature = Int where -40 <= it <= 50

// Rounds to the nearest weather that the island can have. Random drift has no bounds of its own.
pub fn Sky.nearest(meters_per_second: F64, cloud_percent: F64, degrees: F64) -> Sky {
  Sky {
    wind: (meters_per_second * 10.0).round().to_int_clamped(0, 600),
    cloud: cloud_percent.round().to_int_clamped(0, 100),
    temperature: degrees.round().to_int_clamped(-40, 50),
  }
}

const latitude = 48.0

// Returns 1 at the winter solstice and -1 at the summer one.
pub fn winter(step: Step) -> F64 {
  (tau * F64(step + 10 * steps_per_day) / F64(steps_per_year)).cos()
}

// Returns 1 at noon and -1 at midnight.
pub fn midday(step: Step) -> F64 {
  -(tau * F64(step % steps_per_day) / F64(steps_per_day)).cos()
}

// Returns the sunlight on a panel, in watts per square meter.
pub fn Sky.sunlight(self, step: Step) -> Size {
  (tilt, north) = ((-23.4 * winter(step)).to_radians(), latitude.to_radians())
  height = north.sin() * tilt.sin() + north.cos() * tilt.cos() * midday(step)
  cover = F64(@cloud) / 100.0
  (1100.0 * height * (1.0 - 0.85 * cover * cover)).to_int_clamped(0, 1000)
}

test "the sun is down at night, and highest on a clear summer noon" {
  (clear, overcast) = (Sky { cloud: 0 }, Sky { cloud: 100 })
  (june_noon, january_noon) = (172 * steps_per_day + 48, 48)
  expect clear.sunlight(june_noon - 48) == 0
  expect clear.sunlight(june_noon) > 950
  expect 300 < clear.sunlight(january_noon) < 450
  expect overcast.sunlight(june_noon) < 200
}
