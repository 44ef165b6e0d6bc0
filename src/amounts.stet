// Amounts as people read them. The simulation itself never rounds like this.
import ./battery { Battery }
import ./units { Wh, steps_per_hour }

// Returns the mean power of this much energy over this many steps.
pub fn kilowatts(energy: Wh, steps: Size = 1) -> Size {
  nearest(energy * steps_per_hour, steps * 1000)
}

// The unit suits the amount, so that a small one isn't shown as 0. Given the sum of several years,
// this and `fuel_text` show their mean, which is rounded just once.
pub fn energy_text(energy: Wh, years: Size = 1) -> Text {
  if nearest(energy, years) < 1000 { return "{nearest(energy, years)} Wh" }
  if energy < years * 10_000_000 { return "{nearest(energy, years * 1000).with_commas()} kWh" }
  "{nearest(energy, years * 1_000_000).with_commas()} MWh"
}

pub fn fuel_text(milliliters: Size, years: Size = 1) -> Text {
  "{nearest(milliliters, years * 1000).with_commas()} L"
}

// A share of nothing is shown as 0%.
pub fn percent(part: Size, whole: Size) -> Size {
  if whole == 0 { 0 } else { nearest(100 * part, whole) }
}

pub fn charge_text(battery: Battery) -> Text {
  if battery.capacity == 0 { "none" } else { "{percent(battery.charge, battery.capacity)}%" }
}

pub fn nearest(amount: Size, unit: Size) -> Size { (amount + unit / 2) / unit }

test energy_text {
  0             => "0 Wh"
  999           => "999 Wh"
  1500          => "2 kWh"
  9_999_000     => "9,999 kWh"
  1_728_400_000 => "1,728 MWh"
}

expect energy_text(13, 5) == "3 Wh" and energy_text(4998, 5) == "1 kWh"
expect energy_text(7499, 5) == "1 kWh" and energy_text(7500, 5) == "2 kWh"
expect energy_text(49_000_000, 5) == "9,800 kWh" and energy_text(52_500_000, 5) == "11 MWh"
expect fuel_text(7499, 5) == "1 L" and fuel_text(7500, 5) == "2 L"
expect kilowatts(25_000) == 100 and kilowatts(25_000, 4) == 25
expect percent(2, 3) == 67 and percent(0, 0) == 0
expect fuel_text(1_234_500) == "1,235 L" and charge_text(Battery.new(0, 0)) == "none"
