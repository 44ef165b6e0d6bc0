// What students can build, and the power that it gives.
import ./battery { Battery }
import ./calendar { Step }
import ./sky { Sky, Wind }
import ./units { Wh, from_kw }

// The island has this many sites for each kind of equipment.
pub const max_count = 99

pub type Count = Int where 0 <= it <= max_count

pub const turbine_kw = 100
pub const solar_kw = 50
pub const battery_kw = 100
pub const battery_kwh = 100

// A turbine starts to turn, reaches full power, and shuts down to save itself at these winds.
const start_wind = 30
const full_wind = 120
const storm_wind = 250

// What's built before a year starts. Hiring never changes it, so it doesn't say how many batteries
// a step has.
pub data Equipment { turbines: Count = 0, solar_fields: Count = 0, batteries: Count = 0 }

// The equipment that's the same in every step of a year.
pub data Renewables { turbines: Count = 0, solar_fields: Count = 0 }

pub fn Equipment.renewables(self) -> Renewables {
  claim result.turbines == @turbines and result.solar_fields == @solar_fields

  Renewables { turbines: @turbines, solar_fields: @solar_fields }
}

pub fn Renewables.is_stopped_by_storm(self, sky: Sky) -> Bool {
  @turbines > 0 and sky.wind >= storm_wind
}

fn turbine_energy(wind: Wind) -> Wh {
  if wind <= start_wind or wind >= storm_wind { return 0 }
  from_kw(turbine_kw) * (min(wind, full_wind).pow(3) - start_wind.pow(3))
    / (full_wind.pow(3) - start_wind.pow(3))
}

pub fn Renewables.wind_energy(self, sky: Sky) -> Wh { @turbines * turbine_energy(sky.wind) }

// Panels are rated for 1,000 watts of sunlight on each square meter.
pub fn Renewables.sun_energy(self, sky: Sky, step: Step) -> Wh {
  @solar_fields * from_kw(solar_kw) * sky.sunlight(step) / 1000
}

pub fn Renewables.energy(self, sky: Sky, step: Step) -> Wh {
  @wind_energy(sky) + @sun_energy(sky, step)
}

pub fn capacity_of(batteries: Count) -> Wh { batteries * battery_kwh * 1000 }

pub fn rate_of(batteries: Count) -> Wh { from_kw(batteries * battery_kw) }

pub fn empty_store(batteries: Count) -> Battery {
  Battery.new(capacity_of(batteries), rate_of(batteries))
}

test turbine_energy {
  0   => 0
  30  => 0
  75  => 5803
  120 => 25_000
  249 => 25_000
  250 => 0
}

test "solar fields give power by day only" {
  renewables = Renewables { solar_fields: 2 }
  june = 172 * 96
  expect renewables.sun_energy(Sky {}, june) == 0
  expect 24_000 < renewables.sun_energy(Sky {}, june + 48) <= 25_000
}

test "clouds take away most of the sun, which is counted along with the wind" {
  (renewables, june_noon) = (Renewables { turbines: 1, solar_fields: 2 }, 172 * 96 + 48)
  overcast = Sky { wind: 120, cloud: 100 }
  sun = renewables.sun_energy(overcast, june_noon)
  expect 3500 < sun < 4000 and renewables.energy(overcast, june_noon) == 25_000 + sun
}
