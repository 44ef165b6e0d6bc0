// The units that the simulation counts in.

// Energy, in whole watt-hours. Power is the energy of one step.
pub type Wh = Size

pub const steps_per_hour = 4

// Returns the energy that this power gives in one step.
pub fn from_kw(kilowatts: Size) -> Wh { kilowatts * 1000 / steps_per_hour }

expect from_kw(100) == 25_000
