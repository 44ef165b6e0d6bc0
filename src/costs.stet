// What a year costs, in dollars. There's no budget, but without a price the best plan would always
// be to build everything.
import ./amounts { nearest }
import ./equipment { Equipment }

// These are for one year, with the purchase spread over the equipment's life.
const turbine_cost = 30_000
const solar_field_cost = 8000
const battery_cost = 7000

const cents_per_liter = 150

pub fn equipment_cost(equipment: Equipment) -> Size {
  equipment.turbines * turbine_cost
    + equipment.solar_fields * solar_field_cost
    + equipment.batteries * battery_cost
}

pub fn fuel_cost(milliliters: Size) -> Size { nearest(milliliters * cents_per_liter, 1000 * 100) }

pub fn cost_text(dollars: Size) -> Text { "${dollars.with_commas()}" }

expect equipment_cost(Equipment { turbines: 3, solar_fields: 4, batteries: 2 }) == 136_000
expect cost_text(fuel_cost(1_000_000)) == "$1,500"
