// What a year costs, in dollars. There's no budget, but without a price the best plan would always
// be to build everything.
import ./amounts { nearest }
import ./calendar { steps_per_year }
import ./choices { Turn }
import ./customers { Customer, Loads }
import ./equipment { Equipment, Renewables }

// These are for one year, with the purchase spread over the equipment's life.
const turbine_cost = 30_000
const solar_field_cost = 8000
const battery_cost = 7000

const cents_per_liter = 150

const max_price = 100

pub type Price = Int where 0 <= it <= max_price

// What it costs to cut a kWh from each customer. Students can change these, but they're no part of
// a year's plan or orders, so they can't change what happens in it.
pub data Prices { homes: Price = 20, dairy: Price = 15, freezer: Price = 10 }

pub fn Prices.get(self, customer: Customer) -> Price {
  match customer {
    :homes => @homes
    :dairy => @dairy
    :freezer => @freezer
  }
}

// Like any dial, a price stops at the ends of its range.
pub fn Prices.turn(edit self, customer: Customer, turn: Turn) {
  price = (@get(customer) + if turn is :up { 5 } else { -5 }).clamp(0, max_price)
  match customer {
    :homes => @homes = price
    :dairy => @dairy = price
    :freezer => @freezer = price
  }
}

pub fn renewables_cost(renewables: Renewables) -> Size {
  renewables.turbines * turbine_cost + renewables.solar_fields * solar_field_cost
}

// Returns what equipment would cost if no battery were hired or sent back all year.
pub fn cost_as_built(equipment: Equipment) -> Size {
  renewables_cost(equipment.renewables()) + equipment.batteries * battery_cost
}

// `battery_steps` is the sum of the number of batteries in each of a year's steps.
pub fn batteries_cost(battery_steps: Size) -> Size {
  // It's $7,000 times the mean number over the 35,040 steps, rounded once, halves up.
  claim 35_040 * result - 17_520 <= 7000 * battery_steps < 35_040 * result + 17_520

  nearest(battery_steps * battery_cost, steps_per_year)
}

pub fn fuel_cost(milliliters: Size) -> Size { nearest(milliliters * cents_per_liter, 1000 * 100) }

pub fn cuts_cost(cut: Loads, prices: Prices) -> Size {
  // The exact cost, in thousandths of a dollar, is rounded once, halves up.
  claim 1000 * result - 500
    <= cut.homes * prices.homes + cut.dairy * prices.dairy + cut.freezer * prices.freezer
    < 1000 * result + 500

  nearest(cut.homes * prices.homes + cut.dairy * prices.dairy + cut.freezer * prices.freezer, 1000)
}

pub fn cost_text(dollars: Size) -> Text { "${dollars.with_commas()}" }

expect cost_as_built(Equipment { turbines: 3, solar_fields: 4, batteries: 2 }) == 136_000
expect cost_text(fuel_cost(1_000_000)) == "$1,500"

test batteries_cost {
  0           => 0
  2           => 0
  3           => 1
  // This is $87.50 exactly.
  438         => 88
  99 * 35_040 => 693_000
}

test cuts_cost {
  Loads { homes: 1000, dairy: 10_000, freezer: 100_000 }, Prices {} => 1170
  Loads { homes: 20, dairy: 20, freezer: 20 }, Prices {}            => 1
  Loads { homes: 25, freezer: 50 }, Prices {}                       => 1
  Loads { freezer: 49 }, Prices {}                                  => 0
  Loads { freezer: 50 }, Prices {}                                  => 1
}
