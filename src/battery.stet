// The island's batteries, taken together as one.
import ./units { Wh }

pub type Percent = Int where 0 <= it <= 100

// `rate` is the most that can go in or come out in one step.
pub type Battery { pub readonly capacity: Wh, pub readonly rate: Wh, pub readonly charge: Wh = 0 }
  claim @charge <= @capacity

pub fn Battery.new(capacity: Wh, rate: Wh) -> Battery { Battery { capacity, rate } }

// Keeps all the charge that fits in the new capacity, and returns the rest.
pub fn Battery.resize(edit self, capacity: Wh, rate: Wh) -> Wh {
  claim @capacity == capacity and @rate == rate
  claim @charge + result == old @charge and (result == 0 or @charge == @capacity)

  left_over = max(@charge - capacity, 0)
  self = Battery { capacity, rate, charge: @charge - left_over }
  left_over
}

// Returns the charge of a battery that's this full.
pub fn Battery.level(self, percent: Percent) -> Wh {
  claim 100 * result <= @capacity * percent < 100 * (result + 1)

  @capacity * percent / 100
}

// Returns the most that it can give in one step without going below `floor`.
pub fn Battery.can_give(self, floor: Wh) -> Wh { min(@rate, max(@charge - floor, 0)) }

// A tenth of what goes in is lost as heat. Nothing more is lost on the way out.
pub fn charging_loss(intake: Wh) -> Wh { intake / 10 }

// Returns the intake that adds `gain` to the charge, after the loss.
pub fn intake_for(gain: Wh) -> Wh {
  claim result - charging_loss(result) == gain

  gain + gain / 9
}

// Returns the most that it can take from the grid in one step.
pub fn Battery.can_take(self) -> Wh { min(@rate, intake_for(@capacity - @charge)) }

pub fn Battery.discharge(edit self, amount: Wh) {
  require amount <= @can_give(0)

  @charge -= amount
}

pub fn Battery.take_in(edit self, intake: Wh) {
  require intake <= @can_take()

  @charge += intake - charging_loss(intake)
}
