// The diesel generator, which has to warm up before it gives anything.
import ./units { Wh, from_kw, steps_per_hour }

pub const warm_up_steps = steps_per_hour
pub const max_kw = 240
pub const max_output = from_kw(max_kw)

// An engine that runs with less load than this is damaged.
pub const min_output = from_kw(60)

// In each step that the engine is on, it burns this much, and more for what it generates.
const idle_milliliters = 3000
const wh_per_milliliter = 4

pub type Command = stop | run(Wh)

// `warmed` is how many steps in a row the engine has been on, up to the number that it needs.
pub type Diesel { pub readonly warmed: Size }
  claim @warmed <= warm_up_steps

pub fn Diesel.cold() -> Diesel { Diesel { warmed: 0 } }

pub fn Diesel.warm() -> Diesel { Diesel { warmed: warm_up_steps } }

pub fn Diesel.is_ready(self) -> Bool { @warmed == warm_up_steps }

pub type Activity = off | warming | running

// What the engine did in one step.
pub data Burn { activity: Activity, energy: Wh = 0, milliliters: Size = 0 }

// A warm engine gives the output that's nearest to what was asked for.
pub fn Diesel.step(edit self, command: Command) -> Burn {
  // It takes four steps in a row, which is an hour, and stopping loses them all.
  claim if result.energy > 0 { old @warmed == 4 }
  claim @warmed == if command is :stop { 0 } else { min(old @warmed + 1, 4) }
  claim (result.milliliters > 0) == (command is not :stop)

  :run(wanted) = command else {
    @warmed = 0
    return Burn { activity: :off }
  }

  if not @is_ready() {
    @warmed += 1
    return Burn { activity: :warming, milliliters: idle_milliliters }
  }

  energy = wanted.clamp(min_output, max_output)
  Burn { activity: :running, energy, milliliters: idle_milliliters + energy / wh_per_milliliter }
}
