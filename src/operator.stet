// The automatic operator. It decides when the diesel runs, from the present and the forecast alone.
import ./battery { Battery, Percent, charging_loss, intake_for }
import ./customers { Priorities }
import ./diesel { Command, Diesel, max_output, warm_up_steps }
import ./forecast { Forecast }
import ./outlook { Present }
import ./units { Wh, steps_per_hour }

// What the students tell the operator. The reserves are shares of the battery.
pub data Policy {
  // The diesel is started in time to keep this much, if the forecast is right.
  diesel_reserve: Percent = 20,
  // Only the first priority may use this much.
  last_reserve: Percent = 0,
  priorities: Priorities = Priorities {},
}

pub type Reason = enough | short_now | short_soon | warming | covering | stopping

pub data Orders { diesel: Command, reason: Reason }

// If the diesel isn't started now, it can't help for this many steps.
const start_notice = warm_up_steps + 1

// It's only stopped if it can rest for two hours, so that it isn't started over and over.
const stop_notice = warm_up_steps + 2 * steps_per_hour

pub fn decide(present: Present, forecast: Forecast, policy: Policy) -> Orders uses nothing {
  battery = present.battery
  gaps = present.gaps(forecast)
  reserve = battery.level(max(policy.diesel_reserve, policy.last_reserve))
  reason = diesel_reason(gaps, battery, present.diesel, reserve)
  if reason is :enough | :stopping { return Orders { diesel: :stop, reason } }

  target = max(charge_needed(gaps[1..], battery, reserve, 0) else battery.capacity, reserve)
  Orders { diesel: :run(max(-spare_power(gaps[0], battery, target), 0)), reason }
}

fn diesel_reason(gaps: [Int], battery: Battery, diesel: Diesel, reserve: Wh) -> Reason {
  is_short_now = gaps[0] > battery.can_give(reserve)
  if diesel.warmed == 0 {
    if is_short_now { return :short_now }
    return if can_wait(gaps, battery, reserve, start_notice) { :enough } else { :short_soon }
  }

  if not is_short_now and can_wait(gaps, battery, reserve, stop_notice) { return :stopping }
  if diesel.is_ready() { :covering } else { :warming }
}

// Returns whether the battery can keep its reserve if the diesel gives nothing for `wait` steps.
fn can_wait(gaps: [Int], battery: Battery, reserve: Wh, wait: Size) -> Bool {
  charge_needed(gaps, battery, reserve, wait) is some(needed) and needed <= battery.charge
}

// Returns the charge that gets through `gaps` without drawing on the reserve, if the diesel runs
// flat out after `wait` steps. It's none if no charge would last through that wait.
fn charge_needed(gaps: [Int], battery: Battery, reserve: Wh, wait: Size) -> Wh? {
  var needed = 0
  for lead, gap in reverse gaps {
    left = if lead < wait { gap } else { gap - max_output }
    if left > 0 {
      needed = max(needed, reserve) + left
      if lead < wait and (left > battery.rate or needed > battery.capacity) { return none }

      // A peak can be too much even with the diesel. A full battery is then the best there is.
      needed = min(needed, battery.capacity)
    } else {
      intake = min(-left, battery.rate)
      needed = max(needed - (intake - charging_loss(intake)), 0)
    }
  }

  needed
}

// Returns the energy that's left in this step once the gap is filled and the battery has moved as
// far as it can toward `target`. It's negative if there isn't enough for that.
fn spare_power(gap: Int, battery: Battery, target: Wh) -> Int {
  if battery.charge >= target { return battery.can_give(target) - gap }
  -min(intake_for(target - battery.charge), battery.can_take()) - gap
}
