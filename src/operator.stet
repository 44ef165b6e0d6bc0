// The automatic operator. It decides when the diesel and the flexible jobs run, from the present
// and the forecast alone.
import ./battery { Battery, Percent, charging_loss, intake_for }
import ./customers { Customer, Loads, Priorities }
import ./diesel { Command, max_output, min_output, warm_up_steps }
import ./forecast { Forecast }
import ./grid { exact_total }
import ./jobs { Jobs, job_of }
import ./outlook { Present }
import ./units { Wh, steps_per_hour }

// What the students tell the operator. The reserves are shares of the battery.
pub data Policy {
  // The diesel is started in time to keep this much above the last reserve, if the forecast is
  // right.
  diesel_reserve: Percent = 20,
  // Flexible jobs run early only on power that isn't needed to keep this much.
  job_reserve: Percent = 60,
  // Only the first priority may use this much.
  last_reserve: Percent = 0,
  priorities: Priorities = Priorities {},
}

// Returns what the operator keeps: the diesel reserve, on top of the last reserve.
pub fn Policy.reserves(self) -> Percent { min(@diesel_reserve + @last_reserve, 100) }

pub type Reason = enough | short_now | short_soon | warming | covering | stopping

pub data Orders { diesel: Command, reason: Reason, early_work: Loads }

// If the diesel isn't started now, it can't help for this many steps.
const start_notice = warm_up_steps + 1

// It's only stopped if it can rest for two hours, so that it isn't started over and over.
const stop_notice = warm_up_steps + 2 * steps_per_hour

pub fn decide(present: Present, forecast: Forecast, policy: Policy) -> Orders uses nothing {
  claim every customer: Customer {
    result.early_work.get(customer) <= present.jobs.could_do_early(customer)
  }

  claim (result.diesel is :stop) == (result.reason is :enough or result.reason is :stopping)

  // A diesel that's on stays on while a storm has the turbines stopped, whatever is forecast.
  claim if present.renewables.turbines > 0
      and present.sky.wind >= 250
      and present.diesel.warmed > 0 {
    result.diesel is :run(_)
  }

  // Early work fits in what wind, sun and the diesel can spare, and the battery above the reserves.
  claim if exact_total(result.early_work) > 0 {
    floor = present.battery.level(policy.reserves())
    output = if present.diesel.is_ready() and result.diesel is :run(wanted) {
      min(wanted, max_output)
    } else {
      0
    }

    exact_total(result.early_work) + present.gap(present.now(), present.sky)
      <= present.battery.can_give(floor) + output
  }

  // A job is held back only if the other work and the battery take all that's left over.
  claim every customer: Customer {
    if result.early_work.get(customer) < present.jobs.could_do_early(customer) {
      output = if present.diesel.is_ready() and result.diesel is :run(wanted) {
        max(wanted, min_output)
      } else {
        0
      }

      min(output, max_output) - present.gap(present.now(), present.sky)
        <= exact_total(result.early_work) + present.battery.can_take()
    }
  }

  battery = present.battery
  gaps = present.gaps(forecast)
  reserve = battery.level(policy.reserves())
  reason = diesel_reason(gaps, present, reserve)
  is_on = reason is not :enough and reason is not :stopping

  // The charge to end this step with. While the diesel is off, no job may bring its start closer.
  wait = if is_on { max(warm_up_steps - present.diesel.warmed - 1, 0) } else { stop_notice }
  target = max(charge_needed(gaps[1..], battery, reserve, wait) else battery.capacity, reserve)
  from_diesel = max(-spare_power(gaps[0], battery, target), 0)

  spare = max(spare_power(gaps[0], battery, max(target, battery.level(policy.job_reserve))), 0)
  free = min(spare, max(-gaps[0], 0))
  most = if reason is :covering { free + max(max_output - from_diesel, 0) } else { spare }

  // A running diesel can't give less than its least, and what the battery can't take is spilled.
  unwanted = (if reason is :covering { min_output } else { 0 }) - gaps[0] - battery.can_take()
  early_work = choose_early_work(present.jobs, gaps, policy.priorities, max(free, unwanted), most)

  output = from_diesel + max(early_work.total() - free, 0)
  Orders { diesel: if is_on { :run(output) } else { :stop }, reason, early_work }
}

// Every job takes power that's `free`. Only one that can't count on more of that before its
// deadline goes on to the battery or to more fuel, which bring the total up to `most`.
fn choose_early_work(jobs: Jobs, gaps: [Int], priorities: Priorities, free: Wh, most: Wh) -> Loads {
  claim exact_total(result) <= max(free, most)
  claim every customer: Customer { result.get(customer) <= jobs.could_do_early(customer) }
  claim every customer: Customer {
    result.get(customer) == jobs.could_do_early(customer) or exact_total(result) >= min(free, most)
  }

  var work = Loads {}
  for customer in priorities.in_order() {
    limit = if is_worth_delaying(jobs, customer, gaps) { free } else { most }
    work.set(customer, min(jobs.could_do_early(customer), max(limit - work.total(), 0)))
  }

  work
}

// Returns whether a surplus could still do the job: either one is forecast, or the deadline is
// further off than the operator looks.
fn is_worth_delaying(jobs: Jobs, customer: Customer, gaps: [Int]) -> Bool {
  job = job_of(customer)
  steps_left = job.steps_left(jobs.now)
  steps_left > gaps.size
    or gaps[..steps_left].sum(gap => (-gap).clamp(0, job.rate)) >= jobs.remaining.get(customer)
}

fn diesel_reason(gaps: [Int], present: Present, reserve: Wh) -> Reason {
  (battery, diesel) = (present.battery, present.diesel)
  is_short_now = gaps[0] > battery.can_give(reserve)
  if diesel.warmed == 0 {
    if is_short_now { return :short_now }
    return if can_wait(gaps, battery, reserve, start_notice) { :enough } else { :short_soon }
  }

  // A storm's end can't be counted on, since a small error turns no wind power into full power.
  must_stay_on = is_short_now or present.renewables.is_stopped_by_storm(present.sky)
  if not must_stay_on and can_wait(gaps, battery, reserve, stop_notice) { return :stopping }
  if diesel.is_ready() { :covering } else { :warming }
}

// Returns whether the battery can keep its reserve if the diesel gives nothing for `wait` steps.
fn can_wait(gaps: [Int], battery: Battery, reserve: Wh, wait: Size) -> Bool {
  charge_needed(gaps, battery, reserve, wait) is some(needed) and needed <= battery.charge
}

// Returns the charge that gets through `gaps` without drawing on the reserve, if the diesel runs
// flat out after `wait` steps. It's none if no charge would last through that wait.
fn charge_needed(gaps: [Int], battery: Battery, reserve: Wh, wait: Size) -> Wh? {
  var needed = 0
  for lead, gap in reverse gaps {
    left = if lead < wait { gap } else { gap - max_output }
    if left > 0 {
      needed = max(needed, reserve) + left
      if lead < wait and (left > battery.rate or needed > battery.capacity) { return none }

      // A peak can be too much even with the diesel. A full battery is then the best there is.
      needed = min(needed, battery.capacity)
    } else {
      intake = min(-left, battery.rate)
      needed = max(needed - (intake - charging_loss(intake)), 0)
    }
  }

  needed
}

// Returns the energy that's left in this step once the gap is filled and the battery has moved as
// far as it can toward `target`. It's negative if there isn't enough for that.
fn spare_power(gap: Int, battery: Battery, target: Wh) -> Int {
  if battery.charge >= target { return battery.can_give(target) - gap }
  -min(intake_for(target - battery.charge), battery.can_take()) - gap
}
