// The automatic operator. It decides when the diesel and the flexible jobs run, from the present
// and the forecast alone.
import ./battery { Battery, Percent, charging_loss, intake_for }
import ./customers { Customer, Loads, Priorities }
import ./diesel { Command, max_output, min_output, warm_up_steps }
import ./forecast { Forecast }
import ./grid { exact_total }
import ./jobs { Jobs, job_of }
import ./outlook { Present }
import ./units { Wh, steps_per_hour }

// What the students tell the operator. The reserves are shares of the battery.
pub data Policy {
  // The diesel is started in time to keep this much above the last reserve, if the forecast is
  // right.
  diesel_reserve: Percent = 20,
  // Flexible jobs run early only on power that isn't needed to keep this much.
  job_reserve: Percent = 60,
  // Only the first priority may use this much.
  last_reserve: Percent = 0,
  priorities: Priorities = Priorities {},
}

// Returns what the operator keeps: the diesel reserve, on top of the last reserve.
pub fn Policy.reserves(self) -> Percent { min(@diesel_reserve + @last_reserve, 100) }

pub type Reason = enough | short_now | short_soon | warming | covering | stopping

fn Reason.has_diesel_on(self) -> Bool { self is not (:enough | :stopping) }

pub data Orders { diesel: Command, reason: Reason, early_work: Loads }

// If the diesel isn't started now, it can't help for this many steps.
const start_notice = warm_up_steps + 1

// It's only stopped if it can rest for two hours, so that it isn't started over and over.
const stop_notice = warm_up_steps + 2 * steps_per_hour

pub fn decide(present: Present, forecast: Forecast, policy: Policy) -> Orders uses nothing {
  claim every customer: Customer {
    result.early_work.get(customer) <= present.jobs.could_do_early(customer)
  }

  claim (result.diesel is :stop) == (result.reason is :enough or result.reason is :stopping)

  // A diesel that's on stays on while a storm has the turbines stopped, whatever is forecast.
  claim if present.renewables.turbines > 0
      and present.sky.wind >= 250
      and present.diesel.warmed > 0 {
    result.diesel is :run(_)
  }

  // Early work fits in what wind, sun and the diesel can spare, and the battery above the reserves.
  claim if exact_total(result.early_work) > 0 {
    floor = present.battery.level(policy.reserves())
    output = if present.diesel.is_ready() and result.diesel is :run(wanted) {
      min(wanted, max_output)
    } else {
      0
    }

    exact_total(result.early_work) + present.gap(present.now(), present.sky)
      <= present.battery.can_give(floor) + output
  }

  // A job is held back only if the other work and the battery take all that's left over.
  claim every customer: Customer {
    if result.early_work.get(customer) < present.jobs.could_do_early(customer) {
      output = if present.diesel.is_ready() and result.diesel is :run(wanted) {
        max(wanted, min_output)
      } else {
        0
      }

      min(output, max_output) - present.gap(present.now(), present.sky)
        <= exact_total(result.early_work) + present.battery.can_take()
    }
  }

  gaps = present.gaps(forecast)
  reserve = present.battery.level(policy.reserves())

  // First comes whether the diesel is on, and then the charge to end this step with.
  reason = diesel_reason(gaps, present, reserve)
  target = target_charge(gaps, present, reserve, reason)

  // The customers and that charge come before any job that could wait.
  sources = sources_for_jobs(gaps[0], present.battery, target, policy.job_reserve)
  limits = job_limits(sources, gaps[0], present.battery, reason)
  early_work = choose_early_work(present.jobs, gaps, policy.priorities, limits)

  // The diesel gives what wind, sun and the battery don't.
  output =
    shortfall(gaps[0], present.battery, target) + max(early_work.total() - sources.surplus, 0)
  Orders { diesel: if reason.has_diesel_on() { :run(output) } else { :stop }, reason, early_work }
}

fn diesel_reason(gaps: [Int], present: Present, reserve: Wh) -> Reason {
  (battery, diesel) = (present.battery, present.diesel)
  is_short_now = gaps[0] > battery.can_give(reserve)
  if diesel.warmed == 0 {
    if is_short_now { return :short_now }
    return if can_wait(gaps, battery, reserve, start_notice) { :enough } else { :short_soon }
  }

  // A storm's end can't be counted on, since a small error turns no wind power into full power.
  must_stay_on = is_short_now or present.renewables.is_stopped_by_storm(present.sky)
  if not must_stay_on and can_wait(gaps, battery, reserve, stop_notice) { return :stopping }
  if diesel.is_ready() { :covering } else { :warming }
}

// Returns whether the battery can keep its reserve if the diesel gives nothing for `wait` steps.
fn can_wait(gaps: [Int], battery: Battery, reserve: Wh, wait: Size) -> Bool {
  charge_needed(gaps, battery, reserve, wait) is some(needed) and needed <= battery.charge
}

// Returns the charge to end this step with, which has to last until the diesel can help.
fn target_charge(gaps: [Int], present: Present, reserve: Wh, reason: Reason) -> Wh {
  // While the diesel is off, no job may bring its start closer.
  wait = if reason.has_diesel_on() {
    max(warm_up_steps - present.diesel.warmed - 1, 0)
  } else {
    stop_notice
  }

  needed = charge_needed(gaps[1..], present.battery, reserve, wait) else present.battery.capacity
  max(needed, reserve)
}

// Returns what the diesel would have to give to fill the gap and move the battery toward `target`.
fn shortfall(gap: Int, battery: Battery, target: Wh) -> Wh {
  max(-left_over(gap, battery, target), 0)
}

// What could go to early work in this step.
data Sources {
  // The wind and sun that are left once the battery is on its way to its target and the job
  // reserve.
  surplus: Wh,
  // That, and what the battery can give from above both of those.
  with_battery: Wh,
  // The surplus, and what a running diesel could give on top of its shortfall.
  with_diesel: Wh,
}

fn sources_for_jobs(gap: Int, battery: Battery, target: Wh, job_reserve: Percent) -> Sources {
  floor = max(target, battery.level(job_reserve))
  with_battery = max(left_over(gap, battery, floor), 0)
  surplus = min(with_battery, max(-gap, 0))
  with_diesel = surplus + max(max_output - shortfall(gap, battery, target), 0)
  Sources { surplus, with_battery, with_diesel }
}

// How far a job may bring the step's total of early work, by whether it's worth delaying.
data JobLimits { patient: Wh, pressed: Wh }

// A patient job takes only what costs nothing. A pressed one goes on to more fuel if the diesel is
// running, and otherwise to the battery.
fn job_limits(sources: Sources, gap: Int, battery: Battery, reason: Reason) -> JobLimits {
  is_running = reason is :covering

  // A running diesel can't give less than its least, and what the battery can't take is spilled.
  least_output = if is_running { min_output } else { 0 }
  would_spill = least_output - gap - battery.can_take()
  JobLimits {
    patient: max(sources.surplus, would_spill),
    pressed: if is_running { sources.with_diesel } else { sources.with_battery },
  }
}

// Gives each job in turn all that it can take within its limit.
fn choose_early_work(jobs: Jobs, gaps: [Int], priorities: Priorities, limits: JobLimits) -> Loads {
  claim exact_total(result) <= max(limits.patient, limits.pressed)
  claim every customer: Customer { result.get(customer) <= jobs.could_do_early(customer) }
  claim every customer: Customer {
    result.get(customer) == jobs.could_do_early(customer)
      or exact_total(result) >= min(limits.patient, limits.pressed)
  }

  var work = Loads {}
  for customer in priorities.in_order() {
    limit = if is_worth_delaying(jobs, customer, gaps) { limits.patient } else { limits.pressed }
    work.set(customer, min(jobs.could_do_early(customer), max(limit - work.total(), 0)))
  }

  work
}

// Returns whether a surplus could still do the job: either one is forecast, or the deadline is
// further off than the operator looks.
fn is_worth_delaying(jobs: Jobs, customer: Customer, gaps: [Int]) -> Bool {
  job = job_of(customer)
  steps_left = job.steps_left(jobs.now)
  steps_left > gaps.size
    or gaps[..steps_left].sum(gap => (-gap).clamp(0, job.rate)) >= jobs.remaining.get(customer)
}

// Returns the charge that gets through `gaps` without drawing on the reserve, if the diesel runs
// flat out after `wait` steps. It's none if no charge would last through that wait.
fn charge_needed(gaps: [Int], battery: Battery, reserve: Wh, wait: Size) -> Wh? {
  var needed = 0
  for lead, gap in reverse gaps {
    left = if lead < wait { gap } else { gap - max_output }
    if left > 0 {
      needed = max(needed, reserve) + left
      if lead < wait and (left > battery.rate or needed > battery.capacity) { return none }

      // A peak can be too much even with the diesel. A full battery is then the best there is.
      needed = min(needed, battery.capacity)
    } else {
      intake = min(-left, battery.rate)
      needed = max(needed - (intake - charging_loss(intake)), 0)
    }
  }

  needed
}

// Returns the energy that's left in this step once the gap is filled and the battery has moved as
// far as it can toward `target`. It's negative if there isn't enough for that.
fn left_over(gap: Int, battery: Battery, target: Wh) -> Int {
  if battery.charge >= target { return battery.can_give(target) - gap }
  -min(intake_for(target - battery.charge), battery.can_take()) - gap
}
