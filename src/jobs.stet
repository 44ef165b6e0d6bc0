// Each customer has one flexible job a day, which can be done at any time between two hours.
import ./calendar { Step, steps_per_day }
import ./customers { Customer, Loads }
import ./units { Wh, from_kw, steps_per_hour }

// `rate` is the most that it can take in one step. It can run from the hour `opens` until the hour
// `deadline`.
pub data Job { title: Str, energy: Wh, rate: Wh, opens: Size, deadline: Size }

pub table job_of(customer: Customer) -> Job {
  :homes   => Job { title: "hot water", energy: 300_000, rate: from_kw(60), opens: 0, deadline: 16 }
  :dairy   => Job { title: "cheese", energy: 120_000, rate: from_kw(40), opens: 8, deadline: 16 }
  :freezer => Job { title: "ice", energy: 200_000, rate: from_kw(50), opens: 0, deadline: 24 }
}

// Returns how many steps the job has left today, counting this one.
pub fn Job.steps_left(self, step: Step) -> Size {
  max(@deadline * steps_per_hour - step % steps_per_day, 0)
}

// Returns the work that has to be done in this step, if `remaining` is to be done in time and none
// is done early.
pub fn Job.due(self, remaining: Wh, step: Step) -> Wh {
  steps_left = @steps_left(step)
  if steps_left == 0 { return 0 }
  (remaining - @rate * (steps_left - 1)).clamp(0, @rate)
}

// The work that's left of today's jobs, at the start of step `now`.
pub type Jobs { pub readonly now: Step, pub readonly remaining: Loads }
  // There's always time to finish, so nothing is left after a deadline.
  claim every customer: Customer {
    @remaining.get(customer) <= job_of(customer).rate * job_of(customer).steps_left(@now)
  }

  // Each day starts with all of its work to do, and never has more.
  claim every customer: Customer { @remaining.get(customer) <= job_of(customer).energy }
  claim if @now % 96 == 0 {
    @remaining == Loads { homes: 300_000, dairy: 120_000, freezer: 200_000 }
  }

const daily_work = Loads {
  homes: job_of(:homes).energy,
  dairy: job_of(:dairy).energy,
  freezer: job_of(:freezer).energy,
}

pub fn Jobs.new() -> Jobs { Jobs { now: 0, remaining: daily_work } }

// The other claims count with `steps_left` and `due`, so this one holds those to the clock.
pub proof fn keeps_to_the_clock(jobs: Jobs) {
  spec step = jobs.now % 96
  spec due = jobs.due_at(jobs.now)

  // Hot water and cheese are done by 16:00, and ice by midnight. Cheese isn't begun before 08:00.
  claim if step >= 16 * 4 { jobs.remaining.homes == 0 and jobs.remaining.dairy == 0 }
  claim if step == 95 { due.freezer == jobs.remaining.freezer }
  claim if step < 8 * 4 { due.dairy == 0 and jobs.could_do_early(:dairy) == 0 }

  // Work that's due can get another customer cut, so it's only what wouldn't fit in later steps.
  claim due.homes == max(jobs.remaining.homes - job_of(:homes).rate * max(63 - step, 0), 0)
  claim due.dairy == max(jobs.remaining.dairy - job_of(:dairy).rate * max(63 - step, 0), 0)
  claim due.freezer == max(jobs.remaining.freezer - job_of(:freezer).rate * (95 - step), 0)

  // Once it's open, a job can run at its full rate, so one that's waiting is never overlooked.
  claim every customer: Customer {
    if customer is not :dairy or step >= 8 * 4 {
      due.get(customer) + jobs.could_do_early(customer)
        == min(jobs.remaining.get(customer), job_of(customer).rate)
    }
  }
}

// Returns the work that will be due in a step from now on, if none is done early.
pub fn Jobs.due_at(self, step: Step) -> Loads {
  work = if step / steps_per_day == @now / steps_per_day { @remaining } else { daily_work }
  Loads {
    homes: job_of(:homes).due(work.homes, step),
    dairy: job_of(:dairy).due(work.dairy, step),
    freezer: job_of(:freezer).due(work.freezer, step),
  }
}

// Returns the work that can be done now, on top of what's due.
pub fn Jobs.could_do_early(self, customer: Customer) -> Wh {
  job = job_of(customer)
  if @now % steps_per_day < job.opens * steps_per_hour { return 0 }
  remaining = @remaining.get(customer)
  min(remaining, job.rate) - job.due(remaining, @now)
}

// Moves on a step. Work that was due is part of its customer's needs, so by now it has been done or
// reported as cut.
pub fn Jobs.advance(edit self, early: Loads) {
  proved require every customer: Customer { early.get(customer) <= @could_do_early(customer) }

  // Work only goes off the list by being due or being done early, and that includes at midnight.
  claim @now == old @now + 1
  claim every customer: Customer {
    (old @remaining).get(customer) - (old self).due_at(old @now).get(customer) - early.get(customer)
      == if @now % steps_per_day == 0 { 0 } else { @remaining.get(customer) }
  }

  done = @due_at(@now).plus(early)
  @now += 1
  @remaining = if @now % steps_per_day == 0 { daily_work } else { @remaining.minus(done) }
}
