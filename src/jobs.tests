test "a job that's put off runs flat out just before its deadline" {
  var jobs = Jobs.new(), cheese_steps = List<Step>()
  for step in 0..steps_per_day {
    if jobs.due_at(step).dairy > 0 { cheese_steps.push(step) }
    expect jobs.due_at(step) == Jobs.new().due_at(step)
    jobs.advance(Loads {})
  }

  expect cheese_steps == List.filled_by(12, i => 13 * 4 + i)
}

test "cheese can't be made before eight" {
  var jobs = Jobs.new()
  for _ in 0..8 * 4 {
    expect jobs.could_do_early(:dairy) == 0
    jobs.advance(Loads {})
  }

  expect jobs.could_do_early(:dairy) == 10_000
}

test "whatever is done early, each day's work adds up" (offers: [u16; 7]) {
  var jobs = Jobs.new(), done = Loads {}
  for step in 0..2 * steps_per_day {
    var early = Loads {}
    for customer in Customer.all {
      early.set(customer, min(Int(offers[step % 7]), jobs.could_do_early(customer)))
    }

    done = done.plus(early).plus(jobs.due_at(step))
    jobs.advance(early)
  }

  expect done == Loads { homes: 600_000, dairy: 240_000, freezer: 400_000 }
}

test "left to the last moment, hot water takes five hours, cheese three and ice four" {
  for step in 0..steps_per_day {
    hour = step / 4
    due = Loads {
      homes: if 11 <= hour < 16 { 15_000 } else { 0 },
      dairy: if 13 <= hour < 16 { 10_000 } else { 0 },
      freezer: if hour >= 20 { 12_500 } else { 0 },
    }

    expect Jobs.new().due_at(step) == due
  }
}

test "tomorrow's jobs are expected in full, though today's are done" {
  var jobs = Jobs.new()
  for _ in 0..95 { jobs.advance(Loads {}) }
  expect jobs.remaining.homes == 0 and jobs.due_at(96 + 11 * 4).homes == 15_000
}
