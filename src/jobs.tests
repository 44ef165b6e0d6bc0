test "a job that's put off runs flat out just before its deadline" {
  var jobs = Jobs.new(), cheese_steps = List<Step>()
  for step in 0..steps_per_day {
    if jobs.due_at(step).dairy > 0 { cheese_steps.push(step) }
    expect jobs.due_at(step) == Jobs.new().due_at(step)
    jobs.advance(Loads {})
  }

  expect cheese_steps == List.filled_by(12, i => 13 * 4 + i)
}

test "cheese can't be made before eight" {
  var jobs = Jobs.new()
  for _ in 0..8 * 4 {
    expect jobs.could_do_early(:dairy) == 0
    jobs.advance(Loads {})
  }

  expect jobs.could_do_early(:dairy) == 10_000
}

test "whatever is done early, each day's work adds up" (offers: [u16; 7]) {
  var jobs = Jobs.new(), done = Loads {}
  for step in 0..2 * steps_per_day {
    var early = Loads {}
    for customer in Customer.all {
      early.set(customer, min(Int(offers[step % 7]), jobs.could_do_early(customer)))
    }

    done = done.plus(early).plus(jobs.due_at(step))
    jobs.advance(early)
  }

  expect done == Loads { homes: 600_000, dairy: 240_000, freezer: 400_000 }
}
