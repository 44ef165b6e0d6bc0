import ./diesel { Diesel }
import ./equipment { Renewables }
import ./fixtures { calm, present_at, turning, windy, windy_all_day }
import ./sky { Sky }
import ./units { from_kw }

const calm_all_day = turning(0, calm, 0, calm)

test "the diesel starts just in time for a lull that's forecast" {
  present = present_at(0, windy, 0, Diesel.cold())
  policy = Policy { diesel_reserve: 100 }
  expect decide(present, turning(0, windy, 5, calm), policy).diesel == :stop
  expect decide(present, turning(0, windy, 4, calm), policy).reason == :short_soon
}

test "a higher reserve starts the diesel sooner" {
  // Five steps take 144 kWh of the 400.
  present = present_at(0, calm, 400, Diesel.cold())
  expect decide(present, calm_all_day, Policy { diesel_reserve: 30 }).reason == :enough
  expect decide(present, calm_all_day, Policy { diesel_reserve: 35 }).reason == :short_soon
  expect decide(present, calm_all_day, Policy { diesel_reserve: 0, last_reserve: 35 }).reason
    == :short_soon
}

test "the diesel reserve sits on top of the last reserve" {
  present = present_at(0, calm, 400, Diesel.cold())
  expect decide(present, calm_all_day, Policy { last_reserve: 10 }).reason == :enough
  expect decide(present, calm_all_day, Policy { last_reserve: 15 }).reason == :short_soon
}

test "the orders depend on just the sum of the two reserves" (
  policy: Policy,
  skies: [Sky; 2],
  hour: u8,
  charge: Percent,
  is_warm: Bool,
) {
  (now, diesel) = (Int(hour) % 24 * 4, if is_warm { Diesel.warm() } else { Diesel.cold() })
  (present, forecast) =
    (present_at(now, skies[0], charge * 8, diesel), turning(now, skies[0], 6, skies[1]))
  diesel_reserve = min(policy.diesel_reserve + policy.last_reserve, 100)
  expect decide(present, forecast, policy)
    == decide(present, forecast, Policy { ..policy, diesel_reserve, last_reserve: 0 })
}

test "it believes the present over the forecast" {
  orders = decide(present_at(0, calm, 0, Diesel.cold()), windy_all_day, Policy {})
  expect orders.reason == :short_now and orders.diesel is :run(_)
}

test "a running diesel covers the gap, and refills the reserve" {
  policy = Policy { diesel_reserve: 25 }
  expect decide(present_at(0, calm, 200, Diesel.warm()), calm_all_day, policy).diesel
    == :run(from_kw(115))
  expect decide(present_at(0, calm, 191, Diesel.warm()), calm_all_day, policy).diesel
    == :run(from_kw(115) + 10_000)
}

test "it charges the battery before a peak that's too much for the diesel" {
  frost = Sky { temperature: -5 }
  present = present_at(15 * 4, frost, 0, Diesel.warm())
  orders = decide(present, turning(48, frost, 0, frost), Policy { diesel_reserve: 0 })
  expect orders.diesel is :run(wanted) and wanted > present.gap(15 * 4, frost)
}

test "the diesel stops only if it can rest for two hours" {
  present = present_at(0, windy, 800, Diesel.warm())
  policy = Policy { diesel_reserve: 100 }
  expect decide(present, turning(0, windy, 12, calm), policy).reason == :stopping
  expect decide(present, turning(0, windy, 11, calm), policy).reason == :covering
}

const storm = Sky { ..calm, wind: 250 }

test "a storm keeps the diesel on, even with full batteries and wind to come" {
  var warming = Diesel.cold()
  _ = warming.step(:run(0))
  (diesel, reason) = each(
    (Diesel.warm(), Reason.covering),
    (warming, Reason.warming),
    (Diesel.cold(), Reason.enough),
  )
  expect decide(present_at(0, storm, 800, diesel), turning(0, storm, 1, windy), Policy {}).reason
    == reason
}

test "a storm is like a calm, unless the diesel would be stopped on an island with turbines" (
  policy: Policy,
  later: Sky,
  hour: u8,
  charge: Percent,
) {
  (now, turbines, diesel) = (Int(hour) % 24 * 4, each(0, 4), each(Diesel.cold(), Diesel.warm()))
  orders = [storm, calm].map(sky => {
    present = present_at(now, sky, charge * 8, diesel)
    renewables = Renewables { turbines }
    decide(Present { ..present, renewables }, turning(now, sky, 1, later), policy)
  })

  (in_storm, in_calm) = (orders[0], orders[1])
  if turbines > 0 and in_calm.reason is :stopping {
    expect in_storm.reason is :covering
  } else {
    expect in_storm == in_calm
  }
}

test "jobs take spare wind, once the battery holds their reserve" {
  breeze = Sky { ..windy, wind: 90 }
  forecast = turning(0, breeze, 0, breeze)
  present = present_at(0, breeze, 400, Diesel.cold())
  surplus = -present.gap(0, breeze)
  expect 0 < surplus < from_kw(60)
  expect decide(present, forecast, Policy { job_reserve: 50 }).early_work
    == Loads { homes: surplus }
  expect decide(present, forecast, Policy { job_reserve: 55 }).early_work == Loads {}

  // It's counted from empty, and not from the top of the other two.
  expect decide(present, forecast, Policy { job_reserve: 50, last_reserve: 20 }).early_work
    == Loads { homes: surplus }
}

test "a job waits for wind that's forecast, and otherwise shares the running diesel" {
  (now, policy) = (9 * 4, Policy { diesel_reserve: 25 })
  present = present_at(now, calm, 200, Diesel.warm())
  expect decide(present, turning(now, calm, 4, windy), policy).early_work == Loads {}

  // The ice has until midnight, which is too far off to give up on.
  orders = decide(present, turning(now, calm, 0, calm), policy)
  expect orders.early_work == Loads { homes: from_kw(60), dairy: from_kw(40) }
  expect orders.diesel == :run(from_kw(240))
}

test "a job takes no more of the diesel than is left once the reserve is refilled" {
  (now, policy) = (9 * 4, Policy { diesel_reserve: 25 })

  // The island needs 140 kW, and the reserve takes 40 kW. That leaves 60 kW, for the first job.
  orders = decide(present_at(now, calm, 191, Diesel.warm()), turning(now, calm, 0, calm), policy)
  expect orders.early_work == Loads { homes: from_kw(60) } and orders.diesel == :run(from_kw(240))
}

test "with the diesel off, a job that can't count on wind takes battery above the job reserve" {
  (now, policy) = (9 * 4, Policy { diesel_reserve: 0, job_reserve: 90 })

  // Of the 40 kWh above the reserve, the customers need 35.
  orders = decide(present_at(now, calm, 760, Diesel.cold()), turning(now, calm, 0, calm), policy)
  expect orders.early_work == Loads { homes: 5000 } and orders.diesel == :stop
}

test "a job counts only on the surplus that it could take at its own rate" {
  // Hot water takes 300 kWh at 15 kWh a step, by step 64.
  jobs = present_at(16, calm, 0, Diesel.cold()).jobs
  expect is_worth_delaying(jobs, :homes, List.filled(28, 0) + List.filled(20, -15_000))
  expect not is_worth_delaying(jobs, :homes, List.filled(29, 0) + List.filled(19, -100_000))

  // A step earlier, the deadline is more than 12 hours off.
  expect is_worth_delaying(present_at(15, calm, 0, Diesel.cold()).jobs, :homes, List.filled(48, 0))
}
