import ./customers { Loads, Priorities }
import ./fixtures { calm, full_island, turning, wind_turns_to, windy, windy_all_day }
import ./forecast { forecast_steps, issue_interval }
import ./units { from_kw }

// The wind drops in step 16, but this has it drop ten hours later.
const late_forecast = turning(0, windy, 56, calm)

test "a lull that's forecast finds the diesel warm" {
  forecast = turning(0, windy, 16, calm)
  records = wind_turns_to(calm, Equipment { turbines: 3 }, forecast: forecast).records
  expect records[11..17].map(record => record.diesel)
    == [:off, :warming, :warming, :warming, :warming, :running]
  expect records.all(record => record.flows.cut.total() == 0)
}

test "a lull that comes by surprise is a blackout until the diesel is warm" {
  records = wind_turns_to(calm, Equipment { turbines: 3 }, forecast: late_forecast).records
  expect records[15..21].map(record => record.flows.cut.total() > 0)
    == [false, true, true, true, true, false]
}

test "a battery rides out the surprise, or as much of it as the first priorities need" {
  ridden = wind_turns_to(calm, Equipment { turbines: 3, batteries: 2 }, forecast: late_forecast)
  expect ridden.records.all(record => record.flows.cut.total() == 0)

  policy = Policy { priorities: Priorities { first: :freezer, second: :homes, last: :dairy } }
  records =
    wind_turns_to(calm, Equipment { turbines: 3, batteries: 1 }, policy, late_forecast).records
  expect records[16].flows.cut == Loads { dairy: from_kw(15) }
}

// Each kind of weather lasts for two hours, and they take turns.
fn sky_at(skies: [Sky; 7], step: Step) -> Sky { skies[step / 8 % 7] }

test "a day's books agree with the battery and the jobs" (
  equipment: Equipment,
  policies: [Policy; 2],
  changes: [Count?; 9],
  real: [Sky; 7],
  predicted: [Sky; 7],
) {
  var island = Island.new(equipment), generated = 0, gone = 0, work = 0
  for now in 0..96 {
    issued_at = now - now % issue_interval
    skies = List.filled_by(forecast_steps, lead => sky_at(predicted, issued_at + lead))
    sky = sky_at(real, now)
    if now % 11 == 0 and changes[now / 11] is some(count) { island.set_batteries(count) }
    record = island.step(sky, Forecast { issued_at, skies }, policies[now / 10 % 2])
    books = record.books()
    generated += books.supply.total()
    gone += books.used + books.lost + books.spilled
    work += books.used + record.flows.cut.total() - demand.needs(now, sky).total()
    expect generated == gone + island.battery.charge
  }

  expect work == 620_000
}

test "a record has what was expected an hour later, and not what came" {
  equipment = Equipment { turbines: 3, solar_fields: 4 }
  var island = Island.new(equipment)
  for now in 0..9 * 4 {
    _ = island.step(calm, turning(now, calm, 0, calm), Policy {})
  }

  // The wind is forecast to come at 10:00, when the sun will be higher too.
  record = island.step(calm, turning(9 * 4, calm, 4, windy), Policy {})
  expect record.expected_later == from_kw(300) + island.renewables.sun_energy(windy, 10 * 4)
}

test "a hired battery brings room and power, but no charge" {
  var island = full_island(batteries: 1)
  island.set_batteries(2)
  record = island.step(calm, windy_all_day, Policy {})
  expect record.battery.capacity == 200_000 and record.flows.discharged == from_kw(115)
  expect record.battery.charge == 100_000 - from_kw(115)
  expect record.books() == Books.new(record.flows, charge_sent_back: 0)
}

test "charge that no longer fits is in the books, but serves nobody" {
  var island = full_island(batteries: 3)
  island.set_batteries(1)
  record = island.step(calm, windy_all_day, Policy {})
  expect record.flows.discharged == from_kw(100) and record.flows.cut.total() == from_kw(15)
  expect record.battery.charge == 75_000
  expect (record.books().discharged, record.books().lost, record.books().spilled)
    == (225_000, 200_000, 0)
}

test "no charge is lost if the batteries are hired again before the next step" {
  var island = full_island(batteries: 3)
  island.set_batteries(0)
  island.set_batteries(3)
  expect island == full_island(batteries: 3)
}
