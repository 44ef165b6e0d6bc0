// A year's plan and the operator's orders, as a list of dials that each turn up or down. The prices
// of cuts are in costs.stet, and batteries are hired in playback.stet.
import ./battery { Percent }
import ./customers { Customer, Priorities }
import ./equipment { Equipment, battery_kw, battery_kwh, max_count, solar_kw, turbine_kw }
import ./forecast { Quality }
import ./operator { Policy }
import ./year { Plan }

pub data Choices {
  plan: Plan = Plan { equipment: Equipment { turbines: 3, solar_fields: 4, batteries: 2 } },
  policy: Policy = Policy {},
}

pub table Dial   | title: Str {
  turbines       | "Turbines"
  solar_fields   | "Solar fields"
  batteries      | "Batteries"
  weather        | "Weather"
  quality        | "Forecast"
  diesel_reserve | "Diesel reserve"
  job_reserve    | "Job reserve"
  last_reserve   | "Last reserve"
  homes          | "Homes priority"
  dairy          | "Dairy priority"
  freezer        | "Freezer priority"
}

// These can still be turned once a year has started.
pub const policy_dials = [
  Dial.diesel_reserve,
  :job_reserve,
  :last_reserve,
  :homes,
  :dairy,
  :freezer,
]

pub fn Dial.hint(self) -> Text {
  match self {
    :turbines => "Each gives up to {turbine_kw} kW, but nothing in a calm or a storm."
    :solar_fields => "Each field of panels gives up to {solar_kw} kW, and much less in winter."
    :batteries => "Each holds {battery_kwh} kWh, and moves up to {battery_kw} kW. A tenth of what goes in is lost."
    :weather => "The same number always brings the same year, so that plans can be compared."
    :quality => "How close the forecast comes to the real weather."
    :diesel_reserve =>
      "The diesel starts in time to keep this much battery, added to the last reserve."
    :job_reserve => "Below this much battery, spare wind and sun charge it before they run jobs."
    :last_reserve =>
      "Only the 1st priority may use this much battery. The diesel reserve adds to it."
    :homes | :dairy | :freezer =>
      "When power runs short, the 3rd is cut first, and the 1st is cut last."
  }
}

pub type Turn = down | up

// A dial stops at the ends of its range.
pub fn Choices.turn(edit self, dial: Dial, turn: Turn) {
  notch = if turn is :up { 1 } else { -1 }
  edit equipment = @plan.equipment
  match dial {
    :turbines => equipment.turbines = (equipment.turbines + notch).clamp(0, max_count)
    :solar_fields => equipment.solar_fields = (equipment.solar_fields + notch).clamp(0, max_count)
    :batteries => equipment.batteries = (equipment.batteries + notch).clamp(0, max_count)
    :weather => @plan.weather = max(@plan.weather + notch, 0)
    :quality => @plan.quality = Quality.all.get(Int(@plan.quality) + notch) else @plan.quality
    :diesel_reserve => turn_reserve(edit @policy.diesel_reserve, notch)
    :job_reserve => turn_reserve(edit @policy.job_reserve, notch)
    :last_reserve => turn_reserve(edit @policy.last_reserve, notch)
    :homes => @move_priority(:homes, notch)
    :dairy => @move_priority(:dairy, notch)
    :freezer => @move_priority(:freezer, notch)
  }
}

fn turn_reserve(edit reserve: Percent, notch: Int) { reserve = (reserve + 5 * notch).clamp(0, 100) }

// Swaps a customer with the one above or below it.
fn Choices.move_priority(edit self, customer: Customer, places_up: Int) {
  var order = @policy.priorities.in_order()
  at = @policy.priorities.rank(customer) - 1
  order.swap(at, (at - places_up).clamp(0, 2))
  @policy.priorities = Priorities { first: order[0], second: order[1], last: order[2] }
}

pub fn Choices.reading(self, dial: Dial) -> Text {
  match dial {
    :turbines => "{@plan.equipment.turbines}"
    :solar_fields => "{@plan.equipment.solar_fields}"
    :batteries => "{@plan.equipment.batteries}"
    :weather => "{@plan.weather}"
    :quality => @plan.quality.name
    :diesel_reserve => "{@policy.diesel_reserve}%"
    :job_reserve => "{@policy.job_reserve}%"
    :last_reserve => "{@policy.last_reserve}%"
    :homes => @rank_text(:homes)
    :dairy => @rank_text(:dairy)
    :freezer => @rank_text(:freezer)
  }
}

fn Choices.rank_text(self, customer: Customer) -> Text {
  ["1st", "2nd", "3rd"][@policy.priorities.rank(customer) - 1]
}
