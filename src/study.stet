// A study of the diesel reserve, which runs a whole year with each reserve in each of five
// weathers. It knows nothing of prices, so they can change without anything being run again.
import ./battery { Percent }
import ./choices { Choices }
import ./operator { Policy }
import ./outcome { Outcome, outcome_of }
import ./year { Plan, Year }

pub const reserve_count = 11
pub const weather_count = 5
pub const year_count = reserve_count * weather_count

// Each reserve has a row, from the lowest to the highest.
pub type Row = Int where 0 <= it < reserve_count

pub fn reserve_of(row: Row) -> Percent { 10 * row }

pub type Study {
  // The dials as they were when it began.
  pub readonly choices: Choices,
  // The years that are finished: the first row's in each weather, and then the next row's.
  pub readonly outcomes: List<Outcome> = [],
  // The next year, once it has begun.
  under_way: Year? = none,
}
  claim @outcomes.size <= 55

  // Each year is in its place, and each of its steps is run with the orders for that place.
  claim every at, outcome in @outcomes { is_plan_for(outcome.plan, @choices, at) }
  claim if @under_way is some(year) { is_year_for(year, @choices, @outcomes.size) }

// The years go round the five weathers that follow the dial's, on the island that's on the dials.
spec fn is_plan_for(plan: Plan, choices: Choices, at: Int) -> Bool {
  plan.weather == choices.plan.weather + 1 + at % 5
    and plan.equipment == choices.plan.equipment
    and plan.quality == choices.plan.quality
}

// The diesel reserve goes up by 10% after every five years. The other orders and the batteries are
// the dials'.
spec fn is_year_for(year: Year, choices: Choices, at: Int) -> Bool {
  built = choices.plan.equipment.batteries
  is_plan_for(year.plan, choices, at)
    and year.next_batteries() == built
    and every record in year.logbook.records {
      record.batteries == built
        and record.policy.diesel_reserve == at / 5 * 10
        and has_same_other_orders(record.policy, choices.policy)
    }
}

spec fn has_same_other_orders(one: Policy, other: Policy) -> Bool {
  one.job_reserve == other.job_reserve
    and one.last_reserve == other.last_reserve
    and one.priorities == other.priorities
}

pub fn Study.new(choices: Choices) -> Study { Study { choices } }

// Returns whether all the dials but the diesel reserve are as they were for this study.
pub fn Study.is_for(self, choices: Choices) -> Bool {
  claim result
    == (choices.plan == @choices.plan and has_same_other_orders(choices.policy, @choices.policy))

  choices.plan == @choices.plan
    and choices.policy
      == Policy { ..@choices.policy, diesel_reserve: choices.policy.diesel_reserve }
}

// Returns the number of one of its weathers, which are counted from 0.
pub fn Study.weather(self, at: Size) -> Size { @choices.plan.weather + 1 + at }

pub fn Study.is_finished(self) -> Bool { @outcomes.size == year_count }

// Runs this many steps of the next year, or to its end if that comes first.
pub fn Study.run(edit self, steps: Size) {
  // What's kept of a year is the outcome of a whole one that was run with the dials for its place.
  claim before outcome_of(year) { is_year_for(year, old @choices, old @outcomes.size) }
  claim @outcomes == old @outcomes
    or (last outcome_of returned some(outcome) and @outcomes == old @outcomes + [outcome])
  claim @choices == old @choices

  if @is_finished() { return }

  at = @outcomes.size
  plan = Plan { ..@choices.plan, weather: @weather(at % weather_count) }
  var year = @under_way.take() else Year.new(plan)
  year.run(steps, Policy { ..@choices.policy, diesel_reserve: reserve_of(at / weather_count) })
  if outcome_of(year) is some(outcome) { @outcomes.push(outcome) } else { @under_way = year }
}
