// What a study's finished years say of each reserve, at some prices. Nothing here is stored, so
// it's never out of date when a price is turned.
import ./amounts { nearest }
import ./costs { Prices }
import ./outcome { Outcome }
import ./study { Row, reserve_count, weather_count, year_count }

// Returns a reserve's years, one for each weather, once they're all done.
pub fn years_of(outcomes: [Outcome], row: Row) -> [Outcome]? {
  end = (row + 1) * weather_count
  if outcomes.size < end { none } else { outcomes[end - weather_count..end] }
}

fn total_cost(outcomes: [Outcome], row: Row, prices: Prices) -> Size {
  require outcomes.size >= (row + 1) * weather_count

  claim result == outcomes[5 * row..5 * row + 5].sum(year => year.cost(prices))

  years = years_of(outcomes, row) else panic("the row's years are done")
  years.sum(year => year.cost(prices))
}

pub fn mean_cost(outcomes: [Outcome], row: Row, prices: Prices) -> Size {
  nearest(total_cost(outcomes, row, prices), weather_count)
}

// Returns the row with the lowest cost. A tie goes to the lower reserve.
fn cheapest(costs: [Size]) -> Row {
  require costs.size == reserve_count

  claim every row, cost in costs {
    if row < result { costs[result] < cost } else { costs[result] <= cost }
  }

  costs.find_min_by(cost => cost) else panic("there are costs")
}

// Returns the best reserve's row, once every year is done.
pub fn best(outcomes: [Outcome], prices: Prices) -> Row? {
  claim (result is none) == (outcomes.size < 55)

  // It has the lowest sum of its years' costs, and a tie goes to the lower reserve.
  claim every row: Row {
    if result is some(chosen) {
      (least, other) = (total_cost(outcomes, chosen, prices), total_cost(outcomes, row, prices))
      if row < chosen { least < other } else { least <= other }
    }
  }

  // Students never see a row that's cheaper than the one that they're told to use.
  claim every row: Row {
    if result is some(chosen) {
      mean_cost(outcomes, chosen, prices) <= mean_cost(outcomes, row, prices)
    }
  }

  if outcomes.size < year_count { return none }
  cheapest(List.filled_by(reserve_count, row => total_cost(outcomes, row, prices)))
}

// Returns in how many weathers this reserve was the cheapest.
pub fn wins(outcomes: [Outcome], row: Row, prices: Prices) -> Size {
  require outcomes.size == year_count

  winners = List.filled_by(weather_count, weather => {
    cheapest(
      List.filled_by(reserve_count, other => outcomes[other * weather_count + weather].cost(prices))
    )
  })

  winners.count(winner => winner == row)
}

// Returns a row's mean cost less the best row's, both in whole dollars.
pub fn extra(outcomes: [Outcome], row: Row, prices: Prices) -> Size {
  chosen = best(outcomes, prices) else panic("every year is done")
  mean_cost(outcomes, row, prices) - mean_cost(outcomes, chosen, prices)
}
