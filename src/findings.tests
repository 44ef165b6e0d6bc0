import ./customers { Loads }
import ./fixtures { outcome_with }

// At this price, a year costs a dollar for each kWh that's cut from the homes.
const dollar = Prices { homes: 1 }

// Returns a study's years. Those of the rows that aren't given cost $100 each.
fn costing(rows: [(Row, [Size; 5])]) -> List<Outcome> {
  List.filled_by(55, at => {
    dollars = rows.first_where(given => given.0 == at / 5).map(given => given.1[at % 5]) else 100
    outcome_with(cut: Loads { homes: 1000 * dollars })
  })
}

fn all_wins(outcomes: [Outcome]) -> List<Size> {
  List.filled_by(11, row => wins(outcomes, row, dollar))
}

test "a row has its years once all five are done, and none is best until all 55 are" {
  outcomes = costing([(1, [1, 2, 3, 4, 5])])
  expect years_of(outcomes[..9], 1) is none and years_of(outcomes[..10], 1) == outcomes[5..10]
  expect best(outcomes[..54], dollar) is none and best(outcomes, dollar) == 1
}

test "the best reserve needn't win in any weather" {
  outcomes = costing([(2, [1, 1, 1, 90, 90]), (6, [20; 5]), (10, [90, 90, 90, 1, 1])])
  expect best(outcomes, dollar) == 6 and all_wins(outcomes) == [0, 0, 3, 0, 0, 0, 0, 0, 0, 0, 2]
}

test "a tie goes to the lower reserve" {
  outcomes = costing([(3, [9, 5, 5, 5, 100]), (7, [5, 9, 5, 5, 100])])
  expect best(outcomes, dollar) == 3 and all_wins(outcomes) == [1, 0, 0, 3, 0, 0, 0, 1, 0, 0, 0]
}

test "the best goes by the sums, and Extra by the means as they're shown" {
  // The means are $10.40, $10.20 and $10.60.
  outcomes =
    costing([(1, [12, 10, 10, 10, 10]), (2, [11, 10, 10, 10, 10]), (3, [13, 10, 10, 10, 10])])
  expect best(outcomes, dollar) == 2
  expect List.filled_by(4, row => mean_cost(outcomes, row, dollar)) == [100, 10, 10, 11]
  expect List.filled_by(4, row => extra(outcomes, row, dollar)) == [90, 0, 0, 1]
}
