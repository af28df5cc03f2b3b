import random

fn settle(edit solution: Solution, columns: [Column], costs: [F64], totals: [F64]) {
  solution.set_totals(totals)
  while solution.repair(columns, costs) {}
  solution.set_costs(costs)
  while solution.improve(columns, costs, rounding_error) {}
}

test "the cheapest amounts may be fractions" {
  columns: List<Column> = [[(0, 1.0)], [(1, 1.0)], [(0, 2.0), (1, 1.0)], [(1, 4.0)]]
  costs = [100.0, 100.0, 5.0, 4.0]
  var solution = Solution(costs[..2])
  settle(edit solution, columns, costs, [3.0, 4.0])
  expect solution.terms.map(term => (Int(term.column), term.amount)) == [(2, 1.5), (3, 0.625)]
  expect solution.cost() == 10.0 and solution.worths() == [2.0, 1.0]
}

// If the amounts meet the totals, and no column is worth more than it costs, none can be cheaper.
test "a solution is the cheapest again after its totals and costs change" (seed: u32) {
  var rng = random.new(seed)
  rows = 1 + rng.below(6)
  var columns = List<Column>.filled_by(rows, row => [(row, 1.0)])
  for _ in 0..rng.below(12) {
    columns.push(List.filled_by(rows, row => (row, F64(rng.below(4)))))
  }

  var costs = columns.map(_ => F64(1 + rng.below(50))), solution = Solution(costs[..rows])
  for _ in 0..4 {
    totals = List.filled_by(rows, _ => F64(rng.below(20)))
    costs[rng.below(costs.size)] += 10.0
    settle(edit solution, columns, costs, totals)

    var sums = List.filled(rows, 0.0)
    for term in solution.terms {
      expect term.amount > -rounding_error
      for (row, entry) in columns[term.column] { sums[row] += term.amount * entry }
    }

    worths = solution.worths()
    for row, total in totals { expect (sums[row] - total).abs() < rounding_error }
    for at, column in columns { expect weigh(column, worths) < costs[at] + rounding_error }
    worth = weigh(List.filled_by(rows, row => (row, totals[row])), worths)
    expect (solution.cost() - worth).abs() < rounding_error
  }
}
