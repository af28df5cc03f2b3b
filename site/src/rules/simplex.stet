// The simplex method, which finds the cheapest amounts of some columns that add up to a total in
// each row. Amounts may be fractions, but not negative. Floats round alike on every machine.

// Each entry has a row, and what one of this column adds to it.
pub type Column = List<(Size, F64)>

// An amount that's within this of a whole number is taken to be one.
pub const rounding_error = 0.000001

// A solution uses one column for each row. `inverse` turns the rows' totals into their amounts.
pub data Term { column: Size, cost: F64, amount: F64, inverse: List<F64> }
pub type Solution { pub readonly terms: List<Term> }

// The first columns have to be a 1 in each row in turn, and it starts with those.
pub fn Solution.new(costs: [F64]) -> Solution {
  Solution {
    terms: List.filled_by(costs.size, row => Term {
      column: row,
      cost: costs[row],
      amount: 0.0,
      inverse: List.filled_by(costs.size, other => if other == row { 1.0 } else { 0.0 }),
    }),
  }
}

pub fn Solution.cost(self) -> F64 { @terms.sum(term => term.cost * term.amount) }

// What one more in each row's total would cost.
pub fn Solution.worths(self) -> List<F64> {
  var worths = List.filled(@terms.size, 0.0)
  for term in @terms {
    if term.cost == 0.0 { continue }
    for row, factor in term.inverse { worths[row] += term.cost * factor }
  }

  worths
}

// This may leave some amounts negative, for `repair` to mend.
pub fn Solution.set_totals(edit self, totals: [F64]) {
  for edit term in @terms {
    term.amount = 0.0
    for row, total in totals { term.amount += total * term.inverse[row] }
  }
}

pub fn Solution.set_costs(edit self, costs: [F64]) {
  for edit term in @terms { term.cost = costs[term.column] }
}

// Replaces the most negative amount, at the least cost. Returns false if it finds none to replace.
pub fn Solution.repair(edit self, columns: [Column], costs: [F64]) -> Bool {
  var leaving = 0
  for at, term in @terms {
    if term.amount < @terms[leaving].amount { leaving = at }
  }

  if @terms[leaving].amount > -rounding_error { return false }
  worths = @worths()
  var entering: Size? = none, least = F64.infinity()
  for at, column in columns {
    pull = -weigh(column, @terms[leaving].inverse)
    if pull < rounding_error { continue }
    extra = max(costs[at] - weigh(column, worths), 0.0) / pull
    if extra < least { (entering, least) = (at, extra) }
  }

  at = entering else return false
  @exchange(leaving, at, columns[at], costs[at])
  true
}

// Brings in the column that saves the most. Returns false if none saves more than `tolerance`.
pub fn Solution.improve(edit self, columns: [Column], costs: [F64], tolerance: F64) -> Bool {
  worths = @worths()
  var entering: Size? = none, most = tolerance
  for at, column in columns {
    saving = weigh(column, worths) - costs[at]
    if saving > most { (entering, most) = (at, saving) }
  }

  best = entering else return false
  var leaving: Size? = none, least = F64.infinity()
  for at, term in @terms {
    push = weigh(columns[best], term.inverse)
    if push > rounding_error and term.amount / push < least {
      (leaving, least) = (at, term.amount / push)
    }
  }

  @exchange(leaving else return false, best, columns[best], costs[best])
  true
}

fn Solution.exchange(edit self, leaving: Size, entering: Size, column: Column, cost: F64) {
  pivot = weigh(column, @terms[leaving].inverse)
  amount = @terms[leaving].amount / pivot
  inverse = @terms[leaving].inverse.map(factor => factor / pivot)
  for edit term in @terms {
    share = weigh(column, term.inverse)
    if share == 0.0 { continue }
    term.amount -= share * amount
    for row, factor in inverse { term.inverse[row] -= share * factor }
  }

  @terms[leaving] = Term { column: entering, cost, amount, inverse }
}

fn weigh(column: Column, weights: [F64]) -> F64 {
  var sum = 0.0
  for (row, entry) in column { sum += entry * weights[row] }
  sum
}
