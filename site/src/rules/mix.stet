// Plans an order as a mix of patterns, each cut many times. Choosing one board at a time can't see
// that short pieces should be spread over the gaps that long ones leave, and this can.
//
// If fractions of boards could be cut, the cheapest mix would be a linear program. Solving that
// says what each piece is worth, which leads to better patterns, until none is left. Nothing in
// whole boards can be cheaper. The search then branches, first on how many boards to buy from each
// supply and then on which patterns to cut, and drops a branch once its mix is no better than a
// plan that it has. This is known as branch and price.
//
// The program has a row for each need, and two for each supply, for the most and the fewest boards.
import ./choice { Choice }
import ./money { Price }
import ./packer
import ./patterns { Need, Pattern }
import ./plan { Supply }
import ./saw { Saw }
import ./simplex { Column, Solution, rounding_error }

// With more rows than this, the effort would seldom last until the first plan.
const max_rows = 64

// After this much effort it begins no more branches, and after `max_effort` it stops where it is.
const usual_effort = 2_000_000
const max_effort = 3_000_000

// A mix has one cost, in cents. A board adds this to it, so that a tie goes to fewer boards.
const cents_per_board = 0.004

// A pattern is cut in bulk until this many boards of it are left, which are chosen one by one.
const boards_held_back = 2.0

// How many more boards to buy from a supply.
data Quota { supply: Size, fewest: Int, most: Int }

// Some boards are cut, and the rest is a mix. `cut` and `banned` have positions in the list of
// columns, and no plan from here costs less than `bound`.
data Branch {
  needs: List<Need>,
  quotas: List<Quota>,
  solution: Solution,
  cut: List<(Size, Int)> = [],
  banned: List<Size> = [],
  spent: F64 = 0.0,
  bound: F64 = 0.0,
}

// A way of cutting a board from the quota at this position.
data Way { quota: Size, choice: Choice }

// Each column has a cost, and a way unless it's a row's own.
type Mixer {
  saw: Saw,
  cutting_fee: Price,
  supplies: [Supply],
  cents_per_missing: F64,
  columns: List<Column> = [],
  costs: List<F64> = [],
  ways: List<Way?> = [],
  open: Heap<Branch> = Heap(),
  best: Branch? = none,
  effort: Int = 0,
}

pub fn can_plan(needs: [Need], spare: [Int]) -> Bool {
  needs.size + 2 * spare.count(boards => boards > 0) <= max_rows
}

// Returns the best boards that it finds, which are none if its effort runs out first.
pub fn cheapest(
  needs: [Need],
  supplies: [Supply],
  spare: [Int],
  saw: Saw,
  cutting_fee: Price,
) -> List<Choice> {
  // Leaving out even a 64th of an inch costs far more than any board.
  dearest = supplies.map(supply => supply.price.units).max() else return []
  cents_per_missing = F64(2 * (dearest + cutting_fee.units) + 1)
  var mixer = Mixer { saw, cutting_fee, supplies, cents_per_missing }
  mixer.start(needs, spare)

  // If there's more wood in the order than in the yard, a long search would only gain inches.
  var to_spare = -F64(needs.sum(need => need.count * need.length))
  for at, supply in supplies { to_spare += F64(spare[at]) * F64(supply.length) }
  effort = if to_spare < 0.0 { usual_effort / 8 } else { usual_effort }
  while mixer.effort < effort and mixer.open.pop(has_lower_bound) is some(branch) {
    mixer.follow(branch)
  }

  best = mixer.best else return []
  best.cut
    .sorted_by(((column, _)) => mixer.way(column).choice.pattern.picks)
    .flat_map(((column, boards)) => List.filled(boards, mixer.way(column).choice))
}

fn has_lower_bound(a: Branch, b: Branch) -> Bool { a.bound < b.bound }

fn Mixer.start(edit self, needs: [Need], spare: [Int]) {
  // No plan has more boards than pieces, and a huge count would drown the other amounts in
  // rounding.
  pieces = needs.sum(need => need.count)
  var quotas = List<Quota>()
  for supply, boards in spare {
    if boards > 0 {
      quotas.push(Quota { supply, fewest: 0, most: min(boards, pieces) })
    }
  }

  // A need's own column is going without a piece, and a quota's are boards to spare.
  @costs = needs.map(need => F64(need.length) * @cents_per_missing)
  @costs.grow_by(2 * quotas.size, 0.0)
  @columns = List.filled_by(@costs.size, row => [(row, 1.0)])
  @ways = List.filled(@costs.size, none)
  root = Branch { needs, quotas, solution: Solution(@costs) }
  for at, quota in root.quotas {
    // With boards that are bought and left empty, any quota can be met.
    @add_way(root, at, Pattern {})
    length = @supplies[quota.supply].length
    for whole, need in needs {
      if need.length != length { continue }
      @add_way(root, at, Pattern { picks: [(whole, 1)], wood: length, count: 1 })
    }
  }

  @open.push(root, has_lower_bound)
}

fn Mixer.add_way(edit self, branch: Branch, quota: Size, pattern: Pattern) {
  choice = Choice { supply: branch.quotas[quota].supply, pattern }
  var column: Column = pattern.picks.map(((need, count)) => (need, F64(count)))
  column.push((branch.row_of(quota), 1.0))
  column.push((branch.row_of(quota) + 1, -1.0))
  @columns.push(column)
  @costs.push(F64(choice.cents(@supplies, @cutting_fee)) + cents_per_board)
  @ways.push(Way { quota, choice })
}

fn Mixer.way(self, column: Size) -> read Way { @ways[column] else panic("the column is a board") }

// The row for a quota's most boards. The next one is for its fewest, and is negated.
fn Branch.row_of(self, quota: Size) -> Size { @needs.size + 2 * quota }

// Takes one side of each question down to a plan, and leaves the other sides open.
fn Mixer.follow(edit self, take branch: Branch) {
  while @is_promising(branch) and @solve(edit branch) and @is_promising(branch) {
    if not (@round_a_quota(edit branch) or @cut_a_pattern(edit branch)) {
      @best = branch
      return
    }
  }
}

fn Mixer.is_promising(self, branch: Branch) -> Bool {
  branch.bound < (@best?.bound else F64.infinity()) - cents_per_board / 2.0
}

// Finds a branch's cheapest mix, starting from the one that it had. Returns false if the effort
// runs out.
fn Mixer.solve(edit self, edit branch: Branch) -> Bool {
  var totals = branch.needs.map(need => F64(need.count))
  for quota in branch.quotas { totals.extend([F64(quota.most), F64(-quota.fewest)]) }
  var costs = @costs_in(branch)
  @effort += 3 * @step_effort(branch)
  branch.solution.set_totals(totals)
  while @effort < max_effort and branch.solution.repair(@columns, costs) {
    @effort += @step_effort(branch)
  }

  branch.solution.set_costs(costs)
  while @effort < max_effort {
    @effort += @step_effort(branch)
    if branch.solution.improve(@columns, costs, @tolerance()) { continue }
    @add_better_ways(branch)
    if @costs.size == costs.size {
      branch.bound = branch.spent + branch.solution.cost()
      return true
    }

    costs.extend(@costs[costs.size..])
  }

  false
}

// These weights make effort go about as time does.
fn Mixer.step_effort(self, branch: Branch) -> Int {
  30 + branch.solution.terms.size.pow(2) / 3 + 2 * @columns.size
}

// A saving that's smaller than this may only be a rounding error.
fn Mixer.tolerance(self) -> F64 { @cents_per_missing / 20_000_000.0 }

// A way that the branch can't cut is made dearer than going without its pieces.
fn Mixer.costs_in(self, branch: Branch) -> List<F64> {
  var costs = copy @costs
  for column, entry in @ways {
    pattern = entry?.choice.pattern else continue
    is_too_many = pattern.picks.any(((need, count)) => count > branch.needs[need].count)
    if is_too_many or branch.banned.has(column) {
      costs[column] += F64(pattern.wood + 1) * @cents_per_missing
    }
  }

  costs
}

// Adds each supply's best pattern, if its pieces are worth more to the mix than the board costs.
fn Mixer.add_better_ways(edit self, branch: Branch) {
  worths = branch.solution.worths()
  pieces = worths[..branch.needs.size].map(worth => worth - F64(@cutting_fee.units))
  for at, quota in branch.quotas {
    if quota.most == 0 { continue }
    (length, price) = (@supplies[quota.supply].length, @supplies[quota.supply].price)
    cost =
      F64(price.units) + cents_per_board - worths[branch.row_of(at)] + worths[branch.row_of(at) + 1]
    banned = branch.banned.filter(it => @way(it).quota == at).map(it => @way(it).choice.pattern)
    (found, tries) =
      packer.most_valuable(branch.needs, pieces, cost + 2.0 * @tolerance(), banned, length, @saw)
    @effort += 30 + 3 * (tries + pieces.size)
    if found is some(pattern) { @add_way(branch, at, pattern) }
  }
}

// If the mix buys 3.4 boards of a supply, then a plan buys at most 3 or at least 4. The longest
// boards are settled first, and upward, which leaves room for the pieces. Returns false if the mix
// buys only whole boards.
fn Mixer.round_a_quota(edit self, edit branch: Branch) -> Bool {
  var bought = List.filled_by(branch.quotas.size, at => (at, 0.0))
  for term in branch.solution.terms {
    if @ways[term.column] is some(way) { bought[way.quota].1 += term.amount }
  }

  (at, boards) = bought
      .filter(((_, amount)) => (amount - amount.round()).abs() > rounding_error)
      .max_by(((quota, _)) => @supplies[branch.quotas[quota].supply].length)
    else return false
  fewer = whole_part(boards)
  var other = copy branch
  other.quotas[at].most = fewer
  @open.push(other, has_lower_bound)
  branch.quotas[at].fewest = fewer + 1
  true
}

// A plan cuts the pattern that the mix has most of, or else it never does. Returns false if the mix
// has nothing left to cut.
fn Mixer.cut_a_pattern(edit self, edit branch: Branch) -> Bool {
  var amounts = List<(Size, F64)>()
  for term in branch.solution.terms {
    way = @ways[term.column] else continue
    if way.choice.pattern.count > 0 and term.amount > rounding_error {
      amounts.push((term.column, term.amount))
    }
  }

  bulk = amounts.filter(((_, amount)) => amount >= boards_held_back + 1.0)
  for (column, amount) in bulk {
    @cut(edit branch, column, whole_part(amount - boards_held_back))
  }

  if not bulk.is_empty() { return true }

  (commonest, _) = amounts.max_by(((_, amount)) => amount) else return false
  var other = copy branch
  other.banned.push(commonest)
  @open.push(other, has_lower_bound)
  @cut(edit branch, commonest, 1)
  true
}

fn Mixer.cut(self, edit branch: Branch, column: Size, boards: Int) {
  way = @way(column)
  for (need, count) in way.choice.pattern.picks { branch.needs[need].count -= boards * count }
  branch.quotas[way.quota].fewest -= boards
  branch.quotas[way.quota].most -= boards
  branch.spent += F64(boards) * @costs[column]
  branch.cut.push((column, boards))
}

fn whole_part(boards: F64) -> Int {
  boards.floor().to_int() else panic("a mix has no more boards than the yard")
}
