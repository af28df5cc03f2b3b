// Looks for the cheapest way to cut pieces of one type of lumber. Nothing here is trusted, since
// plan.stet takes only as much of a proposal as is valid.
//
// It goes board by board, and each step chooses one for the longest piece that's left. The first
// pass always takes the best value. Later passes allow more and more detours from that, until they
// have tried everything or the effort runs out. A small order has just one pass, with no limit on
// either. A larger one is also planned by mix.stet, and gets the better of the two plans.
//
// Effort is counted and not timed, so an order always gets the same plan.
import ./choice { Choice }
import ./length { Length }
import ./mix
import ./money { Price }
import ./patterns { Need }
import ./plan { Layout, Supply }
import ./saw { Saw }

const usual_effort = 150_000

// Up to this many pieces always get the best plan, however many boards there are to choose from.
pub const max_exact_pieces = 5
const unlimited = 1_000_000_000_000

// A larger order is first brought down to this many pieces by best value alone.
const max_searched_pieces = 60

// A lower score is better, and the earlier fields matter more. `cents` is the quote's subtotal.
data Score { missing_wood: Int = 0, cents: Int = 0, boards: Int = 0 }
Score is Ordered

// Leftovers of one length and price count as one supply. `alike` has all that each stands for.
type Search {
  saw: Saw,
  cutting_fee: Price,
  needs: List<Need>,
  supplies: List<Supply>,
  alike: List<List<Supply>>,
  spare: List<Int>,
  is_exact: Bool,
  effort_left: Int,
  chosen: List<Choice> = [],
  score: Score = Score {},
  best: (Score, List<Choice>)? = none,
  has_skipped_choices: Bool = false,
}

pub fn propose(
  lengths: [Length],
  supplies: [Supply],
  saw: Saw,
  cutting_fee: Price,
) -> List<Layout> {
  search = Search(lengths, supplies, saw, cutting_fee)
  var choices = (copy search).board_by_board()
  if not search.is_exact {
    mixed = (copy search).as_a_mix(choices)
    if search.score_of(mixed) < search.score_of(choices) { choices = mixed }
  }

  search.layouts_of(choices)
}

fn Search.new(lengths: [Length], supplies: [Supply], saw: Saw, cutting_fee: Price) -> Search {
  // Leftovers that are too short for every piece would only take up the mix's rows.
  distinct = Set.of(lengths)
  by_value = supplies
    .filter(supply => supply.count() > 0 and distinct.any(it => saw.fits(supply.length, it, 1)))
    .sorted_by(supply => (rate(supply, supply.length + saw.blade), supply.length))
  var kinds = Map<(Length, Price, Bool), List<Supply>>()
  for supply in by_value {
    kinds.get_or_insert((supply.length, supply.price, supply.origin is :stock(_)), []).push(supply)
  }

  var counts = Map<Length, Int>()
  for length in lengths.sorted().reversed() {
    if by_value.any(supply => saw.fits(supply.length, length, 1)) {
      counts.get_or_insert(length, 0) += 1
    }
  }

  needs = counts.map((length, count) => {
    whole = by_value.first_where(supply => supply.length == length)
    is_cheaper_whole = whole is some(board) and board.price < cutting_fee
    Need { length, count, can_go_whole: whole is not none, is_cheaper_whole }
  })

  alike = kinds.values()
  Search {
    saw,
    cutting_fee,
    needs,
    supplies: alike.map(kind => kind[0]),
    alike,
    spare: alike.map(kind => kind.sum(supply => supply.count())),
    is_exact: lengths.size <= max_exact_pieces,
    effort_left: 0,
  }
}

// What a board costs for each length of it that's used, in units that are only for comparing.
fn rate(supply: Supply, used: Int) -> Int { supply.price.units * 1_000_000 / used }

fn Search.board_by_board(take self) -> List<Choice> {
  // A mix makes better use of the time, if it can plan the whole order.
  effort = if mix.can_plan(@needs, @spare) { usual_effort / 5 } else { usual_effort }
  @cut_the_bulk()
  @effort_left = if @is_exact { unlimited } else { effort }
  var detours = if @is_exact { unlimited } else { 0 }
  loop {
    @has_skipped_choices = false
    @explore(detours)
    if @effort_left <= 0 or not @has_skipped_choices { break }
    detours += 1 + detours / 2
  }

  (_, choices) = @best else panic("the first pass always finishes")
  choices
}

// If the rack is too full for a mix, its leftovers are cut as in `first`, and the stacks are mixed.
fn Search.as_a_mix(take self, first: [Choice]) -> List<Choice> {
  if not mix.can_plan(@needs, @spare) {
    for choice in first {
      if @supplies[choice.supply].origin is :leftover(_) { @choose(choice) }
    }

    for at, supply in @supplies {
      if supply.origin is :leftover(_) { @spare[at] = 0 }
    }

    if not mix.can_plan(@needs, @spare) { return first }
  }

  @chosen + mix.cheapest(@needs, @supplies, @spare, @saw, @cutting_fee)
}

fn Search.score_of(self, choices: [Choice]) -> Score {
  Score {
    missing_wood: @needs.sum(it => it.count * it.length) - choices.sum(it => it.pattern.wood),
    cents: choices.sum(choice => choice.cents(@supplies, @cutting_fee)),
    boards: choices.size,
  }
}

fn Search.cut_the_bulk(edit self) {
  while @is_large() and @longest_need() is some(longest) {
    if @choices(longest).first() is some(choice) {
      while @is_large() and @can_repeat(choice) { @choose(choice) }
    } else {
      @needs[longest].count = 0
    }
  }
}

fn Search.is_large(self) -> Bool { @needs.sum(need => need.count) > max_searched_pieces }

fn Search.can_repeat(self, choice: Choice) -> Bool {
  @spare[choice.supply] > 0 and choice.pattern.picks.all(((at, count)) => @needs[at].count >= count)
}

fn Search.explore(edit self, detours: Int) {
  if @best is some((score, _)) and (@effort_left <= 0 or @lowest_possible() >= score) { return }
  longest = @longest_need() else {
    @best = (@score, @chosen)
    return
  }

  choices = @choices(longest)
  for rank, choice in choices[..min(choices.size, detours + 1)] {
    @choose(choice)
    @explore(detours - rank)
    @take_back(choice)
  }

  // When boards run short, going without this piece may leave room for more wood in all.
  if choices.is_empty() or @best is some((score, _)) and score.missing_wood > 0 {
    @go_without(longest, 1)
    @explore(detours)
    @go_without(longest, -1)
  }

  if choices.size > detours + 1 { @has_skipped_choices = true }
}

fn Search.longest_need(self) -> Size? { @needs.find_where(need => need.count > 0) }

// The boards that the longest piece could go on, each filled in several ways, by best value.
fn Search.choices(edit self, longest: Size) -> List<Choice> {
  var choices = List<Choice>(), last_length = 0
  for at in 0..@supplies.size {
    // A leftover may be as long as a stack's boards, and only the cheaper is worth trying.
    if @spare[at] == 0 or @supplies[at].length == last_length { continue }
    last_length = @supplies[at].length
    (found, tries) = patterns.find(@needs, longest, @supplies[at].length, @saw)
    @effort_left -= tries + 1
    for pattern in take found { choices.push(Choice { supply: at, pattern }) }
  }

  choices.sort_by(choice => rate(@supplies[choice.supply], choice.pattern.wood))
  if @is_exact { @drop_dearer_boards(edit choices) }
  choices
}

// Keeps an exact search short when the rack is full. The other pieces take at most a board each, so
// a pattern needs only one more than that to choose from, and its lowest prices come first. A whole
// board always stays, since it can make up for its price by saving the fee.
fn Search.drop_dearer_boards(self, edit choices: List<Choice>) {
  pieces = @needs.sum(need => need.count)
  var boards_seen = Map<List<(Size, Int)>, Int>()
  choices.retain(choice => {
    edit seen = boards_seen.get_or_insert(choice.pattern.picks, 0)
    seen += 1
    other_pieces = pieces - choice.pattern.count
    seen <= other_pieces + 1 or choice.is_whole(@supplies)
  })
}

// No way of going on from here can score lower than this, which pretends that boards can be bought
// by the inch, that nothing is wasted, and that every piece that can go whole does.
fn Search.lowest_possible(self) -> Score {
  var wanted = 0, cut_pieces = 0
  for need in @needs {
    wanted += need.count * (need.length + @saw.blade)
    if not need.can_go_whole { cut_pieces += need.count }
  }

  var lowest = Score { ..@score, boards: @score.boards + min(wanted, 1) }
  lowest.cents += cut_pieces * @cutting_fee.units
  for at, supply in @supplies {
    if wanted == 0 { break }
    each = supply.length + @saw.blade
    bought = min(wanted, min(@spare[at], wanted) * each)
    lowest.cents += supply.price.units * bought / each
    wanted -= bought
  }

  lowest
}

fn Search.choose(edit self, choice: Choice) {
  @chosen.push(choice)
  @count_in(choice, 1)
}

fn Search.take_back(edit self, choice: Choice) {
  _ = @chosen.pop()
  @count_in(choice, -1)
}

fn Search.count_in(edit self, choice: Choice, boards: Int) {
  for (at, count) in choice.pattern.picks { @needs[at].count -= boards * count }
  @spare[choice.supply] -= boards
  @score.cents += boards * choice.cents(@supplies, @cutting_fee)
  @score.boards += boards
}

fn Search.go_without(edit self, at: Size, pieces: Int) {
  @needs[at].count -= pieces
  @score.missing_wood += pieces * @needs[at].length
}

fn Search.layouts_of(self, choices: [Choice]) -> List<Layout> {
  var used = @supplies.map(_ => 0), layouts = List<Layout>()
  for choice in choices {
    layouts.push(Layout {
      supply: @alike[choice.supply][used[choice.supply]],
      lengths: choice.pattern.picks.flat_map(
        ((at, count)) => List.filled(count, @needs[at].length)
      ),
    })

    if @supplies[choice.supply].origin is :leftover(_) { used[choice.supply] += 1 }
  }

  layouts
}
