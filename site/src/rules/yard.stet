// What the yard has to sell, and how it cuts and charges. It leaves the reading of its types' names
// to type_names.stet.
import json { Json }
import ./estimate { Batch, boards_from }
import ./length { Gap, Length, foot }
import ./money { Price, TaxRate, Usd }
import ./plan { Source, Supply }
import ./rack { Leftover, Rack }
import ./saw { Allowance, Saw }
import ./type_names

pub data Stack is Json { price: Price, on_hand: Size }

// A type of board. Leftovers are sold by the foot, and new boards by the stack that they're from.
pub data Lumber is Json { leftover_rate: Price, stacks: Map<Length, Stack> }

pub type Days = Int where 1 <= it <= 90, "must be from 1 to 90"

pub data Settings is Json {
  name: Text,
  saw: Saw,
  shortest_leftover: Length,
  max_shortening: Allowance,
  cutting_fee: Price,
  tax_rate: TaxRate,
  days_to_reserve: Days = 7,
}

pub data Yard is Json { settings: Settings, lumber: Map<Text, Lumber>, rack: Rack }

// The plan needs a board that has gone since it was made.
pub data BoardGone {}

// The most that may come off a piece. An inch is slight on a stud, but not on a three-inch block.
pub fn Settings.most_off(self, asked: Length) -> Int { min(@max_shortening, asked / 20) }

// This is worked out apart from `most_off`, so that a slip there can't go unnoticed.
pub spec fn Settings.is_slightly_shorter(self, shorter: Int, asked: Int) -> Bool {
  0 < asked - shorter <= @max_shortening and 20 * shorter >= 19 * asked
}

// Whether the yard has just this stack or leftover: of this type, length, price and count.
pub spec fn Yard.has_supply(self, supply: Supply) -> Bool {
  lumber = @lumber.get(supply.lumber) else return false
  match supply.origin {
    :stock(on_hand) => lumber.stacks.get(supply.length) == Stack { price: supply.price, on_hand }
    :leftover(tag) => @rack.leftovers.get(tag)
        == Leftover { lumber: supply.lumber, length: supply.length }
      and supply.price == lumber.leftover_price(supply.length)
  }
}

// Every stack and leftover of one type.
pub fn Yard.supplies(self, name: Str) -> List<Supply> {
  claim every supply: Supply {
    result.has(supply) == (supply.lumber == name and @has_supply(supply))
  }

  lumber = @lumber.get(name) else return []
  var supplies = lumber.stacks.map((length, stack) => Supply {
    lumber: name,
    length,
    price: stack.price,
    origin: :stock(stack.on_hand),
  })

  for tag, leftover in @rack.leftovers {
    invariant every supply in supplies { supply.lumber == name and @has_supply(supply) }

    invariant every supply: Supply {
      if supply.origin is :leftover(done) and not _rest.has(done) {
        if supply.lumber == name and @has_supply(supply) { supplies.has(supply) }
      }
    }

    if leftover.lumber != name { continue }
    price = lumber.leftover_price(leftover.length)
    supplies.push(Supply { lumber: name, length: leftover.length, price, origin: :leftover(tag) })
  }

  supplies
}

pub fn Lumber.leftover_price(self, length: Length) -> Price {
  // It's priced by the foot to the nearest cent, with half a cent up, as far as a price can go.
  spec exact = @leftover_rate.units * length
  claim 2 * (result.units * foot - exact) <= foot
  claim 2 * (exact - result.units * foot) < foot or result == 99_999.99

  cents = (@leftover_rate.units * length + foot / 2) / foot
  Price.of(Usd.units(cents)) else 99_999.99
}

// Whether a stack is as it was `before`, less `count` boards.
pub spec fn Yard.has_given(self, before: Yard, name: Text, length: Length, count: Int) -> Bool {
  match (before.lumber.get(name)?.stacks.get(length), @lumber.get(name)?.stacks.get(length)) {
    (some(was), some(now)) => now.price == was.price and now.on_hand == was.on_hand - count
    (none, none) => count == 0
    else => false
  }
}

// How many boards a stack has. A leftover counts as one while it's on the rack.
pub fn Yard.on_hand(self, source: Source) -> Size {
  match source {
    :stack(name, length) => @lumber.get(name)?.stacks.get(length)?.on_hand else 0
    :leftover(tag) => if @rack.leftovers.has(tag) { 1 } else { 0 }
  }
}

// Takes boards out of the stacks and off the rack. If it fails, it may have taken some.
pub fn Yard.take_boards(edit self, batches: [Batch]) {
  proved require every batch in batches { batch.count >= 1 }

  // They're refused if they have a leftover that was used before, and theirs can't be used again.
  claim if succeeds {
    every batch in batches {
      if batch.board.supply.origin is :leftover(tag) {
        not (old @rack).is_spent(tag) and @rack.is_spent(tag)
      }
    }
  }

  claim every tag: Int {
    if (old @rack).is_spent(tag) { @rack.is_spent(tag) }
  }

  // It takes just those boards,
  claim if succeeds {
    every name: Text, length: Length {
      @has_given(old self, name, length, boards_from(:stack(name, length), batches))
    }
  }

  claim if succeeds {
    every tag: Int {
      is_used = batches.any(batch => batch.board.supply.origin == :leftover(tag))
      @rack.leftovers.get(tag) == if is_used { none } else { (old @rack).leftovers.get(tag) }
    }
  }

  claim @rack.next_tag == old @rack.next_tag and @settings == old @settings

  // and never refuses boards that the yard has.
  spec has_all = every source: Source { boards_from(source, batches) <= (old self).on_hand(source) }
  claim if has_all { succeeds }

  for at, batch in batches {
    invariant every name: Text, length: Length {
      @has_given(old self, name, length, boards_from(:stack(name, length), batches[..at]))
    }

    invariant every tag: Int {
      is_used = batches[..at].any(it => it.board.supply.origin == :leftover(tag))
      @rack.leftovers.get(tag) == if is_used { none } else { (old @rack).leftovers.get(tag) }
    }

    supply = batch.board.supply
    if batch.count > @on_hand(supply.source()) { fail BoardGone {} }
    match supply.origin {
      :leftover(tag) => _ = @rack.remove(tag)
      :stock(_) => @lumber[supply.lumber].stacks[supply.length].on_hand -= batch.count
    }
  }
}

// Another tab may have removed the type, and then there's nothing to change.
pub fn Yard.change_lumber(edit self, name: Str, make_change: fn(edit Lumber)) {
  if edit @lumber.get(name) is some(lumber) { make_change(edit lumber) }
}

pub fn Yard.change_stack(edit self, name: Str, length: Length, make_change: fn(edit Stack)) {
  edit lumber = @lumber.get(name) else return
  if edit lumber.stacks.get(length) is some(stack) { make_change(edit stack) }
}

pub fn Yard.remove_stack(edit self, name: Str, length: Length) {
  @change_lumber(name, lumber => _ = lumber.stacks.swap_remove(length))
}

// Its leftovers go with it.
pub fn Yard.remove_lumber(edit self, name: Str) {
  @lumber.retain((other, _) => other != name)
  for tag, leftover in copy @rack.leftovers {
    if leftover.lumber == name { _ = @rack.remove(tag) }
  }
}

pub fn Yard.lumber_matching(self, typed: Str) -> List<Text> {
  type_names.matching(@lumber.keys(), typed)
}

// Whether a text isn't one of the yard's types, but could mean one or more of them.
pub fn Yard.is_unclear(self, typed: Str) -> Bool {
  not typed.is_blank() and not @lumber.has(typed) and not @lumber_matching(typed).is_empty()
}

pub fn Yard.resolve(self, typed: Str) -> Text { type_names.resolve(@lumber.keys(), typed) }

pub fn Yard.has_lumber_like(self, name: Str) -> Bool {
  @lumber.any((other, _) => type_names.are_alike(other, name))
}
