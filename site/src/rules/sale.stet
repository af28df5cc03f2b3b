// An order that has gone to the saw: the tags on its ticket, and what it does to the stock.
import json { Json }
import ./estimate { Estimate, boards_from }
import ./length { Length }
import ./rack { Leftover }
import ./yard { Yard }

// The offcuts that went on the rack were tagged in the order of the batches, from `first_tag`.
pub data Sale is Json {
  estimate: Estimate,
  sold_at: Moment,
  first_tag: Int,
  yard_name: Text? = none,  // Old sales were saved without it.
}

// The first and last tags for the offcuts of one batch, if they go on the rack.
pub fn Sale.tags_for(self, at: Size) -> (Int, Int)? {
  claim (result is not none) == @estimate.is_racked(@estimate.batches[at].board)
  claim if result is some((first, last)) {
    last - first + 1 == @estimate.batches[at].count
      and every tag: Int { (first <= tag <= last) == @gives_tag(at, tag) }
  }

  batch = @estimate.batches[at]
  if @estimate.offcut(batch.board) is not some((_, :rack)) { return none }
  first = @first_tag + @estimate.batches[..at].sum(earlier => {
    if @estimate.offcut(earlier.board) is some((_, :rack)) { earlier.count } else { 0 }
  })

  (first, first + batch.count - 1)
}

// The offcuts that go on the rack, in the order of their tags.
pub fn new_leftovers(estimate: Estimate) -> List<Leftover> {
  proved require every batch in estimate.batches { batch.count >= 1 }
  claim result.size == racked_before(estimate, estimate.batches.size)
  claim every at, batch in estimate.batches {
    every place in racked_before(estimate, at)..racked_before(estimate, at + 1) {
      0 <= place < result.size and estimate.leaves(batch.board, result[place])
    }
  }

  var leftovers = List<Leftover>()
  for batch in estimate.batches {
    if estimate.offcut(batch.board) is some((length, :rack)) {
      leftovers += List.filled(batch.count, Leftover { lumber: batch.board.supply.lumber, length })
    }
  }

  leftovers
}

// How many offcuts the batches before this one put on the rack.
pub spec fn racked_before(estimate: Estimate, at: Int) -> Int {
  estimate.batches[..at].sum(batch => if estimate.is_racked(batch.board) { batch.count } else { 0 })
}

// Whether this is one of the tags for a batch's offcuts.
pub spec fn Sale.gives_tag(self, at: Int, tag: Int) -> Bool {
  racked_before(@estimate, at) <= tag - @first_tag < racked_before(@estimate, at + 1)
}

// Each tag that the first `batches` use up is for one of them.
pub proof fn is_for_a_batch(sale: Sale, tag: Int, batches: Int) {
  require 0 <= batches <= sale.estimate.batches.size
  require 0 <= tag - sale.first_tag < racked_before(sale.estimate, batches)
  claim any at in 0..batches { sale.gives_tag(at, tag) }

  if not sale.gives_tag(batches - 1, tag) { is_for_a_batch(sale, tag, batches - 1) }
}

pub spec fn Sale.has_taken_its_boards(self, before: Yard, after: Yard) -> Bool {
  // Each leftover on the saw ticket had never been used before, and can never be used again.
  has_spent_leftovers = every batch in @estimate.batches {
    if batch.board.supply.origin is :leftover(tag) {
      not before.rack.is_spent(tag) and after.rack.is_spent(tag)
    }
  }

  // The rack loses only what the ticket calls for,
  has_kept_the_rest = every tag, leftover in before.rack.leftovers {
    after.rack.leftovers.get(tag) == leftover
      or any batch in @estimate.batches { batch.board.supply.origin == :leftover(tag) }
  }

  // and each stack loses just the boards that it calls for.
  has_spent_leftovers and has_kept_the_rest and every name: Text, length: Length {
    after.has_given(before, name, length, boards_from(:stack(name, length), @estimate.batches))
  }
}

pub spec fn Sale.has_racked_its_offcuts(self, before: Yard, after: Yard) -> Bool {
  // Each long offcut is on the rack, under a new tag that the saw ticket gives for its board,
  has_each = every at, batch in @estimate.batches {
    every tag: Int {
      if @gives_tag(at, tag) {
        tag >= before.rack.next_tag
          and after.rack.leftovers.get(tag) is some(leftover)
          and @estimate.leaves(batch.board, leftover)
      }
    }
  }

  // no tag is given for two batches,
  has_distinct_tags = every later in 0..@estimate.batches.size {
    every earlier in 0..later {
      every tag: Int { not (@gives_tag(earlier, tag) and @gives_tag(later, tag)) }
    }
  }

  // and the rack gains nothing else.
  has_each and has_distinct_tags and every tag, leftover in after.rack.leftovers {
    before.rack.leftovers.get(tag) == leftover
      or any at in 0..@estimate.batches.size { @gives_tag(at, tag) }
  }
}
