// The rack of leftovers. Each has a numbered tag, and a number is never given out again. So once a
// leftover has been taken, nothing can bring it back.
import json { Json }
import ./length { Length }

pub data Leftover is Json { lumber: Text, length: Length }

pub type Rack { pub readonly leftovers: Map<Int, Leftover>, pub readonly next_tag: Int }
  claim every tag, _ in @leftovers { tag < @next_tag }

pub Rack is Json

pub fn Rack.new() -> Rack { Rack { leftovers: Map(), next_tag: 1 } }

// Whether a leftover with this tag has been taken off the rack.
pub spec fn Rack.is_spent(self, tag: Int) -> Bool { tag < @next_tag and not @leftovers.has(tag) }

// Returns the new leftover's tag.
pub fn Rack.add(edit self, take leftover: Leftover) -> Int {
  claim every tag: Int { @is_spent(tag) == (old self).is_spent(tag) }
  claim result == old @next_tag and @leftovers.get(result) == leftover

  @leftovers[@next_tag] = leftover
  @next_tag += 1
  @next_tag - 1
}

// They're tagged in order, from the next tag.
pub fn Rack.add_all(edit self, added: [Leftover]) {
  spec first = old @next_tag
  claim @next_tag == first + added.size
  claim every tag: Int {
    @leftovers.get(tag)
      == if tag < first { (old @leftovers).get(tag) } else { added.get(tag - first) }
  }

  for leftover in added { _ = @add(leftover) }
}

// Returns false if it isn't there.
pub fn Rack.remove(edit self, tag: Int) -> Bool {
  claim result == (old @leftovers).has(tag)
  claim every other: Int {
    @is_spent(other) == ((old self).is_spent(other) or (result and other == tag))
  }

  @leftovers.swap_remove(tag) is not none
}

// Another tab may have sold or removed the leftover, and then there's nothing to correct.
pub fn Rack.correct(edit self, tag: Int, length: Length) {
  claim @is_corrected(old self, tag, length)
  claim every other: Int { @is_spent(other) == (old self).is_spent(other) }

  if edit @leftovers.get(tag) is some(leftover) { leftover.length = length }
}

// Whether the rack is as it was `before`, except that this leftover has just this length.
pub spec fn Rack.is_corrected(self, before: Rack, tag: Int, length: Length) -> Bool {
  @next_tag == before.next_tag and every other: Int {
    match (before.leftovers.get(other), @leftovers.get(other)) {
      (some(was), some(now)) => now.lumber == was.lumber
        and now.length == if other == tag { length } else { was.length }
      (none, none) => true
      else => false
    }
  }
}

// A copy that leaves some of the leftovers out, to plan from.
pub fn Rack.without(self, tags: Set<Int>) -> Rack {
  Rack { leftovers: @leftovers.filter((tag, _) => not tags.has(tag)), next_tag: @next_tag }
}
