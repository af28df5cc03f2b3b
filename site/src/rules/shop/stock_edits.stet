// Changes to the stock and the settings, which have to leave reserved wood alone.
part of shop

// A change to the stock would take or alter wood that these orders have reserved.
pub data WoodReserved { orders: List<Int> }

// The stock and the settings are changed only through here.
pub fn Shop.change_yard(edit self, make_change: pure fn(edit Yard)) {
  claim if fails { identical(self, old self) }
  claim identical(self, Shop { ..old self, yard: @yard })

  // A reserved leftover keeps the length that its order's pieces and offcut were planned on.
  claim every tag: Int {
    if is_reserved(tag, @reserved) {
      @yard.rack.leftovers.get(tag) == (old @yard.rack.leftovers).get(tag)
    }
  }

  var yard = copy @yard
  make_change(edit yard)
  orders = orders_with(@reserved, supply => match supply.origin {
    :stock(_) => yard.on_hand(supply.source()) < count_reserved(supply.source(), @reserved)
    :leftover(tag) => yard.rack.leftovers.get(tag) != @yard.rack.leftovers.get(tag)
  })

  if not orders.is_empty() { fail WoodReserved { orders } }
  @yard = yard
}

// A leftover's price isn't kept, so it follows the new length by itself.
pub fn Shop.correct_leftover(edit self, tag: Int, length: Length) {
  // That leftover gets just this length, and nothing else in the shop changes.
  claim if succeeds { @yard.rack.is_corrected(old @yard.rack, tag, length) }
  claim identical(self, Shop { ..old self, yard: Yard { ..old @yard, rack: @yard.rack } })

  // It's refused just when it would change a reserved leftover, and then nothing changes.
  spec is_change = (old @yard.rack.leftovers).get(tag)?.length != length
  claim fails == (is_reserved(tag, old @reserved) and is_change)
  claim if fails { identical(self, old self) }

  @change_yard(yard => yard.rack.correct(tag, length))
}
