// Lets last-minute parcels ride along in the spare room of a plan that was made without them.
import ./cargo { Lot, part_that_fits, weight_of }
import ./draft { Draft, DraftLoad, by_arrival }
import ./order { ItemId, Order }
import ./plan { Unsent }

spec fn is_extra(order: Order, lot: Lot) -> Bool {
  order.items.get(Int(lot.item)) is some(item) and item.urgency == :extra
}

// The load has the same trips, boxes and loose goods as before, and then only extras.
spec fn only_gains_extras(order: Order, before: DraftLoad, after: DraftLoad) -> Bool {
  had = before.cargo.loose
  after.trips == before.trips
    and after.cargo.boxes == before.cargo.boxes
    and after.cargo.loose.size >= had.size
    and every at, lot in after.cargo.loose {
      if at < had.size { lot == had[at] } else { is_extra(order, lot) }
    }
}

// Adds the order's extras in the table's order. Each package goes in the first load to arrive that
// has room for it, or the lowest-numbered one on a tie.
pub fn add_extras(order: Order, edit draft: Draft) {
  // Rule 17: nobody's days change, no load is added, and no other package moves.
  claim draft.loads.size == (old draft).loads.size
  claim every at, load in draft.loads { only_gains_extras(order, (old draft).loads[at], load) }

  // What wasn't sent keeps its reason, and only extras are listed after it.
  claim draft.unsent.size >= (old draft).unsent.size
  claim every at, left in draft.unsent {
    if at < (old draft).unsent.size {
      left == (old draft).unsent[at]
    } else {
      is_extra(order, left.lot) and left.reason == :no_room
    }
  }

  var spare = draft.loads.map(load => load.spare_room(order))
  in_turn = by_arrival(draft.loads, _ => true)
  for id: ItemId, item in order.items {
    if item.urgency != :extra { continue }
    var rest = Lot { item: id, count: item.count }
    for at in in_turn {
      part = part_that_fits(order, rest, spare[at])
      if part.count == 0 { continue }
      draft.loads[at].cargo.loose.push(part)
      spare[at] -= weight_of(order, [part])
      rest.count -= part.count
    }

    if rest.count > 0 { draft.unsent.push(Unsent { lot: rest, reason: :no_room }) }
  }
}
