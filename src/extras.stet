// Lets last-minute parcels ride along in the spare room of a plan that was made without them.
import ./cargo { Lot, part_that_fits, weight_of }
import ./order { ItemId, Order }
import ./plan { Load, Plan, Unsent }
import ./units { Kg }

spec fn is_extra(order: Order, lot: Lot) -> Bool {
  order.items.get(Int(lot.item)) is some(item) and item.urgency == :extra
}

// The load has the same trips, boxes and loose goods as before, and then only extras.
spec fn only_gains_extras(order: Order, before: Load, after: Load) -> Bool {
  had = before.cargo.loose
  after.trips == before.trips
    and after.cargo.boxes == before.cargo.boxes
    and after.cargo.loose.size >= had.size
    and every at, lot in after.cargo.loose {
      if at < had.size { lot == had[at] } else { is_extra(order, lot) }
    }
}

// Adds the order's extras in the table's order. Each package goes in the first load to arrive that
// has room for it, or the lowest-numbered one on a tie. `rooms` has the most that each load's
// porters can take.
pub fn add_extras(order: Order, edit plan: Plan, rooms: [Kg]) {
  // Rule 17: nobody's days change, no load is added, and no other package moves.
  claim plan.loads.size == (old plan).loads.size
  claim every at, load in plan.loads { only_gains_extras(order, (old plan).loads[at], load) }

  // What wasn't sent keeps its reason, and only extras are listed after it.
  claim plan.unsent.size >= (old plan).unsent.size
  claim every at, left in plan.unsent {
    if at < (old plan).unsent.size {
      left == (old plan).unsent[at]
    } else {
      is_extra(order, left.lot) and left.reason == :no_room
    }
  }

  var spare = List.filled_by(rooms.size, at => rooms[at] - plan.loads[at].cargo.weight(order))
  by_arrival = List.filled_by(rooms.size, at => at).sorted_by(at => plan.loads[at].arrival())
  for id: ItemId, item in order.items {
    if item.urgency != :extra { continue }
    var rest = Lot { item: id, count: item.count }
    for at in by_arrival {
      part = part_that_fits(order, rest, spare[at])
      if part.count == 0 { continue }
      plan.loads[at].cargo.loose.push(part)
      spare[at] -= weight_of(order, [part])
      rest.count -= part.count
    }

    if rest.count > 0 { plan.unsent.push(Unsent { lot: rest, reason: :no_room }) }
  }
}
