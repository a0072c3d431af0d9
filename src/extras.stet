// Lets last-minute parcels ride along in the spare room of a plan that was made without them.
import ./cargo { Lot, part_that_fits, weight_of }
import ./order { ItemId, Order }
import ./plan { Plan, Unsent }
import ./units { Kg }

// Adds the order's extras in the table's order. Each package goes in the first load to arrive that
// has room for it, or the lowest-numbered one on a tie. `rooms` has the most that each load's
// porters can take.
pub fn add_extras(order: Order, edit plan: Plan, rooms: [Kg]) {
  var spare = List.filled_by(rooms.size, at => rooms[at] - plan.loads[at].cargo.weight(order))
  by_arrival = List.filled_by(rooms.size, at => at).sorted_by(at => plan.loads[at].arrival())
  for id: ItemId, item in order.items {
    if item.urgency != :extra { continue }
    var rest = Lot { item: id, count: item.count }
    for at in by_arrival {
      part = part_that_fits(order, rest, spare[at])
      if part.count == 0 { continue }
      plan.loads[at].cargo.loose.push(part)
      spare[at] -= weight_of(order, [part])
      rest.count -= part.count
    }

    if rest.count > 0 { plan.unsent.push(Unsent { lot: rest, reason: :no_room }) }
  }
}
