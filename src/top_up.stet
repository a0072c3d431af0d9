// Finds places for chilled goods that were left behind, in the boxes that are going anyway. A load
// that was full when it was packed often has room once the loads are evened out.
import ./order { Order }
import ./plan { Plan }
import ./units { Kg }

// `rooms` has the most that each load's porters can take. The boxes that arrive first are filled
// first, in the order of the list of what isn't sent, which has the most urgent first.
pub fn fill_boxes(order: Order, edit plan: Plan, rooms: [Kg]) {
  var with_boxes = List.filled_by(plan.loads.size, at => at)
  with_boxes.retain(at => not plan.loads[at].cargo.boxes.is_empty())
  with_boxes.sort_by(at => plan.loads[at].arrival())
  for edit unsent in plan.unsent {
    if not order.items[unsent.lot.item].is_chilled { continue }
    for at in with_boxes {
      unsent.lot.count -= plan.loads[at].cargo.add_to_boxes(order, unsent.lot, rooms[at])
    }
  }

  plan.unsent.retain(unsent => unsent.lot.count > 0)
}
