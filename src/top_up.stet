// Finds places for chilled goods that were left behind, in the boxes that are going anyway. A load
// that was full when it was packed often has room once the loads are evened out.
import ./fairness
import ./order { Order, Urgency }
import ./plan { Plan }
import ./units { Kg }

// The loads have to be even already. `rooms` has the most that each one's porters can take.
pub fn topped_up(order: Order, take plan: Plan, rooms: [Kg]) -> Plan {
  if not plan.unsent.any(unsent => order.items[unsent.lot.item].is_chilled) { return plan }
  filled_in_turn(order, plan, rooms, Urgency.all)
}

// Fills the boxes with the goods of each urgency in turn, and then evens out the extra weight. That
// can make more room, and the more urgent goods have first call on that too: whenever more of them
// fit, the less urgent ones are placed afresh. Each time round sends more, so it ends.
fn filled_in_turn(order: Order, take plan: Plan, rooms: [Kg], urgencies: [Urgency]) -> Plan {
  urgency = urgencies.first() else {
    fairness.even_out(order, edit plan.loads, rooms, delays: :nothing)
    return plan
  }

  _ = fill_boxes(order, edit plan, rooms, urgency)
  loop {
    finished = filled_in_turn(order, copy plan, rooms, urgencies[1..])
    for at, load in finished.loads { plan.loads[at].cargo.loose = load.cargo.loose }
    if fill_boxes(order, edit plan, rooms, urgency) == 0 { return finished }
  }
}

// Fills the boxes that arrive soonest first. Returns how many packages went in.
fn fill_boxes(order: Order, edit plan: Plan, rooms: [Kg], urgency: Urgency) -> Size {
  var with_boxes = List.filled_by(plan.loads.size, at => at), total = 0
  with_boxes.retain(at => not plan.loads[at].cargo.boxes.is_empty())
  with_boxes.sort_by(at => plan.loads[at].arrival())
  for edit unsent in plan.unsent {
    item = order.items[unsent.lot.item]
    if not item.is_chilled or item.urgency != urgency { continue }
    for at in with_boxes {
      added = plan.loads[at].cargo.add_to_boxes(order, unsent.lot, rooms[at])
      unsent.lot.count -= added
      total += added
    }
  }

  plan.unsent.retain(unsent => unsent.lot.count > 0)
  total
}
