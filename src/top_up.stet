// Finds places for chilled goods that were left behind, in the loads that are going anyway. A load
// that was full when it was packed often has room once the loads are evened out.
import ./cargo { Cargo, Lot, PackedBox }
import ./fairness
import ./order { BoxId, Order, Urgency, goods_urgencies }
import ./plan { Plan }
import ./units { Kg }

// The loads have to be even already. `rooms` has the most that each one's porters can take.
pub fn topped_up(order: Order, take plan: Plan, rooms: [Kg]) -> Plan {
  if not plan.unsent.any(unsent => order.items[unsent.lot.item].is_chilled) { return plan }
  filled_in_turn(order, plan, rooms, goods_urgencies)
}

// Fills the boxes with the goods of each urgency in turn, and then evens out the extra weight. That
// can make more room, and the more urgent goods have first call on that too: whenever more of them
// fit, the less urgent ones are placed afresh. Each time round sends more, so it ends.
fn filled_in_turn(order: Order, take plan: Plan, rooms: [Kg], urgencies: [Urgency]) -> Plan {
  urgency = urgencies.first() else {
    fairness.even_out(order, edit plan.loads, rooms, delays: :nothing)
    return plan
  }

  _ = fill_boxes(order, edit plan, rooms, urgency)
  loop {
    finished = filled_in_turn(order, copy plan, rooms, urgencies[1..])
    for at, load in finished.loads { plan.loads[at].cargo.loose = load.cargo.loose }
    if fill_boxes(order, edit plan, rooms, urgency) == 0 { return finished }

    // A load that has traded everything else away keeps the box that it was given.
    if plan.loads.any(load => load.cargo == Cargo {}) { plan = finished }
  }
}

// Returns how many packages went in.
pub fn fill_boxes(order: Order, edit plan: Plan, rooms: [Kg], urgency: Urgency) -> Size {
  var total = 0
  for at in 0..plan.unsent.size {
    lot = plan.unsent[at].lot
    item = order.items[lot.item]
    if not item.is_chilled or item.urgency != urgency { continue }
    added = stow(order, edit plan, rooms, lot)
    plan.unsent[at].lot.count -= added
    total += added
  }

  plan.unsent.retain(unsent => unsent.lot.count > 0)
  total
}

// Puts what fits of a chilled lot in the loads' own boxes, starting with the one that arrives
// soonest, and then in spare ones. Returns how many packages went in.
pub fn stow(order: Order, edit plan: Plan, rooms: [Kg], lot: Lot) -> Size {
  var with_boxes = List.filled_by(plan.loads.size, at => at), rest = lot
  with_boxes.retain(at => not plan.loads[at].cargo.boxes.is_empty())
  with_boxes.sort_by(at => plan.loads[at].arrival())
  for at in with_boxes {
    rest.count -= plan.loads[at].cargo.add_to_boxes(order, rest, rooms[at])
  }

  while place_for_spare_box(order, plan, rooms, rest) is some((at, kind)) {
    plan.loads[at].cargo.boxes.push(PackedBox { kind, lots: [] })
    rest.count -= plan.loads[at].cargo.add_to_boxes(order, rest, rooms[at])
  }

  lot.count - rest.count
}

// Chooses the load and the box that take the most of a lot, then the soonest, then the lightest.
fn place_for_spare_box(order: Order, plan: Plan, rooms: [Kg], lot: Lot) -> (Size, BoxId)? {
  var choices = List<(Int, Int, Kg, Size, BoxId)>()
  for kind: BoxId, box in order.boxes {
    if plan.boxes_used(Int(kind)) == box.count { continue }
    for at, load in plan.loads {
      if load.cold_hours(order) > box.cold_hours { continue }
      space = min(box.holds, rooms[at] - load.cargo.weight(order) - box.empty_weight)
      taken = min(lot.count, space.units / order.items[lot.item].weight.units)
      if taken > 0 {
        choices.push((-taken, load.arrival(), box.empty_weight, at, kind))
      }
    }
  }

  (_, _, _, at, kind) = try choices.min()
  (at, kind)
}
