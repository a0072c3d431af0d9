// Tops up the boxes with chilled goods that were left behind. A load that was full when it was
// packed often has room once the loads are evened out.
import ./cargo { Cargo }
import ./draft { Draft }
import ./fairness
import ./order { Order, Urgency, goods_urgencies }
import ./placing { add_chilled_to_spare_room }

// The loads have to be even already.
pub fn top_up_boxes(order: Order, edit draft: Draft) {
  if not draft.unsent.any(unsent => order.items[unsent.lot.item].is_chilled) { return }
  draft = filled_in_turn(order, replace(edit draft, Draft(order)), goods_urgencies)
}

// Fills the boxes with the goods of each urgency in turn, and then evens out the extra weight. That
// can make more room, and the more urgent goods have first call on that too: whenever more of them
// fit, the less urgent ones are placed afresh. Each time round sends more, so it ends.
fn filled_in_turn(order: Order, take draft: Draft, urgencies: [Urgency]) -> Draft {
  urgency = urgencies.first() else {
    fairness.even_out(order, edit draft.loads, delays: :nothing)
    return draft
  }

  _ = fill_boxes(order, edit draft, urgency)
  loop {
    finished = filled_in_turn(order, copy draft, urgencies[1..])
    for at, load in finished.loads { draft.loads[at].cargo.loose = load.cargo.loose }
    if fill_boxes(order, edit draft, urgency) == 0 { return finished }

    // A load that has traded everything else away keeps the box that it was given.
    if draft.loads.any(load => load.cargo == Cargo {}) { draft = finished }
  }
}

// Returns how many packages went in.
pub fn fill_boxes(order: Order, edit draft: Draft, urgency: Urgency) -> Size {
  var total = 0
  for at in 0..draft.unsent.size {
    lot = draft.unsent[at].lot
    item = order.items[lot.item]
    if not item.is_chilled or item.urgency != urgency { continue }
    added = add_chilled_to_spare_room(order, edit draft, lot)
    draft.unsent[at].lot.count -= added
    total += added
  }

  draft.unsent.retain(unsent => unsent.lot.count > 0)
  total
}
