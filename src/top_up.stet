// Finds places for chilled goods that were left behind, in the loads that are going anyway. A load
// that was full when it was packed often has room once the loads are evened out.
import ./cargo { Cargo, Lot, PackedBox }
import ./draft { Draft, by_arrival }
import ./fairness
import ./order { BoxId, Order, Urgency, goods_urgencies }
import ./units { Kg }

// The loads have to be even already.
pub fn topped_up(order: Order, take draft: Draft) -> Draft {
  if not draft.unsent.any(unsent => order.items[unsent.lot.item].is_chilled) { return draft }
  filled_in_turn(order, draft, goods_urgencies)
}

// Fills the boxes with the goods of each urgency in turn, and then evens out the extra weight. That
// can make more room, and the more urgent goods have first call on that too: whenever more of them
// fit, the less urgent ones are placed afresh. Each time round sends more, so it ends.
fn filled_in_turn(order: Order, take draft: Draft, urgencies: [Urgency]) -> Draft {
  urgency = urgencies.first() else {
    fairness.even_out(order, edit draft.loads, delays: :nothing)
    return draft
  }

  _ = fill_boxes(order, edit draft, urgency)
  loop {
    finished = filled_in_turn(order, copy draft, urgencies[1..])
    for at, load in finished.loads { draft.loads[at].cargo.loose = load.cargo.loose }
    if fill_boxes(order, edit draft, urgency) == 0 { return finished }

    // A load that has traded everything else away keeps the box that it was given.
    if draft.loads.any(load => load.cargo == Cargo {}) { draft = finished }
  }
}

// Returns how many packages went in.
pub fn fill_boxes(order: Order, edit draft: Draft, urgency: Urgency) -> Size {
  var total = 0
  for at in 0..draft.unsent.size {
    lot = draft.unsent[at].lot
    item = order.items[lot.item]
    if not item.is_chilled or item.urgency != urgency { continue }
    added = stow(order, edit draft, lot)
    draft.unsent[at].lot.count -= added
    total += added
  }

  draft.unsent.retain(unsent => unsent.lot.count > 0)
  total
}

// Puts what fits of a chilled lot in the loads' own boxes, starting with the one that arrives
// soonest, and then in spare ones. Returns how many packages went in.
pub fn stow(order: Order, edit draft: Draft, lot: Lot) -> Size {
  var rest = lot
  for at in by_arrival(draft.loads, load => not load.cargo.boxes.is_empty()) {
    var spare_room = draft.loads[at].spare_room(order)
    rest.count -= draft.loads[at].cargo.add_to_each_box(order, rest, edit spare_room)
  }

  while place_for_spare_box(order, draft, rest) is some((at, kind)) {
    var box = PackedBox { kind, lots: [] }, spare_room = draft.loads[at].spare_room(order)
    rest.count -= box.add(order, rest, edit spare_room)
    draft.loads[at].cargo.boxes.push(box)
  }

  lot.count - rest.count
}

// Chooses the load and the box that take the most of a lot, then the soonest, then the lightest.
fn place_for_spare_box(order: Order, draft: Draft, lot: Lot) -> (Size, BoxId)? {
  spare_boxes = draft.spare_boxes(order)
  var choices = List<(Int, Int, Kg, Size, BoxId)>()
  for kind: BoxId, box in order.boxes {
    if spare_boxes[kind] == 0 { continue }
    for at, load in draft.loads {
      if load.cold_hours > box.cold_hours { continue }
      space = min(box.holds, load.spare_room(order) - box.empty_weight)
      taken = min(lot.count, space.units / order.items[lot.item].weight.units)
      if taken > 0 {
        choices.push((-taken, load.arrival, box.empty_weight, at, kind))
      }
    }
  }

  (_, _, _, at, kind) = try choices.min()
  (at, kind)
}
