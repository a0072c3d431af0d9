// Finds places for chilled goods that were left behind, where less urgent ones have them. A load
// can be too full for a package at its turn, take smaller ones that come after it, and then be
// traded down until it could have carried it.
import ./cargo { Cargo, Lot, PackedBox, remove_lot }
import ./order { BoxId, Order, Urgency, goods_urgencies }
import ./plan { Plan }
import ./units { Kg }

// Returns whether any package went in. Goods that give way are left out of the plan altogether, and
// so is a box that only they were in. `rooms` and `only_over` are as for `squeeze_in`.
pub fn give_way(order: Order, edit plan: Plan, rooms: [Kg], only_over: [Kg]) -> Bool {
  var has_changed = false
  for at in 0..plan.unsent.size {
    item = order.items[plan.unsent[at].lot.item]
    if not item.is_chilled or item.urgency == :routine { continue }
    while plan.unsent[at].lot.count > 0
        and find_place(order, plan, rooms, only_over, plan.unsent[at].lot) is some(place) {
      plan.loads[place.load].cargo = place.cargo
      plan.unsent[at].lot.count -= place.count
      has_changed = true
    }
  }

  plan.unsent.retain(left => left.lot.count > 0)
  has_changed
}

// What a load would have once it took `count` packages of a lot.
type Place { load: Size, cargo: Cargo, count: Size }

// Spare room is used first, then the place of routine goods and then that of soon ones, each in the
// load that arrives first. A load's own boxes come before the spare ones, lightest first.
fn find_place(order: Order, plan: Plan, rooms: [Kg], only_over: [Kg], lot: Lot) -> Place? {
  var spares = List<PackedBox>()
  for kind: BoxId, box in order.boxes {
    if plan.boxes_used(Int(kind)) < box.count { spares.push(PackedBox { kind, lots: [] }) }
  }

  spares.sort_by(box => order.boxes[box.kind].empty_weight)
  var with_boxes = List.filled_by(plan.loads.size, at => at)
  with_boxes.retain(at => not plan.loads[at].cargo.boxes.is_empty())
  with_boxes.sort_by(at => plan.loads[at].arrival())
  for kept in reverse goods_urgencies[Int(order.items[lot.item].urgency)..] {
    for load in with_boxes {
      hours = plan.loads[load].cold_hours(order)
      var offered = copy plan.loads[load].cargo
      offered.boxes.append(spares.filter(box => order.boxes[box.kind].cold_hours >= hours))
      for box in 0..offered.boxes.size {
        (cargo, count) =
          with_lot(order, copy offered, box, rooms[load], only_over[load], lot, kept) else continue
        return Place { load, cargo, count }
      }
    }
  }

  none
}

// Packs what fits of a lot in one box, ahead of the chilled goods that are less urgent than `kept`.
// Those then go back in their own boxes, as far as they fit. Returns none if none of the lot does.
fn with_lot(
  order: Order,
  take cargo: Cargo,
  box: Size,
  room: Kg,
  only_over: Kg,
  lot: Lot,
  kept: Urgency,
) -> (Cargo, Size)? {
  var others = List<(Size, Lot)>()
  for at, edit packed in cargo.boxes {
    for other in copy packed.lots {
      if Int(order.items[other.item].urgency) <= Int(kept) { continue }
      remove_lot(edit packed.lots, other)
      others.push((at, other))
    }
  }

  if cargo.add_to_box(order, box, Lot { ..lot, count: 1 }, room) == 0 { return none }

  // The load keeps the lightest package that needs its moved rests, and that still fits.
  if cargo.heaviest_package(order) <= only_over {
    var heavy = List<(Kg, Size)>()
    for index, (at, other) in others {
      weight = order.items[other.item].weight + order.boxes[cargo.boxes[at].kind].empty_weight
      if weight > only_over { heavy.push((weight, index)) }
    }

    for (_, index) in heavy.sorted() {
      (at, other) = others[index]
      if cargo.add_to_box(order, at, Lot { ..other, count: 1 }, room) == 0 { continue }
      others[index].1.count -= 1
      break
    }

    if not heavy.is_empty() and cargo.heaviest_package(order) <= only_over { return none }
  }

  count = 1 + cargo.add_to_box(order, box, Lot { ..lot, count: lot.count - 1 }, room)
  for (at, other) in others.sorted_by(((_, other)) => other.place_in_queue(order)) {
    _ = cargo.add_to_box(order, at, other, room)
  }

  cargo.boxes.retain(packed => not packed.lots.is_empty())
  (cargo, count)
}
