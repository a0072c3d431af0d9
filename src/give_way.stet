// Finds places for chilled goods that were left behind, where less urgent ones have them. A load
// can be too full for a package at its turn, take smaller ones that come after it, and then be
// traded down until it could have carried it.
import ./cargo { Cargo, Lot, PackedBox, remove_lot }
import ./draft { Draft, DraftLoad, by_arrival }
import ./order { BoxId, Order, Urgency, goods_urgencies }
import ./units { Kg }

// Returns whether any package went in. Goods that give way are left out of the plan altogether, and
// so is a box that only they were in.
pub fn give_way(order: Order, edit draft: Draft) -> Bool {
  var has_changed = false
  for at in 0..draft.unsent.size {
    item = order.items[draft.unsent[at].lot.item]
    if not item.is_chilled or item.urgency == :routine { continue }
    while draft.unsent[at].lot.count > 0
        and find_place(order, draft, draft.unsent[at].lot) is some(place) {
      draft.loads[place.load].cargo = place.cargo
      draft.unsent[at].lot.count -= place.count
      has_changed = true
    }
  }

  draft.unsent.retain(left => left.lot.count > 0)
  has_changed
}

// What a load would have once it took `count` packages of a lot.
type Place { load: Size, cargo: Cargo, count: Size }

// Spare room is used first, then the place of routine goods and then that of soon ones, each in the
// load that arrives first. A load's own boxes come before the spare ones, lightest first.
fn find_place(order: Order, draft: Draft, lot: Lot) -> Place? {
  var spares = List<PackedBox>()
  spare_boxes = draft.spare_boxes(order)
  for kind: BoxId, _ in order.boxes {
    if spare_boxes[kind] > 0 { spares.push(PackedBox { kind, lots: [] }) }
  }

  spares.sort_by(box => order.boxes[box.kind].empty_weight)
  with_boxes = by_arrival(draft.loads, load => not load.cargo.boxes.is_empty())
  for kept in reverse goods_urgencies[Int(order.items[lot.item].urgency)..] {
    for load in with_boxes {
      hours = draft.loads[load].cold_hours
      var offered = copy draft.loads[load].cargo
      offered.boxes.append(spares.filter(box => order.boxes[box.kind].cold_hours >= hours))
      for box in 0..offered.boxes.size {
        (cargo, count) =
          with_lot(order, draft.loads[load], copy offered, box, lot, kept) else continue
        return Place { load, cargo, count }
      }
    }
  }

  none
}

// Packs what fits of a lot in one box, ahead of the chilled goods that are less urgent than `kept`.
// Those then go back in their own boxes, as far as they fit. Returns none if none of the lot does.
fn with_lot(
  order: Order,
  load: DraftLoad,
  take cargo: Cargo,
  box: Size,
  lot: Lot,
  kept: Urgency,
) -> (Cargo, Size)? {
  var others = List<(Size, Lot)>()
  for at, edit packed in cargo.boxes {
    for other in copy packed.lots {
      if Int(order.items[other.item].urgency) <= Int(kept) { continue }
      remove_lot(edit packed.lots, other)
      others.push((at, other))
    }
  }

  var spare_room = cargo.spare_room(order, load.room)
  if cargo.boxes[box].add(order, Lot { ..lot, count: 1 }, edit spare_room) == 0 { return none }

  // The load keeps the lightest package that needs its moved rests, and that still fits.
  if cargo.heaviest_package(order) <= load.rests_moved_above {
    var heavy = List<(Kg, Size)>()
    for index, (at, other) in others {
      weight = order.items[other.item].weight + order.boxes[cargo.boxes[at].kind].empty_weight
      if weight > load.rests_moved_above { heavy.push((weight, index)) }
    }

    for (_, index) in heavy.sorted() {
      (at, other) = others[index]
      if cargo.boxes[at].add(order, Lot { ..other, count: 1 }, edit spare_room) == 0 { continue }
      others[index].1.count -= 1
      break
    }

    if not heavy.is_empty() and cargo.heaviest_package(order) <= load.rests_moved_above {
      return none
    }
  }

  count = 1 + cargo.boxes[box].add(order, Lot { ..lot, count: lot.count - 1 }, edit spare_room)
  for (at, other) in others.sorted_by(((_, other)) => other.place_in_queue(order)) {
    _ = cargo.boxes[at].add(order, other, edit spare_room)
  }

  cargo.boxes.retain(packed => not packed.lots.is_empty())
  (cargo, count)
}
