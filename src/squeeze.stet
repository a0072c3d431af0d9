// Finds places for unchilled goods that the calendar leaves no relay for, in the loads that are
// going anyway. Trades often leave a load with room, or with goods that should give way.
import ./cargo { Cargo, Lot, add_lot, remove_lot }
import ./draft { DraftLoad, by_arrival }
import ./order { Order, Urgency, goods_urgencies }

// Puts some of a lot in one load, and returns whether any went in. Spare room is used first, then
// the place of routine goods and then that of soon ones, each in the load that arrives first. Goods
// that give way are left out of every load.
pub fn squeeze_in(order: Order, edit loads: List<DraftLoad>, lot: Lot) -> Bool {
  in_turn = by_arrival(loads, _ => true)
  for kept in reverse goods_urgencies[Int(order.items[lot.item].urgency)..] {
    for at in in_turn {
      loads[at].cargo = with_lot(order, loads[at], lot, kept) else continue
      return true
    }
  }

  false
}

// Packs what fits of a lot ahead of the loose goods that are less urgent than `kept`, and then
// packs those again around it. Returns none if none of the lot fits.
fn with_lot(order: Order, load: DraftLoad, lot: Lot, kept: Urgency) -> Cargo? {
  var packed = Cargo { boxes: load.cargo.boxes }, others = List<Lot>()
  for loose in load.cargo.loose {
    if Int(order.items[loose.item].urgency) <= Int(kept) {
      packed.loose.push(loose)
    } else {
      others.push(loose)
    }
  }

  // No rest is moved for the calendar's sake, so the load keeps a package that needs its rests.
  if max(order.items[lot.item].weight, packed.heaviest_package(order)) <= load.rests_moved_above {
    heavy = others.filter(other => order.items[other.item].weight > load.rests_moved_above)
    if heavy.min_by(other => order.items[other.item].weight) is some(lightest) {
      remove_lot(edit others, Lot { ..lightest, count: 1 })
      add_lot(edit packed.loose, Lot { ..lightest, count: 1 })
    }
  }

  var spare_room = packed.spare_room(order, load.room)
  if packed.add_loose(order, lot, edit spare_room) == 0 { return none }
  for other in others.sorted_by(other => other.place_in_queue(order)) {
    _ = packed.add_loose(order, other, edit spare_room)
  }

  packed
}
