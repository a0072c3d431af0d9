// Finds places for unchilled goods that the calendar leaves no relay for, in the loads that are
// going anyway. Trades often leave a load with room, or with goods that should give way.
import ./cargo { Cargo, Lot, add_lot, remove_lot }
import ./order { Order, Urgency, goods_urgencies }
import ./plan { Load }
import ./units { Kg }

// Puts some of a lot in one load, and returns whether any went in. Spare room is used first, then
// the place of routine goods and then that of soon ones, each in the load that arrives first. Goods
// that give way are left out of every load. For each load, `rooms` has the most that its porters
// can take, and `only_over` has what a package must weigh more than to need its rests where they
// are.
pub fn squeeze_in(
  order: Order,
  edit loads: List<Load>,
  rooms: [Kg],
  only_over: [Kg],
  lot: Lot,
) -> Bool {
  by_arrival = List.filled_by(loads.size, at => at).sorted_by(at => loads[at].arrival())
  for kept in reverse goods_urgencies[Int(order.items[lot.item].urgency)..] {
    for at in by_arrival {
      loads[at].cargo =
        with_lot(order, loads[at].cargo, rooms[at], only_over[at], lot, kept) else continue
      return true
    }
  }

  false
}

// Packs what fits of a lot ahead of the loose goods that are less urgent than `kept`, and then
// packs those again around it. Returns none if none of the lot fits.
fn with_lot(
  order: Order,
  cargo: Cargo,
  room: Kg,
  only_over: Kg,
  lot: Lot,
  kept: Urgency,
) -> Cargo? {
  var packed = Cargo { boxes: cargo.boxes }, others = List<Lot>()
  for loose in cargo.loose {
    if Int(order.items[loose.item].urgency) <= Int(kept) {
      packed.loose.push(loose)
    } else {
      others.push(loose)
    }
  }

  // No rest is moved for the calendar's sake, so the load keeps a package that needs its rests.
  if max(order.items[lot.item].weight, packed.heaviest_package(order)) <= only_over {
    heavy = others.filter(other => order.items[other.item].weight > only_over)
    if heavy.min_by(other => order.items[other.item].weight) is some(lightest) {
      remove_lot(edit others, Lot { ..lightest, count: 1 })
      add_lot(edit packed.loose, Lot { ..lightest, count: 1 })
    }
  }

  if packed.add_loose(order, lot, room) == 0 { return none }
  for other in others.sorted_by(other => other.place_in_queue(order)) {
    _ = packed.add_loose(order, other, room)
  }

  packed
}
