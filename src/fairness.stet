// Evens out the loads once their porters and days are settled. Packing fills the first loads and
// leaves the last ones light, so loose packages are traded until each load takes up about the same
// share of its room.
import ./cargo { Lot, add_lot, remove_lot, weight_of }
import ./order { Order }
import ./plan { Load }
import ./units { Kg }

// Loads whose shares are this close are left alone.
const tolerance_percent = 2

// Which goods may be traded into a load that arrives later.
pub type Delays = routine_goods | nothing

// A load's weight, and the most that all of its porters can take.
data Share { weight: Kg, room: Kg }

// The fuller load gives a lot, and may take a lighter package in return.
data Trade { given: Lot, returned: Lot?, shifted: Kg }

// Each trade brings two shares closer. That lowers the sum over all the loads of weight times
// share, so the trading ends.
pub fn even_out(order: Order, edit loads: List<Load>, rooms: [Kg], delays: Delays) {
  var shares = List.filled_by(loads.size, at => {
    Share { weight: loads[at].cargo.weight(order), room: rooms[at] }
  })

  var has_traded = true
  while has_traded {
    has_traded = false
    for from in 0..loads.size {
      for to in 0..loads.size {
        if not is_clearly_fuller(shares[from], shares[to]) { continue }
        trade =
          best_trade(order, loads[from], shares[from], loads[to], shares[to], delays) else continue
        move(edit loads, trade.given, from, to)
        if trade.returned is some(lot) { move(edit loads, lot, to, from) }
        shares[from].weight -= trade.shifted
        shares[to].weight += trade.shifted
        has_traded = true
      }
    }
  }
}

fn move(edit loads: List<Load>, lot: Lot, from: Size, to: Size) {
  remove_lot(edit loads[from].cargo.loose, lot)
  add_lot(edit loads[to].cargo.loose, lot)
}

// How much larger one share is than another, multiplied by both rooms to keep it whole.
fn gap(a: Share, b: Share) -> Int {
  a.weight.units * b.room.units - b.weight.units * a.room.units
}

fn is_clearly_fuller(a: Share, b: Share) -> Bool {
  100 * gap(a, b) > tolerance_percent * a.room.units * b.room.units
}

spec fn distance_after(giver: Share, taker: Share, shifted: Int) -> Int {
  givers = (giver.weight.units - shifted) * taker.room.units
  takers = (taker.weight.units + shifted) * giver.room.units
  max(givers - takers, takers - givers)
}

fn is_fairer(giver: Share, taker: Share, shifted: Kg) -> Bool {
  // Evening out never overloads the one who takes more on, leaves a load empty, or leaves two
  // shares as far apart as they were.
  claim if result {
    taker.weight + shifted <= taker.room and giver.weight - shifted > 0
  }

  claim if result and giver.room > 0 and taker.room > 0 {
    distance_after(giver, taker, shifted.units) < distance_after(giver, taker, 0)
  }

  0 < shifted < giver.weight
    and taker.weight + shifted <= taker.room
    and shifted.units * (giver.room + taker.room).units < 2 * gap(giver, taker)
}

fn may_move(order: Order, lot: Lot, from: Load, to: Load, delays: Delays) -> Bool {
  may_wait = delays == :routine_goods and order.items[lot.item].urgency == :routine
  may_wait or to.arrival() <= from.arrival()
}

// Finds the trade that comes nearest to making two shares equal.
fn best_trade(
  order: Order,
  from: Load,
  giver: Share,
  to: Load,
  taker: Share,
  delays: Delays,
) -> Trade? {
  ideal = gap(giver, taker) / (giver.room + taker.room).units
  var trades = List<Trade>()
  for lot in from.cargo.loose {
    if not may_move(order, lot, from, to, delays) { continue }
    weight = order.items[lot.item].weight
    given = Lot { ..lot, count: min(max(ideal / weight.units, 1), lot.count) }
    trades.push(Trade { given, returned: none, shifted: weight_of(order, [given]) })
    for other in to.cargo.loose {
      shifted = weight - order.items[other.item].weight
      if shifted <= 0 or not may_move(order, other, to, from, delays) { continue }
      trades.push(Trade {
        given: Lot { ..lot, count: 1 },
        returned: Lot { ..other, count: 1 },
        shifted,
      })
    }
  }

  trades.retain(trade => is_fairer(giver, taker, trade.shifted))
  trades.min_by(trade => (trade.shifted.units - ideal).abs())
}
