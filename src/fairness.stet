// Evens out the loads once their porters and days are settled. Packing fills the first loads and
// leaves the last ones light, so loose packages are traded until each load takes up about the same
// share of its room.
import ./cargo { Lot, add_lot, remove_lot, weight_of }
import ./draft { DraftLoad }
import ./order { Order }
import ./selections { Selection, Selections }
import ./units { Kg }

// Loads whose shares are this close are left alone.
const tolerance_percent = 2

// Which goods may be traded into a load that arrives later.
pub type Delays = routine_goods | nothing

// A load's weight, and the most that all of its porters can take.
pub data Share { weight: Kg, room: Kg }

// The loose goods that one load gives another, and those that it takes in return.
pub data Trade { given: List<Lot>, returned: List<Lot> }

// What's known of one load, so that it isn't worked out again for every other one.
type Trader {
  share: Share,
  arrival: Int,
  last_round: Int = 0,  // the last round in which it traded
  offers: Offers? = none,
}

// What a load could pass to one that arrives no later, and to one that arrives later.
type Offers { in_time: Selections, delayed: Selections }

// Simple trades go first, since they're quicker to find and mix the goods up less. In the end, no
// way of sharing out the loose packages of two uneven loads would bring them closer.
pub fn even_out(order: Order, edit loads: List<DraftLoad>, delays: Delays) {
  trade_until_settled(order, edit loads, delays, is_thorough: false)
  trade_until_settled(order, edit loads, delays, is_thorough: true)
}

// Each trade brings two shares closer. That lowers the sum over all the loads of weight times
// share, so the trading ends.
fn trade_until_settled(
  order: Order,
  edit loads: List<DraftLoad>,
  delays: Delays,
  is_thorough: Bool,
) {
  var traders = List.filled_by(loads.size, at => Trader {
    share: Share { weight: loads[at].cargo.weight(order), room: loads[at].room },
    arrival: loads[at].arrival,
  })

  everyone = List.filled_by(loads.size, at => at)
  var round = 0, changed = everyone
  while not changed.is_empty() {
    round += 1
    for from in everyone {
      // Two loads that found no trade won't find one until one of them has changed.
      for to in if traders[from].last_round >= round - 1 { everyone[..] } else { changed[..] } {
        if not is_clearly_fuller(traders[from].share, traders[to].share) { continue }
        found = if is_thorough {
          for at in [from, to] {
            if traders[at].offers is none {
              traders[at].offers = offers_of(order, loads[at], delays)
            }
          }

          best_trade(order, traders[from], traders[to])
        } else {
          best_simple_trade(order, loads[from], traders[from], loads[to], traders[to], delays)
        }

        trade = found else continue
        trade.make(edit loads, from, to)
        for at in [from, to] {
          traders[at].share.weight = loads[at].cargo.weight(order)
          traders[at].last_round = round
          traders[at].offers = none
        }
      }
    }

    changed = everyone.filter(at => traders[at].last_round == round)
  }
}

pub fn Trade.make(self, edit loads: List<DraftLoad>, from: Size, to: Size) {
  for lot in @given { move(edit loads, lot, from, to) }
  for lot in @returned { move(edit loads, lot, to, from) }
}

fn move(edit loads: List<DraftLoad>, lot: Lot, from: Size, to: Size) {
  remove_lot(edit loads[from].cargo.loose, lot)
  add_lot(edit loads[to].cargo.loose, lot)
}

// How much larger one share is than another, multiplied by both rooms to keep it whole.
fn gap(a: Share, b: Share) -> Int {
  a.weight.units * b.room.units - b.weight.units * a.room.units
}

fn is_clearly_fuller(a: Share, b: Share) -> Bool {
  100 * gap(a, b) > tolerance_percent * a.room.units * b.room.units
}

spec fn distance_after(giver: Share, taker: Share, shifted: Int) -> Int {
  givers = (giver.weight.units - shifted) * taker.room.units
  takers = (taker.weight.units + shifted) * giver.room.units
  max(givers - takers, takers - givers)
}

fn is_fairer(giver: Share, taker: Share, shifted: Kg) -> Bool {
  // Evening out never overloads the one who takes more on, leaves a load empty, or leaves two
  // shares as far apart as they were.
  claim if result {
    taker.weight + shifted <= taker.room and giver.weight - shifted > 0
  }

  claim if result and giver.room > 0 and taker.room > 0 {
    distance_after(giver, taker, shifted.units) < distance_after(giver, taker, 0)
  }

  0 < shifted < giver.weight
    and taker.weight + shifted <= taker.room
    and shifted.units * (giver.room + taker.room).units < 2 * gap(giver, taker)
}

// The weight that would make two shares equal, rounded down.
fn ideal_shift(giver: Share, taker: Share) -> Kg {
  Kg.units(gap(giver, taker) / (giver.room + taker.room).units)
}

fn may_wait(order: Order, lot: Lot, delays: Delays) -> Bool {
  delays == :routine_goods and order.items[lot.item].urgency == :routine
}

fn may_move(order: Order, lot: Lot, from: Trader, to: Trader, delays: Delays) -> Bool {
  to.arrival <= from.arrival or may_wait(order, lot, delays)
}

// Gives some of one item, or swaps one package for a lighter one, whichever comes nearest to making
// two shares equal.
fn best_simple_trade(
  order: Order,
  from: DraftLoad,
  giver: Trader,
  to: DraftLoad,
  taker: Trader,
  delays: Delays,
) -> Trade? {
  ideal = ideal_shift(giver.share, taker.share)
  var trades = List<(Kg, Lot, Lot?)>()
  for lot in from.cargo.loose {
    if not may_move(order, lot, giver, taker, delays) { continue }
    weight = order.items[lot.item].weight
    given = Lot { ..lot, count: min(max(ideal.units / weight.units, 1), lot.count) }
    trades.push((weight_of(order, [given]), given, none))
    for other in to.cargo.loose {
      shifted = weight - order.items[other.item].weight
      if shifted <= 0 or not may_move(order, other, taker, giver, delays) { continue }
      trades.push((shifted, Lot { ..lot, count: 1 }, Lot { ..other, count: 1 }))
    }
  }

  trades.retain(((shifted, _, _)) => is_fairer(giver.share, taker.share, shifted))
  (_, given, returned) = try trades.min_by(((shifted, _, _)) => (shifted - ideal).units.abs())
  Trade { given: [given], returned: if returned is some(lot) { [lot] } else { [] } }
}

fn offers_of(order: Order, load: DraftLoad, delays: Delays) -> Offers {
  loose = load.cargo.loose
  Offers {
    in_time: Selections.of(order, loose),
    delayed: Selections.of(order, loose.filter(lot => may_wait(order, lot, delays))),
  }
}

fn Trader.offers_to(self, other: Trader) -> read Selections {
  offers = @offers else panic("they're worked out before a thorough search")
  if other.arrival <= @arrival { offers.in_time } else { offers.delayed }
}

// Finds the trade of any packages for any others that comes nearest to making two shares equal.
fn best_trade(order: Order, giver: Trader, taker: Trader) -> Trade? {
  ideal = ideal_shift(giver.share, taker.share)
  gifts = giver.offers_to(taker)
  returns = taker.offers_to(giver)
  var best: (Int, Selection, Selection)? = none
  for given in gifts.all[1..] {
    // The nearest is one of the two on either side of the ideal.
    at = returns.first_from(given.weight - ideal)
    for returned in returns.all[max(at - 1, 0)..].first_items(2) {
      shifted = given.weight - returned.weight
      miss = (shifted - ideal).units.abs()
      if best is some((least, _, _)) and least <= miss { continue }
      if is_fairer(giver.share, taker.share, shifted) { best = (miss, given, returned) }
    }
  }

  (_, given, returned) = try best
  Trade { given: gifts.lots_of(order, given), returned: returns.lots_of(order, returned) }
}
