// Brings urgent and soon goods forward once the loads' porters and days are settled. They get
// porters first, but a load that's packed later can still come in sooner. Only loose packages move.
import ./cargo { Lot, weight_of }
import ./draft { DraftLoad, by_arrival }
import ./fairness { Share, Trade }
import ./order { Order, Urgency }
import ./selections { Selections }
import ./units { Kg, gram }

// The goods that are brought forward, in the order that they have first call.
const pressing: List<Urgency> = [:urgent, :soon]

// What's known of one load, so that it isn't worked out again for every other one.
type Trader {
  load: Size,
  arrival: Int,
  share: Share,
  loose: List<List<Lot>>,  // for each urgency
  is_settled: List<Bool>,  // for each pressing urgency, whether its trades have been ruled out
}

fn Trader.of(order: Order, loads: [DraftLoad], load: Size) -> Trader {
  cargo = loads[load].cargo
  Trader {
    load,
    arrival: loads[load].arrival,
    share: Share { weight: cargo.weight(order), room: loads[load].room },
    loose: Urgency.all.map(urgency => {
      cargo.loose.filter(lot => order.items[lot.item].urgency == urgency)
    }),
    is_settled: pressing.map(_ => false),
  }
}

fn Trader.lots(self, urgency: Urgency) -> [Lot] { @loose[Int(urgency)] }

// Trades until no urgent or soon package could arrive sooner, and returns whether any has moved.
// Each trade brings goods forward and delays only less urgent ones, so the trading ends.
pub fn bring_forward(order: Order, edit loads: List<DraftLoad>) -> Bool {
  var traders = by_arrival(loads, _ => true).map(load => Trader.of(order, loads, load))
  var has_traded = false
  while next_unsettled(traders) is some((urgency, at)) {
    (from, to, trade) = find_trade(order, traders, at, urgency) else {
      traders[at].is_settled[Int(urgency)] = true
      continue
    }

    trade.make(edit loads, traders[from].load, traders[to].load)
    for changed in [from, to] {
      traders[changed] = Trader.of(order, loads, traders[changed].load)
    }

    has_traded = true
  }

  has_traded
}

// A trade for soon goods can open one for urgent goods, which then comes before any other.
fn next_unsettled(traders: [Trader]) -> (Urgency, Size)? {
  for urgency in pressing {
    at = traders.find_where(trader => not trader.is_settled[Int(urgency)]) else continue
    return (urgency, at)
  }

  none
}

// Finds a trade of the load at `at`, with the later load of the two first. The traders are in the
// order of arrival, and those furthest from it are tried first, since that saves the most days.
fn find_trade(order: Order, traders: [Trader], at: Size, urgency: Urgency) -> (Size, Size, Trade)? {
  for to in 0..at {
    trade = best_trade(order, traders[at], traders[to], urgency) else continue
    return (at, to, trade)
  }

  for from in reverse at + 1..traders.size {
    trade = best_trade(order, traders[from], traders[at], urgency) else continue
    return (from, at, trade)
  }

  none
}

// Finds the trade that brings the most goods of this urgency forward. Soon goods are delayed only
// if more urgent goods go that way, and go along with urgent ones only if those can't go alone.
fn best_trade(order: Order, late: Trader, early: Trader, urgency: Urgency) -> Trade? {
  if early.arrival == late.arrival or not could_fit(order, late, early, urgency) { return none }
  gifts = Selections.of(order, late.lots(urgency))
  routine = Selections.of(order, early.lots(:routine))
  if urgency == :soon {
    return heaviest_trade(order, late.share, gifts, early.share, routine)
  }

  less_urgent = Selections.of(order, early.lots(:routine) + early.lots(:soon))
  trades = [routine, less_urgent].filter_map(returns => {
    heaviest_trade(order, late.share, gifts, early.share, returns)
  })

  if trades.max_by(trade => weight_of(order, trade.given)) is some(trade) { return trade }

  // Soon goods could only help by making room for routine ones, and are slow to try.
  if early.lots(:routine).is_empty() { return none }
  heaviest_trade(order, late.share, gifts.along_with(order, late.lots(:soon)), early.share, routine)
}

// Whether some package of this urgency would fit in the early load if all that's less urgent left
// it. That rules out most pairs of loads, and is much quicker than the search.
fn could_fit(order: Order, late: Trader, early: Trader, urgency: Urgency) -> Bool {
  if late.lots(urgency).is_empty() { return false }
  less_urgent = early.loose[Int(urgency) + 1..].sum(lots => weight_of(order, lots))
  room = early.share.room - early.share.weight + less_urgent
  late.lots(urgency).any(lot => order.items[lot.item].weight <= room)
}

// Finds the heaviest gift that the early load can take, and the lightest return that allows it.
fn heaviest_trade(
  order: Order,
  late: Share,
  gifts: Selections,
  early: Share,
  returns: Selections,
) -> Trade? {
  (least, most) = allowed_shifts(late, early)
  for given in reverse gifts.all[1..] {
    returned = returns.all.get(returns.first_from(given.weight - most)) else continue
    if given.weight - returned.weight < least { continue }
    return Trade { given: gifts.lots_of(order, given), returned: returns.lots_of(order, returned) }
  }

  none
}

// The least and the most weight that a trade may add to the early load.
fn allowed_shifts(late: Share, early: Share) -> (Kg, Kg) {
  // Just those are allowed that overload nobody, and leave something in the late load.
  claim every shifted: Kg {
    (result.0 <= shifted <= result.1)
      == (early.weight + shifted <= early.room and 0 < late.weight - shifted <= late.room)
  }

  (late.weight - late.room, min(early.room - early.weight, late.weight - gram))
}
