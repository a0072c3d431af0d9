// Compares whole attempts at a plan.
import ./attempt { Attempt }
import ./draft { Draft }
import ./order { Order, Urgency, goods_urgencies }

// The attempts share the loads before `first_new_load`. The first of them wins a tie.
pub fn best_of(take attempts: List<Attempt>, first_new_load: Size) -> Attempt {
  best = attempts.find_min_by(attempt => shortcomings(attempt.draft, first_new_load))
    else panic("there's an attempt")
  attempts.remove(best)
}

// What counts against a draft, gravest first: packages left behind, the day that its new loads are
// all in, and the days of work that they take.
fn shortcomings(draft: Draft, first_new_load: Size) -> (Int, Int, Int) {
  loads = draft.loads[first_new_load..]
  last_arrival = loads.map(load => load.arrival).max() else 0
  unsent = draft.unsent.sum(left => left.lot.count)
  (unsent, last_arrival, loads.sum(load => load.trips.sum(trip => trip.days.size)))
}

// How many packages stay behind of each urgency that comes before this one, the most urgent first.
pub fn left_behind_before(order: Order, draft: Draft, last: Urgency) -> List<Int> {
  goods_urgencies[..Int(last)].map(urgency => {
    draft.unsent
      .filter(left => order.items[left.lot.item].urgency == urgency)
      .sum(left => left.lot.count)
  })
}
