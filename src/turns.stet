// Gives the goods in the queue their turns, until each package is in a load or listed as not sent.
import ./attempt { Attempt }
import ./booking { Booker, why_unsent }
import ./cargo { Lot }
import ./order { Order, Urgency }
import ./placing { displace_for_unchilled, unpack_for_chilled }
import ./ranking { best_of }
import ./relay { Pace }

// Hurrying each load can tie up the porters that the next one needs, so every pace is tried.
pub fn send_goods(order: Order, edit attempt: Attempt, urgency: Urgency) {
  rivals = Pace.all.map(pace => after_turns(order, attempt, urgency, pace))
  attempt = best_of(rivals, first_new_load: attempt.draft.loads.size)
}

pub fn after_turns(order: Order, take attempt: Attempt, urgency: Urgency, pace: Pace) -> Attempt {
  while attempt.queue.waiting.first() is some(lot) and order.items[lot.item].urgency == urgency {
    take_turn(order, edit attempt, lot, pace)
  }

  attempt
}

// Sends some of the lot that's first in the queue, or else lists it as not sent.
fn take_turn(order: Order, edit attempt: Attempt, lot: Lot, pace: Pace) {
  item = order.items[lot.item]
  var booker = Booker(order, attempt, item, pace)
  if item.is_chilled {
    // Rests are moved only for a package that has no other way to go.
    if booker.book_with_usual_rests(order, edit attempt) { return }
    if unpack_for_chilled(order, edit attempt.draft, lot) { return attempt.fill_loads(order) }
    if booker.book_as_last_resort(order, edit attempt) { return }
  } else {
    if booker.book(order, edit attempt) { return }
    if displace_for_unchilled(order, edit attempt.draft, lot) {
      return attempt.refresh_queue(order)
    }
  }

  reason = why_unsent(order, edit attempt, item)
  attempt.leave_behind(lot, reason)
}
