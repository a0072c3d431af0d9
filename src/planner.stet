// Proposes a plan, one load at a time, starting with the most urgent goods. It looks for a good
// plan, which may not be the best one. The audit decides whether it's safe.
import ./attempt { Attempt }
import ./booking { Booker, why_unsent }
import ./cargo { Lot }
import ./expedite { bring_forward }
import ./extras { add_extras }
import ./fairness
import ./order { Order, Urgency, goods_urgencies }
import ./placing {
  add_chilled_to_spare_room, displace_for_chilled, displace_for_unchilled, unpack_for_chilled,
}
import ./plan { Plan }
import ./relay { Pace }
import ./top_up { fill_boxes, topped_up }

pub fn propose(order: Order) -> Plan {
  var attempt = attempt_for_goods(order.without_extras())
  add_extras(order, edit attempt.draft)
  attempt.draft.to_plan()
}

// Each load is chosen and packed with the less urgent goods in view, which can cost a more urgent
// package its relay or its box. So if one stays behind, the order is also planned without its least
// urgent goods. If that does better, they're added to that plan instead.
fn attempt_for_goods(order: Order) -> Attempt {
  var attempt = Attempt(order)
  for urgency in goods_urgencies { attempt = at_best_pace(order, attempt, urgency) }
  attempt = finished(order, attempt)

  least = order.least_urgency()
  left_behind = left_behind_before(order, attempt, least)
  if left_behind.sum() == 0 { return attempt }
  fewer = attempt_for_goods(order.without_goods(least))
  if left_behind <= left_behind_before(order, fewer, least) { return attempt }
  with_goods_added(order, fewer, least)
}

// How many packages stay behind of each urgency that comes before this one, the most urgent first.
fn left_behind_before(order: Order, attempt: Attempt, last: Urgency) -> List<Int> {
  goods_urgencies[..Int(last)].map(urgency => {
    attempt.draft.unsent
      .filter(left => order.items[left.lot.item].urgency == urgency)
      .sum(left => left.lot.count)
  })
}

// Adds the least urgent goods to a plan that was made without them: first in its loads' spare room,
// and then in loads of their own. A package only ever gives way to one that comes before it.
fn with_goods_added(order: Order, take attempt: Attempt, urgency: Urgency) -> Attempt {
  attempt.fill_loads(order)
  finished(order, at_best_pace(order, attempt, urgency))
}

// Hurrying each load can tie up the porters that the next one needs, so every pace is tried.
fn at_best_pace(order: Order, attempt: Attempt, urgency: Urgency) -> Attempt {
  var attempts = Pace.all.map(pace => after_sending(order, attempt, urgency, pace))
  best = attempts.find_min_by(each => shortcomings(each, attempt.draft.loads.size))
    else panic("there's a pace")
  attempts.remove(best)
}

// Chilled goods give way last, so only if the plan would otherwise be printed with a more urgent
// package left behind. Each time round sends goods in place of less urgent ones, so this ends.
fn finished(order: Order, take attempt: Attempt) -> Attempt {
  loop {
    attempt = repacked(order, attempt)
    spare_before = attempt.draft.spare_boxes(order).items
    if not displace_for_chilled(order, edit attempt.draft) { return attempt }
    is_box_freed = any kind, count in attempt.draft.spare_boxes(order).items {
      count > spare_before[kind]
    }

    requeue_chilled_goods(order, edit attempt, is_box_freed)
  }
}

// Gives the goods that gave way another turn, along with any others of their rows. If a box has
// come free, all the chilled goods that are left behind have one.
fn requeue_chilled_goods(order: Order, edit attempt: Attempt, is_box_freed: Bool) {
  attempt.refresh_queue(order)
  gave_way = attempt.queue.waiting.map(lot => lot.item)
  attempt.draft.unsent.retain(left => {
    not (gave_way.has(left.lot.item) or (is_box_freed and order.items[left.lot.item].is_chilled))
  })

  attempt.refresh_queue(order)
  while attempt.queue.waiting.first() is some(lot) { take_second_turn(order, edit attempt, lot) }
  attempt.draft.unsent.sort_by(left => left.lot.place_in_queue(order))
}

// The boxes are filled before any goods are brought forward, so that those can't take the room of a
// package that would then stay behind. Each step can make room for the others, but neither evening
// out nor filling the boxes delays urgent or soon goods, and another turn only ever sends goods in
// place of less urgent ones, so this ends.
fn repacked(order: Order, take attempt: Attempt) -> Attempt {
  loop {
    fairness.even_out(order, edit attempt.draft.loads, delays: :routine_goods)
    if give_another_turn(order, edit attempt) { continue }
    attempt.draft = topped_up(order, take attempt.draft)
    if bring_forward(order, edit attempt.draft.loads) { continue }
    if not give_another_turn(order, edit attempt) { return attempt }
  }
}

// Puts the unchilled goods that the calendar left behind back in the queue, since trades may have
// made room for them. Chilled goods keep their turn for that room. Returns whether any unchilled
// ones went, and otherwise changes nothing.
fn give_another_turn(order: Order, edit attempt: Attempt) -> Bool {
  others = attempt.draft.unsent.filter(
    left => left.reason != :out_of_time or order.items[left.lot.item].is_chilled
  )
  if others.size == attempt.draft.unsent.size { return false }

  var retry = copy attempt
  retry.draft.unsent = others
  retry.refresh_queue(order)
  for urgency in goods_urgencies {
    _ = fill_boxes(order, edit retry.draft, urgency)
    retry = at_best_pace(order, retry, urgency)
  }

  if retry.draft.loads.map(load => load.cargo.loose)
      == attempt.draft.loads.map(load => load.cargo.loose) {
    return false
  }

  retry.draft.unsent.sort_by(left => left.lot.place_in_queue(order))
  attempt = retry
  true
}

// What counts against an attempt, gravest first: packages left behind, the day that its new loads
// are all in, and the days of work that they take.
fn shortcomings(attempt: Attempt, first_new_load: Size) -> (Int, Int, Int) {
  loads = attempt.draft.loads[first_new_load..]
  last_arrival = loads.map(load => load.arrival).max() else 0
  unsent = attempt.draft.unsent.sum(left => left.lot.count)
  (unsent, last_arrival, loads.sum(load => load.trips.sum(trip => trip.days.size)))
}

fn after_sending(order: Order, take attempt: Attempt, urgency: Urgency, pace: Pace) -> Attempt {
  while attempt.queue.waiting.first() is some(lot) and order.items[lot.item].urgency == urgency {
    take_turn(order, edit attempt, lot, pace)
  }

  attempt
}

// Sends some of the lot that's first in the queue, or else lists it as not sent.
fn take_turn(order: Order, edit attempt: Attempt, lot: Lot, pace: Pace) {
  item = order.items[lot.item]
  var booker = Booker(order, attempt, item, pace)
  if item.is_chilled {
    // Rests are moved only for a package that has no other way to go.
    if booker.book_with_usual_rests(order, edit attempt) { return }
    if unpack_for_chilled(order, edit attempt.draft, lot) { return attempt.fill_loads(order) }
    if booker.book_as_last_resort(order, edit attempt) { return }
  } else {
    if booker.book(order, edit attempt) { return }
    if displace_for_unchilled(order, edit attempt.draft, lot) {
      return attempt.refresh_queue(order)
    }
  }

  reason = why_unsent(order, edit attempt, item)
  attempt.leave_behind(lot, reason)
}

// The same, for chilled goods that have been in a load or listed already. Some loads were booked
// for goods that come after these, and unpacking could empty them, so only their spare room is
// used.
fn take_second_turn(order: Order, edit attempt: Attempt, lot: Lot) {
  if add_chilled_to_spare_room(order, edit attempt.draft, lot) > 0 {
    return attempt.refresh_queue(order)
  }

  item = order.items[lot.item]
  var booker = Booker(order, attempt, item, :steady)
  if booker.book(order, edit attempt) { return }
  reason = why_unsent(order, edit attempt, item)
  attempt.leave_behind(lot, reason)
}
