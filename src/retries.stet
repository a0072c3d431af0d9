// Gives goods that were left behind another turn, once the loads have changed.
import ./attempt { Attempt }
import ./booking { Booker, why_unsent }
import ./cargo { Lot, SpareBoxes }
import ./order { Order, goods_urgencies }
import ./placing { add_chilled_to_spare_room }
import ./plan { Unsent }
import ./top_up { fill_boxes }
import ./turns { send_goods }

// Puts some of what's listed as not sent back in the queue, and has `give_turns` empty that again.
fn retry(
  order: Order,
  edit attempt: Attempt,
  is_retried: fn(Unsent) -> Bool,
  give_turns: fn(edit Attempt),
) {
  attempt.draft.unsent.retain(left => not is_retried(left))
  attempt.refresh_queue(order)
  give_turns(edit attempt)
  attempt.draft.unsent.sort_by(left => left.lot.place_in_queue(order))
}

// Trades may have made room for the unchilled goods that the calendar left behind. Chilled goods
// keep their turn for that room. Returns whether any unchilled ones went, and otherwise changes
// nothing.
pub fn retry_unchilled_goods(order: Order, edit attempt: Attempt) -> Bool {
  if not attempt.draft.unsent.any(left => is_unchilled_and_late(order, left)) { return false }

  var trial = copy attempt
  retry(
    order,
    edit trial,
    left => is_unchilled_and_late(order, left),
    queued => {
      for urgency in goods_urgencies {
        _ = fill_boxes(order, edit queued.draft, urgency)
        send_goods(order, edit queued, urgency)
      }
    },
  )

  if loose_goods(trial) == loose_goods(attempt) { return false }
  attempt = trial
  true
}

fn is_unchilled_and_late(order: Order, left: Unsent) -> Bool {
  left.reason == :out_of_time and not order.items[left.lot.item].is_chilled
}

fn loose_goods(attempt: Attempt) -> List<List<Lot>> {
  attempt.draft.loads.map(load => load.cargo.loose)
}

// This is for the chilled goods that have just given way, along with any others of their rows. If a
// box has come free that wasn't in `spare_before`, it's for all that are left behind.
pub fn retry_chilled_goods(order: Order, edit attempt: Attempt, spare_before: SpareBoxes) {
  spare = attempt.draft.spare_boxes
  is_box_freed = any kind, count in spare.items { count > spare_before.items[kind] }
  attempt.refresh_queue(order)
  gave_way = attempt.queue.waiting.map(lot => lot.item)
  retry(
    order,
    edit attempt,
    left => gave_way.has(left.lot.item) or (is_box_freed and order.items[left.lot.item].is_chilled),
    queued => {
      while queued.queue.waiting.first() is some(lot) { take_chilled_turn(order, edit queued, lot) }
    },
  )
}

// Some loads were booked for goods that come after these, and unpacking could empty them. So unlike
// in a first turn, only their spare room is used.
fn take_chilled_turn(order: Order, edit attempt: Attempt, lot: Lot) {
  if add_chilled_to_spare_room(order, edit attempt.draft, lot) > 0 {
    return attempt.refresh_queue(order)
  }

  item = order.items[lot.item]
  var booker = Booker(order, attempt, item, :steady)
  if booker.book(order, edit attempt) { return }
  reason = why_unsent(order, edit attempt, item)
  attempt.leave_behind(lot, reason)
}
