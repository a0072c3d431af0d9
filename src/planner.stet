// The steps of planning, in order. The planner looks for a good plan, which may not be the best
// one, and the audit decides whether it's safe.
import ./attempt { Attempt }
import ./expedite { bring_forward }
import ./extras { add_extras }
import ./fairness { even_out }
import ./order { Order, goods_urgencies }
import ./placing { displace_for_chilled }
import ./plan { Plan }
import ./ranking { left_behind_before }
import ./retries { retry_chilled_goods, retry_unchilled_goods }
import ./top_up { top_up_boxes }
import ./turns { send_goods }

pub fn propose(order: Order) -> Plan {
  var attempt = plan_goods(order.without_extras())
  add_extras(order, edit attempt.draft)
  attempt.draft.to_plan()
}

fn plan_goods(order: Order) -> Attempt {
  // 1. Book the loads one at a time, starting with the most urgent goods.
  var attempt = Attempt(order)
  for urgency in goods_urgencies { send_goods(order, edit attempt, urgency) }

  // 2. Move goods between them, and find places for what was left behind.
  improve_loads(order, edit attempt)

  // 3. If a more urgent package stays behind, plan the order again without its least urgent goods
  //    (rule 22). Each load was chosen and packed with those in view, which can cost such a package
  //    its relay or its box.
  least = order.least_urgency()
  left_behind = left_behind_before(order, attempt.draft, least)
  if left_behind.sum() == 0 { return attempt }
  var fewer = plan_goods(order.without_goods(least))
  if left_behind <= left_behind_before(order, fewer.draft, least) { return attempt }

  // 4. That did better, so add those goods to it: first in its loads' spare room, and then by steps
  //    1 and 2. A package only ever gives way to one that comes before it.
  fewer.fill_loads(order)
  send_goods(order, edit fewer, least)
  improve_loads(order, edit fewer)
  fewer
}

// Chilled goods give way last, so only if the plan would otherwise be printed with a more urgent
// package left behind. Each time round sends goods in place of less urgent ones, so this ends.
fn improve_loads(order: Order, edit attempt: Attempt) {
  loop {
    trade_and_top_up(order, edit attempt)
    spare_before = copy attempt.draft.spare_boxes
    if not displace_for_chilled(order, edit attempt.draft) { return }
    retry_chilled_goods(order, edit attempt, spare_before)
  }
}

// The boxes are filled before any goods are brought forward, so that those can't take the room of a
// package that would then stay behind. Each step can make room for the others, but neither evening
// out nor filling the boxes delays urgent or soon goods, and a retry only ever sends goods in place
// of less urgent ones, so this ends.
fn trade_and_top_up(order: Order, edit attempt: Attempt) {
  loop {
    even_out(order, edit attempt.draft.loads, delays: :routine_goods)
    if retry_unchilled_goods(order, edit attempt) { continue }
    top_up_boxes(order, edit attempt.draft)
    if bring_forward(order, edit attempt.draft.loads) { continue }
    if not retry_unchilled_goods(order, edit attempt) { return }
  }
}
