// Proposes a plan, one load at a time, starting with the most urgent goods. It looks for a good
// plan, which may not be the best one. The audit decides whether it's safe.
import ./cargo { Cargo, Lot, Queue, weight_of }
import ./draft { Draft, DraftLoad }
import ./expedite { bring_forward }
import ./extras { add_extras }
import ./fairness
import ./order { BoxId, Item, Order, Urgency, goods_urgencies }
import ./placing {
  add_chilled_to_spare_room, displace_for_chilled, displace_for_unchilled, unpack_for_chilled,
}
import ./plan { Plan, Reason, Unsent }
import ./relay { Dispatcher, Need, Pace, Relay }
import ./top_up { fill_boxes, topped_up }
import ./units { Kg, gram }

type Attempt { draft: Draft = Draft {}, queue: Queue, dispatcher: Dispatcher }

// Whether a relay's rests all fall as usual, or some are moved to make room for a package.
type Rests = usual | moved

// Whether a box's relay is looked for with its own cold life, or with shorter ones.
type Life = own | shorter

// One way to send the next load.
type Choice { relay: Relay, cargo: Cargo }

pub fn propose(order: Order) -> Plan {
  var attempt = attempt_for_goods(order.without_extras())
  add_extras(order, edit attempt.draft)
  attempt.draft.to_plan()
}

// Each load is chosen and packed with the less urgent goods in view, which can cost a more urgent
// package its relay or its box. So if one stays behind, the order is also planned without its least
// urgent goods. If that does better, they're added to that plan instead.
fn attempt_for_goods(order: Order) -> Attempt {
  var attempt = Attempt { queue: Queue.of(order), dispatcher: Dispatcher(order) }
  for urgency in goods_urgencies { attempt = attempt.at_best_pace(order, urgency) }
  attempt = attempt.finished(order)

  least = order.least_urgency()
  left_behind = attempt.left_behind_before(order, least)
  if left_behind.sum() == 0 { return attempt }
  fewer = attempt_for_goods(order.without_goods(least))
  if left_behind <= fewer.left_behind_before(order, least) { return attempt }
  fewer.with_goods_added(order, least)
}

// How many packages stay behind of each urgency that comes before this one, the most urgent first.
fn Attempt.left_behind_before(self, order: Order, last: Urgency) -> List<Int> {
  goods_urgencies[..Int(last)].map(urgency => {
    @draft.unsent
      .filter(left => order.items[left.lot.item].urgency == urgency)
      .sum(left => left.lot.count)
  })
}

// Adds the least urgent goods to a plan that was made without them: first in its loads' spare room,
// and then in loads of their own. A package only ever gives way to one that comes before it.
fn Attempt.with_goods_added(take self, order: Order, urgency: Urgency) -> Attempt {
  @fill_loads(order)
  @at_best_pace(order, urgency).finished(order)
}

// Hurrying each load can tie up the porters that the next one needs, so every pace is tried.
fn Attempt.at_best_pace(self, order: Order, urgency: Urgency) -> Attempt {
  var attempts = Pace.all.map(pace => @after_sending(order, urgency, pace))
  best = attempts.find_min_by(attempt => attempt.shortcomings(@draft.loads.size))
    else panic("there's a pace")
  attempts.remove(best)
}

// Chilled goods give way last, so only if the plan would otherwise be printed with a more urgent
// package left behind. Each time round sends goods in place of less urgent ones, so this ends.
fn Attempt.finished(take self, order: Order) -> Attempt {
  loop {
    self = @repacked(order)
    spare_before = @draft.spare_boxes(order).items
    if not displace_for_chilled(order, edit @draft) { return self }
    is_box_freed = any kind, count in @draft.spare_boxes(order).items { count > spare_before[kind] }
    @requeue_chilled_goods(order, is_box_freed)
  }
}

// Gives the goods that gave way another turn, along with any others of their rows. If a box has
// come free, all the chilled goods that are left behind have one.
fn Attempt.requeue_chilled_goods(edit self, order: Order, is_box_freed: Bool) {
  @refresh_queue(order)
  gave_way = @queue.waiting.map(lot => lot.item)
  @draft.unsent.retain(left => {
    not (gave_way.has(left.lot.item) or (is_box_freed and order.items[left.lot.item].is_chilled))
  })

  @refresh_queue(order)
  while @queue.waiting.first() is some(lot) {
    if add_chilled_to_spare_room(order, edit @draft, lot) > 0 {
      @refresh_queue(order)
    } else {
      // Some loads were booked for goods that come after these, and repacking could empty them.
      @take_turn(order, lot, :steady, may_repack: false)
    }
  }

  @draft.unsent.sort_by(left => left.lot.place_in_queue(order))
}

// The boxes are filled before any goods are brought forward, so that those can't take the room of a
// package that would then stay behind. Each step can make room for the others, but neither evening
// out nor filling the boxes delays urgent or soon goods, and another turn only ever sends goods in
// place of less urgent ones, so this ends.
fn Attempt.repacked(take self, order: Order) -> Attempt {
  loop {
    fairness.even_out(order, edit @draft.loads, delays: :routine_goods)
    if @give_another_turn(order) { continue }
    @draft = topped_up(order, take @draft)
    if bring_forward(order, edit @draft.loads) { continue }
    if not @give_another_turn(order) { return self }
  }
}

// Puts the unchilled goods that the calendar left behind back in the queue, since trades may have
// made room for them. Chilled goods keep their turn for that room. Returns whether any unchilled
// ones went, and otherwise changes nothing.
fn Attempt.give_another_turn(edit self, order: Order) -> Bool {
  others = @draft.unsent.filter(
    left => left.reason != :out_of_time or order.items[left.lot.item].is_chilled
  )
  if others.size == @draft.unsent.size { return false }

  var attempt = copy self
  attempt.draft.unsent = others
  attempt.refresh_queue(order)
  for urgency in goods_urgencies {
    _ = fill_boxes(order, edit attempt.draft, urgency)
    attempt = attempt.at_best_pace(order, urgency)
  }

  if attempt.draft.loads.map(load => load.cargo.loose)
      == @draft.loads.map(load => load.cargo.loose) {
    return false
  }

  attempt.draft.unsent.sort_by(left => left.lot.place_in_queue(order))
  self = attempt
  true
}

// Queues all that's neither in a load nor listed as not sent.
fn Attempt.refresh_queue(edit self, order: Order) {
  @queue = Queue.of(order)
  for load in @draft.loads { @queue.remove(load.cargo) }
  for unsent in @draft.unsent { @queue.set_aside(unsent.lot) }
}

// What counts against an attempt, gravest first: packages left behind, the day that its new loads
// are all in, and the days of work that they take.
fn Attempt.shortcomings(self, first_new_load: Size) -> (Int, Int, Int) {
  loads = @draft.loads[first_new_load..]
  last_arrival = loads.map(load => load.arrival).max() else 0
  unsent = @draft.unsent.sum(left => left.lot.count)
  (unsent, last_arrival, loads.sum(load => load.trips.sum(trip => trip.days.size)))
}

fn Attempt.after_sending(take self, order: Order, urgency: Urgency, pace: Pace) -> Attempt {
  while @queue.waiting.first() is some(lot) and order.items[lot.item].urgency == urgency {
    @take_turn(order, lot, pace, may_repack: true)
  }

  self
}

// Sends some of the lot that's first in the queue, or else lists it as not sent.
fn Attempt.take_turn(edit self, order: Order, lot: Lot, pace: Pace, may_repack: Bool) {
  item = order.items[lot.item]
  given_up = @dispatcher.times_given_up

  // Rests are moved only for a package that has no other way to go.
  if @send(order, item, pace, :usual) { return }
  if item.is_chilled and may_repack and unpack_for_chilled(order, edit @draft, lot) {
    return @fill_loads(order)
  }

  if @send(order, item, pace, :moved) { return }
  if item.is_chilled and @dispatcher.times_given_up > given_up {
    if @send(order, item, pace, :usual, :shorter) { return }
    if @send(order, item, pace, :moved, :shorter) { return }
  }

  if not item.is_chilled and displace_for_unchilled(order, edit @draft, lot) {
    return @refresh_queue(order)
  }

  reason = @why_unsent(order, item)
  @draft.unsent.push(Unsent { lot, reason })
  @queue.set_aside(lot)
}

// Books a load that has a package of this item, and returns whether there was a relay for it.
fn Attempt.send(
  edit self,
  order: Order,
  item: Item,
  pace: Pace,
  rests: Rests,
  life: Life = :own,
) -> Bool {
  choice = best_choice(order, @choices(order, item, pace, rests, life), pace) else return false
  @queue.remove(choice.cargo)
  relay = choice.relay
  @draft.loads.push(DraftLoad {
    cargo: choice.cargo,
    trips: @dispatcher.book(order, relay),
    arrival: relay.arrival,
    cold_hours: relay.cold_hours(order),
    room: relay.room,
    rests_moved_above: relay.rests_moved_above,
  })

  true
}

// Packs all that's neither in a load nor listed as not sent into the loads, as far as it fits, and
// queues the rest.
fn Attempt.fill_loads(edit self, order: Order) {
  @refresh_queue(order)
  var spare_boxes = @draft.spare_boxes(order)
  for edit load in @draft.loads {
    @queue.fill_up(order, edit load.cargo, load.room, load.cold_hours, edit spare_boxes)
  }
}

// Ways to send a load that has a package of this item, which is first in the queue.
fn Attempt.choices(
  edit self,
  order: Order,
  item: Item,
  pace: Pace,
  rests: Rests,
  life: Life,
) -> List<Choice> {
  if not item.is_chilled {
    if @rests_for(item.weight) != rests { return [] }
    return @ever_stronger_relays(order, item.weight, pace, none)
  }

  var kinds = @spare_boxes_for(order, item), choices = List<Choice>()
  kinds.retain(kind => @rests_for(item.weight + order.boxes[kind].empty_weight) == rests)

  // A load keeps to boxes that need the rests that were moved for it, so it takes none lighter. The
  // lightest leaves the widest choice, and comes first so that it wins a tie.
  if rests == :moved { kinds.sort_by(kind => order.boxes[kind].empty_weight) }
  for kind in kinds {
    box = order.boxes[kind]
    weight = item.weight + box.empty_weight
    lightest_box = if rests == :moved { box.empty_weight } else { 0 }
    choices.append(match life {
      :own => @ever_stronger_relays(order, weight, pace, box.cold_hours, lightest_box)
      :shorter => @relays_for_shorter_life(order, weight, pace, box.cold_hours, lightest_box)
    })
  }

  choices
}

// Days to spare give the search more chains to try, so it can give up on a box and yet succeed for
// a worse one. These are the relays of the longest cold life under this one that has any.
fn Attempt.relays_for_shorter_life(
  edit self,
  order: Order,
  package: Kg,
  pace: Pace,
  cold_hours: Int,
  lightest_box: Kg,
) -> List<Choice> {
  // Every cold life starts with this search, so it would be given up on for each of them.
  @dispatcher.forget_searches()
  if not @dispatcher.has_relay_for(order, package) { return [] }

  for days in reverse 1..cold_hours / 24 {
    @dispatcher.forget_searches()
    given_up = @dispatcher.times_given_up
    choices = @ever_stronger_relays(order, package, pace, 24 * days, lightest_box)

    // If every chain was tried, there's none for a shorter life either.
    if not choices.is_empty() or @dispatcher.times_given_up == given_up { return choices }
  }

  []
}

fn Attempt.rests_for(self, package: Kg) -> Rests {
  if package > @dispatcher.usual_limit { :moved } else { :usual }
}

fn Attempt.spare_boxes_for(self, order: Order, item: Item) -> List<BoxId> {
  spare_boxes = @draft.spare_boxes(order)
  var kinds = List<BoxId>()
  for kind: BoxId, box in order.boxes {
    if spare_boxes[kind] > 0 and box.holds >= item.weight { kinds.push(kind) }
  }

  kinds
}

// A relay carries only what its weakest porter can, so a later or dearer one may be better value.
fn Attempt.ever_stronger_relays(
  edit self,
  order: Order,
  package: Kg,
  pace: Pace,
  cold_hours: Int?,
  lightest_box: Kg = 0,
) -> List<Choice> {
  spare_boxes = @draft.spare_boxes(order)
  var choices = List<Choice>(), need = Need.of(package)
  loop {
    found = match cold_hours {
      some(hours) => @dispatcher.find_cold(order, need, hours)
      none => @dispatcher.find(order, need, pace)
    }

    relay = found else return choices
    need.room = relay.room + gram
    cargo = @queue.pack(
      order,
      relay.room,
      relay.cold_hours(order),
      spare_boxes,
      lightest_box: lightest_box,
    )
    choices.push(Choice { relay, cargo })
  }
}

// Chooses the lowest cost for each kilogram, where lateness is measured from the quickest choice.
// Unless it's hurried, a fuller cold box comes before that, since there may be no box for the rest.
fn best_choice(order: Order, choices: [Choice], pace: Pace) -> Choice? {
  soonest = try choices.map(choice => choice.relay.arrival).min()
  choices.min_by(choice => {
    cost = pace.cost(choice.relay.arrival - soonest, choice.relay.porter_days)
    in_first_box = choice.cargo.boxes.first().map(box => weight_of(order, box.lots)) else 0
    cost_per_kg = F64(cost) / F64(weight_of(order, choice.cargo.lots()))
    (if pace == :hurried { 0 } else { -in_first_box.units }, cost_per_kg)
  })
}

fn Attempt.why_unsent(edit self, order: Order, item: Item) -> Reason {
  most = @dispatcher.heaviest_load() else return :no_relay
  if item.weight > most { return :too_heavy(most) }
  if not item.is_chilled { return :out_of_time }
  if not order.boxes.any(box => box.holds >= item.weight) { return :no_box }
  with_box = @spare_boxes_for(order, item).map(kind => item.weight + order.boxes[kind].empty_weight)
  lightest = with_box.min() else return :boxes_used_up
  if lightest > most { return :too_heavy(most) }

  // A heavier box may have a relay where a lighter one has none, since rests can be moved for it.
  has_relay = with_box.any(weight => @dispatcher.has_relay_for(order, weight))
  if has_relay { :too_slow } else { :out_of_time }
}
