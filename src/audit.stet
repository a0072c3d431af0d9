// The rules that a plan has to keep. The planner only proposes: these decide, by looking at each
// day of the finished plan, and they rely on none of the planner's own sums.
import ./cargo { Lot, weight_of }
import ./itinerary { Day }
import ./order { ColdBox, Order, PorterId }
import ./plan { Load, Plan, Trip, cold_hours_used, lodge_for_night }
import ./rules
import ./trail { PlaceId }
import ./units { Kg }

pub table Rule | description: Str {
  walk_home    | "every trip follows the trail from home to home"
  rest         | "every porter gets their rest"
  one_place    | "nobody is needed in two places at once"
  away         | "nobody works on a day that they're away"
  shut         | "nobody walks a stage that's shut"
  food         | "nobody goes hungry"
  beds         | "no lodge is overfilled, and nobody is given a booked bed"
  weight       | "nobody carries more than they agreed"
  relay        | "every load is passed from hand to hand until it reaches the hospital"
  cold         | "chilled goods stay cold"
  packages     | "every package is sent once or listed as not sent"
  spare_room   | "no chilled package stays behind while a load has room for it in a box"
}

// A plan that keeps every rule. Only these are printed.
pub type Approved { pub readonly order: Order, pub readonly plan: Plan }
  claim rules.are_all_kept(@order, @plan)

// Fails with the first rule that the plan breaks.
pub fn approve(take order: Order, take plan: Plan) -> Approved {
  // A good plan is never refused, and it's approved just as it is.
  claim succeeds == rules.are_all_kept(old order, old plan)
  claim if succeeds {
    identical(result.order, old order) and identical(result.plan, old plan)
  }

  if not every_trip(plan, trip => walks_home(order, trip)) { fail Rule.walk_home }
  if not every_trip(plan, trip => is_rested(order, trip)) { fail Rule.rest }
  if not is_in_one_place(plan) { fail Rule.one_place }
  if not every_trip(plan, trip => is_available(order, trip)) { fail Rule.away }
  if not every_trip(plan, trip => has_open_stages(order, trip)) { fail Rule.shut }
  if not every_trip(plan, trip => is_fed(order, trip)) { fail Rule.food }
  if not has_beds(order, plan) { fail Rule.beds }
  if not plan.loads.all(load => is_within_weights(order, load)) { fail Rule.weight }
  if not plan.loads.all(load => is_relayed(order, load)) { fail Rule.relay }
  if not plan.loads.all(load => stays_cold(order, load)) { fail Rule.cold }
  if not has_boxes(order, plan) { fail Rule.cold }
  if not accounts_for_packages(order, plan) { fail Rule.packages }
  if not uses_spare_room(order, plan) { fail Rule.spare_room }
  Approved { order, plan }
}

fn every_trip(plan: Plan, holds: fn(Trip) -> Bool) -> Bool {
  plan.loads.all(load => load.trips.all(holds))
}

fn walks_home(order: Order, trip: Trip) -> Bool {
  claim result == rules.goes_home_to_home(order, trip)

  home = order.porters[trip.porter].home
  days = trip.days
  if trip.first_day < 1 or days.is_empty() { return false }
  if days[0].from != home or days[days.size - 1].to != home { return false }
  every at, day in days {
    (at == 0 or day.from == days[at - 1].to) and follows_trail(order, day)
  }
}

fn follows_trail(order: Order, day: Day) -> Bool {
  stage = day.stage else return day.from == day.to
  order.trail.stages[stage].joins(day.from, day.to)
}

// A trip ends with a rest day, so no run of walking days carries over to the next trip.
fn is_rested(order: Order, trip: Trip) -> Bool {
  claim result == rules.has_rests(order, trip)

  limit = order.terms.max_walking_days
  days = trip.days
  ends_with_rest = days.last() is some(day) and day.stage is none
  ends_with_rest
    and every last in limit..days.size { days[last - limit..=last].any(day => day.stage is none) }
}

fn is_in_one_place(plan: Plan) -> Bool {
  claim result == rules.needs_nobody_twice(plan)

  var uses = Map<(PorterId, Int), Int>()
  for done, load in plan.loads {
    invariant every key: (PorterId, Int) {
      (uses.get(key) else 0) == rules.trips_on(plan.loads[..done], key.0, key.1)
    }

    for leg, trip in load.trips {
      invariant every key: (PorterId, Int) {
        (uses.get(key) else 0)
          == rules.trips_on(plan.loads[..done], key.0, key.1)
            + load.trips[..leg].count(earlier => rules.is_out(earlier, key.0, key.1))
      }

      count_days(edit uses, trip)
    }
  }

  uses.all((_, count) => count <= 1)
}

fn count_days(edit uses: Map<(PorterId, Int), Int>, trip: Trip) {
  claim every key: (PorterId, Int) {
    (uses.get(key) else 0)
      == ((old uses).get(key) else 0) + if rules.is_out(trip, key.0, key.1) { 1 } else { 0 }
  }

  for at in 0..trip.days.size {
    invariant every key: (PorterId, Int) {
      (uses.get(key) else 0)
        == ((old uses).get(key) else 0)
          + if rules.is_out(trip, key.0, key.1) and key.1 < trip.first_day + at { 1 } else { 0 }
    }

    uses.get_or_insert((trip.porter, trip.first_day + at), 0) += 1
  }
}

fn is_available(order: Order, trip: Trip) -> Bool {
  claim result == rules.spares_days_away(order, trip)

  every at in 0..trip.days.size { not is_away(order, trip.porter, trip.first_day + at) }
}

fn is_away(order: Order, porter: PorterId, date: Int) -> Bool {
  claim result == rules.is_away(order, porter, date)

  order.away.any(row => (row.porter else porter) == porter and row.period.has(date))
}

fn has_open_stages(order: Order, trip: Trip) -> Bool {
  claim result == rules.avoids_shut_stages(order, trip)

  every at, day in trip.days {
    not order.shut.any(row => day.stage == row.stage and row.period.has(trip.first_day + at))
  }
}

fn is_fed(order: Order, trip: Trip) -> Bool {
  claim result == rules.never_hungers(order, trip)

  var rations = 0
  for day in trip.days {
    can_buy = day.from == order.porters[trip.porter].home or order.trail.sells_food(day.from)
    has_meals = if day.stage is some(stage) { order.trail.stages[stage].has_food } else { can_buy }
    if day.food.bought > 0 and not can_buy { return false }
    if day.food.eaten == 0 and not has_meals { return false }
    if day.food.carried != rations + day.food.bought { return false }
    if day.food.eaten > day.food.carried { return false }
    rations = day.food.carried - day.food.eaten
  }

  true
}

fn has_beds(order: Order, plan: Plan) -> Bool {
  claim result == rules.overfills_no_lodge(order, plan)

  var guests = Map<(PlaceId, Int), Int>()
  for done, load in plan.loads {
    invariant every key: (PlaceId, Int) {
      (guests.get(key) else 0) == rules.guests(order, plan.loads[..done], key.0, key.1)
    }

    for leg, trip in load.trips {
      invariant every key: (PlaceId, Int) {
        (guests.get(key) else 0)
          == rules.guests(order, plan.loads[..done], key.0, key.1)
            + load.trips[..leg].count(earlier => rules.needs_bed(order, earlier, key.0, key.1))
      }

      count_nights(order, edit guests, trip)
    }
  }

  guests.all(((place, night), count) => count <= beds_left(order, place, night))
}

fn beds_left(order: Order, place: PlaceId, night: Int) -> Int {
  claim result == max(rules.beds_at(order, place) - rules.beds_booked(order, place, night), 0)

  booked = order.booked.sum(row => {
    if row.place == place and row.period.has(night) { row.beds } else { 0 }
  })

  max((order.trail.places[place].lodge?.beds else 0) - booked, 0)
}

fn count_nights(order: Order, edit guests: Map<(PlaceId, Int), Int>, trip: Trip) {
  claim every key: (PlaceId, Int) {
    (guests.get(key) else 0)
      == ((old guests).get(key) else 0)
        + if rules.needs_bed(order, trip, key.0, key.1) { 1 } else { 0 }
  }

  for at, day in trip.days {
    invariant every key: (PlaceId, Int) {
      (guests.get(key) else 0)
        == ((old guests).get(key) else 0)
          + if rules.needs_bed(order, trip, key.0, key.1) and key.1 < trip.first_day + at {
            1
          } else {
            0
          }
    }

    place = lodge_for_night(order, trip.porter, day) else continue
    guests.get_or_insert((place, trip.first_day + at), 0) += 1
  }
}

fn is_within_weights(order: Order, load: Load) -> Bool { could_take(order, load, extra: 0) }

// Whether every porter of a load could carry it with this much more in it.
fn could_take(order: Order, load: Load, extra: Kg) -> Bool {
  claim result == rules.overloads_nobody(order, load, extra.units)

  weight = load.cargo.weight(order) + extra
  load.trips.all(trip => {
    trip.days.all(day => may_carry(order, trip.porter, day, weight))
  })
}

fn may_carry(order: Order, porter: PorterId, day: Day, load: Kg) -> Bool {
  claim result == rules.is_bearable(order, porter, day, load.units)

  stage = day.stage else return true
  agreed = order.agreed_weight(porter, stage)
  food = order.terms.ration_weight * day.food.carried
  carried = order.porters[porter].gear + food + if day.has_load { load } else { 0 }
  agreed > 0 and carried <= agreed
}

// Each porter keeps the load from picking it up to putting it down, and the next one takes it from
// the same lodge on a later day.
fn is_relayed(order: Order, load: Load) -> Bool {
  claim result == rules.reaches_hospital(order, load)

  trips = load.trips
  not trips.is_empty()
    and trips.all(keeps_hold)
    and trips[0].pick_up_place() == order.trail.road_end
    and trips[trips.size - 1].put_down_place() == order.trail.hospital
    and every at in 1..trips.size { hands_over(order, trips[at - 1], trips[at]) }
}

fn keeps_hold(trip: Trip) -> Bool {
  claim result == rules.keeps_hold(trip)

  first = trip.days.find_where(day => day.has_load) else return false
  last = trip.days.find_last_where(day => day.has_load) else return false
  every at in first..=last { trip.days[at].has_load }
}

fn hands_over(order: Order, giver: Trip, taker: Trip) -> Bool {
  claim result == rules.hands_over(order, giver, taker)

  place = giver.put_down_place()
  place == taker.pick_up_place()
    and order.trail.has_lodge(place)
    and giver.put_down_day() < taker.pick_up_day()
}

fn stays_cold(order: Order, load: Load) -> Bool {
  claim if rules.reaches_hospital(order, load) { result == rules.arrives_cold(order, load) }

  not load.cargo.loose.any(lot => order.items[lot.item].is_chilled)
    and load.cargo.boxes.all(box => {
      outlasts(order, order.boxes[box.kind], load)
        and weight_of(order, box.lots) <= order.boxes[box.kind].holds
    })
}

fn outlasts(order: Order, kind: ColdBox, load: Load) -> Bool {
  claim if rules.reaches_hospital(order, load) { result == rules.outlasts(order, kind, load) }

  proof if rules.reaches_hospital(order, load) { rules.trips_are_in_order(order, load) }
  cold_hours_used(order, load.departure(), load.arrival()) <= kind.cold_hours
}

// `kind` is a position in the order's boxes.
fn boxes_used(plan: Plan, kind: Int) -> Int {
  plan.loads.sum(load => load.cargo.boxes.count(box => Int(box.kind) == kind))
}

fn has_boxes(order: Order, plan: Plan) -> Bool {
  claim result == rules.has_enough_boxes(order, plan)

  every at, kind in order.boxes { boxes_used(plan, at) <= kind.count }
}

fn accounts_for_packages(order: Order, plan: Plan) -> Bool {
  claim result == rules.loses_no_package(order, plan)

  in_loads = plan.loads.sum(load => load.cargo.package_count())
  in_loads + plan.unsent_count() == order.items.sum(item => item.count)
    and every at, item in order.items { packages_of(plan, at) == item.count }
}

fn packages_of(plan: Plan, item: Int) -> Int {
  claim result
    == plan.loads.sum(load => rules.packages_packed(load.cargo, item))
      + rules.packages_unsent(plan, item)

  sent = plan.loads.sum(load => {
    load.cargo.boxes.sum(box => count_of(box.lots, item)) + count_of(load.cargo.loose, item)
  })

  sent + plan.unsent.sum(left => if Int(left.lot.item) == item { left.lot.count } else { 0 })
}

fn count_of(lots: [Lot], item: Int) -> Int {
  claim result == rules.packages_in(lots, item)

  lots.sum(lot => if Int(lot.item) == item { lot.count } else { 0 })
}

// If there's room for any chilled package that stays behind, there's room for the lightest.
fn uses_spare_room(order: Order, plan: Plan) -> Bool {
  claim if every load in plan.loads { rules.reaches_hospital(order, load) } {
    result == rules.wastes_no_room(order, plan)
  }

  left_behind = plan.unsent.map(unsent => order.items[unsent.lot.item])
  lightest =
    left_behind.filter(item => item.is_chilled).map(item => item.weight).min() else return true
  not plan.loads.any(load => has_room_in_box(order, load, lightest))
    and every at, kind in order.boxes {
      boxes_used(plan, at) >= kind.count
        or not plan.loads.any(load => could_add_box(order, load, kind, lightest))
    }
}

fn has_room_in_box(order: Order, load: Load, weight: Kg) -> Bool {
  load.cargo.boxes.any(box => weight_of(order, box.lots) + weight <= order.boxes[box.kind].holds)
    and could_take(order, load, weight)
}

fn could_add_box(order: Order, load: Load, kind: ColdBox, weight: Kg) -> Bool {
  claim if rules.reaches_hospital(order, load) {
    result == rules.could_add_box(order, load, kind, weight.units)
  }

  weight <= kind.holds
    and outlasts(order, kind, load)
    and could_take(order, load, kind.empty_weight + weight)
}
