// The rules of SPEC.md and NOTES.md, in the words of the claims on an approved plan. Nothing here
// runs. These read only the fields of the order and the plan, and call none of the program's
// functions, so a slip in the audit or in a helper can't change their meaning. Keep it that way,
// however alike the two look. Weights are in grams.
import ./cargo { Cargo, Lot, PackedBox }
import ./itinerary { Day }
import ./order { ColdBox, ItemId, Order, Period, PorterId }
import ./plan { Load, Plan, Trip }
import ./trail { Lodge, PlaceId }

pub spec fn package_grams(order: Order, item: ItemId) -> Int {
  if order.items.get(Int(item)) is some(found) { found.weight.units } else { 0 }
}

pub spec fn grams_of(order: Order, lots: [Lot]) -> Int {
  lots.sum(lot => package_grams(order, lot.item) * lot.count)
}

spec fn box_grams(order: Order, box: PackedBox) -> Int {
  kind = order.boxes.get(Int(box.kind)) else return 0
  kind.empty_weight.units + grams_of(order, box.lots)
}

pub spec fn cargo_grams(order: Order, cargo: Cargo) -> Int {
  cargo.boxes.sum(box => box_grams(order, box)) + grams_of(order, cargo.loose)
}

// Gear, food and load are within both the porter's agreement and the stage's limit. Nobody walks a
// stage for which either is 0.
pub spec fn is_bearable(order: Order, who: PorterId, day: Day, load_grams: Int) -> Bool {
  id = day.stage else return true
  stage = order.trail.stages.get(Int(id)) else return false
  porter = order.porters.get(Int(who)) else return false
  agreed = porter.agreements.get(id) else porter.usual_weight
  food = order.terms.ration_weight.units * day.food.carried
  carried = porter.gear.units + food + if day.has_load { load_grams } else { 0 }
  if stage.max_weight is some(limit) and (limit == 0 or carried > limit.units) { return false }
  agreed > 0 and carried <= agreed.units
}

// Rule 1, for the load with `extra` grams more in it.
pub spec fn overloads_nobody(order: Order, load: Load, extra: Int) -> Bool {
  every trip in load.trips {
    every day in trip.days {
      is_bearable(order, trip.porter, day, cargo_grams(order, load.cargo) + extra)
    }
  }
}

// A day is spent on the stage between its two places, or resting in one place.
pub spec fn is_on_trail(order: Order, day: Day) -> Bool {
  id = day.stage else return day.from == day.to
  stage = order.trail.stages.get(Int(id)) else return false
  (day.from, day.to) == (stage.from, stage.to) or (day.from, day.to) == (stage.to, stage.from)
}

pub spec fn is_home(order: Order, who: PorterId, place: PlaceId) -> Bool {
  order.porters.get(Int(who)) is some(porter) and porter.home == place
}

pub spec fn lodge_at(order: Order, place: PlaceId) -> Lodge? {
  (try order.trail.places.get(Int(place))).lodge
}

// Rule 3: a trip leaves home on day 1 or later, and comes back there with no jumps.
pub spec fn goes_home_to_home(order: Order, trip: Trip) -> Bool {
  days = trip.days
  trip.first_day >= 1
    and days.size > 0
    and is_home(order, trip.porter, days[0].from)
    and is_home(order, trip.porter, days[days.size - 1].to)
    and (every at in 1..days.size { days[at].from == days[at - 1].to })
    and every day in days { is_on_trail(order, day) }
}

// Rule 3: any run of days that's longer than the limit has a rest in it, and the last day is one.
pub spec fn has_rests(order: Order, trip: Trip) -> Bool {
  limit = order.terms.max_walking_days
  days = trip.days
  days.size > 0 and days[days.size - 1].stage is none and every last in limit..days.size {
    any at in last - limit..=last { days[at].stage is none }
  }
}

// Rule 5, for a day that starts with `left` rations: a day with no meals on the way has a ration
// from the pack, and the pack only grows at home or where food is sold.
pub spec fn eats(order: Order, porter: PorterId, day: Day, left: Int) -> Bool {
  has_shop = is_home(order, porter, day.from) or lodge_at(order, day.from)?.sells_food == true
  has_meals = match day.stage {
    some(id) => order.trail.stages.get(Int(id))?.has_food == true
    none => has_shop
  }

  (has_meals or day.food.eaten >= 1)
    and day.food.eaten <= day.food.carried
    and day.food.carried == left + day.food.bought
    and (day.food.bought == 0 or has_shop)
}

pub spec fn rations_left(days: [Day], at: Int) -> Int {
  if 1 <= at <= days.size { days[at - 1].food.carried - days[at - 1].food.eaten } else { 0 }
}

pub spec fn never_hungers(order: Order, trip: Trip) -> Bool {
  every at, day in trip.days { eats(order, trip.porter, day, rations_left(trip.days, at)) }
}

// The positions in a trip's days of the first and last ones with the load, or -1 if it has none.
pub spec fn first_loaded(trip: Trip) -> Int { trip.days.find_where(day => day.has_load) else -1 }

pub spec fn last_loaded(trip: Trip) -> Int {
  trip.days.find_last_where(day => day.has_load) else -1
}

pub spec fn pick_up_date(trip: Trip) -> Int { trip.first_day + first_loaded(trip) }
pub spec fn put_down_date(trip: Trip) -> Int { trip.first_day + last_loaded(trip) }

pub spec fn picks_up_at(trip: Trip, place: PlaceId) -> Bool {
  trip.days.get(first_loaded(trip)) is some(day) and day.from == place
}

pub spec fn puts_down_at(trip: Trip, place: PlaceId) -> Bool {
  trip.days.get(last_loaded(trip)) is some(day) and day.to == place
}

// The porter has the load on some day, and never lets go of it before the last such day.
pub spec fn keeps_hold(trip: Trip) -> Bool {
  first_loaded(trip) >= 0 and every at, day in trip.days {
    day.has_load == (first_loaded(trip) <= at <= last_loaded(trip))
  }
}

// The next porter takes the load from the lodge where it was put down, on a later day.
pub spec fn hands_over(order: Order, giver: Trip, taker: Trip) -> Bool {
  day = giver.days.get(last_loaded(giver)) else return false
  picks_up_at(taker, day.to)
    and lodge_at(order, day.to) is not none
    and put_down_date(giver) < pick_up_date(taker)
}

// Rule 4: a load goes from hand to hand, from the road end to the hospital.
pub spec fn reaches_hospital(order: Order, load: Load) -> Bool {
  trips = load.trips
  trips.size > 0
    and picks_up_at(trips[0], order.trail.road_end)
    and puts_down_at(trips[trips.size - 1], order.trail.hospital)
    and (every trip in trips { keeps_hold(trip) })
    and every at in 1..trips.size { hands_over(order, trips[at - 1], trips[at]) }
}

pub spec fn is_chilled(order: Order, item: ItemId) -> Bool {
  order.items.get(Int(item)) is some(found) and found.is_chilled
}

// Rule 2: the box lasts from its first morning to the end of day `last`, if it leaves on `first`.
pub spec fn lasts(order: Order, kind: ColdBox, first: Int, last: Int) -> Bool {
  24 * (if order.terms.has_fridge { last - first + 1 } else { last }) <= kind.cold_hours
}

// The box lasts from whenever any porter picks the load up until any porter puts it down.
pub spec fn outlasts(order: Order, kind: ColdBox, load: Load) -> Bool {
  every early in load.trips {
    every late in load.trips { lasts(order, kind, pick_up_date(early), put_down_date(late)) }
  }
}

pub spec fn has_space(order: Order, box: PackedBox, extra: Int) -> Bool {
  kind = order.boxes.get(Int(box.kind)) else return false
  grams_of(order, box.lots) + extra <= kind.holds.units
}

// Rule 2: nothing chilled is loose, no box is overfull, and each box lasts the whole way.
pub spec fn arrives_cold(order: Order, load: Load) -> Bool {
  (every lot in load.cargo.loose { not is_chilled(order, lot.item) })
    and every box in load.cargo.boxes {
      has_space(order, box, extra: 0)
        and order.boxes.get(Int(box.kind)) is some(kind)
        and outlasts(order, kind, load)
    }
}

// No porter of a relay picks the load up before all of the earlier ones have put it down.
pub proof fn trips_are_in_order(order: Order, load: Load) {
  require reaches_hospital(order, load)
  claim every trip in load.trips { pick_up_date(trip) <= put_down_date(trip) }
  claim every late in 0..load.trips.size {
    every early in 0..late {
      put_down_date(load.trips[early]) < pick_up_date(load.trips[late])
    }
  }
}

pub spec fn is_out(trip: Trip, porter: PorterId, date: Int) -> Bool {
  trip.porter == porter and trip.first_day <= date < trip.first_day + trip.days.size
}

pub spec fn trips_on(loads: [Load], porter: PorterId, date: Int) -> Int {
  loads.sum(load => load.trips.count(trip => is_out(trip, porter, date)))
}

// Rule 3: nobody has two trips on one day.
pub spec fn needs_nobody_twice(plan: Plan) -> Bool {
  every porter: PorterId {
    every date: Int { trips_on(plan.loads, porter, date) <= 1 }
  }
}

pub spec fn needs_bed(order: Order, trip: Trip, place: PlaceId, night: Int) -> Bool {
  day = trip.days.get(night - trip.first_day) else return false
  day.to == place and lodge_at(order, place) is not none and not is_home(order, trip.porter, place)
}

pub spec fn guests(order: Order, loads: [Load], place: PlaceId, night: Int) -> Int {
  loads.sum(load => load.trips.count(trip => needs_bed(order, trip, place, night)))
}

pub spec fn beds_at(order: Order, place: PlaceId) -> Int { lodge_at(order, place)?.beds else 0 }

pub spec fn covers(period: Period, date: Int) -> Bool {
  period.first <= date and not (period.last is some(last) and last < date)
}

pub spec fn beds_booked(order: Order, place: PlaceId, night: Int) -> Int {
  order.booked.sum(row => if row.place == place and covers(row.period, night) {
    row.beds
  } else {
    0
  })
}

// Rule 6. Others may have booked more beds than there are, and then no porter stays.
pub spec fn overfills_no_lodge(order: Order, plan: Plan) -> Bool {
  every place: PlaceId {
    every night: Int {
      guests(order, plan.loads, place, night)
        <= max(beds_at(order, place) - beds_booked(order, place, night), 0)
    }
  }
}

pub spec fn is_away(order: Order, who: PorterId, date: Int) -> Bool {
  any row in order.away {
    (row.porter is none or row.porter == who) and covers(row.period, date)
  }
}

// Rule 14: no day of a trip falls while its porter is away.
pub spec fn spares_days_away(order: Order, trip: Trip) -> Bool {
  every at in 0..trip.days.size { not is_away(order, trip.porter, trip.first_day + at) }
}

// Rule 14: nobody walks a stage while it's shut.
pub spec fn avoids_shut_stages(order: Order, trip: Trip) -> Bool {
  every row in order.shut {
    every at, day in trip.days {
      not (day.stage == row.stage and covers(row.period, trip.first_day + at))
    }
  }
}

pub spec fn boxes_used(plan: Plan, kind: Int) -> Int {
  plan.loads.sum(load => load.cargo.boxes.count(box => Int(box.kind) == kind))
}

// No box is used twice.
pub spec fn has_enough_boxes(order: Order, plan: Plan) -> Bool {
  every at, kind in order.boxes { boxes_used(plan, at) <= kind.count }
}

pub spec fn packages_in(lots: [Lot], item: Int) -> Int {
  lots.sum(lot => if Int(lot.item) == item { lot.count } else { 0 })
}

pub spec fn packages_packed(cargo: Cargo, item: Int) -> Int {
  cargo.boxes.sum(box => packages_in(box.lots, item)) + packages_in(cargo.loose, item)
}

pub spec fn packages_unsent(plan: Plan, item: Int) -> Int {
  plan.unsent.sum(left => if Int(left.lot.item) == item { left.lot.count } else { 0 })
}

pub spec fn package_count(cargo: Cargo) -> Int {
  cargo.boxes.sum(box => box.lots.sum(lot => lot.count)) + cargo.loose.sum(lot => lot.count)
}

// Rule 4: each package is in one load, or is listed as not sent, and there are no others.
pub spec fn loses_no_package(order: Order, plan: Plan) -> Bool {
  sent = plan.loads.sum(load => package_count(load.cargo))
  sent + plan.unsent.sum(left => left.lot.count) == order.items.sum(item => item.count)
    and every at, item in order.items {
      plan.loads.sum(load => packages_packed(load.cargo, at)) + packages_unsent(plan, at)
        == item.count
    }
}

// The load could take this much more, in one of its own boxes or in one that no load uses.
pub spec fn has_room(order: Order, plan: Plan, load: Load, grams: Int) -> Bool {
  ((any box in load.cargo.boxes { has_space(order, box, grams) })
      and overloads_nobody(order, load, grams))
    or any at, kind in order.boxes {
      boxes_used(plan, at) < kind.count and could_add_box(order, load, kind, grams)
    }
}

pub spec fn could_add_box(order: Order, load: Load, kind: ColdBox, grams: Int) -> Bool {
  grams <= kind.holds.units
    and outlasts(order, kind, load)
    and overloads_nobody(order, load, kind.empty_weight.units + grams)
}

// Rule 11, as far as spare room goes.
pub spec fn wastes_no_room(order: Order, plan: Plan) -> Bool {
  every left in plan.unsent {
    every load in plan.loads {
      not (is_chilled(order, left.lot.item)
        and has_room(order, plan, load, package_grams(order, left.lot.item)))
    }
  }
}

pub spec fn are_all_kept(order: Order, plan: Plan) -> Bool {
  (every load in plan.loads {
    every trip in load.trips {
      goes_home_to_home(order, trip)
        and has_rests(order, trip)
        and never_hungers(order, trip)
        and spares_days_away(order, trip)
        and avoids_shut_stages(order, trip)
    }
  })
    and (every load in plan.loads {
      overloads_nobody(order, load, extra: 0)
        and reaches_hospital(order, load)
        and arrives_cold(order, load)
    })
    and needs_nobody_twice(plan)
    and overfills_no_lodge(order, plan)
    and has_enough_boxes(order, plan)
    and loses_no_package(order, plan)
    and wastes_no_room(order, plan)
}
