// The rules of SPEC.md and NOTES.md, in the words of the claims on an approved plan. Nothing here
// runs. These read only the fields of the order and the plan, and call none of the program's
// functions, so a slip in the audit or in a helper can't change their meaning. Keep it that way,
// however alike the two look. Weights are in grams.
import ./cargo { Cargo, Lot, PackedBox }
import ./itinerary { Day }
import ./order { ItemId, Order, PorterId }
import ./plan { Load, Trip }
import ./trail { Lodge, PlaceId }

pub spec fn package_grams(order: Order, item: ItemId) -> Int {
  if order.items.get(Int(item)) is some(found) { found.weight.units } else { 0 }
}

pub spec fn grams_of(order: Order, lots: [Lot]) -> Int {
  lots.sum(lot => package_grams(order, lot.item) * lot.count)
}

spec fn box_grams(order: Order, box: PackedBox) -> Int {
  kind = order.boxes.get(Int(box.kind)) else return 0
  kind.empty_weight.units + grams_of(order, box.lots)
}

pub spec fn cargo_grams(order: Order, cargo: Cargo) -> Int {
  cargo.boxes.sum(box => box_grams(order, box)) + grams_of(order, cargo.loose)
}

// Gear, food and load are within both the porter's agreement and the stage's limit. Nobody walks a
// stage for which either is 0.
pub spec fn is_bearable(order: Order, who: PorterId, day: Day, load_grams: Int) -> Bool {
  id = day.stage else return true
  stage = order.trail.stages.get(Int(id)) else return false
  porter = order.porters.get(Int(who)) else return false
  agreed = porter.agreements.get(id) else porter.usual_weight
  food = order.terms.ration_weight.units * day.food.carried
  carried = porter.gear.units + food + if day.has_load { load_grams } else { 0 }
  if stage.max_weight is some(limit) and (limit == 0 or carried > limit.units) { return false }
  agreed > 0 and carried <= agreed.units
}

// Rule 1, for the load with `extra` grams more in it.
pub spec fn overloads_nobody(order: Order, load: Load, extra: Int) -> Bool {
  every trip in load.trips {
    every day in trip.days {
      is_bearable(order, trip.porter, day, cargo_grams(order, load.cargo) + extra)
    }
  }
}

// A day is spent on the stage between its two places, or resting in one place.
pub spec fn is_on_trail(order: Order, day: Day) -> Bool {
  id = day.stage else return day.from == day.to
  stage = order.trail.stages.get(Int(id)) else return false
  (day.from, day.to) == (stage.from, stage.to) or (day.from, day.to) == (stage.to, stage.from)
}

spec fn is_home(order: Order, who: PorterId, place: PlaceId) -> Bool {
  order.porters.get(Int(who)) is some(porter) and porter.home == place
}

spec fn lodge_at(order: Order, place: PlaceId) -> Lodge? {
  (try order.trail.places.get(Int(place))).lodge
}

// Rule 3: a trip leaves home on day 1 or later, and comes back there with no jumps.
pub spec fn goes_home_to_home(order: Order, trip: Trip) -> Bool {
  days = trip.days
  trip.first_day >= 1
    and days.size > 0
    and is_home(order, trip.porter, days[0].from)
    and is_home(order, trip.porter, days[days.size - 1].to)
    and (every at in 1..days.size { days[at].from == days[at - 1].to })
    and every day in days { is_on_trail(order, day) }
}

// Rule 11: any run of days that's longer than the limit has a rest in it, and the last day is one.
pub spec fn has_rests(order: Order, trip: Trip) -> Bool {
  limit = order.terms.max_walking_days
  days = trip.days
  days.size > 0 and days[days.size - 1].stage is none and every last in limit..days.size {
    any at in last - limit..=last { days[at].stage is none }
  }
}

// Rule 5, for a day that starts with `left` rations: a day with no meals on the way has a ration
// from the pack, and the pack only grows at home or where food is sold.
pub spec fn eats(order: Order, porter: PorterId, day: Day, left: Int) -> Bool {
  has_shop = is_home(order, porter, day.from) or lodge_at(order, day.from)?.sells_food == true
  has_meals = match day.stage {
    some(id) => order.trail.stages.get(Int(id))?.has_food == true
    none => has_shop
  }

  (has_meals or day.food.eaten >= 1)
    and day.food.eaten <= day.food.carried
    and day.food.carried == left + day.food.bought
    and (day.food.bought == 0 or has_shop)
}

pub spec fn rations_left(days: [Day], at: Int) -> Int {
  if 1 <= at <= days.size { days[at - 1].food.carried - days[at - 1].food.eaten } else { 0 }
}

pub spec fn never_hungers(order: Order, trip: Trip) -> Bool {
  every at, day in trip.days { eats(order, trip.porter, day, rations_left(trip.days, at)) }
}
