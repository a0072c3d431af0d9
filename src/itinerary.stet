// One porter's days, from leaving home to resting there again, with a load for part of the way.
import ./order { Order, PorterId, PositiveCount }
import ./rests { Pack, Route }
import ./trail { PlaceId, StageId, Step, Trail }
import ./units { Kg }

pub data Day {
  from: PlaceId,
  to: PlaceId,      // where the porter sleeps
  stage: StageId?,  // A rest day has none.
  has_load: Bool,
  food: Food = Food {},
}

// In rations. What's carried is counted in the morning, after buying and before eating.
pub data Food { bought: Size = 0, carried: Size = 0, eaten: Size = 0 }

// An itinerary has no dates, so it's worked out once and then used for any number of trips.
pub data Itinerary {
  porter: PorterId,
  days: List<Day>,
  pick_up: Size,  // the positions in `days` of the first and last days with the load
  put_down: Size,
  room: Kg,  // the heaviest load that the porter can take
}

// Returns none if the porter can't walk the whole way, or would have no room for a load.
pub fn Itinerary.of(order: Order, porter: PorterId, from: PlaceId, to: PlaceId) -> Itinerary? {
  require from != to

  home = order.porters[porter].home
  moves = moves_of(order.trail, home, from, to)
  stints = route_of(order.trail, home, moves).stints(order.terms.max_walking_days)
  Itinerary.walking(order, porter, moves, stints)
}

// The same trip with its rests moved or added to, so that their rations leave room for `weight`.
// Returns none if no placing that's allowed does.
pub fn Itinerary.with_room_for(
  order: Order,
  porter: PorterId,
  from: PlaceId,
  to: PlaceId,
  weight: Kg,
) -> Itinerary? {
  require from != to

  home = order.porters[porter].home
  moves = moves_of(order.trail, home, from, to)
  var packs = List<Pack>()
  for day in with_food(order.trail, home, moves.map(move => move.day())) {
    agreed = order.agreed_weight(porter, day.stage else panic("it's a walking day"))
    spare = agreed - own_weight(order, porter, day) - if day.has_load { weight } else { 0 }
    if spare < 0 { return none }
    packs.push(Pack {
      can_buy: larder(order.trail, home, day).can_buy,
      spare_rations: spare.units / order.terms.ration_weight.units,
    })
  }

  stints = try route_of(order.trail, home, moves).stints_within(order.terms.max_walking_days, packs)
  Itinerary.walking(order, porter, moves, stints)
}

fn Itinerary.walking(order: Order, porter: PorterId, moves: [Move], stints: [Int]) -> Itinerary? {
  proved require every stint in stints { stint <= order.terms.max_walking_days }

  home = order.porters[porter].home
  days = with_food(order.trail, home, with_rest_days(moves, stints, order.terms.max_walking_days))
  room = try room_for_load(order, porter, days)
  pick_up = days.find_where(day => day.has_load) else panic("a leg has a stage")
  put_down = days.find_last_where(day => day.has_load) else panic("a leg has a stage")
  Itinerary { porter, days, pick_up, put_down, room }
}

data Move { from: PlaceId, step: Step, has_load: Bool }

fn Move.day(self) -> Day {
  Day { from: @from, to: @step.to, stage: @step.stage, has_load: @has_load }
}

fn moves_of(trail: Trail, home: PlaceId, from: PlaceId, to: PlaceId) -> List<Move> {
  var moves = List<Move>(), place = home
  for (goal, has_load) in [(from, false), (to, true), (home, false)] {
    for step in trail.path(place, goal) {
      moves.push(Move { from: place, step, has_load })
      place = step.to
    }
  }

  moves
}

// Any run of days that's longer than the limit has a rest day in it.
pub spec fn is_rested(days: [Day], limit: Int) -> Bool {
  every last in limit..days.size {
    any at in last - limit..=last { days[at].stage is none }
  }
}

// Gives each move a day, and adds rest days on the way and one at the end.
fn with_rest_days(moves: [Move], stints: [Int], limit: PositiveCount) -> List<Day> {
  require not stints.is_empty()
  proved require every stint in stints { stint <= limit }
  claim is_rested(result, limit)
  claim result.last() is some(last) and last.stage is none

  var days = List<Day>(), done = 0
  for stint in stints {
    invariant days.is_empty() or days[days.size - 1].stage is none

    for walked, move in moves[done..done + stint] {
      invariant is_rested(days, limit)

      // The last rest is only this stint's days back, and a stint is within the limit.
      invariant walked == days.size or days[days.size - walked - 1].stage is none

      days.push(move.day())
    }

    done += stint
    place = moves[done - 1].step.to
    has_load = moves[done - 1].has_load and moves.get(done)?.has_load == true
    days.push(Day { from: place, to: place, stage: none, has_load })
  }

  days
}

fn route_of(trail: Trail, home: PlaceId, moves: [Move]) -> Route {
  Route {
    starts_in_camp: List.filled_by(moves.size, at => {
      at > 0 and not has_roof(trail, home, moves[at - 1].step.to)
    }),
    pick_up: moves.find_where(move => move.has_load) else panic("a leg has a stage"),
    put_down: moves.find_last_where(move => move.has_load) else panic("a leg has a stage"),
  }
}

fn has_roof(trail: Trail, home: PlaceId, place: PlaceId) -> Bool {
  place == home or trail.has_lodge(place)
}

// Whether rations can be had on a day's morning, and whether the day needs one.
data Larder { can_buy: Bool, needs_ration: Bool }

fn larder(trail: Trail, home: PlaceId, day: Day) -> Larder {
  can_buy = day.from == home or trail.sells_food(day.from)
  has_meals = if day.stage is some(stage) { trail.stages[stage].has_food } else { can_buy }
  Larder { can_buy, needs_ration: not has_meals }
}

fn with_food(trail: Trail, home: PlaceId, take days: List<Day>) -> List<Day> {
  for at, food in provisions(days.map(day => larder(trail, home, day))) { days[at].food = food }
  days
}

// Buys each ration at the last chance before it's eaten, so that it's carried no farther than it
// has to be.
fn provisions(days: [Larder]) -> List<Food> {
  claim result.size == days.size

  // Nobody goes hungry, and food is only bought where it's sold.
  claim every at, day in days {
    result[at].eaten == (if day.needs_ration { 1 } else { 0 })
      and result[at].carried >= result[at].eaten
      and (day.can_buy or result[at].bought == 0)
  }

  // Each morning's pack is what was left the day before, and what's bought.
  claim every at in 1..days.size {
    result[at].carried == result[at - 1].carried - result[at - 1].eaten + result[at].bought
  }

  // Nothing is carried past a place that sells food.
  claim every at, day in days {
    if day.can_buy { result[at].carried == result[at].bought }
  }

  var foods = List.filled(days.size, Food {}), for_later: Size = 0
  for at, day in reverse days {
    eaten = if day.needs_ration { 1 } else { 0 }
    carried = for_later + eaten
    foods[at] = Food { bought: if day.can_buy { carried } else { 0 }, carried, eaten }
    for_later = if day.can_buy { 0 } else { carried }
  }

  foods
}

// A porter's gear and food.
pub fn own_weight(order: Order, porter: PorterId, day: Day) -> Kg {
  order.porters[porter].gear + order.terms.ration_weight * day.food.carried
}

spec fn fits(order: Order, porter: PorterId, day: Day, load: Kg?) -> Bool {
  stage = day.stage else return true
  food = order.terms.ration_weight * day.food.carried
  spare = order.agreed_weight(porter, stage) - order.porters[porter].gear - food
  if day.has_load { load is some(kg) and kg <= spare } else { spare >= 0 }
}

// The days without the load count too, since food alone can be too much on a long, bare way home.
fn room_for_load(order: Order, porter: PorterId, days: [Day]) -> Kg? {
  claim if result is not none {
    every day in days { fits(order, porter, day, result) }
  }

  var room: Kg? = none
  for at, day in days {
    invariant every done in days[..at] { fits(order, porter, done, room) }

    stage = day.stage else continue
    agreed = order.agreed_weight(porter, stage)
    spare = agreed - own_weight(order, porter, day)
    if agreed == 0 or spare < 0 or (day.has_load and spare == 0) { return none }
    if day.has_load { room = min(room else spare, spare) }
  }

  room
}
