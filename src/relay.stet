// Finds a chain of porters to take one load from the road end to the hospital.
part relay_search

import ./calendar { Calendar }
import ./itinerary { Itinerary }
import ./order { Order, PorterId }
import ./plan { Trip, cold_hours_used }
import ./trail { PlaceId }
import ./units { Kg, gram }

// How many days of porters' time it's worth spending to bring a load in one day sooner.
pub table Pace | days_per_day_saved: Int {
  thrifty      | 1
  steady       | 3
  hurried      | 10_000
}

// What a relay is wanted for: the package whose turn it is, with its box if it's chilled, and the
// room to look for, which may be more. Only the package is a reason to move a rest.
pub data Need { package: Kg, room: Kg }

pub fn Need.of(package: Kg) -> Need { Need { package, room: package } }

// A leg that a porter could carry. Stops are the places where a load can change hands, and count
// from 0 at the road end.
type Offer {
  to_stop: Size,
  itinerary: Itinerary,
  // If its rests are moved, only a package above this weight needs that.
  rests_moved_above: Kg = 0,
  not_before: Int = 1,  // It can't start sooner. This saves searching the calendar from day 1.
}

fn Offer.is_for(self, package: Kg) -> Bool { package > @rests_moved_above }

fn Offer.meets(self, need: Need) -> Bool { @itinerary.room >= need.room and @is_for(need.package) }

// The porter takes the load on a later day than it came.
fn Offer.soonest_start(self, came: Int) -> Int { max(@not_before, came + 1 - @itinerary.pick_up) }

type Booking { from_stop: Size, offer: Size, first_day: Int }

pub type Relay {
  bookings: List<Booking>,
  pub readonly departure: Int,
  pub readonly arrival: Int,
  pub readonly room: Kg,
  pub readonly rests_moved_above: Kg,  // the highest of its offers'
  pub readonly porter_days: Int,
  days_worked_before: Int,
}

// A load that nobody has carried yet, and that may leave on this day.
fn Relay.ready_on(day: Int) -> Relay {
  Relay {
    bookings: [],
    departure: day,
    arrival: day - 1,
    room: Kg.units(Int.max_value()),
    rests_moved_above: 0,
    porter_days: 0,
    days_worked_before: 0,
  }
}

// What looking for a relay came to. Where there's none, `gave_up` says that a search met its limit,
// so there may be one all the same.
pub data Finding { relay: Relay? = none, gave_up: Bool = false }

// The offers from each stop but the hospital, and the calendar that they have to fit into. An offer
// is dropped once it can never fit, but the two limits are as if there were no calendar.
pub type Dispatcher {
  offers: List<List<Offer>>,
  calendar: Calendar,
  pub readonly usual_limit: Kg,  // the heaviest load that can go with no rest moved, or else 0
  limit: Kg,                     // the same, wherever the rests fall
}

pub fn Dispatcher.new(order: Order) -> Dispatcher {
  trail = order.trail
  var stops: List<PlaceId> = [trail.road_end]
  for step in trail.path(trail.road_end, trail.hospital) {
    if trail.has_lodge(step.to) or step.to == trail.hospital { stops.push(step.to) }
  }

  var offers = List.filled_by(stops.size - 1, from_stop => offers_from(order, stops, from_stop))
  usual_limit = heaviest_load(offers, _ => true)
  for from_stop, edit from_here in offers {
    from_here.append(moved_offers(order, stops, from_stop, from_here, usual_limit))
  }

  // Offers for packages that couldn't go the whole way would only slow down every search.
  limit = heaviest_load(offers, _ => true)
  for edit from_here in offers { from_here.retain(offer => offer.is_for(limit)) }
  var dispatcher = Dispatcher { offers, calendar: Calendar(order), usual_limit, limit }
  dispatcher.update_offers(order)
  dispatcher
}

fn Dispatcher.update_offers(edit self, order: Order) {
  for edit offers in @offers {
    var hopeless = List<Size>()
    for at, edit offer in offers {
      match @calendar.first_start(order, offer.itinerary, offer.not_before) {
        some(day) => offer.not_before = day
        none => hopeless.push(at)
      }
    }

    for at in reverse hopeless { _ = offers.remove(at) }
  }
}

fn offers_from(order: Order, stops: [PlaceId], from_stop: Size) -> List<Offer> {
  var offers = List<Offer>()
  for to_stop in from_stop + 1..stops.size {
    for porter: PorterId, _ in order.porters {
      itinerary = Itinerary.of(order, porter, stops[from_stop], stops[to_stop]) else continue
      offers.push(Offer { to_stop, itinerary })
    }
  }

  offers
}

// Offers with their rests moved, for packages over `usual_limit`. Each takes over where the room of
// the last ends, so a porter has at most one offer of a leg for any package.
fn moved_offers(
  order: Order,
  stops: [PlaceId],
  from_stop: Size,
  usual: [Offer],
  usual_limit: Kg,
) -> List<Offer> {
  rooms = Map.of(usual, offer => ((offer.to_stop, offer.itinerary.porter), offer.itinerary.room))
  var offers = List<Offer>()
  for to_stop in from_stop + 1..stops.size {
    (from, to) = (stops[from_stop], stops[to_stop])
    for porter: PorterId, _ in order.porters {
      var rests_moved_above = max(usual_limit, rooms.get((to_stop, porter)) else 0)
      while Itinerary.with_room_for(order, porter, from, to, rests_moved_above + gram)
          is some(itinerary) {
        offers.push(Offer { to_stop, itinerary, rests_moved_above })
        rests_moved_above = itinerary.room
      }
    }
  }

  offers
}

// The heaviest load that can go the whole way, however long it takes and wherever the rests fall.
pub fn Dispatcher.heaviest_load(self) -> Kg? {
  if @limit > 0 { @limit } else { none }
}

// Whether any relay is left for a package, however slow.
pub fn Dispatcher.has_relay_for(edit self, order: Order, package: Kg) -> Bool {
  if not @calendar.closures.has_onward { return package <= @limit }
  @find(order, Need.of(package), :hurried).relay is not none
}

// Returns 0 if the offers that may be used don't cover the whole way.
fn heaviest_load(offers: [List<Offer>], may_use: fn(Offer) -> Bool) -> Kg {
  var heaviest = List.filled(offers.size + 1, Kg(0))
  for stop, from_here in offers {
    for offer in from_here {
      if not may_use(offer) { continue }
      room = if stop == 0 {
        offer.itinerary.room
      } else {
        min(heaviest[stop], offer.itinerary.room)
      }

      heaviest[offer.to_stop] = max(heaviest[offer.to_stop], room)
    }
  }

  heaviest[offers.size]
}

// Finds a cheap relay that meets a need, and leaves on `not_before` or later. The calendar ends as
// it began.
pub fn Dispatcher.find(
  edit self,
  order: Order,
  need: Need,
  pace: Pace,
  not_before: Int = 1,
) -> Finding {
  if @cheapest(order, need, pace, not_before) is some(relay) { return Finding { relay } }

  // The cheapest way to a stop may get there after the way on has closed for good.
  if not @calendar.closures.has_onward { return Finding {} }
  if @soonest_arrival(order, need, not_before) is none { return Finding {} }
  if @cheapest(order, need, :hurried, not_before) is some(relay) { return Finding { relay } }
  @search(order, need, not_before, last_day: none)
}

// No relay arrives before this day. It's as if a relay's legs never wanted the same porter or bed.
fn Dispatcher.soonest_arrival(self, order: Order, need: Need, not_before: Int) -> Int? {
  var arrivals = List<Int?>.filled(@offers.size + 1, none)
  arrivals[0] = not_before - 1
  for stop, offers in @offers {
    came = arrivals[stop] else continue
    for offer in offers {
      if not offer.meets(need) { continue }
      itinerary = offer.itinerary
      last_start = (arrivals[offer.to_stop] else Int.max_value()) - 1 - itinerary.put_down
      start =
        @calendar.first_start(order, itinerary, offer.soonest_start(came), last_start) else continue
      arrivals[offer.to_stop] = start + itinerary.put_down
    }
  }

  arrivals[@offers.size]
}

// Keeps the best way to each stop, and extends that by every offer from there.
fn Dispatcher.cheapest(edit self, order: Order, need: Need, pace: Pace, not_before: Int) -> Relay? {
  var best = List<Relay?>.filled(@offers.size + 1, none)
  best[0] = Relay.ready_on(not_before)
  for stop in 0..@offers.size {
    so_far = best[stop].take() else continue

    // The relay's own legs are penciled in, since a later one may want the same porter or bed.
    for booking in so_far.bookings { @hold(order, booking) }
    for at, offer in @offers[stop] {
      if not offer.meets(need) { continue }
      soonest = offer.soonest_start(so_far.arrival)
      if not @improves(best[offer.to_stop], so_far, offer, soonest, pace) { continue }
      first_day = @calendar.first_start(order, offer.itinerary, soonest) else continue
      if not @improves(best[offer.to_stop], so_far, offer, first_day, pace) { continue }
      best[offer.to_stop] = @extended(so_far, Booking { from_stop: stop, offer: at, first_day })
    }

    for booking in so_far.bookings { @release(order, booking) }
  }

  best[@offers.size].take()
}

// Between two relays that cost the same, the work goes to those who've had less of it.
fn Dispatcher.improves(
  self,
  best: Relay?,
  so_far: Relay,
  offer: Offer,
  first_day: Int,
  pace: Pace,
) -> Bool {
  rival = best else return true
  itinerary = offer.itinerary
  days = so_far.porter_days + itinerary.days.size
  worked = so_far.days_worked_before + @calendar.days_worked[itinerary.porter]
  (pace.cost(first_day + itinerary.put_down, days), worked)
    < (pace.cost(rival.arrival, rival.porter_days), rival.days_worked_before)
}

pub fn Pace.cost(self, days_taken: Int, porter_days: Int) -> Int {
  days_taken * @days_per_day_saved + porter_days
}

fn Dispatcher.extended(self, so_far: Relay, booking: Booking) -> Relay {
  itinerary = @offers[booking.from_stop][booking.offer].itinerary
  is_first = so_far.bookings.is_empty()
  Relay {
    bookings: so_far.bookings + [booking],
    departure: if is_first { booking.first_day + itinerary.pick_up } else { so_far.departure },
    arrival: booking.first_day + itinerary.put_down,
    room: min(so_far.room, itinerary.room),
    rests_moved_above: max(
      so_far.rests_moved_above,
      @offers[booking.from_stop][booking.offer].rests_moved_above,
    ),
    porter_days: so_far.porter_days + itinerary.days.size,
    days_worked_before: so_far.days_worked_before + @calendar.days_worked[itinerary.porter],
  }
}

// Finds a relay that a box with this cold life would survive.
pub fn Dispatcher.find_cold(edit self, order: Order, need: Need, cold_hours: Int) -> Finding {
  if need.room > heaviest_load(@offers, offer => offer.meets(need)) { return Finding {} }
  at_once = @hurry(order, need, cold_hours, not_before: 1)
  relay = at_once.relay else return at_once
  if relay.cold_hours(order) <= cold_hours { return at_once }
  if not order.terms.has_fridge { return Finding { gave_up: at_once.gave_up } }

  later = @from_fridge(order, need, cold_hours, relay)
  Finding { ..later, gave_up: at_once.gave_up or later.gave_up }
}

// The box waits in the fridge until its porters are free one after another. `relay` is the one that
// it would take if it left at once, which is too slow.
fn Dispatcher.from_fridge(
  edit self,
  order: Order,
  need: Need,
  cold_hours: Int,
  take relay: Relay,
) -> Finding {
  // By this day, any porter could have walked to the load with nothing else in the way.
  clear_day = @calendar.first_quiet_day() + @longest_approach(need.package)
  if @calendar.closures.changes.first() is some(day)
      and day <= clear_day + cold_hours / 24 + @longest_trip() {
    return @between_closures(order, need, cold_hours)
  }

  unhindered = @hurry(order, need, cold_hours, clear_day)
  if not (unhindered.relay is some(quickest) and quickest.cold_hours(order) <= cold_hours) {
    return Finding { gave_up: unhindered.gave_up }
  }

  while relay.cold_hours(order) > cold_hours {
    // This is the first day that the box could leave, and still last until that relay's arrival.
    departure = relay.arrival - cold_hours / 24 + 1
    if departure >= clear_day { return unhindered }
    relay = @hurry(order, need, cold_hours, departure).relay else return unhindered
  }

  Finding { relay }
}

// Makes the next search go just as it would if none had been made since the last booking.
pub fn Dispatcher.forget_searches(edit self) { @calendar.trim() }

// With closures, the box may have just one chance. So a day to leave on is only passed over if it
// can't work, or the search is giving up.
fn Dispatcher.between_closures(edit self, order: Order, need: Need, cold_hours: Int) -> Finding {
  days = cold_hours / 24
  margin = @longest_trip()
  changes = @calendar.changes()
  var departure = 1, leap = days, gave_up = false
  while @soonest_arrival(order, need, departure) is some(arrival) {
    var next = max(departure + 1, arrival - days + 1)
    if arrival < departure + days {
      quick = @find(order, need, :hurried, departure)
      relay = quick.relay else return Finding { gave_up: gave_up or quick.gave_up }
      if relay.cold_hours(order) <= cold_hours { return quick }
      searched = @search(order, need, departure, last_day: departure + days - 1)
      if searched.relay is not none { return searched }
      if searched.gave_up {
        gave_up = true
        next = departure + leap
        leap *= 2
      }
    }

    // Leaving later makes no difference until the relay's trips could reach a change.
    change = changes.get(changes.partition_point(day => day <= departure - margin)) else break
    departure = max(next, change - days - margin)
  }

  Finding { gave_up }
}

fn Dispatcher.longest_trip(self) -> Size {
  @offers.flat_map(offers => offers.map(offer => offer.itinerary.days.size)).max() else 0
}

fn Dispatcher.longest_approach(self, package: Kg) -> Size {
  var longest = 0
  for offers in @offers {
    for offer in offers {
      if offer.is_for(package) { longest = max(longest, offer.itinerary.pick_up) }
    }
  }

  longest
}

// Finds a quick relay, and looks harder if that's too slow for a box packed on `not_before`. What
// it returns may still be too slow.
fn Dispatcher.hurry(
  edit self,
  order: Order,
  need: Need,
  cold_hours: Int,
  not_before: Int,
) -> Finding {
  quick = @find(order, need, :hurried, not_before)
  relay = quick.relay else return quick
  if relay.cold_hours(order) <= cold_hours { return quick }
  searched = @search(order, need, not_before, last_day: not_before + cold_hours / 24 - 1)
  if searched.relay is none { Finding { relay, gave_up: searched.gave_up } } else { searched }
}

pub fn Relay.cold_hours(self, order: Order) -> Int { cold_hours_used(order, @departure, @arrival) }

// The relay has to have been found since the last one was booked.
pub fn Dispatcher.book(edit self, order: Order, relay: Relay) -> List<Trip> {
  for booking in relay.bookings { @hold(order, booking) }
  trips = relay.bookings.map(booking => {
    itinerary = @offers[booking.from_stop][booking.offer].itinerary
    Trip { porter: itinerary.porter, first_day: booking.first_day, days: itinerary.days }
  })

  @update_offers(order)
  trips
}

fn Dispatcher.hold(edit self, order: Order, booking: Booking) {
  @calendar.book(order, @offers[booking.from_stop][booking.offer].itinerary, booking.first_day)
}

fn Dispatcher.release(edit self, order: Order, booking: Booking) {
  @calendar.cancel(order, @offers[booking.from_stop][booking.offer].itinerary, booking.first_day)
}
