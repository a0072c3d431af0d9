// Looks through every chain of porters for one that meets a deadline. `Dispatcher.find` is quicker,
// but the one way that it keeps to each stop can take a porter or a bed that a later leg needs.
part of relay

// The chains can be too many to try, where a large crew competes for a few beds.
const max_legs_tried = 2000

type Search {
  candidates: List<List<Size>>,  // the offers from each stop that have room, in the order to try
  last_ready: List<Int>,         // the last day that a load can leave each stop, and be in time
  legs_tried: Int = 0,
}

// Finds a relay that meets a need, leaves on `first_day` or later and is in by `last_day`.
// The calendar ends as it began.
fn Dispatcher.search(edit self, order: Order, need: Need, first_day: Int, last_day: Int) -> Relay? {
  var search = Search {
    candidates: @offers.map(offers => @candidates(offers, need)),
    last_ready: List.filled(@offers.size, first_day - 1) + [last_day + 1],
  }

  // Working back from the hospital, each stop's last day cuts short the search from those below.
  for stop in reverse 1..@offers.size {
    for day in reverse first_day..=last_day {
      if @finish(order, Relay.ready_on(day), stop, edit search) is none { continue }
      search.last_ready[stop] = day
      break
    }
  }

  @finish(order, Relay.ready_on(first_day), 0, edit search)
}

// Long legs come first, then short trips, and then the porters who've had less work.
fn Dispatcher.candidates(self, offers: [Offer], need: Need) -> List<Size> {
  var with_room = List<Size>()
  for at, offer in offers {
    if offer.meets(need) { with_room.push(at) }
  }

  with_room.sorted_by(at => {
    itinerary = offers[at].itinerary
    (-offers[at].to_stop, itinerary.days.size, @calendar.days_worked[itinerary.porter])
  })
}

// Takes a load on from `stop` to the hospital. The legs so far are penciled in.
fn Dispatcher.finish(
  edit self,
  order: Order,
  so_far: Relay,
  stop: Size,
  edit search: Search,
) -> Relay? {
  if stop == @offers.size { return so_far }
  for at in copy search.candidates[stop] {
    to_stop = @offers[stop][at].to_stop
    last_start = search.last_ready[to_stop] - 1 - @offers[stop][at].itinerary.put_down
    for first_day in @offers[stop][at].soonest_start(so_far)..=last_start {
      if not @calendar.is_free(order, @offers[stop][at].itinerary, first_day) { continue }
      if search.legs_tried == max_legs_tried { return none }
      search.legs_tried += 1

      booking = Booking { from_stop: stop, offer: at, first_day }
      relay = @extended(so_far, booking)
      @hold(order, booking)
      finished = @finish(order, relay, to_stop, edit search)
      @release(order, booking)
      if finished is not none { return finished }
    }
  }

  none
}
