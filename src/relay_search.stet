// Looks through every chain of porters for one that's in time. `Dispatcher.cheapest` is quicker,
// but the one way that it keeps to each stop can take a porter or a bed that a later leg needs.
part of relay

// The chains can be too many to try, where a large crew competes for a few beds, or even two
// porters have many lodges to choose from and days to spare.
const max_legs_tried = 2000

// The last day for a load that's in time whenever it leaves.
const no_deadline = Int.max_value()

type Search {
  candidates: List<List<Size>>,  // the offers from each stop that have room, in the order to try
  last_ready: List<Int>,         // the last day that a load can leave each stop, and be in time
  legs_tried: Int = 0,
}

// Finds a relay that meets a need, leaves on `first_day` or later and is in by any `last_day`.
// The calendar ends as it began.
fn Dispatcher.search(
  edit self,
  order: Order,
  need: Need,
  first_day: Int,
  last_day: Int?,
) -> Finding {
  var search = Search {
    candidates: @offers.map(offers => @candidates(offers, need)),
    last_ready: List.filled(@offers.size, first_day - 1)
      + [last_day.map(day => day + 1) else no_deadline],
  }

  // Working back from the hospital, each stop's last day cuts short the search from those below.
  latest = last_day else max(first_day, @steady_day(need))
  for stop in reverse 1..@offers.size {
    var day = latest
    while day >= first_day {
      if @finish(order, Relay.ready_on(day), stop, edit search) is not none {
        search.last_ready[stop] = if last_day is none and day == latest { no_deadline } else { day }
        break
      }

      if search.is_spent() { return Finding { gave_up: true } }
      day = @chance_before(order, search, stop, day)
    }
  }

  relay = @finish(order, Relay.ready_on(first_day), 0, edit search)
  Finding { relay, gave_up: relay is none and search.is_spent() }
}

fn Search.is_spent(self) -> Bool { @legs_tried == max_legs_tried }

// From this day on, a load has the same relays whenever it leaves.
fn Dispatcher.steady_day(self, need: Need) -> Int {
  max(@calendar.first_quiet_day(), @calendar.closures.changes.last() else 1)
    + @longest_approach(need.package)
}

// The next day to try a stop on, going back. A calendar can leave years on which nobody could take
// the load from there, and each of those days would only try the same later legs again.
fn Dispatcher.chance_before(self, order: Order, search: Search, stop: Size, day: Int) -> Int {
  if @calendar.closures.changes.is_empty() { return day - 1 }
  List.filled_by(day - 1, came => came).partition_point(came => {
    search.candidates[stop].any(at => {
      offer = @offers[stop][at]
      last_start = min(day - 1 - offer.itinerary.pick_up, search.last_start(offer))
      @calendar.first_start(order, offer.itinerary, offer.soonest_start(came), last_start)
        is not none
    })
  })
}

fn Search.last_start(self, offer: Offer) -> Int {
  @last_ready[offer.to_stop] - 1 - offer.itinerary.put_down
}

// Long legs come first, then short trips, and then the porters who've had less work.
fn Dispatcher.candidates(self, offers: [Offer], need: Need) -> List<Size> {
  var with_room = List<Size>()
  for at, offer in offers {
    if offer.meets(need) { with_room.push(at) }
  }

  with_room.sorted_by(at => {
    itinerary = offers[at].itinerary
    (-offers[at].to_stop, itinerary.days.size, @calendar.days_worked[itinerary.porter])
  })
}

// Takes a load on from `stop` to the hospital. The legs so far are penciled in.
fn Dispatcher.finish(
  edit self,
  order: Order,
  so_far: Relay,
  stop: Size,
  edit search: Search,
) -> Relay? {
  if stop == @offers.size { return so_far }
  for at in copy search.candidates[stop] {
    to_stop = @offers[stop][at].to_stop
    last_start = search.last_start(@offers[stop][at])
    var soonest = @offers[stop][at].soonest_start(so_far.arrival)
    while @calendar.first_start(order, @offers[stop][at].itinerary, soonest, last_start)
        is some(first_day) {
      if search.is_spent() { return none }
      search.legs_tried += 1

      booking = Booking { from_stop: stop, offer: at, first_day }
      relay = @extended(so_far, booking)
      @hold(order, booking)
      finished = @finish(order, relay, to_stop, edit search)
      @release(order, booking)
      if finished is not none { return finished }
      soonest = first_day + 1
    }
  }

  none
}
