// Who is busy on each day, and how many beds are taken each night, on top of what's closed anyway.
import ./closures { Closures }
import ./itinerary { Itinerary }
import ./order { Order, PorterId }
import ./plan { lodge_for_night }
import ./trail { PlaceId }

// Each list is indexed by the day, and stops at the last day that was ever booked.
pub type Calendar {
  trips: SideTable<PorterId, List<Int>>,
  guests: SideTable<PlaceId, List<Int>>,
  pub readonly days_worked: SideTable<PorterId, Int>,
  pub readonly closures: Frozen<Closures>,
}

pub fn Calendar.new(order: Order) -> Calendar {
  Calendar {
    trips: SideTable.filled(order.porters, List<Int>()),
    guests: SideTable.filled(order.trail.places, List<Int>()),
    days_worked: SideTable.filled(order.porters, 0),
    closures: Frozen.of(Closures.of(order)),
  }
}

// Nothing is booked from this day on.
pub fn Calendar.first_quiet_day(self) -> Int {
  max(@trips.items.map(days => days.size).max() else 1, 1)
}

// Finds the first day in a range on which a trip can start, so that all of it fits. With no end to
// the range there's always one, unless something that the trip needs closes for good.
pub fn Calendar.first_start(
  self,
  order: Order,
  itinerary: Itinerary,
  not_before: Int,
  not_after: Int = Int.max_value(),
) -> Int? {
  var start = not_before
  while start <= not_after {
    if @last_busy_day(itinerary, start) is some(day) {
      start = day + 1
      continue
    }

    wait = try @closures.wait(order, itinerary, start)
    if wait == 0 and @has_beds(order, itinerary, start) { return start }
    start += max(wait, 1)
  }

  none
}

fn Calendar.last_busy_day(self, itinerary: Itinerary, start: Int) -> Int? {
  trips = @trips[itinerary.porter]
  for day in reverse start..min(start + itinerary.days.size, trips.size) {
    if trips[day] > 0 { return day }
  }

  none
}

fn Calendar.has_beds(self, order: Order, itinerary: Itinerary, start: Int) -> Bool {
  for at, day in itinerary.days {
    place = lodge_for_night(order, itinerary.porter, day) else continue
    guests = (@guests[place].get(start + at) else 0) + @closures.beds_booked(place, start + at)
    if order.trail.places[place].lodge is some(lodge) and guests >= lodge.beds { return false }
  }

  true
}

pub fn Calendar.book(edit self, order: Order, itinerary: Itinerary, start: Int) {
  @count(order, itinerary, start, 1)
}

pub fn Calendar.cancel(edit self, order: Order, itinerary: Itinerary, start: Int) {
  @count(order, itinerary, start, -1)
}

fn Calendar.count(edit self, order: Order, itinerary: Itinerary, start: Int, change: Int) {
  @days_worked[itinerary.porter] += change * itinerary.days.size
  for at, day in itinerary.days {
    add_on_day(edit @trips[itinerary.porter], start + at, change)
    place = lodge_for_night(order, itinerary.porter, day) else continue
    add_on_day(edit @guests[place], start + at, change)
  }
}

fn add_on_day(edit counts: List<Int>, day: Int, change: Int) {
  counts.grow_to(day + 1, 0)
  counts[day] += change
}
