// Who is busy on each day, and how many beds are taken each night, on top of what's closed anyway.
import ./closures { Closures }
import ./itinerary { Itinerary }
import ./order { Order, PorterId }
import ./plan { lodge_for_night }
import ./trail { PlaceId }

// Each list is indexed by the day, and stops at the last day that was ever booked.
pub type Calendar {
  trips: SideTable<PorterId, List<Int>>,
  guests: SideTable<PlaceId, List<Int>>,
  is_full: SideTable<PlaceId, List<Bool>>,  // whether those guests have taken the last bed
  pub readonly days_worked: SideTable<PorterId, Int>,
  pub readonly closures: Frozen<Closures>,
}

pub fn Calendar.new(order: Order) -> Calendar {
  Calendar {
    trips: SideTable.filled(order.porters, List<Int>()),
    guests: SideTable.filled(order.trail.places, List<Int>()),
    is_full: SideTable.filled(order.trail.places, List<Bool>()),
    days_worked: SideTable.filled(order.porters, 0),
    closures: Frozen.of(Closures.of(order)),
  }
}

// Nothing is booked from this day on.
pub fn Calendar.first_quiet_day(self) -> Int {
  max(@trips.items.map(days => days.size).max() else 1, 1)
}

// Trips that were canceled count towards the first quiet day until this is called.
pub fn Calendar.trim(edit self) {
  for edit days in @trips.items {
    while days.last() == 0 { _ = days.pop() }
  }
}

// The days that may differ from the day before, in order.
pub fn Calendar.changes(self) -> List<Int> {
  var days = Set.of([1] + @closures.changes)
  for trips in @trips.items {
    for day, count in trips {
      if count > 0 { days.extend([day, day + 1]) }
    }
  }

  days.keys().sorted()
}

// Finds the first day in a range on which a trip can start, so that all of it fits. With no end to
// the range there's always one, unless something that the trip needs closes for good.
pub fn Calendar.first_start(
  self,
  order: Order,
  itinerary: Itinerary,
  not_before: Int,
  not_after: Int = Int.max_value(),
) -> Int? {
  var start = not_before
  while start <= not_after {
    if @last_busy_day(itinerary, start) is some(day) {
      start = day + 1
    } else if @loses_bed(order, itinerary, start) {
      start += 1
    } else {
      wait = try @closures.wait(order, itinerary, start)
      if wait == 0 { return start }
      start += wait
    }
  }

  none
}

fn Calendar.last_busy_day(self, itinerary: Itinerary, start: Int) -> Int? {
  trips = @trips[itinerary.porter]
  for day in reverse start..min(start + itinerary.days.size, trips.size) {
    if trips[day] > 0 { return day }
  }

  none
}

// Whether other porters have the last bed on some night. A lodge that's fully booked is a closure.
fn Calendar.loses_bed(self, order: Order, itinerary: Itinerary, start: Int) -> Bool {
  home = order.porters[itinerary.porter].home
  for at, day in itinerary.days {
    if day.to != home and @is_full[day.to].get(start + at) == true { return true }
  }

  false
}

pub fn Calendar.book(edit self, order: Order, itinerary: Itinerary, start: Int) {
  @count(order, itinerary, start, 1)
}

pub fn Calendar.cancel(edit self, order: Order, itinerary: Itinerary, start: Int) {
  @count(order, itinerary, start, -1)
}

fn Calendar.count(edit self, order: Order, itinerary: Itinerary, start: Int, change: Int) {
  @days_worked[itinerary.porter] += change * itinerary.days.size
  for at, day in itinerary.days {
    add_on_day(edit @trips[itinerary.porter], start + at, change)
    place = lodge_for_night(order, itinerary.porter, day) else continue
    night = start + at
    add_on_day(edit @guests[place], night, change)
    @is_full[place].grow_to(night + 1, false)
    @is_full[place][night] = @guests[place][night] >= @closures.beds_left(place, night)
  }
}

fn add_on_day(edit counts: List<Int>, day: Int, change: Int) {
  counts.grow_to(day + 1, 0)
  counts[day] += change
}
