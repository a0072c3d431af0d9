// The order's calendar, laid out by day: when porters are away, stages are shut and beds are booked
// by others. Planning never changes it.
import ./itinerary { Itinerary }
import ./order { Order, Period, PorterId }
import ./plan { lodge_for_night }
import ./trail { PlaceId, StageId }

// One porter, stage or lodge. Each list is indexed by the day, and its last entry holds for good.
type Timeline {
  left: List<Int>,    // of its capacity, which is below 0 if it's overbooked
  waits: List<Int?>,  // the days until it can next be used, or none if it never can
}

// Each row takes some of the `capacity` for a period.
fn Timeline.of(rows: [(Period, Int)], capacity: Int) -> Timeline {
  size = rows.map(((period, _)) => (period.last else period.first) + 2).max() else 1
  var left = List.filled(size, 0)
  for (period, count) in rows {
    left[period.first] -= count
    if period.last is some(last) { left[last + 1] += count }
  }

  left[0] = capacity
  for day in 1..size { left[day] += left[day - 1] }

  var waits = List<Int?>.filled(size, none), wait: Int? = none
  for day in reverse 0..size {
    wait = if left[day] > 0 { some(0) } else { wait.map(days => days + 1) }
    waits[day] = wait
  }

  Timeline { left, waits }
}

fn Timeline.wait_on(self, day: Int) -> Int? { @waits[min(day, @waits.size - 1)] }

pub type Closures {
  porters: SideTable<PorterId, Timeline>,
  stages: SideTable<StageId, Timeline>,
  lodges: SideTable<PlaceId, Timeline>,
  pub readonly changes: List<Int>,  // the days on which a row starts or stops applying, in order
  pub readonly has_onward: Bool,    // Without such a row, any trip fits sooner or later.
}

pub fn Closures.of(order: Order) -> Closures {
  periods = order.away.map(row => row.period)
    + order.shut.map(row => row.period)
    + order.booked.map(row => row.period)
  changes = periods.map(period => Int(period.first))
    + periods.filter_map(period => period.last.map(day => day + 1))
  var closures = Closures {
    porters: SideTable(),
    stages: SideTable(),
    lodges: SideTable(),
    changes: changes.sorted(),
    has_onward: periods.any(period => period.last is none),
  }

  for porter: PorterId, _ in order.porters {
    rows = order.away.filter(row => row.porter is none or row.porter == porter)
    closures.porters.push(Timeline.of(rows.map(row => (row.period, 1)), capacity: 1))
  }

  for stage: StageId, _ in order.trail.stages {
    rows = order.shut.filter(row => row.stage == stage)
    closures.stages.push(Timeline.of(rows.map(row => (row.period, 1)), capacity: 1))
  }

  for id: PlaceId, place in order.trail.places {
    rows = order.booked.filter(row => row.place == id).map(row => (row.period, Int(row.beds)))
    closures.lodges.push(Timeline.of(rows, capacity: place.lodge?.beds else 0))
  }

  closures
}

pub fn Closures.beds_left(self, place: PlaceId, night: Int) -> Int {
  left = @lodges[place].left
  left[min(night, left.size - 1)]
}

// Returns 0 if nothing is closed to a trip that starts on this day. Otherwise it's how long the
// trip has to be put off at least, or none if it can't start then or ever after.
pub fn Closures.wait(self, order: Order, itinerary: Itinerary, start: Int) -> Int? {
  if @changes.is_empty() { return 0 }

  var wait = 0
  for at, day in itinerary.days {
    date = start + at
    wait = max(wait, try @porters[itinerary.porter].wait_on(date))
    if day.stage is some(stage) { wait = max(wait, try @stages[stage].wait_on(date)) }
    place = lodge_for_night(order, itinerary.porter, day) else continue
    wait = max(wait, try @lodges[place].wait_on(date))
  }

  wait
}
