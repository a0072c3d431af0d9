// Judges whether a package could get through, by trying every chain of porters on every day. It
// shares nothing with the program.
import ./trip_model { ModelTrip, heaviest_load, model_trip }
import ./worlds { World }

// One day of a porter's trip, and where it starts and ends.
pub data Shift { porter: Int, day: Int, from: Int, to: Int }

// `pick_up` and `put_down` are positions in the trip's days.
data Leg { porter: Int, from: Int, to: Int, trip: ModelTrip, pick_up: Int, put_down: Int }

fn legs_for(world: World, grams: Int) -> List<Leg> {
  may_move_rests = grams > heaviest_load(world, may_move_rests: false)
  var legs = List<Leg>()
  for to in 1..=world.hospital {
    if to < world.hospital and world.villages[to].inn is none { continue }
    for from in 0..to {
      for porter in 0..world.walkers.size {
        trip = model_trip(world, porter, from, to, grams, may_move_rests) else continue
        pick_up = trip.days.find_where(day => day.has_load) else panic("it has a load")
        put_down = trip.days.find_last_where(day => day.has_load) else panic("it has a load")
        legs.push(Leg { porter, from, to, trip, pick_up, put_down })
      }
    }
  }

  legs
}

// Whether the calendar and the other shifts leave the porter free that day, with a bed if they need
// one.
pub fn can_work_shift(world: World, shifts: [Shift], added: Shift) -> Bool {
  if not world.allows(added.porter, added.from, added.to, added.day) { return false }
  others = shifts.filter(shift => shift.day == added.day)
  if others.any(other => other.porter == added.porter) { return false }
  inn = world.villages[added.to].inn else return true
  added.to == world.walkers[added.porter].home
    or others.count(other => other.to == added.to and world.walkers[other.porter].home != added.to)
      < inn.beds - world.beds_booked(added.to, added.day)
}

fn Leg.shifts(self, start: Int) -> List<Shift> {
  List.filled_by(@trip.days.size, at => {
    Shift { porter: @porter, day: start + at, from: @trip.days[at].from, to: @trip.days[at].to }
  })
}

// Whether a load that can leave `place` on day `ready` can be in by `last_day`.
fn can_finish(
  world: World,
  legs: [Leg],
  shifts: [Shift],
  place: Int,
  ready: Int,
  last_day: Int,
) -> Bool {
  if place == world.hospital { return true }
  for leg in legs {
    if leg.from != place { continue }

    // Each stage after this leg takes a day at least.
    for start in max(ready - leg.pick_up, 1)..=last_day - (world.hospital - leg.to) - leg.put_down {
      added = leg.shifts(start)
      if added.all(shift => can_work_shift(world, shifts, shift))
          and can_finish(world, legs, added + shifts, leg.to, start + leg.put_down + 1, last_day) {
        return true
      }
    }
  }

  false
}

// Whether some relay could take this weight within a box's cold life, and change none of `shifts`.
pub fn has_cold_relay(world: World, shifts: [Shift], grams: Int, hours: Int) -> Bool {
  if grams > heaviest_load(world, may_move_rests: true) { return false }
  legs = legs_for(world, grams)
  days = hours / 24
  if not world.has_fridge {
    return can_finish(world, legs, shifts, place: 0, ready: 1, last_day: days)
  }

  if not world.calendar.is_empty() {
    longest = legs.map(leg => leg.pick_up).max() else 0
    return any day in 1..=first_plain_day(world, shifts) + longest {
      can_finish(world, legs, shifts, place: 0, ready: day, last_day: day + days - 1)
    }
  }

  // The box can wait until everyone else is home, and its own porters have had time to come.
  can_finish(world, legs, [], place: 0, ready: 100, last_day: 99 + days)
}

// This day and all that follow it are alike.
fn first_plain_day(world: World, shifts: [Shift]) -> Int {
  days = shifts.map(shift => shift.day) + world.calendar.map(row => row.last else row.first)
  (days.max() else 0) + 1
}

// `known` has the answers for a load that has no earlier legs in its way, by its place and day.
data Attempt {
  world: World,
  legs: List<Leg>,
  shifts: List<Shift>,
  known: Map<(Int, Int), Bool> = Map(),
}

// Whether a load that can leave `place` on day `ready` can ever be in, around its own earlier legs.
fn Attempt.can_finish(edit self, own: [Shift], place: Int, ready: Int) -> Bool {
  if place == @world.hospital { return true }
  shifts = @shifts + own
  for leg in @legs.filter(each => each.from == place) {
    soonest = max(ready - leg.pick_up, 1)
    for start in soonest..=max(soonest, first_plain_day(@world, shifts)) {
      added = leg.shifts(start)
      if not added.all(shift => can_work_shift(@world, shifts, shift)) { continue }

      // Earlier legs can only get in the way, and coming later can't help.
      next = (leg.to, start + leg.put_down + 1)
      if not @known.has(next) {
        answer = @can_finish([], next.0, next.1)
        @known[next] = answer
      }

      if not @known[next] { break }
      if @can_finish(added + own, next.0, next.1) { return true }
    }
  }

  false
}

// Whether some relay could take this weight, however slowly, and change none of `shifts`.
pub fn has_relay(world: World, shifts: [Shift], grams: Int) -> Bool {
  var attempt = Attempt { world, legs: legs_for(world, grams), shifts }
  attempt.can_finish([], place: 0, ready: 1)
}
