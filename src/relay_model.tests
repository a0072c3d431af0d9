// Judges whether a cold box could get through, by trying every chain of porters on every day. It
// shares nothing with the program.
import ./trip_model { ModelTrip, heaviest_load, model_trip }
import ./worlds { World }

// One day of a porter's trip, and where it ends.
pub data Shift { porter: Int, day: Int, to: Int }

// `pick_up` and `put_down` are positions in the trip's days.
data Leg { porter: Int, from: Int, to: Int, trip: ModelTrip, pick_up: Int, put_down: Int }

fn legs_for(world: World, grams: Int) -> List<Leg> {
  may_move_rests = grams > heaviest_load(world, may_move_rests: false)
  var legs = List<Leg>()
  for to in 1..=world.hospital {
    if to < world.hospital and world.villages[to].inn is none { continue }
    for from in 0..to {
      for porter in 0..world.walkers.size {
        trip = model_trip(world, porter, from, to, grams, may_move_rests) else continue
        pick_up = trip.days.find_where(day => day.has_load) else panic("it has a load")
        put_down = trip.days.find_last_where(day => day.has_load) else panic("it has a load")
        legs.push(Leg { porter, from, to, trip, pick_up, put_down })
      }
    }
  }

  legs
}

fn has_place_for(world: World, shifts: [Shift], added: Shift) -> Bool {
  others = shifts.filter(shift => shift.day == added.day)
  if others.any(other => other.porter == added.porter) { return false }
  inn = world.villages[added.to].inn else return true
  added.to == world.walkers[added.porter].home
    or others.count(other => other.to == added.to and world.walkers[other.porter].home != added.to)
      < inn.beds
}

// Whether a load that can leave `place` on day `ready` can be in by `last_day`.
fn can_finish(
  world: World,
  legs: [Leg],
  shifts: [Shift],
  place: Int,
  ready: Int,
  last_day: Int,
) -> Bool {
  if place == world.hospital { return true }
  for leg in legs {
    if leg.from != place { continue }

    // Each stage after this leg takes a day at least.
    for start in max(ready - leg.pick_up, 1)..=last_day - (world.hospital - leg.to) - leg.put_down {
      added = List.filled_by(leg.trip.days.size, at => {
        Shift { porter: leg.porter, day: start + at, to: leg.trip.days[at].to }
      })

      if added.all(shift => has_place_for(world, shifts, shift))
          and can_finish(world, legs, added + shifts, leg.to, start + leg.put_down + 1, last_day) {
        return true
      }
    }
  }

  false
}

// Whether some relay could take this weight within a box's cold life, and change none of `shifts`.
pub fn has_cold_relay(world: World, shifts: [Shift], grams: Int, hours: Int) -> Bool {
  if grams > heaviest_load(world, may_move_rests: true) { return false }
  legs = legs_for(world, grams)
  days = hours / 24
  if not world.has_fridge {
    return can_finish(world, legs, shifts, place: 0, ready: 1, last_day: days)
  }

  // The box can wait until everyone else is home, and its own porters have had time to come.
  can_finish(world, legs, [], place: 0, ready: 100, last_day: 99 + days)
}
