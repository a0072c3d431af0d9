// Works out what the porters of a random valley could do, from SPEC.md and NOTES.md alone. It
// shares nothing with the program.
import ./rest_model { Entry, allowed_rests, best_rests }
import ./worlds { World }

// A rest day goes from a place to itself.
pub data ModelDay { from: Int, to: Int, has_load: Bool }

// `room` is the heaviest load that the porter could take, in grams.
pub data ModelTrip { days: List<ModelDay>, rests: List<Int>, room: Int }

pub fn agreed(world: World, porter: Int, stage: Int) -> Int {
  own = world.walkers[porter].agreements.get(stage) else world.walkers[porter].usual
  min(own, world.villages[stage].stage_limit else own)
}

// Every place joins one with a lower number, so the higher end is the one to step from.
fn walk(world: World, from: Int, to: Int, has_load: Bool) -> List<ModelDay> {
  if from == to { return [] }
  next = world.villages[max(from, to)].joins
  if from > to {
    [ModelDay { from, to: next, has_load }] + walk(world, next, to, has_load)
  } else {
    walk(world, from, next, has_load) + [ModelDay { from: next, to, has_load }]
  }
}

fn walks_of(world: World, porter: Int, from: Int, to: Int) -> List<ModelDay> {
  home = world.walkers[porter].home
  walk(world, home, from, false) + walk(world, from, to, true) + walk(world, to, home, false)
}

fn entries_of(world: World, porter: Int, walks: [ModelDay]) -> List<Entry> {
  walks.map(day => {
    in_camp = day.to != world.walkers[porter].home and world.villages[day.to].inn is none
    Entry { is_rest: false, has_load: day.has_load, in_camp }
  })
}

// Returns none if the porter couldn't make the trip even with nothing in the load.
fn trip_with(world: World, porter: Int, walks: [ModelDay], rests: [Int]) -> ModelTrip? {
  walker = world.walkers[porter]
  var days = List<ModelDay>()
  for done, day in walks {
    if rests.has(done) {
      days.push(ModelDay { from: day.from, to: day.from, has_load: false })
    }

    days.push(day)
  }

  days.push(ModelDay { from: walker.home, to: walker.home, has_load: false })
  var rations = 0, room = Int.max_value()
  for day in reverse days {
    has_shop = day.from == walker.home or world.villages[day.from].inn?.sells_food == true
    stage = max(day.from, day.to)
    if not (if day.from == day.to { has_shop } else { world.villages[stage].stage_has_food }) {
      rations += 1
    }

    if day.from != day.to {
      spare = agreed(world, porter, stage) - walker.gear - rations * world.ration
      if spare < 0 or agreed(world, porter, stage) == 0 { return none }
      if day.has_load { room = min(room, spare) }
    }

    if has_shop { rations = 0 }
  }

  ModelTrip { days, rests, room }
}

// The trip that takes this many grams from one place to another, if the porter can make it. Its
// rests are moved only if they may be, and it needs the room.
pub fn model_trip(
  world: World,
  porter: Int,
  from: Int,
  to: Int,
  grams: Int,
  may_move_rests: Bool,
) -> ModelTrip? {
  walks = walks_of(world, porter, from, to)

  // A rest never makes the pack lighter, so there's no need to try them all.
  if (try trip_with(world, porter, walks, rests: [])).room < grams { return none }

  entries = entries_of(world, porter, walks)
  usual = trip_with(world, porter, walks, best_rests(entries, world.max_walking_days))
  if usual is some(trip) and trip.room >= grams { return trip }
  if not may_move_rests { return none }
  for rests in allowed_rests(entries, world.max_walking_days) {
    if trip_with(world, porter, walks, rests) is some(trip) and trip.room >= grams { return trip }
  }

  none
}

// The heaviest load that any relay could take to the hospital, or 0 if there's no relay.
pub fn heaviest_load(world: World, may_move_rests: Bool) -> Int {
  var heaviest = List.filled(world.hospital + 1, 0)
  heaviest[0] = Int.max_value()
  for to in 1..=world.hospital {
    if to < world.hospital and world.villages[to].inn is none { continue }
    for from in reverse 0..to {
      for porter in 0..world.walkers.size {
        while heaviest[to] < heaviest[from]
            and model_trip(world, porter, from, to, heaviest[to] + 1, may_move_rests)
              is some(trip) {
          heaviest[to] = min(heaviest[from], trip.room)
        }
      }
    }
  }

  heaviest[world.hospital]
}
