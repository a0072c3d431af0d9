// Judges the planner's choices by NOTES.md, once a printed plan has been played out: what stays
// behind, when trips start, where rests fall and which load has what. It uses none of the program's
// own rules or sums.
import ./fair_model { Pile, check_evenness }
import ./printout { Bundle, Leg, boxes_used, kg_text, number, section }
import ./relay_model { Shift, can_work_shift, has_cold_relay, has_relay }
import ./rest_model { best_rests, check_rests, rests_of }
import ./trip_model { heaviest_load, model_trip }
import ./worlds { Cooler, Ware, World }

pub fn judge(world: World, printed: Str, loads: [Bundle]) {
  check_unsent(world, printed, loads)
  check_starts(world, loads)
  check_rest_days(world, loads)
  check_urgency(world, loads)
  check_nothing_waits(world, loads)
  check_shares(world, loads)
}

fn Bundle.has_spare_room_in_own_box(self, world: World, grams: Int) -> Bool {
  @grams + grams <= @room()
    and @boxes.any(box => box.grams + grams <= world.coolers[box.kind].holds)
}

// The room that a chilled package could have had, with a spare box. Loose goods come after it
// unless they're more urgent. Trades can change those goods' places, so only a load's spare room
// counts if there are any. It's the same where rests were moved, since that may have been for the
// loose goods alone.
fn Bundle.room_for_spare_box(self, world: World, ware: Ware) -> Int {
  is_first = world.wares.all(other => other.is_chilled or other.rank() >= ware.rank())
    and not has_moved_rests(world, self)
  @room() - @grams + if is_first { @loose(world).sum(other => other.weight) } else { 0 }
}

// The room that an unchilled package could have in place of less urgent loose goods. By rule 9, one
// of those stays if nothing else in the load would need its moved rests.
fn Bundle.room_in_place_of_loose_goods(self, world: World, ware: Ware) -> Int {
  others = @loose(world).filter(other => other.rank() > ware.rank()).map(other => other.weight)
  room = @room() - @grams + others.sum()
  if room < ware.weight or not has_moved_rests(world, self) { return room }

  kept = @loose(world).filter(other => other.rank() <= ware.rank()).map(other => other.weight)
  if (kept + @boxed(world) + [ware.weight]).any(grams => @has_rests_for(world, grams)) {
    return room
  }

  room - (others.filter(grams => @has_rests_for(world, grams)).min() else 0)
}

// Whether a chilled package would fit in one of the load's boxes or in a spare one, in place of
// less urgent chilled goods. One of those stays if nothing else would need the load's moved rests.
fn Bundle.fits_in_place_of_chilled_goods(
  self,
  world: World,
  ware: Ware,
  spare_kinds: [Int],
) -> Bool {
  kinds = @boxes.map(box => box.kind) + spare_kinds
  var kept = List<(Int, Ware)>(), others = List<(Int, Ware)>()
  for at, box in @boxes {
    for other in box.packages {
      if other.rank() > ware.rank() { others.push((at, other)) } else { kept.push((at, other)) }
    }
  }

  any at in 0..kinds.size {
    packed = kept + [(at, ware)]
    @could_hold(world, kinds, packed) and {
      heavy = others.filter(other => @needs_rests(world, kinds, other))
      heavy.is_empty()
        or @loose(world).any(other => @has_rests_for(world, other.weight))
        or packed.any(other => @needs_rests(world, kinds, other))
        or heavy.any(other => @could_hold(world, kinds, packed + [other]))
    }
  }
}

// Each package is given with its box's position in `kinds`. A box that has none isn't carried.
fn Bundle.could_hold(self, world: World, kinds: [Int], packed: [(Int, Ware)]) -> Bool {
  var grams = @loose(world).sum(ware => ware.weight)
  for at, kind in kinds {
    box = world.coolers[kind]
    inside = packed.sum(((place, ware)) => if place == at { ware.weight } else { 0 })
    if inside == 0 { continue }
    if inside > box.holds or not @keeps_cold(world, box) { return false }
    grams += box.empty + inside
  }

  grams <= @room()
}

fn Bundle.needs_rests(self, world: World, kinds: [Int], package: (Int, Ware)) -> Bool {
  has_moved_rests(world, self)
    and @has_rests_for(world, package.1.weight + world.coolers[kinds[package.0]].empty)
}

// The boxes that are big enough for a package, and that these loads leave over.
fn spare_boxes(world: World, loads: [Bundle], ware: Ware) -> List<Cooler> {
  var spare = List<Cooler>()
  for kind, box in world.coolers {
    if box.holds >= ware.weight and boxes_used(loads, kind) < box.count { spare.push(box) }
  }

  spare
}

// The loads that may have had porters and boxes before this chilled package had its turn. They're
// listed in that order. Packages are traded and spare boxes added afterward, so any load may have
// been packed for loose goods that are more urgent.
fn loads_ahead_of(world: World, loads: [Bundle], ware: Ware) -> [Bundle] {
  has_more_urgent = loads.any(load => load.loose(world).any(other => other.rank() < ware.rank()))
  first_behind = loads.find_where(load => {
    not has_more_urgent and load.boxes.all(box => box.rank > ware.rank())
  })

  loads[..first_behind else loads.size]
}

// Whether some relay could take a package in this box, and change no trip of these loads.
fn could_go(world: World, loads: [Bundle], ware: Ware, box: Cooler) -> Bool {
  has_cold_relay(world, loads.flat_map(load => load.shifts), ware.weight + box.empty, box.hours)
}

// Nothing stays behind that could plainly have gone, and the reason that's given is true.
fn check_unsent(world: World, printed: Str, loads: [Bundle]) {
  rows = section(printed, "NOT SENT").filter(row => row[0] != "Item")
  if rows.is_empty() { return }
  most = heaviest_load(world, may_move_rests: true)
  shifts = loads.flat_map(load => load.shifts)
  for row in rows {
    ware = world.wares[number(row[0])]
    big_enough = spare_boxes(world, [], ware)
    spare = spare_boxes(world, loads, ware)
    if ware.is_chilled {
      expect not loads.any(load => load.has_spare_room_in_own_box(world, ware.weight))
      for load in loads {
        room = load.room_for_spare_box(world, ware)
        expect not spare.any(box => load.keeps_cold(world, box) and box.empty + ware.weight <= room)
      }

      spare_kinds = List
        .filled_by(world.coolers.size, kind => kind)
        .filter(kind => boxes_used(loads, kind) < world.coolers[kind].count)
      expect not loads.any(load => load.fits_in_place_of_chilled_goods(world, ware, spare_kinds))

      ahead = loads_ahead_of(world, loads, ware)
      expect not spare_boxes(world, ahead, ware).any(box => could_go(world, ahead, ware, box))
    } else {
      expect ware.weight > most or not has_relay(world, shifts, ware.weight)
      expect loads.all(load => load.room_in_place_of_loose_goods(world, ware) < ware.weight)
    }

    // A box that was spare when the reason was given may have gone to other goods since.
    is_light = big_enough.any(box => ware.weight + box.empty <= most)
    is_heavy = ware.weight > most
      or (big_enough.any(box => ware.weight + box.empty > most)
        and spare.all(box => ware.weight + box.empty > most))

    // Relays are only ever used up, so these are the most and the fewest that it had at its turn.
    had_relay = big_enough.any(box => has_relay(world, [], ware.weight + box.empty))
    is_late = if ware.is_chilled {
      is_light and not spare.any(box => has_relay(world, shifts, ware.weight + box.empty))
    } else {
      ware.weight <= most
    }

    limit = "no load over {kg_text(most)} kg can go the whole way"
    reasons: List<(Text, Bool)> = [
      ("the porters can't cover every stage between them", most == 0),
      ("too heavy: {limit}", not ware.is_chilled and ware.weight > most > 0),
      ("too heavy with its box: {limit}", ware.is_chilled and most > 0 and is_heavy),
      ("no cold box is big enough", ware.is_chilled and big_enough.is_empty()),
      (
        "every cold box that's big enough is in use",
        ware.is_chilled and not big_enough.is_empty() and spare.is_empty(),
      ),
      (
        "no relay was found that's quick enough for a spare cold box",
        ware.is_chilled and is_light and had_relay,
      ),
      ("the calendar leaves no relay for it", is_late),
    ]
    expect reasons
      .filter(((_, is_true)) => is_true)
      .map(((reason, _)) => reason)
      .has(row[3..].join(" "))
  }
}

// No trip could start sooner, with the others as they are. Only a box in the fridge may wait.
fn check_starts(world: World, loads: [Bundle]) {
  shifts = loads.flat_map(load => load.shifts)
  for load in loads {
    for leg in load.legs {
      if leg.from == 0 and world.has_fridge and not load.boxes.is_empty() { continue }
      came = if leg.from == 0 { 0 } else { load.put_down_at(leg.from) }
      start = leg.shifts[0].day
      pick_up = leg.days.find_where(day => day.has_load) else panic("it has a load")
      others = shifts.filter(shift => not leg.shifts.has(shift))
      for sooner in 1..=min(start - 1, start + pick_up - came - 1) {
        expect not leg.shifts.all(shift => can_work_shift(world, others, Shift {
          ..shift,
          day: shift.day - sooner,
        }))
      }
    }
  }
}

fn Bundle.put_down_at(self, place: Int) -> Int {
  @nights.keys().filter(day => @nights[day].2 == place).min() else panic("it comes there")
}

pub fn has_moved_rests(world: World, load: Bundle) -> Bool {
  load.legs.any(leg => not leg.has_usual_rests(world))
}

fn Leg.has_usual_rests(self, world: World) -> Bool {
  rests_of(@days) == best_rests(@days.filter(day => not day.is_rest), world.max_walking_days)
}

// Rests are moved only for a package that no relay could lift otherwise, and then each of its trips
// has just the rests that it needs. A loose one may since have been traded to another such load.
fn check_rest_days(world: World, loads: [Bundle]) {
  for load in loads {
    usual = load.legs.filter(leg => leg.has_usual_rests(world))
    for leg in usual { check_rests(leg.days, world.max_walking_days) }
    if usual.size == load.legs.size { continue }

    loose = loads.flat_map(other => other.loose(world)).map(ware => ware.weight)
    expect (loose + load.boxed(world)).any(grams => load.has_rests_for(world, grams))
  }
}

// The grams of each chilled package with its box.
fn Bundle.boxed(self, world: World) -> List<Int> {
  @boxes.flat_map(box => box.packages.map(ware => ware.weight + world.coolers[box.kind].empty))
}

// Whether a package of this weight needs rests moved, and just as this load's are.
fn Bundle.has_rests_for(self, world: World, grams: Int) -> Bool {
  heaviest_load(world, may_move_rests: false) < grams <= @room() and @legs.all(leg => {
    trip = model_trip(world, leg.porter, leg.from, leg.to, grams, may_move_rests: true)
    trip?.rests == rests_of(leg.days)
  })
}

// An urgent or soon package only waits if the first loads had no room for it. So what arrives
// before it, leaving out loose goods that are less urgent, is enough to fill each of those to
// within its weight. Trades bring such goods forward, or put more urgent ones in their place.
fn check_urgency(world: World, loads: [Bundle]) {
  for load in loads {
    day = load.arrival()
    first_loads = loads[..loads.find_where(other => other.arrival() >= day) else loads.size]
    if first_loads.is_empty() { continue }
    earlier = loads.filter(other => other.arrival() < day)
    for ware in load.loose(world).filter(ware => ware.urgency != "routine") {
      less_urgent =
        earlier.flat_map(other => other.loose(world)).filter(other => other.rank() > ware.rank())
      expect earlier.sum(other => other.grams) - less_urgent.sum(other => other.weight)
        > first_loads.sum(other => other.room() - ware.weight)
    }
  }
}

// The weight of every set of these packages, including the empty one.
fn subset_weights(wares: [Ware]) -> Set<Int> {
  var weights = Set.of([0])
  for ware in wares { weights.extend(weights.map(weight => weight + ware.weight)) }
  weights
}

// However loose urgent or soon packages moved to an earlier load, for nothing or for less urgent
// ones, someone would be overloaded or a load would be empty.
fn check_nothing_waits(world: World, loads: [Bundle]) {
  for late in loads {
    for early in loads.filter(other => other.arrival() < late.arrival()) {
      for rank in [0, 1] {
        returnable = subset_weights(early.loose(world).filter(ware => ware.rank() > rank))
        for given in subset_weights(late.loose(world).filter(ware => ware.rank() <= rank)) {
          expect given == 0 or not returnable.any(returned => {
            moved = given - returned
            early.grams + moved <= early.room() and 0 < late.grams - moved <= late.room()
          })
        }
      }
    }
  }
}

fn check_shares(world: World, loads: [Bundle]) {
  // Nothing is delayed to make up for goods that fill a box afterward, and the plan doesn't show
  // which those are.
  may_delay = loads.all(load => load.boxes.is_empty())
  check_evenness(loads.map(load => Pile {
    grams: load.grams,
    room: load.room(),
    arrival: load.arrival(),
    loose: load.loose(world).map(ware => (ware.weight, may_delay and ware.urgency == "routine")),
  }))
}
