// A plan that's made by hand and only just keeps the rules, and then ways to break each of them.
import ./cargo { Cargo, PackedBox }
import ./itinerary { Food, Itinerary }
import ./order { Away, Booked, BoxId, Date, ItemId, Period, PositiveCount, Shut }
import ./plan { Unsent }
import ./trail { StageId }
import ./units { Count }
import ./valley { place, valley_order }
import ./whereabouts { Night }

data Case { order: Order, plan: Plan }

fn trip_of(order: Order, porter: Size, from: Str, to: Str, first_day: Int) -> Trip {
  itinerary = Itinerary.of(order, PorterId(porter), place(order, from), place(order, to))
    else panic("it can be walked")
  Trip { porter: PorterId(porter), first_day, days: itinerary.days }
}

// Ang takes 23 kg to Bridge on day 1. Dawa takes it on from day 3, and arrives on day 5.
fn tight_case() -> Case {
  order = valley_order(
    "Ang | Road | 27 | 4; Dawa | Bridge | 29 | 4",
    "Rice | 3 | 8 | routine | no; Insulin | 3 | 1 | urgent | yes",
    boxes: "Blue | 1 | 4 | 3 | 120",
  )
  cargo = Cargo {
    boxes: [PackedBox { kind: BoxId(0), lots: [Lot { item: ItemId(1), count: 3 }] }],
    loose: [Lot { item: ItemId(0), count: 2 }],
  }

  trips = [trip_of(order, 0, "Road", "Bridge", 1), trip_of(order, 1, "Bridge", "Hospital", 3)]
  unsent = Unsent { lot: Lot { item: ItemId(0), count: 1 }, reason: :no_relay }
  Case { order, plan: Plan { loads: [Load { cargo, trips: copy trips }], unsent: [unsent] } }
}

fn broken_by(change: fn(edit Order, edit Plan)) -> Rule? {
  var case = tight_case()
  change(edit case.order, edit case.plan)
  _ = approve(case.order, case.plan) catch rule { return rule }
  none
}

fn broken_by_trips(change: fn(edit List<Trip>)) -> Rule? {
  broken_by((_, plan) => change(edit plan.loads[0].trips))
}

test "a plan that only just keeps every rule is approved" {
  expect broken_by((_, _) => {}) is none
}

test "a load's whereabouts are known every night" {
  case = tight_case()
  approved = approve(case.order, case.plan)
  nights = [0, 1, 2, 3, 4, 5, 6].map(night => Night.of(approved, night))
  expect nights.map(night => (night.at_road_end, night.on_trail, night.delivered))
    == [(6, 0, 0), (1, 5, 0), (1, 5, 0), (1, 5, 0), (1, 5, 0), (1, 0, 5), (1, 0, 5)]
  expect nights.map(night => night.spots[0]) == [
    :at_road_end,
    :with_porter(PorterId(0), place(case.order, "Bridge")),
    :with_lodge_keeper(place(case.order, "Bridge")),
    :with_porter(PorterId(1), place(case.order, "Camp")),
    :with_porter(PorterId(1), place(case.order, "Pass")),
    :delivered,
    :delivered,
  ]
}

test "one gram too many is refused, whether it's goods, box, gear or food" {
  expect broken_by((order, _) => order.items[0].weight = 8.001) == :weight
  expect broken_by((order, _) => order.boxes[0].empty_weight = 4.001) == :weight
  expect broken_by((order, _) => order.porters[0].gear = 4.001) == :weight
  expect broken_by((order, _) => order.terms.ration_weight = 1.001) == :weight
  expect broken_by((order, _) => order.trail.stages[2].max_weight = 27.999) == :weight
}

test "a late, overfull or missing box is refused" {
  expect broken_by((order, _) => order.boxes[0].cold_hours = 119) == :cold
  expect broken_by_trips(trips => trips[1].first_day = 4) == :cold
  expect broken_by((order, _) => order.boxes[0].holds = 2.999) == :cold
  expect broken_by((order, _) => order.boxes[0].count = 0) == :cold
  expect broken_by((order, _) => order.items[0].is_chilled = true) == :cold
}

test "a box can wait at the road end only if there's a fridge" {
  has_fridge = each(true, false)
  broken = broken_by((order, plan) => {
    order.terms.has_fridge = has_fridge
    for edit trip in plan.loads[0].trips { trip.first_day += 1 }
  })

  expect broken == if has_fridge { none } else { some(Rule.cold) }
}

test "a trip without its walk home or its rest is refused" {
  expect broken_by_trips(trips => trips[0].days.truncate(1)) == :walk_home
  expect broken_by_trips(trips => _ = trips[1].days.remove(1)) == :walk_home
  expect broken_by_trips(trips => trips[0].days[1].stage = none) == :walk_home
  expect broken_by_trips(trips => trips[0].first_day = 0) == :walk_home
  expect broken_by_trips(trips => trips[0].days.truncate(2)) == :rest
  expect broken_by((order, _) => order.terms.max_walking_days = 3) == :rest
}

test "trips can't overlap, or share a bed" {
  expect broken_by((_, plan) => plan.loads.push(copy plan.loads[0])) == :one_place
  expect broken_by((order, _) => {
    if edit order.trail.places[place(order, "Pass")].lodge is some(lodge) { lodge.beds = 0 }
  }) == :beds
}

// Ang is out on days 1 to 3. Dawa is out on days 3 to 10, and walks the last stage on days 5 and 6.
test "a day away is refused, even if it's only the closing rest" {
  (porter, first, last, expected) = each<(PorterId?, Date, Date?, Rule?)>(
    (PorterId(0), 3, 3, :away),
    (PorterId(0), 4, none, none),
    (PorterId(1), 1, 2, none),
    (PorterId(1), 1, 3, :away),
    (none, 10, none, :away),
    (none, 11, none, none),
  )
  expect broken_by((order, _) => order.away.push(Away { porter, period: Period { first, last } }))
    == expected
}

test "a shut stage is refused, whether it's walked with the load or on the way home" {
  (first, last, expected) =
    each<(Date, Date?, Rule?)>((5, 5, :shut), (1, 4, none), (6, none, :shut), (7, none, none))
  row = Shut { stage: StageId(3), period: Period { first, last } }
  expect broken_by((order, _) => order.shut.push(row)) == expected
}

test "a booked bed is refused, but a lodge may be overbooked if no porter needs it" {
  (name, beds, night, expected) = each<(Str, PositiveCount, Date, Rule?)>(
    ("Pass", 9, 4, none),
    ("Pass", 10, 4, :beds),
    ("Pass", 99, 5, none),
    ("Road", 99, 2, none),
  )
  broken = broken_by((order, _) => {
    lodge = place(order, name)
    order.booked = [
      Booked { place: lodge, beds: 10, period: Period { first: 1, last: none } },
      Booked { place: lodge, beds, period: Period { first: night, last: night } },
    ]
  })

  expect broken == expected
}

test "a missed meal, or food from nowhere, is refused" {
  expect broken_by((order, _) => order.trail.stages[0].has_food = false) == :food
  expect broken_by_trips(trips => trips[1].days[0].food.bought = 1) == :food
  expect broken_by_trips(trips => trips[0].days[0].food.eaten = 1) == :food
  expect broken_by_trips(trips => {
    trips[1].days[0].food = Food { bought: 1, carried: 1, eaten: 1 }
    trips[1].days[1].food = Food { bought: 1, carried: 1, eaten: 1 }
  }) == :food
}

test "a load can't skip a stage, be taken on before it comes, or be left without a keeper" {
  expect broken_by_trips(trips => trips.truncate(each(0, 1))) == :relay
  expect broken_by_trips(trips => trips[1].days[each(0..3)].has_load = false) == :relay
  expect broken_by_trips(trips => trips[1].first_day = 1) == :relay
  expect broken_by((order, _) => order.trail.places[1].lodge = none) == :relay
}

test "a package can't vanish or be counted twice" {
  expect broken_by((_, plan) => plan.unsent.clear()) == :packages
  expect broken_by((_, plan) => plan.unsent[0].lot.count = 2) == :packages
  expect broken_by((_, plan) => plan.unsent[0].lot.item = ItemId(1)) == :packages
  expect broken_by((_, plan) => {
    plan.unsent.push(Unsent { lot: Lot { item: ItemId(2), count: 1 }, reason: :no_relay })
  }) == :packages
}

test "a chilled package can't stay behind if the box and every porter have room for it" {
  (holds, usual_weight, expected) =
    each<(Kg, Kg, Rule?)>((3, 27, :spare_room), (2.999, 27, none), (3, 26.999, none))
  broken = broken_by((order, plan) => {
    plan.loads[0].cargo.boxes[0].lots[0].count = 2
    plan.unsent.push(Unsent { lot: Lot { item: ItemId(1), count: 1 }, reason: :boxes_used_up })
    order.boxes[0].holds = holds
    order.porters[0].usual_weight = usual_weight
  })

  expect broken == expected
}

test "a chilled package can't stay behind if a load has room for it and a spare box that lasts" {
  (count, empty_weight, holds, cold_hours, expected) = each<(Count, Kg, Kg, Count, Rule?)>(
    (1, 7, 1, 120, :spare_room),
    (0, 7, 1, 120, none),
    (1, 7.001, 1, 120, none),
    (1, 7, 0.999, 120, none),
    (1, 7, 1, 119, none),
  )
  broken = broken_by((order, plan) => {
    // This leaves 8 kg of room, and the first box is still full.
    plan.loads[0].cargo.loose[0].count = 1
    plan.unsent[0].lot.count = 2
    order.items[1].count = 4
    plan.unsent.push(Unsent { lot: Lot { item: ItemId(1), count: 1 }, reason: :too_slow })
    order.boxes.push(ColdBox { name: "Red", count, empty_weight, holds, cold_hours })
  })

  expect broken == expected
}
