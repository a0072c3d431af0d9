import random
import ./audit
import ./cargo { Cargo, Lot, add_lot, remove_lot, weight_of }
import ./draft { Draft }
import ./fair_model { Pile, check_evenness }
import ./itinerary { own_weight }
import ./order { BoxId, Urgency }
import ./plan { Unsent }
import ./relay_model { has_cold_relay, has_relay }
import ./shifts { shifts_of }
import ./trip_model { heaviest_load }
import ./turns { after_turns }
import ./units { Kg }
import ./valley { calendar_text, valley_order, valley_text }
import ./worlds { World, closing_world, dated_world, heavy_world, long_world }

// Describes each load as its arrival day and contents, and then whatever isn't sent.
fn outcome(order: Order) -> List<Text> {
  plan = audit.approve(order, propose(order)).plan
  sent = plan.loads.map(load => {
    lots = load.cargo.lots().map(lot => "{lot.count} {order.items[lot.item].name}")
    "day {load.arrival()}: {lots.join(", ")}"
  })

  sent
    + plan.unsent.map(left => "{left.lot.count} {order.items[left.lot.item].name}: {left.reason}")
}

// Ang can take 23 kg the whole way, and is home and rested after 10 days.
const ang = "Ang | Road | 30 | 4"

test "urgent goods go first, wherever they're listed" {
  goods = "Rice | 1 | 20 | routine | no; Gauze | 1 | 20 | soon | no; Oxygen | 1 | 20 | urgent | no"
  expect outcome(valley_order(ang, goods))
    == ["day 4: 1 Oxygen", "day 14: 1 Gauze", "day 24: 1 Rice"]
}

test "a stronger porter is chosen if that saves a trip" {
  order = valley_order("Bal | Road | 18 | 4; {ang}", "Rice | 2 | 11.5 | routine | no")
  expect outcome(order) == ["day 4: 2 Rice"]
}

test "a package that nobody can lift stays behind, and the rest still go" {
  goods = "Generator | 1 | 23.001 | urgent | no; Stove | 1 | 23 | routine | no"
  expect outcome(valley_order(ang, goods)) == ["day 4: 1 Stove", "1 Generator: too_heavy(23.000)"]
}

test "nothing is sent if nobody crosses the pass" {
  order = valley_order(ang, "Rice | 2 | 5 | soon | no", agreements: "Ang | Camp | Pass | 0")
  expect outcome(order) == ["2 Rice: no_relay"]
}

test "chilled goods that can't be kept cold stay behind, with the reason" {
  (boxes, expected) = each(
    ("", "4 Insulin: no_box"),
    ("Flask | 1 | 1 | 0.5 | 200", "4 Insulin: no_box"),
    ("Chest | 1 | 22.5 | 9 | 200", "4 Insulin: too_heavy(23.000)"),
    ("Blue | 1 | 4 | 4 | 95", "4 Insulin: too_slow"),
    ("Blue | 1 | 4 | 4 | 96", "day 4: 4 Insulin"),
    ("Blue | 1 | 4 | 3 | 96", "day 4: 3 Insulin; 1 Insulin: boxes_used_up"),
  )
  expect outcome(valley_order(ang, "Insulin | 4 | 1 | urgent | yes", boxes)).join("; ") == expected
}

test "a second cold box can wait for its porter only in a fridge" {
  var order = valley_order(ang, "Blood | 2 | 9 | urgent | yes", "Chest | 2 | 10 | 9 | 96")
  expect outcome(order) == ["day 4: 1 Blood", "1 Blood: too_slow"]
  order.terms.has_fridge = true
  expect outcome(order) == ["day 4: 1 Blood", "day 14: 1 Blood"]
}

test "a long-lived box isn't kept back for a later trip" {
  // The carrier could go on the first trip, and the chest on the second.
  boxes = "Chest | 1 | 12 | 10 | 336; Carrier | 1 | 12 | 5 | 96"
  expect outcome(valley_order(ang, "Insulin | 15 | 1 | urgent | yes", boxes))
    == ["day 4: 10 Insulin", "5 Insulin: too_slow"]
}

fn weights(order: Order) -> List<Kg> { propose(order).loads.map(load => load.cargo.weight(order)) }

const equals = "{ang}; Bal | Road | 30 | 4"

test "equal porters get equal loads" {
  expect weights(valley_order(equals, "Soap | 30 | 1 | urgent | no")) == [15, 15]
}

test "a smaller porter gets a smaller load" {
  // Bal has room for 11.5 kg, which is half of what Ang has.
  order = valley_order("{ang}; Bal | Road | 17.5 | 4", "Soap | 27 | 1 | urgent | no")
  expect weights(order) == [18, 9]
}

test "packages are swapped when moving one wouldn't help" {
  goods = "Rice | 2 | 11 | routine | no; Salt | 2 | 7 | routine | no"
  expect weights(valley_order(equals, goods)) == [18, 18]
}

test "only routine goods are delayed to even out the loads" {
  expect weights(valley_order(ang, "Soap | 30 | 1 | routine | no")) == [15, 15]
  expect weights(valley_order(ang, "Soap | 30 | 1 | {each("urgent", "soon")} | no")) == [23, 7]
}

test "the plan for any order passes the audit" (seed: u64) {
  order = Order.read(World.of(seed).order_text())
  _ = audit.approve(order, propose(order))
}

test "the boxes that a draft counts as spare are just those that are in no load" {
  seed = u64(each(0..500))
  for world in [World.of(seed), closing_world(seed).with_few_boxes(seed)] {
    order = Order.read(world.order_text())
    draft = plan_goods(order).draft
    used = draft.loads.flat_map(load => load.cargo.boxes)
    for kind: BoxId, box in order.boxes {
      expect draft.spare_boxes[kind] + used.count(packed => packed.kind == kind) == box.count
    }
  }
}

test "a second porter is hired so that the only box can go full" {
  // Bal alone would be cheaper for each kilogram, but has room for just 7 of the 8 packages.
  porters = "Bal | Road | 17 | 4; Dawa | Farm | 18 | 4"
  order = valley_order(porters, "Insulin | 8 | 1 | urgent | yes", "Blue | 1 | 4 | 8 | 200")
  expect outcome(order) == ["day 4: 8 Insulin"]
}

// The first load is packed with the vaccine in the only box, and with saline up to its 23 kg.
// Evening out then takes it down to 17 kg.
fn with_left_over(chilled: Str, box_holds: Str) -> Order {
  goods = "Vaccine | 1 | 1 | urgent | yes; Saline | 5 | 6 | urgent | no; {chilled}"
  valley_order(equals, goods, "Blue | 1 | 4 | {box_holds} | 96")
}

test "the room in a box goes to the more urgent goods, and then to whatever still fits" {
  chilled = "Drops | 3 | 0.5 | routine | yes; Serum | 2 | 2 | soon | yes"
  expect outcome(with_left_over(chilled, box_holds: "4")) == [
    "day 4: 1 Vaccine, 1 Serum, 2 Drops, 2 Saline",
    "day 4: 3 Saline",
    "1 Serum: boxes_used_up",
    "1 Drops: boxes_used_up",
  ]
}

test "a box is filled only as far as its porter can carry it" {
  expect outcome(with_left_over("Drops | 9 | 1 | routine | yes", box_holds: "10"))
    == ["day 4: 1 Vaccine, 6 Drops, 2 Saline", "day 4: 3 Saline", "3 Drops: boxes_used_up"]
}

// The first load has the vaccine in the only box, and is evened out to 15 kg, like the second.
fn with_soap(porters: Str, chilled: Str, box_holds: Str) -> Order {
  goods = "Vaccine | 1 | 1 | urgent | yes; Soap | 25 | 1 | urgent | no; {chilled}"
  valley_order(porters, goods, "Blue | 1 | 4 | {box_holds} | 96")
}

test "the loads are evened out again once the box is filled" {
  expect weights(with_soap(equals, "Drops | 4 | 1 | routine | yes", box_holds: "5")) == [17, 17]
}

test "room that appears once a box is topped up is used, by the more urgent goods first" {
  // The 9 kg of serum only fits once the drops have pushed some soap into the other load.
  chilled = "Drops | 4 | 1 | routine | yes; Serum | 1 | 9 | soon | yes"
  expect outcome(with_soap(equals, chilled, box_holds: "11"))
    == ["day 4: 1 Vaccine, 1 Serum, 1 Drops, 5 Soap", "day 4: 20 Soap", "3 Drops: boxes_used_up"]
}

test "chilled goods that give way go in any other room, then by their own relay, or are listed" {
  // The drops are packed while the saline leaves no room for the serum.
  (flask, porter, expected) = each(
    ("Flask | 1 | 2 | 2 | 96", "", ", 1 Drops; day 4: 3 Saline"),
    (
      "Flask | 1 | 10 | 2 | 96",
      "Chhiri | Road | 17 | 4",
      ", 1 Saline; day 4: 2 Saline; day 4: 1 Drops",
    ),
    ("Flask | 1 | 10 | 2 | 96", "", ", 1 Saline; day 4: 2 Saline; 1 Drops: too_slow"),
    ("", "", ", 1 Saline; day 4: 2 Saline; 1 Drops: boxes_used_up"),
  )
  goods = "Vaccine | 1 | 3 | urgent | yes; Saline | 3 | 7 | urgent | no; "
    + "Serum | 1 | 5 | soon | yes; Drops | 2 | 1 | routine | yes"
  lines = outcome(valley_order("{equals}; {porter}", goods, "Blue | 1 | 4 | 9 | 96; {flask}"))
  expect lines.join("; ") == "day 4: 1 Vaccine, 1 Serum, 1 Drops{expected}"
}

// How many packages of an item have arrived by a day.
fn arrived(draft: Draft, item: Int, day: Int) -> Int {
  lots =
    draft.to_plan().loads.filter(load => load.arrival() <= day).flat_map(load => load.cargo.lots())
  lots.sum(lot => if Int(lot.item) == item { lot.count } else { 0 })
}

// The loads as they're first packed.
fn first_packed(order: Order) -> Attempt {
  var attempt = Attempt(order)
  for urgency in Urgency.all { attempt = after_turns(order, attempt, urgency, :steady) }
  attempt
}

// The replay can't ask this much of a plan with boxes, since it only sees them after they're
// filled.
test "evening out delays only routine goods, and as many of them as it takes" (seed: u64) {
  order = Order.read(World.of(seed).order_text())
  attempt = first_packed(order)
  var after = copy attempt.draft
  even_out(order, edit after.loads, delays: :routine_goods)
  for at, load in attempt.draft.loads {
    expect after.loads[at].trips == load.trips and after.loads[at].cargo.boxes == load.cargo.boxes
    for id, item in order.items {
      if item.urgency == :routine { continue }
      expect arrived(after, id, load.arrival) >= arrived(attempt.draft, id, load.arrival)
    }
  }

  check_evenness(List.filled_by(after.loads.size, at => {
    load = after.loads[at]
    loose = load.cargo.loose.flat_map(lot => {
      item = order.items[lot.item]
      List.filled(lot.count, (item.weight.units, item.urgency == :routine))
    })

    Pile {
      grams: load.cargo.weight(order).units,
      room: load.room.units,
      arrival: load.arrival,
      loose,
    }
  }))
}

test "filling the boxes delays nothing, and changes no trip" (seed: u64) {
  order = Order.read(World.of(seed).order_text())
  var attempt = first_packed(order)
  even_out(order, edit attempt.draft.loads, delays: :routine_goods)

  before = attempt.draft
  var after = copy before
  top_up_boxes(order, edit after)
  expect after.loads.map(load => load.trips) == before.loads.map(load => load.trips)
  for load in before.loads {
    for item in 0..order.items.size {
      expect arrived(after, item, load.arrival) >= arrived(before, item, load.arrival)
    }
  }

  expect after.unsent.all(left => {
    before.unsent.any(was => was.lot.item == left.lot.item and was.reason == left.reason)
  })
}

fn check_repacking(world: World) {
  order = Order.read(world.order_text())
  var attempt = first_packed(order)
  var before = copy attempt.draft
  even_out(order, edit before.loads, delays: :routine_goods)
  top_up_boxes(order, edit before)

  trade_and_top_up(order, edit attempt)
  after = attempt.draft
  expect after.loads.map(load => load.trips) == before.loads.map(load => load.trips)
  for at, load in before.loads {
    for place, box in load.cargo.boxes {
      kept = after.loads[at].cargo.boxes[place]
      expect kept.kind == box.kind and box.lots.all(lot => {
        kept.lots.any(now => now.item == lot.item and now.count >= lot.count)
      })
    }

    for id, item in order.items {
      if item.urgency != :urgent { continue }
      expect arrived(after, id, load.arrival) >= arrived(before, id, load.arrival)
    }
  }

  expect after.unsent.all(left => {
    before.unsent.any(was => was.lot.item == left.lot.item and was.lot.count >= left.lot.count)
  })
}

test "bringing goods forward moves no trip or box, strands nothing and delays nothing urgent" (
  seed: u64,
) {
  check_repacking(World.of(seed))
}

test "bringing goods forward does no harm in the first 2,000 random orders" {
  check_repacking(World.of(u64(each(0..2000))))
}

test "not even routine goods are delayed to make up for a fuller box" {
  // The soap would even the loads out further if it went with the rice.
  routine =
    "Soap | 1 | 1 | routine | no; Rice | 1 | 15 | routine | no; Drops | 1 | 6 | routine | yes"
  goods = "Vaccine | 1 | 1 | urgent | yes; Saline | 5 | 5 | urgent | no; {routine}"
  expect outcome(valley_order(equals, goods, "Blue | 1 | 4 | 9 | 96"))
    == ["day 4: 1 Vaccine, 1 Drops, 1 Saline, 1 Soap", "day 4: 4 Saline", "day 14: 1 Rice"]
}

test "chilled goods go even if the first porter to hand is needed further up" {
  // Only Dawa crosses the pass. If he also fetches the box, it waits a day while he rests.
  var order = valley_order(
    "Dawa | Bridge | 30 | 4; Bal | Farm | 30 | 4",
    "Insulin | 4 | 1 | urgent | yes",
    boxes: "Blue | 1 | 4 | 4 | 96",
    agreements: "Bal | Camp | Pass | 0",
  )
  order.terms.max_walking_days = 3
  order.terms.has_fridge = true
  expect outcome(order) == ["day 6: 4 Insulin"]
}

// A full box is 14 kg, and Ang isn't back in time for a second trip.
const insulin = "Insulin | 20 | 1 | urgent | yes"
const two_boxes = "Blue | 2 | 4 | 10 | 96"

test "a spare box goes part full in a load that leaves with room for it" {
  expect outcome(valley_order(ang, insulin, two_boxes))
    == ["day 4: 10 Insulin, 5 Insulin", "5 Insulin: boxes_used_up"]
}

// Goods with a lower number get porters first.
fn turn(order: Order, lot: Lot) -> Int {
  2 * Int(order.items[lot.item].urgency) + if order.items[lot.item].is_chilled { 0 } else { 1 }
}

fn has_goods_up_to(order: Order, lots: [Lot], last_turn: Int) -> Bool {
  lots.any(lot => turn(order, lot) <= last_turn)
}

// What a load would weigh without the goods that come later, or the boxes that only they are in.
fn weight_up_to(order: Order, cargo: Cargo, last_turn: Int) -> Kg {
  boxes = cargo.boxes.filter(box => has_goods_up_to(order, box.lots, last_turn))
  boxes.sum(box => order.boxes[box.kind].empty_weight)
    + weight_of(order, cargo.lots().filter(lot => turn(order, lot) <= last_turn))
}

// This looks at the loads as they're first packed, since the replay can't tell which goods each one
// was packed for.
fn check_turns(world: World) {
  order = Order.read(world.order_text())
  attempt = first_packed(order)
  usual_limit = Kg.units(heaviest_load(world, may_move_rests: false))
  for left in attempt.draft.unsent {
    item = order.items[left.lot.item]
    if not item.is_chilled { continue }
    own_turn = turn(order, left.lot)
    ahead = attempt.draft.loads.filter(load => has_goods_up_to(order, load.cargo.lots(), own_turn))
    shifts = shifts_of(ahead.flat_map(load => load.trips))
    if left.reason == :too_slow {
      earlier = ahead.filter(load => has_goods_up_to(order, load.cargo.lots(), own_turn - 1))
      expect order.boxes.any(box => {
        box.holds >= item.weight
          and has_relay(
            world,
            shifts_of(earlier.flat_map(load => load.trips)),
            (item.weight + box.empty_weight).units,
          )
      })
    }

    for kind: BoxId, box in order.boxes {
      taken = ahead.flat_map(load => load.cargo.boxes).count(packed => {
        packed.kind == kind and has_goods_up_to(order, packed.lots, own_turn)
      })

      if taken == box.count or box.holds < item.weight { continue }
      weight = item.weight + box.empty_weight
      expect not has_cold_relay(world, shifts, weight.units, box.cold_hours)
      if left.reason == :out_of_time { expect not has_relay(world, shifts, weight.units) }
      for load in attempt.draft.loads {
        if load.cold_hours > box.cold_hours { continue }

        // A later load can be the quicker for its moved rests, which this package had no claim to.
        is_later = not has_goods_up_to(order, load.cargo.lots(), own_turn)
        if is_later and load.room > usual_limit { continue }
        expect weight_up_to(order, load.cargo, own_turn) + weight > load.room
      }
    }
  }
}

test "no chilled package stays behind for goods that come after it" (seed: u64) {
  check_turns(World.of(seed))
}

test "no chilled package stays behind for later goods in the first 2,000 random orders" {
  check_turns(World.of(u64(each(0..2000))))
}

test "with a calendar, chilled packages keep their turn and get a true reason" (seed: u64) {
  check_turns(dated_world(seed))
}

test "less urgent goods give up their room to chilled goods that have no other way to go" {
  expect outcome(valley_order(ang, "{insulin}; Soap | 9 | 1 | routine | no", two_boxes))
    == ["day 4: 10 Insulin, 5 Insulin", "day 14: 9 Soap", "5 Insulin: boxes_used_up"]
}

test "less urgent chilled goods give up their room to ones that have no other way to go" {
  // Two boxes with a package of blood in each weigh 22 kg.
  goods = "Blood | 2 | 7 | urgent | yes; Drops | 3 | 1 | routine | yes"
  expect outcome(valley_order(ang, goods, two_boxes))
    == ["day 4: 1 Blood, 1 Drops, 1 Blood", "2 Drops: boxes_used_up"]
}

test "chilled packages keep their turn in orders that need rests moved" (seed: u64) {
  check_turns(heavy_world(seed))
}

test "no rest is moved just so that a box is in time, though a heavy package's then is" {
  world = heavy_world(46_517)
  check_turns(world)
  order = Order.read(world.order_text())
  plan = propose(order)
  expect plan.loads[0].cold_hours(order) <= order.boxes[0].cold_hours
  expect plan.unsent[0].reason == :too_slow
    and order.items[plan.unsent[0].lot.item].urgency == :urgent
}

// The hospital sells no food. Ang would rest there, and has room for 26.2 kg on day 3. If he rests
// at the road end instead, he has room for 27 kg on day 4.
fn with_bare_hospital(
  goods: Str,
  boxes: Str = "",
  porters: Str = "Ang | A | 30 | 3",
  calendar: Str = "",
) -> Order {
  text = """
    [terms]; road end | Road; hospital | Hospital; daily wage | 1500; ration kg | 0.8
    walking days before rest | 3
    [stages]; from | to | food; Road | A | yes; A | Hospital | yes
    [lodges]; place | beds | food; Road | 4 | yes; Hospital | 4 | no
    [porters]; name | home | agreed kg | gear kg; {porters}
    [boxes]; name | count | empty kg | holds kg | cold hours; {boxes}
    [goods]; item | count | kg each | urgency | chilled; {goods}
    """
  Order.read(text.replace(";", "\n") + calendar)
}

test "a package that needs a rest moved takes its usual turn" {
  goods = "Rice | 1 | 20 | routine | no; Pump | 1 | 27 | soon | no; Oxygen | 1 | 20 | urgent | no"
  expect outcome(with_bare_hospital(goods))
    == ["day 3: 1 Oxygen", "day 10: 1 Pump", "day 15: 1 Rice"]
}

test "no rest is moved for a fuller load, even if that would save a trip" {
  expect outcome(with_bare_hospital("Rice | 2 | 13.5 | routine | no"))
    == ["day 3: 1 Rice", "day 9: 1 Rice"]
}

test "a rest is moved for a porter who would otherwise have no room at all" {
  goods = "Pills | 1 | 0.5 | urgent | no; Rice | 1 | 0.6 | routine | no"
  expect outcome(with_bare_hospital(goods, porters: "Ang | A | 30 | 29.5"))
    == ["day 4: 1 Pills", "1 Rice: too_heavy(0.500)"]
}

test "a rest is moved for a chilled package only if no lighter box will do" {
  (boxes, expected) = each(
    ("Chest | 1 | 17 | 20 | 96", "day 4: 1 Blood"),
    ("Chest | 1 | 17 | 20 | 95", "1 Blood: too_slow"),
    ("Chest | 1 | 17.001 | 20 | 96", "1 Blood: too_heavy(27.000)"),
    ("Chest | 1 | 17 | 20 | 96; Blue | 1 | 4 | 10 | 72", "day 3: 1 Blood"),
    ("Chest | 1 | 17 | 20 | 96; Blue | 1 | 4 | 10 | 71", "day 4: 1 Blood"),
  )
  expect outcome(with_bare_hospital("Blood | 1 | 10 | urgent | yes", boxes)).join("; ") == expected
}

test "a load whose rests are moved takes a box that needs that" {
  // Bal could lift the blood in the blue box with no rest moved, though only by day 5.
  order = with_bare_hospital(
    "Blood | 1 | 10 | urgent | yes",
    boxes: "Blue | 1 | 16.5 | 10 | 96; Chest | 1 | 17 | 10 | 96",
    porters: "Ang | A | 30 | 3; Bal | Hospital | 29.5 | 3",
  )
  expect outcome(order) == ["day 4: 1 Blood"] and weights(order) == [27]
}

// Everyone has time for one trip. Ang has room for 23 kg, and Bal for 18.
fn last_trips(goods: Str, boxes: Str = "", porters: Str = "") -> Order {
  text = valley_text("{ang}; Bal | Road | 24 | 4; {porters}", goods, boxes)
  Order.read(text + calendar_text(away: "everyone | 11 | onward"))
}

// The oxygen is packed for Ang and the saline for Bal, and they then trade.
test "a package that has no relay takes the room that trades have made" {
  goods = "Oxygen | 2 | 10 | urgent | no; Saline | 2 | 6 | urgent | no; Rice | 2 | 7 | routine | no"
  expect outcome(last_trips(goods))
    == ["day 4: 1 Oxygen, 2 Saline", "day 4: 1 Oxygen, 1 Rice", "1 Rice: out_of_time"]
}

const one_saline_over =
  "Oxygen | 2 | 9 | urgent | no; Saline | 3 | 7 | urgent | no; Rice | 1 | 3 | routine | no"

test "less urgent goods give way to an unchilled package that has no relay" {
  expect outcome(last_trips(one_saline_over))
    == ["day 4: 3 Saline", "day 4: 2 Oxygen", "1 Rice: out_of_time"]
}

test "loose goods that give way go with any porter who's left and can lift them" {
  expect outcome(last_trips(one_saline_over, porters: "Chhiri | Road | 9 | 4"))
    == ["day 4: 3 Saline", "day 4: 2 Oxygen", "day 4: 1 Rice"]
}

test "chilled and unchilled goods take their turn for the room that trades have made" {
  (drops, rice, expected) =
    each(("routine", "soon", "1 Drops: out_of_time"), ("soon", "soon", "1 Rice: out_of_time"))
  goods = "Oxygen | 2 | 10 | urgent | no; Saline | 2 | 6 | urgent | no; Rice | 1 | 7 | {rice} | no; Drops | 1 | 3 | {drops} | yes"
  expect outcome(last_trips(goods, "Blue | 1 | 4 | 3 | 96"))[2..] == [expected]
}

test "no rest is moved for the calendar's sake, even by way of a heavy package's place" {
  // There's only time for a trip with its rest at the road end, which the pump needs.
  calendar = calendar_text(away: "Ang | 7 | onward", shut: "A | Hospital | 3 | 3")
  (goods, expected) = each(
    ("Rice | 1 | 20 | routine | no", "1 Oxygen: out_of_time; 1 Rice: out_of_time"),
    ("Pump | 1 | 27 | routine | no", "day 4: 1 Pump; 1 Oxygen: out_of_time"),
    (
      "Pump | 1 | 26.5 | routine | no; Pills | 1 | 0.5 | urgent | no",
      "day 4: 1 Pump, 1 Pills; 1 Oxygen: out_of_time",
    ),
  )
  order = with_bare_hospital("Oxygen | 1 | 20 | urgent | no; {goods}", calendar: calendar)
  expect outcome(order).join("; ") == expected
}

// Trades seldom make room in a random order. So this takes packages out of its loads by chance, and
// lists them as left behind by the calendar.
fn with_goods_taken_out(order: Order, seed: u64) -> Attempt {
  var rng = random.new(seed), attempt = first_packed(order), taken = List<Lot>()
  for edit load in attempt.draft.loads {
    for lot in copy load.cargo.loose {
      if load.cargo.package_count() == 1 or rng.chance(0.5) { continue }
      remove_lot(edit load.cargo.loose, Lot { ..lot, count: 1 })
      add_lot(edit taken, Lot { ..lot, count: 1 })
    }
  }

  attempt.draft.unsent.append(taken.map(lot => Unsent { lot, reason: :out_of_time }))
  attempt
}

fn check_second_turns(seed: u64) {
  world = dated_world(seed)
  order = Order.read(world.order_text())
  var attempt = with_goods_taken_out(order, seed)
  trade_and_top_up(order, edit attempt)
  plan = audit.approve(order, attempt.draft.to_plan()).plan
  for left in plan.unsent {
    item = order.items[left.lot.item]
    if item.is_chilled or left.reason != :out_of_time { continue }
    expect not has_relay(
      world,
      shifts_of(plan.loads.flat_map(load => load.trips)),
      item.weight.units,
    )
    for load in plan.loads {
      others =
        load.cargo.loose.filter(lot => Int(order.items[lot.item].urgency) > Int(item.urgency))
      weight = load.cargo.weight(order) - weight_of(order, others) + item.weight
      expect load.trips.any(trip => trip.days.any(day => {
        day.has_load
          and day.stage is some(stage)
          and own_weight(order, trip.porter, day) + weight > order.agreed_weight(trip.porter, stage)
      }))
    }
  }
}

test "however room appears, nothing unchilled stays behind that a relay or a load could take" {
  check_second_turns(u64(each(0..1000)))
}

// Tries the world's one box with each cold life up to a month.
fn check_longer_lives(take world: World) {
  var was_sent = false
  for days in 1..=30 {
    world.coolers[0].hours = 24 * days
    order = Order.read(world.order_text())
    is_sent = audit.approve(order, propose(order)).plan.unsent.is_empty()
    expect is_sent or not was_sent
    was_sent = is_sent
  }
}

test "a longer cold life never leaves a package behind that a shorter one sends" (seed: u64) {
  check_longer_lives(long_world(seed))
}

test "a longer cold life never loses the package on the first 100 long trails" {
  set_time_limit(120s)
  check_longer_lives(long_world(u64(each(0..100))))
}

// How many urgent and soon packages are sent, once the goods after `last_rank` are taken off.
fn pressing_sent(world: World, last_rank: Int) -> (Int, Int) {
  wares = world.wares.filter(ware => ware.rank() <= last_rank)
  if wares.is_empty() { return (0, 0) }
  order = Order.read(World { ..world, wares }.order_text())
  lots = audit.approve(order, propose(order)).plan.loads.flat_map(load => load.cargo.lots())
  (
    lots.sum(lot => if wares[Int(lot.item)].rank() == 0 { lot.count } else { 0 }),
    lots.sum(lot => if wares[Int(lot.item)].rank() == 1 { lot.count } else { 0 }),
  )
}

fn check_nothing_held_back(world: World) {
  (urgent_only, no_routine, all) =
    (pressing_sent(world, 0), pressing_sent(world, 1), pressing_sent(world, 2))
  expect no_routine.0 >= urgent_only.0 and all.0 >= urgent_only.0
  expect all >= no_routine
}

test "less urgent goods never get fewer urgent or soon packages sent" (seed: u64) {
  for world in [World.of(seed), dated_world(seed), heavy_world(seed).with_calendar(seed)] {
    check_nothing_held_back(world)
  }
}

test "less urgent goods hold nothing back in the first 1,000 orders whose trail shuts" {
  check_nothing_held_back(closing_world(u64(each(0..1000))))
}

test "less urgent goods hold nothing back in the first 1,000 orders with few boxes" {
  seed = u64(each(0..1000))
  check_nothing_held_back(World.of(seed).with_few_boxes(seed))
}
