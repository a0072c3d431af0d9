import ./relay_model { Shift, has_cold_relay, can_work_shift, has_relay }
import ./shifts { shifts_of }
import ./valley { calendar_text, valley_text }
import ./worlds { Closure, World, dated_world, heavy_world }

fn crew(porters: Str, agreements: Str = "", calendar: Str = "") -> Order {
  Order.read(
    valley_text(porters, "Rice | 1 | 10 | routine | no", agreements: agreements) + calendar
  )
}

// Books a relay, and says who takes it where on which days.
fn Dispatcher.hire(edit self, order: Order, found: Finding) -> Text {
  relay = found.relay else return "none"
  legs = @book(order, relay).map(trip => {
    to = order.trail.name(trip.put_down_place())
    "{order.porters[trip.porter].name} to {to} {trip.pick_up_day()}-{trip.put_down_day()}"
  })

  legs.join(", ")
}

fn relays(order: Order, weights: [Kg], pace: Pace) -> List<Text> {
  var dispatcher = Dispatcher(order)
  weights.map(weight => {
    found = dispatcher.find(order, Need.of(weight), pace)
    dispatcher.hire(order, found)
  })
}

test "a load changes hands where one porter's agreement ends" {
  order = crew(
    "Ang | Road | 30 | 4; Dawa | Pass | 30 | 4",
    agreements: "Ang | Camp | Pass | 0; Dawa | Road | Bridge | 0",
  )
  expect relays(order, [10], each(Pace.all)) == ["Ang to Bridge 1-1, Dawa to Hospital 4-6"]
}

test "a hurried relay hires a second porter to save a rest day" {
  var order = crew("Ang | Road | 30 | 4; Dawa | Bridge | 30 | 4")
  order.terms.max_walking_days = 3
  expect relays(order, [10], :hurried) == ["Ang to Bridge 1-1, Dawa to Hospital 2-4"]

  order.porters[1].home = order.trail.road_end
  expect relays(order, [10], :thrifty) == ["Ang to Hospital 1-5"]
}

test "the work goes round" {
  order = crew("Ang | Road | 30 | 4; Bal | Road | 30 | 4")
  expect relays(order, [10, 10, 10], :thrifty)
    == ["Ang to Hospital 1-4", "Bal to Hospital 1-4", "Ang to Hospital 11-14"]

  var dispatcher = Dispatcher(order)
  for not_before in [1, 50] {
    found = dispatcher.find(order, Need.of(10), :thrifty, not_before)
    expect dispatcher.hire(order, found).starts_with(if not_before == 1 { "Ang" } else { "Bal" })
  }
}

test "the heaviest load is found, and no heavier one" {
  order = crew("Ang | Road | 30 | 4; Bal | Road | 20 | 4")
  expect Dispatcher(order).heaviest_load() == 23  // 28 kg on the pass, less gear and one ration
  expect relays(order, [23.001, 23], :hurried) == ["none", "Ang to Hospital 1-4"]
  expect Dispatcher(crew("Ang | Road | 30 | 4", "Ang | Camp | Pass | 0")).heaviest_load() is none
}

test "a cold box waits in the fridge until it can go straight through" {
  var order = crew(
    "Ang | Road | 30 | 4; Dawa | Pass | 30 | 4",
    agreements: "Ang | Camp | Pass | 0; Dawa | Road | Bridge | 0",
  )
  (has_fridge, hours, expected) = each(
    (false, 143, "none"),
    (false, 144, "Ang to Bridge 1-1, Dawa to Hospital 4-6"),
    (true, 95, "none"),
    (true, 96, "Ang to Bridge 3-3, Dawa to Hospital 4-6"),
  )
  order.terms.has_fridge = has_fridge
  var dispatcher = Dispatcher(order)
  found = dispatcher.find_cold(order, Need.of(10), hours)
  expect dispatcher.hire(order, found) == expected
}

// Adds the trips to the shifts that are already worked, and checks that they fit around them.
fn expect_to_fit(world: World, edit shifts: List<Shift>, trips: [Trip]) {
  for shift in shifts_of(trips) {
    expect can_work_shift(world, shifts, shift)
    shifts.push(shift)
  }
}

// Sends boxes one after another, each with the shortest cold life that any relay could meet.
fn check_cold_relays(world: World, weights: [Int] = [20_000, 15_000, 5000]) {
  order = Order.read(world.order_text())
  var dispatcher = Dispatcher(order), shifts = List<Shift>()
  for grams in weights {
    for hours in 24..=288 by 24 {
      found = dispatcher.find_cold(order, Need.of(Kg.units(grams)), hours)
      expect (found.relay is not none) == has_cold_relay(world, shifts, grams, hours)
      relay = found.relay else continue
      expect relay.room.units >= grams and relay.cold_hours(order) <= hours
      expect_to_fit(world, edit shifts, dispatcher.book(order, relay))
      break
    }
  }
}

test "a cold box gets a relay exactly if some chain of porters is quick enough" (seed: u64) {
  check_cold_relays(World.of(seed))
}

test "cold relays agree with the model in the first 500 random valleys" {
  check_cold_relays(World.of(u64(each(0..500))))
}

test "cold relays agree with the model for a box that needs rests moved" (seed: u64) {
  world = heavy_world(seed)
  check_cold_relays(world, world.wares.first_items(3).map(ware => ware.weight))
}

// Sends loads one after another, for as long as the calendar leaves a relay.
fn check_last_relays(
  world: World,
  pace: Pace,
  weights: [Int] = [20_000, 20_000, 15_000, 15_000, 5000, 5000],
) {
  order = Order.read(world.order_text())
  var dispatcher = Dispatcher(order), shifts = List<Shift>()
  for grams in weights {
    need = Need.of(Kg.units(grams))
    is_possible = has_relay(world, shifts, grams)

    // `find` seldom has to fall back on the search, so that's tried by itself too.
    searched = dispatcher.search(order, need, 1, last_day: none)
    expect not searched.gave_up and (searched.relay is not none) == is_possible
    found = dispatcher.find(order, need, pace)
    expect (found.relay is not none) == is_possible
    relay = found.relay else continue
    expect_to_fit(world, edit shifts, dispatcher.book(order, relay))
  }
}

test "a load gets a relay exactly if some chain of porters fits the calendar" (
  seed: u64,
  pace: Pace,
) {
  check_last_relays(dated_world(seed), pace)
}

test "relays agree with the model for the first 1,000 random calendars" {
  check_last_relays(dated_world(u64(each(0..1000))), :thrifty)
}

test "relays agree with the model whichever day the last stage shuts for good" (seed: u64) {
  for day in 5..45 {
    var world = dated_world(seed)
    world.calendar.push(Closure { closed: :stage(world.hospital), first: day, last: none })
    check_last_relays(world, :thrifty, [10_000, 10_000])
  }
}

test "a load gets through in time even if the first porter to hand is needed further up" {
  // Only Dawa crosses the pass. If he also fetches the load, he isn't back over it in time.
  (away, shut_from, expected) = each(
    ("Bal | 1 | 1", 9, "Bal to Bridge 2-2, Dawa to Hospital 3-5"),
    ("Bal | 1 | 1", 8, "none"),
    ("everyone | 1 | 900; Bal | 901 | 901", 909, "Bal to Bridge 902-902, Dawa to Hospital 903-905"),
  )
  calendar = calendar_text(away, shut: "Camp | Pass | {shut_from} | onward")
  var order = crew("Dawa | Bridge | 30 | 4; Bal | Road | 30 | 4", "Bal | Camp | Pass | 0", calendar)
  order.terms.max_walking_days = 3
  expect relays(order, [10], each(Pace.all)) == [expected]
}

test "a cold box gets a relay exactly if a quick enough one fits the calendar" (seed: u64) {
  check_cold_relays(dated_world(seed))
}

test "cold relays agree with the model for the first 500 random calendars" {
  check_cold_relays(dated_world(u64(each(0..500))))
}

test "a box waits in the fridge for the first days on which it can go straight through" {
  (away, shut, expected) = each(
    ("", "Camp | Pass | 1 | 9000", "Ang to Bridge 9003-9003, Dawa to Hospital 9004-9006"),
    ("Dawa | 1 | 20", "Camp | Pass | 40 | onward", "Ang to Bridge 23-23, Dawa to Hospital 24-26"),
    (
      "Ang | 10 | 30; Ang | 40 | onward; Dawa | 1 | 20",
      "",
      "Ang to Bridge 31-31, Dawa to Hospital 32-34",
    ),
    ("Ang | 10 | onward; Dawa | 1 | 20", "", "none"),
  )
  var order = crew(
    "Ang | Road | 30 | 4; Dawa | Pass | 30 | 4",
    agreements: "Ang | Camp | Pass | 0; Dawa | Road | Bridge | 0",
    calendar: calendar_text(away, shut),
  )
  order.terms.has_fridge = true
  var dispatcher = Dispatcher(order)
  found = dispatcher.find_cold(order, Need.of(10), 96)
  expect dispatcher.hire(order, found) == expected
}
