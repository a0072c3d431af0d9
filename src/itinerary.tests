import ./rest_model { Entry, check_rests }
import ./trail { Lodge }
import ./trip_model { model_trip }
import ./valley { place, valley_order }
import ./worlds { World }

fn order_with(porter: Str, agreements: Str = "") -> Order {
  valley_order(porter, "Rice | 1 | 10 | routine | no", agreements: agreements)
}

fn leg(order: Order, from: Str, to: Str) -> Itinerary? {
  Itinerary.of(order, PorterId(0), place(order, from), place(order, to))
}

// Lists where each day ends, or "rest", with a star for a day with the load.
fn diary(order: Order, from: Str, to: Str) -> Text {
  itinerary = leg(order, from, to) else return "none"
  words = itinerary.days.map(day => {
    word = if day.stage is none { "rest" } else { order.trail.name(day.to) }
    "{word}{if day.has_load { "*" } else { "" }}"
  })

  words.join(" ")
}

test "a trip starts at home, and ends with the walk home and a rest" {
  expect diary(order_with("Ang | Farm | 30 | 4"), "Road", "Bridge")
    == "Bridge Road Bridge* Farm rest"
  expect diary(order_with("Ang | Bridge | 30 | 4"), "Road", "Bridge") == "Road Bridge* rest"
}

test "a porter rests before picking up a load, and under a roof" {
  expect diary(order_with("Ang | Bridge | 30 | 4"), "Road", "Hospital")
    == "Road rest Bridge* Camp* Pass* Hospital* rest Pass Camp Bridge rest"
  expect diary(order_with("Ang | Road | 30 | 4"), "Road", "Pass")
    == "Bridge* Camp* Pass* rest Camp Bridge Road rest"
}

test "a porter rests with the load, even in a camp, if there's no other way" {
  var order = order_with("Ang | Bridge | 30 | 4")
  order.terms.max_walking_days = 1
  expect diary(order, "Bridge", "Pass") == "Camp* rest* Pass* rest Camp rest Bridge rest"
}

// V0 to V6 in a row. Each bit of `lodges` says whether a place has one.
fn straight_trail(lodges: Int) -> Order {
  var text = "[terms]\nroad end | V0\nhospital | V6\ndaily wage | 1\nration kg | 0.1\n"
  text.add("walking days before rest | 1\n[stages]\nfrom | to | food\n")
  for at in 0..6 { text.add("V{at} | V{at + 1} | yes\n") }
  text.add("[lodges]\nplace | beds | food\n")
  for at in 0..=6 {
    if (lodges >> at) % 2 == 1 { text.add("V{at} | 1 | yes\n") }
  }

  text.add("[porters]\nname | home | agreed kg | gear kg\n")
  for at in 0..=6 { text.add("P{at} | V{at} | 30 | 3\n") }
  text.add("[goods]\nitem | count | kg each | urgency | chilled\nRice | 1 | 1 | routine | no")
  Order.read(text)
}

fn check_rests_of(order: Order, porter: PorterId, from: PlaceId, to: PlaceId) {
  itinerary = Itinerary.of(order, porter, from, to) else panic("it can be walked")
  entries = itinerary.days.map(day => {
    in_camp = day.to != order.porters[porter].home and order.trail.places[day.to].lodge is none
    Entry { is_rest: day.stage is none, has_load: day.has_load, in_camp }
  })

  check_rests(entries, order.terms.max_walking_days)
}

test "no trip loses a day, wherever the lodges, the home and the leg are" {
  var order = straight_trail(lodges: each(0..128))
  order.terms.max_walking_days = each(1..=6)
  for porter: PorterId, _ in order.porters {
    for to in 1..=6 {
      for from in 0..to { check_rests_of(order, porter, PlaceId(from), PlaceId(to)) }
    }
  }
}

test "food for a rest day and for the way back is carried up, and leaves less room" {
  itinerary = leg(order_with("Ang | Road | 30 | 4"), "Road", "Pass") else panic("it can be walked")
  expect itinerary.days.map(day => day.food.carried) == [0, 5, 4, 3, 2, 1, 0, 0]
  expect itinerary.days.map(day => day.food.bought) == [0, 5, 0, 0, 0, 0, 0, 0]
  expect itinerary.pick_up == 0 and itinerary.put_down == 2
  expect itinerary.room == 20  // The pass allows 28 kg, less 4 of gear and 4 of food.
}

test "a rest isn't moved to save a ration unless the room is asked for" {
  var order = straight_trail(lodges: 127)
  order.terms.max_walking_days = 4
  order.trail.places[place(order, "V4")].lodge = Lodge { beds: 1, sells_food: false, price: 0 }
  expect diary(order, "V0", "V5").starts_with("V1* V2* V3* V4* rest* V5* V4")
  expect leg(order, "V0", "V5")?.room == 26.9

  (from, to) = (place(order, "V0"), place(order, "V5"))
  moved = Itinerary.with_room_for(order, PorterId(0), from, to, 27) else panic("it can be moved")
  expect moved.room == 27 and moved.days.find_where(day => day.stage is none) == 3
  expect Itinerary.with_room_for(order, PorterId(0), from, to, 27.001) is none
}

// Asks each trip for a gram more than it has, for as long as moving its rests gives that.
fn check_moved_rests(world: World) {
  order = Order.read(world.order_text())
  for porter: PorterId, _ in order.porters {
    for to in 1..=world.hospital {
      for from in 0..to {
        (start, end) = (place(order, "V{from}"), place(order, "V{to}"))
        var grams = (Itinerary.of(order, porter, start, end)?.room else 0).units + 1
        loop {
          found = Itinerary.with_room_for(order, porter, start, end, Kg.units(grams))
          model = model_trip(world, Int(porter), from, to, grams, may_move_rests: true)
          expect found.map(trip => (trip.room.units, trip.days.map(day => day.stage is none)))
            == model.map(trip => (trip.room, trip.days.map(day => day.from == day.to)))
          grams = (model else break).room + 1
        }
      }
    }
  }
}

test "moved rests are the best of all the placings that give the room" (seed: u64) {
  check_moved_rests(World.of(seed))
}

test "moved rests are the best placing in the first 500 random valleys" {
  check_moved_rests(World.of(u64(each(0..500))))
}

test "a porter who lives where nothing is sold takes food from home" {
  itinerary =
    leg(order_with("Ang | Pass | 30 | 4"), "Bridge", "Pass") else panic("it can be walked")
  expect itinerary.days.map(day => day.food.bought) == [2, 0, 2, 0, 0]
}

test "nobody is sent where they haven't agreed to walk, even with nothing to carry" {
  order = order_with("Ang | Farm | 30 | 0", agreements: "Ang | Farm | Bridge | 0")
  expect leg(order, "Road", "Bridge") is none
}

test "food and gear alone can be too heavy on the way to the load" {
  fits = order_with("Ang | Bridge | 30 | 4", agreements: "Ang | Bridge | Camp | 6")
  expect leg(fits, "Pass", "Hospital")?.room == 26
  too_heavy = order_with("Ang | Bridge | 30 | 4", agreements: "Ang | Bridge | Camp | 5.999")
  expect leg(too_heavy, "Pass", "Hospital") is none
  expect leg(order_with("Ang | Road | 4 | 4"), "Road", "Bridge") is none
}
