import ./valley { place, valley_order }

fn order_with(porter: Str, agreements: Str = "") -> Order {
  valley_order(porter, "Rice | 1 | 10 | routine | no", agreements: agreements)
}

fn leg(order: Order, from: Str, to: Str) -> Itinerary? {
  Itinerary.of(order, PorterId(0), place(order, from), place(order, to))
}

// Lists where each day ends, or "rest", with a star for a day with the load.
fn diary(order: Order, from: Str, to: Str) -> Text {
  itinerary = leg(order, from, to) else return "none"
  words = itinerary.days.map(day => {
    word = if day.stage is none { "rest" } else { order.trail.name(day.to) }
    "{word}{if day.has_load { "*" } else { "" }}"
  })

  words.join(" ")
}

test "a trip starts at home, and ends with the walk home and a rest" {
  expect diary(order_with("Ang | Farm | 30 | 4"), "Road", "Bridge")
    == "Bridge Road Bridge* Farm rest"
  expect diary(order_with("Ang | Bridge | 30 | 4"), "Road", "Bridge") == "Road Bridge* rest"
}

test "a porter rests before picking up a load, and under a roof" {
  expect diary(order_with("Ang | Bridge | 30 | 4"), "Road", "Hospital")
    == "Road rest Bridge* Camp* Pass* Hospital* rest Pass Camp Bridge rest"
  expect diary(order_with("Ang | Road | 30 | 4"), "Road", "Pass")
    == "Bridge* Camp* Pass* rest Camp Bridge Road rest"
}

test "a porter rests with the load, even in a camp, if there's no other way" {
  var order = order_with("Ang | Bridge | 30 | 4")
  order.terms.max_walking_days = 1
  expect diary(order, "Bridge", "Pass") == "Camp* rest* Pass* rest Camp rest Bridge rest"
}

test "food for a rest day and for the way back is carried up, and leaves less room" {
  itinerary = leg(order_with("Ang | Road | 30 | 4"), "Road", "Pass") else panic("it can be walked")
  expect itinerary.days.map(day => day.food.carried) == [0, 5, 4, 3, 2, 1, 0, 0]
  expect itinerary.days.map(day => day.food.bought) == [0, 5, 0, 0, 0, 0, 0, 0]
  expect itinerary.pick_up == 0 and itinerary.put_down == 2
  expect itinerary.room == 20  // The pass allows 28 kg, less 4 of gear and 4 of food.
}

test "a porter who lives where nothing is sold takes food from home" {
  itinerary =
    leg(order_with("Ang | Pass | 30 | 4"), "Bridge", "Pass") else panic("it can be walked")
  expect itinerary.days.map(day => day.food.bought) == [2, 0, 2, 0, 0]
}

test "nobody is sent where they haven't agreed to walk, even with nothing to carry" {
  order = order_with("Ang | Farm | 30 | 0", agreements: "Ang | Farm | Bridge | 0")
  expect leg(order, "Road", "Bridge") is none
}

test "food and gear alone can be too heavy on the way to the load" {
  fits = order_with("Ang | Bridge | 30 | 4", agreements: "Ang | Bridge | Camp | 6")
  expect leg(fits, "Pass", "Hospital")?.room == 26
  too_heavy = order_with("Ang | Bridge | 30 | 4", agreements: "Ang | Bridge | Camp | 5.999")
  expect leg(too_heavy, "Pass", "Hospital") is none
  expect leg(order_with("Ang | Road | 4 | 4"), "Road", "Bridge") is none
}
