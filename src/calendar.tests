import ./valley { calendar_text, place, valley_order, valley_text }

// Bridge has one bed. Ang and Bal would sleep there on the first night, and Chhiri lives there.
fn crowded() -> Order {
  porters = "Ang | Road | 30 | 4; Bal | Road | 30 | 4; Chhiri | Bridge | 30 | 4"
  var order = valley_order(porters, "Rice | 1 | 10 | routine | no")
  if edit order.trail.places[1].lodge is some(lodge) { lodge.beds = 1 }
  order
}

fn to_bridge(order: Order, porter: Size) -> Itinerary {
  Itinerary.of(order, PorterId(porter), place(order, "Road"), place(order, "Bridge"))
    else panic("it can be walked")
}

test "a trip goes in the first gap that's long enough" {
  order = crowded()
  three_days = to_bridge(order, 0)
  var calendar = Calendar(order)
  for start in [3, 9] { calendar.book(order, three_days, start) }
  expect calendar.first_start(order, three_days, 1) == 6
  expect calendar.first_start(order, three_days, 7) == 12
  expect calendar.first_quiet_day() == 12 and calendar.days_worked.items == [6, 0, 0]

  calendar.cancel(order, three_days, 3)
  expect calendar.first_start(order, three_days, 1) == 1
}

test "a full lodge delays a visitor, but not someone who lives there" {
  order = crowded()
  var calendar = Calendar(order)
  for start in [1, 5] { calendar.book(order, to_bridge(order, 0), start) }
  expect calendar.first_start(order, to_bridge(order, 1), 1) == 2
  expect calendar.first_start(order, to_bridge(order, 2), 4) == 4
}

// Ang's trip is to Bridge, back to Road and a rest.
fn first_starts(calendar: Str, from_days: [Int]) -> List<Int?> {
  order = Order.read(valley_text("Ang | Road | 30 | 4", "Rice | 1 | 10 | routine | no") + calendar)
  from_days.map(day => Calendar(order).first_start(order, to_bridge(order, 0), day))
}

test "rows that overlap or touch close as one, and a gap has to take the whole trip" {
  away = "Ang | 4 | 6; everyone | 5 | 8; Ang | 9 | 9; Ang | 12 | 10000"
  expect first_starts(calendar_text(away), [1, 2, 20_000]) == [1, 10_001, 20_000]
}

test "the closing rest may fall when the stage has shut for good, but not the walk home" {
  expect first_starts(calendar_text(shut: "Bridge | Road | 5 | onward"), [3, 4]) == [3, none]
}

test "booked beds add up, and only matter where the porter needs one" {
  booked =
    "Bridge | 19 | 1 | onward; Bridge | 1 | 2 | 3; Bridge | 5 | 6 | onward; Road | 20 | 1 | onward"
  expect first_starts(calendar_text(booked: booked), [1, 2, 5, 6]) == [1, 4, 5, none]
}
