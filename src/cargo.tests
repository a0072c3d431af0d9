import ./draft { Draft }
import ./pretend { load_on }
import ./valley { valley_order }

fn names(order: Order, lots: [Lot]) -> Text {
  lots.map(lot => "{lot.count} {order.items[lot.item].name}").join(", ")
}

fn order_of(goods: Str, boxes: Str = "") -> Order {
  valley_order("Ang | Road | 30 | 4", goods, boxes)
}

// Describes the first load that's packed, with each box's contents in brackets.
fn packed(goods: Str, room: Kg, boxes: Str = "", hours: Int = 96) -> Text {
  order = order_of(goods, boxes)
  cargo = Queue.of(order).pack(order, room, hours, Draft(order).spare_boxes)
  boxed = cargo.boxes.map(box => "{order.boxes[box.kind].name}[{names(order, box.lots)}] ")
  "{boxed.join("")}{names(order, cargo.loose)}".trim()
}

test "urgent goods go in first, and lighter ones fill the gaps" {
  goods = "Rice | 5 | 10 | routine | no; Soap | 9 | 1 | routine | no; Saline | 2 | 6 | urgent | no"
  expect packed(goods, room: 25) == "2 Saline, 1 Rice, 3 Soap"
  expect packed(goods, room: 0.999) == ""
}

const insulin = "Insulin | 10 | 0.5 | urgent | yes"

test "chilled goods only go in a box that stays cold for long enough" {
  expect packed(insulin, room: 25) == ""
  expect packed(insulin, room: 25, boxes: "Blue | 1 | 4 | 3 | 95") == ""
  expect packed(insulin, room: 25, boxes: "Blue | 1 | 4 | 3 | 96") == "Blue[6 Insulin]"
}

test "a box's own weight counts, and a load may have several" {
  boxes = "Blue | 3 | 4 | 3 | 96"
  expect packed(insulin, room: 5, boxes: boxes) == "Blue[2 Insulin]"
  expect packed(insulin, room: 13, boxes: boxes) == "Blue[6 Insulin] Blue[4 Insulin]"
  expect packed(insulin, room: 12.9, boxes: boxes) == "Blue[6 Insulin]"
}

test "the lightest box that takes everything is chosen" {
  boxes = "Chest | 1 | 12 | 9 | 96; Flask | 1 | 1 | 1 | 96; Blue | 1 | 5 | 6 | 96"
  expect packed("{insulin}; Serum | 1 | 1 | soon | yes", room: 25, boxes: boxes)
    == "Blue[10 Insulin, 1 Serum]"
}

test "routine goods don't take the box that an urgent package is waiting for" {
  goods = "Blood | 2 | 2.5 | urgent | yes; Drops | 2 | 0.5 | routine | yes"
  boxes = "Blue | 1 | 4 | 3 | 96; Red | 1 | 4 | 2.5 | 96; Flask | 1 | 1 | 1 | 96"
  expect packed(goods, room: 10, boxes: boxes) == "Blue[1 Blood, 1 Drops]"
}

test "what's packed is taken out of the queue and the spare boxes" {
  order = order_of("{insulin}; Rice | 1 | 10 | routine | no", "Blue | 1 | 4 | 3 | 96")
  var queue = Queue.of(order)
  cargo = queue.pack(order, 25, 96, Draft(order).spare_boxes)
  expect cargo.weight(order) == 17 and cargo.package_count() == 7
  queue.remove(cargo)
  var draft = Draft(order)
  draft.add_load(load_on(4, 25, cargo))
  expect names(order, queue.waiting) == "4 Insulin" and draft.spare_boxes.items == [0]
}
