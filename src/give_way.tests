import ./itinerary { Day }
import ./order { ItemId, PorterId }
import ./plan { Load, Trip, Unsent }
import ./valley { valley_order }

// Every package has a row of its own, and is named by its urgency and weight.
const packages: List<Str> = [
  "urgent 2", "urgent 5", "soon 3", "soon 4", "soon 5", "soon 7", "routine 1", "routine 3",
  "routine 6",
]

const boxes = "Blue | 2 | 4 | 7 | 96; Flask | 2 | 1 | 3 | 96"

fn lots_of(names: Str) -> List<Lot> {
  names.split_text(", ").map(name => {
    Lot { item: ItemId(packages.find(name) else panic("it's listed")), count: 1 }
  })
}

// Offers a package to loads that arrive a day apart, and returns what each then has. Each is given
// as its room and its boxes, as in "Blue: soon 3, routine 1; Flask: routine 3".
fn after_offering(
  package: Str,
  packed: [(Kg, Str)],
  only_over: Kg = 0,
  kinds: Str = boxes,
) -> List<Text> {
  rows = packages.map(name => {
    [urgency, weight] = name.words().list() else panic("an urgency and a weight")
    "{name} | 9 | {weight} | {urgency} | yes"
  })

  order = valley_order("Ang | Road | 30 | 4", rows.join(";"), kinds)
  day = Day { from: order.trail.road_end, to: order.trail.hospital, stage: none, has_load: true }
  var plan = Plan { unsent: [Unsent { lot: lots_of(package)[0], reason: :boxes_used_up }] }
  for at, (_, text) in packed {
    filled = text.split_text("; ").map(box => {
      (name, goods) = box.cut_text(": ")
      PackedBox {
        kind: BoxId(if name == "Blue" { 0 } else { 1 }),
        lots: lots_of(goods else panic("it has goods")),
      }
    })

    plan.loads.push(Load {
      cargo: Cargo { boxes: filled },
      trips: [Trip { porter: PorterId(0), first_day: at + 1, days: [day] }],
    })
  }

  rooms = packed.map(((room, _)) => room)
  went = give_way(order, edit plan, rooms, List.filled(rooms.size, only_over))
  expect went == plan.unsent.is_empty()
  plan.loads.map(load => {
    load.cargo.boxes
      .map(box => {
        "{order.boxes[box.kind].name}: {box.lots.map(lot => order.items[lot.item].name).join(", ")}"
      })
      .join("; ")
  })
}

test "routine goods give way before soon ones, and what still fits stays" {
  expect after_offering("urgent 5", [(11, "Blue: soon 7"), (11, "Blue: routine 3, routine 1")])
    == ["Blue: soon 7", "Blue: urgent 5, routine 1"]
  expect after_offering("urgent 2", [(11, "Blue: soon 3, soon 4"), (11, "Blue: soon 7")])
    == ["Blue: urgent 2, soon 4", "Blue: soon 7"]
}

test "nothing gives way to goods that are no more urgent, or that the porter can't carry" {
  expect after_offering("soon 5", [(11, "Blue: soon 3, routine 1")]) == ["Blue: soon 3, routine 1"]
  expect after_offering("soon 5", [(8.999, "Blue: routine 3")]) == ["Blue: routine 3"]
  expect after_offering("soon 5", [(9, "Blue: routine 3")]) == ["Blue: soon 5"]
}

test "goods in the load's other boxes give way too, and an empty box stays behind" {
  expect after_offering("soon 5", [(11, "Flask: routine 3; Blue: urgent 2")])
    == ["Blue: urgent 2, soon 5"]
}

test "a spare box may take the place of one that's too small, if it lasts" {
  (hours, expected) = each((24, "Blue: soon 5"), (23, "Flask: routine 3"))
  kinds = boxes.replace("7 | 96", "7 | {hours}")
  expect after_offering("soon 5", [(9, "Flask: routine 3")], kinds: kinds) == [expected]
}

test "a load keeps one package that needs its moved rests, unless the new one does" {
  (package, only_over, expected) = each<(Str, Kg, Str)>(
    ("urgent 2", 9, "Blue: routine 6, routine 1"),
    ("urgent 2", 6, "Blue: routine 6, routine 1"),
    ("urgent 2", 5.999, "Blue: urgent 2, routine 1"),
  )
  expect after_offering(package, [(11, "Blue: routine 6, routine 1")], only_over) == [expected]
  expect after_offering("urgent 2", [(11, "Blue: routine 3, soon 4")], only_over: 7)
    == ["Blue: soon 4, urgent 2"]
  expect after_offering("urgent 2", [(11, "Blue: soon 3, soon 4")], only_over: 6)
    == ["Blue: urgent 2, soon 3"]
}
