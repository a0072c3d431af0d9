import ./itinerary { Day }
import ./order { ItemId, PorterId }
import ./plan { Trip }
import ./valley { valley_order }

// Squeezes a package into loads that arrive a day apart, and returns what each then has. Each is
// given as its room and its packages, as in "urgent 5, routine 2".
fn squeezed(package: Str, packed: [(Kg, Str)], only_over: Kg = 0) -> List<Text> {
  packages = [Text(package)]
    + packed.flat_map(((_, goods)) => goods.split_text(", ").map(name => Text(name)))
  rows = packages.map(name => {
    [urgency, weight] = name.words().list() else panic("an urgency and a weight")
    "{name} | 1 | {weight} | {urgency} | no"
  })

  order = valley_order("Ang | Road | 30 | 4", rows.join(";"))
  day = Day { from: order.trail.road_end, to: order.trail.hospital, stage: none, has_load: true }
  var loads = List<Load>(), listed = 1
  for at, (_, goods) in packed {
    count = goods.count(",") + 1
    loose = List.filled_by(count, next => Lot { item: ItemId(listed + next), count: 1 })
    listed += count
    loads.push(Load {
      cargo: Cargo { loose },
      trips: [Trip { porter: PorterId(0), first_day: at + 1, days: [day] }],
    })
  }

  rooms = packed.map(((room, _)) => room)
  _ = squeeze_in(order, edit loads, rooms, List.filled(loads.size, only_over), Lot {
    item: ItemId(0),
    count: 1,
  })

  loads.map(load => load.cargo.loose.map(lot => order.items[lot.item].name).sorted().join(", "))
}

test "spare room is used first, to the last gram, and in the load that arrives first" {
  expect squeezed("urgent 5", [(8.999, "routine 4"), (9, "routine 4"), (9, "routine 1")])
    == ["routine 4", "routine 4, urgent 5", "routine 1"]
}

test "routine goods give way before soon ones, and what still fits stays" {
  expect squeezed("urgent 5", [(9, "soon 9"), (9, "routine 6, routine 3")])
    == ["soon 9", "routine 3, urgent 5"]
  expect squeezed("urgent 5", [(11, "routine 3, soon 4, soon 3, routine 1")])
    == ["routine 1, soon 4, urgent 5"]
}

test "nothing gives way to goods that are no more urgent" {
  expect squeezed("soon 5", [(9, "soon 5, routine 4"), (9, "urgent 5")])
    == ["routine 4, soon 5", "urgent 5"]
}

test "a load keeps one package that needs its moved rests, unless the new one does" {
  expect squeezed("urgent 2", [(9, "routine 5, routine 4")], only_over: 3)
    == ["routine 4, urgent 2"]
  expect squeezed("urgent 3", [(9, "routine 9")], only_over: 3) == ["routine 9"]
  expect squeezed("urgent 3.001", [(9, "routine 9")], only_over: 3) == ["urgent 3.001"]
}
