import ./order { ItemId }
import ./valley { valley_order }

type Few = Int where 1 <= it <= 9
type Kinds = List<(Few, Few)> where 1 <= it.size <= 5

test "every weight is there once, and is made of packages that the load has" (kinds: Kinds) {
  goods = kinds.map(((count, weight)) => "Rice | {count} | {weight} | routine | no").join(";")
  order = valley_order("Ang | Road | 30 | 4", goods)
  lots = List.filled_by(kinds.size, at => Lot { item: ItemId(at), count: kinds[at].0 })
  var weights = Set.of([0])
  for (count, weight) in kinds {
    for _ in 0..count { weights.extend(weights.map(known => known + weight * 1000)) }
  }

  selections = Selections.of(order, lots)
  expect selections.all.map(selection => selection.weight.units) == weights.keys().sorted()
  for selection in selections.all {
    chosen = selections.lots_of(order, selection)
    expect weight_of(order, chosen) == selection.weight
    expect chosen.all(lot => lot.count <= lots[Int(lot.item)].count)
  }
}

test "packages that go along with others are never offered alone" {
  order =
    valley_order("Ang | Road | 30 | 4", "Oxygen | 1 | 4 | urgent | no; Gauze | 2 | 3 | soon | no")
  oxygen = Selections.of(order, [Lot { item: ItemId(0), count: 1 }])
  both = oxygen.along_with(order, [Lot { item: ItemId(1), count: 2 }])
  expect both.all.map(selection => selection.weight) == [0, 4, 7, 10]
  expect both.all.map(selection => weight_of(order, both.lots_of(order, selection)))
    == [0, 4, 7, 10]
}
