import ./order { ItemId }
import ./valley { valley_order }

type Few = Int where 1 <= it <= 9
type Kinds = List<(Few, Few)> where 1 <= it.size <= 5

test "every weight is there once, and is made of packages that the load has" (kinds: Kinds) {
  goods = kinds.map(((count, weight)) => "Rice | {count} | {weight} | routine | no").join(";")
  order = valley_order("Ang | Road | 30 | 4", goods)
  lots = List.filled_by(kinds.size, at => Lot { item: ItemId(at), count: kinds[at].0 })
  var weights = Set.of([0])
  for (count, weight) in kinds {
    for _ in 0..count { weights.extend(weights.map(known => known + weight * 1000)) }
  }

  selections = Selections.of(order, lots)
  expect selections.all.map(selection => selection.weight.units) == weights.keys().sorted()
  for selection in selections.all {
    chosen = selections.lots_of(order, selection)
    expect weight_of(order, chosen) == selection.weight
    expect chosen.all(lot => lot.count <= lots[Int(lot.item)].count)
  }
}
