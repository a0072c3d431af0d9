import ./audit
import ./planner
import ./valley { extras_text, valley_text }

// What each load has, and then what isn't sent. Ang makes two trips, each with 3 kg to spare.
fn outcome(extras: Str) -> List<Text> {
  goods = valley_text("Ang | Road | 30 | 4", "Rice | 2 | 20 | routine | no")
  order = Order.read(goods + extras_text(extras))
  plan = audit.approve(order, planner.propose(order)).plan
  piles = plan.loads.map(load => load.cargo.loose) + [plan.unsent.map(left => left.lot)]
  piles.map(lots => lots.map(lot => "{lot.count} {order.items[lot.item].name}").join(", "))
}

test "an extra may fill a load to the last gram, and no further" {
  expect outcome("Post | 1 | 3") == ["1 Rice, 1 Post", "1 Rice", ""]
  expect outcome("Post | 1 | 3.001") == ["1 Rice", "1 Rice", "1 Post"]
}

test "what doesn't fit in the first load goes in the next, and the rest stays behind" {
  expect outcome("Post | 4 | 1") == ["1 Rice, 3 Post", "1 Rice, 1 Post", ""]
  expect outcome("Post | 1000000 | 1") == ["1 Rice, 3 Post", "1 Rice, 3 Post", "999994 Post"]
}

test "extras have room in the table's order, and one that doesn't fit holds up no other" {
  expect outcome("Pens | 1 | 1; Stove | 1 | 4; Valve | 2 | 2.5; Post | 1 | 2")
    == ["1 Rice, 1 Pens, 1 Post", "1 Rice, 1 Valve", "1 Stove, 1 Valve"]
}
