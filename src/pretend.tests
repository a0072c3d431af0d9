// Pretend loads, for testing the steps that move goods between loads. Nobody's journey is planned:
// each load just arrives on a given day.
import ./cargo { Cargo, Lot, PackedBox }
import ./itinerary { Day }
import ./order { BoxId, ItemId, Order, PorterId }
import ./plan { Load, Plan, Trip, Unsent }
import ./units { Kg }
import ./valley { valley_order }

pub fn load_on(order: Order, arrival: Int, cargo: Cargo) -> Load {
  day = Day { from: order.trail.road_end, to: order.trail.hospital, stage: none, has_load: true }
  Load { cargo, trips: [Trip { porter: PorterId(0), first_day: arrival, days: [day] }] }
}

pub data Pretend { order: Order, plan: Plan, rooms: List<Kg> }

// Each load is given as its room and its packages, which are named by their urgency and weight.
// They're either loose, as in "urgent 5, routine 2", or chilled and in some of `boxes`, as in
// "Blue: soon 3, routine 1; Flask: routine 3". The package that's `left_behind` is chilled if there
// are boxes.
pub fn Pretend.of(
  packed: [(Kg, Str)],
  left_behind: Str = "",
  boxes: Str = "",
  days_apart: Int = 1,
) -> Pretend {
  kinds = boxes.split_text("; ").map(row => row.cut_text(" | ").0)
  var rows = List<Text>(), plan = Plan {}
  if not left_behind.is_empty() {
    lots = listed(edit rows, left_behind, is_chilled: not boxes.is_empty())
    plan.unsent = lots.map(lot => Unsent { lot, reason: :out_of_time })
  }

  cargoes = packed.map(((_, text)) => read_cargo(edit rows, text, kinds))
  order = valley_order("Ang | Road | 30 | 4", rows.join(";"), boxes)
  for at, cargo in cargoes { plan.loads.push(load_on(order, 1 + at * days_apart, cargo)) }
  Pretend { order, plan, rooms: packed.map(((room, _)) => room) }
}

fn read_cargo(edit rows: List<Text>, text: Str, kinds: [Str]) -> Cargo {
  var cargo = Cargo {}
  for part in text.split_text("; ") {
    match part.cut_text(": ") {
      (box, some(names)) => cargo.boxes.push(PackedBox {
        kind: BoxId(kinds.find(box) else panic("it's one of the boxes")),
        lots: listed(edit rows, names, is_chilled: true),
      })
      (names, none) => cargo.loose = listed(edit rows, names, is_chilled: false)
    }
  }

  cargo
}

// Gives each package a row of goods of its own.
fn listed(edit rows: List<Text>, names: Str, is_chilled: Bool) -> List<Lot> {
  names.split_text(", ").map(name => {
    [urgency, weight] = name.words().list() else panic("an urgency and a weight")
    rows.push("{name} | 1 | {weight} | {urgency} | {if is_chilled { "yes" } else { "no" }}")
    Lot { item: ItemId(rows.size - 1), count: 1 }
  })
}

// What each load has, written as for `Pretend.of`. Loose packages are sorted by name.
pub fn Pretend.contents(self) -> List<Text> {
  @plan.loads.map(load => {
    boxed = load.cargo.boxes.map(box => {
      "{@order.boxes[box.kind].name}: {@names(box.lots).join(", ")}"
    })

    loose = @names(load.cargo.loose).sorted().join(", ")
    (boxed + [loose]).filter(part => not part.is_empty()).join("; ")
  })
}

fn Pretend.names(self, lots: [Lot]) -> List<Text> { lots.map(lot => @order.items[lot.item].name) }
