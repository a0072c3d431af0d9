// Pretend loads, for testing the steps that move goods between loads. Nobody's journey is planned:
// each load just arrives on a given day.
import ./cargo { Cargo, Lot, PackedBox }
import ./draft { Draft, DraftLoad }
import ./order { BoxId, ItemId, Order }
import ./plan { Unsent }
import ./units { Kg }
import ./valley { valley_order }

pub fn load_on(arrival: Int, room: Kg, cargo: Cargo) -> DraftLoad {
  DraftLoad { cargo, trips: [], arrival, cold_hours: 24 * arrival, room, rests_moved_above: 0 }
}

pub data Pretend { order: Order, draft: Draft }

// Each load is given as its room and its packages, which are named by their urgency and weight.
// They're either loose, as in "urgent 5, routine 2", or chilled and in some of `boxes`, as in
// "Blue: soon 3, routine 1; Flask: routine 3". The package that's `left_behind` is chilled if there
// are boxes.
pub fn Pretend.of(
  packed: [(Kg, Str)],
  left_behind: Str = "",
  boxes: Str = "",
  rests_moved_above: Kg = 0,
  days_apart: Int = 1,
) -> Pretend {
  kinds = boxes.split_text("; ").map(row => row.cut_text(" | ").0)
  var rows = List<Text>(), unsent = List<Lot>()
  if not left_behind.is_empty() {
    unsent = listed(edit rows, left_behind, is_chilled: not boxes.is_empty())
  }

  cargoes = packed.map(((_, text)) => read_cargo(edit rows, text, kinds))
  order = valley_order("Ang | Road | 30 | 4", rows.join(";"), boxes)
  var draft = Draft(order)
  draft.unsent = unsent.map(lot => Unsent { lot, reason: :out_of_time })
  for at, cargo in cargoes {
    load = load_on(1 + at * days_apart, packed[at].0, cargo)
    draft.add_load(DraftLoad { ..load, rests_moved_above })
  }

  Pretend { order, draft }
}

fn read_cargo(edit rows: List<Text>, text: Str, kinds: [Str]) -> Cargo {
  var cargo = Cargo {}
  for part in text.split_text("; ") {
    match part.cut_text(": ") {
      (box, some(names)) => cargo.boxes.push(PackedBox {
        kind: BoxId(kinds.find(box) else panic("it's one of the boxes")),
        lots: listed(edit rows, names, is_chilled: true),
      })
      (names, none) => cargo.loose = listed(edit rows, names, is_chilled: false)
    }
  }

  cargo
}

// Gives each package a row of goods of its own.
fn listed(edit rows: List<Text>, names: Str, is_chilled: Bool) -> List<Lot> {
  names.split_text(", ").map(name => {
    [urgency, weight] = name.words().list() else panic("an urgency and a weight")
    rows.push("{name} | 1 | {weight} | {urgency} | {if is_chilled { "yes" } else { "no" }}")
    Lot { item: ItemId(rows.size - 1), count: 1 }
  })
}

// What each load has, written as for `Pretend.of`. Loose packages are sorted by name.
pub fn Pretend.contents(self) -> List<Text> {
  @draft.loads.map(load => {
    boxed = load.cargo.boxes.map(box => {
      "{@order.boxes[box.kind].name}: {@names(box.lots).join(", ")}"
    })

    loose = @names(load.cargo.loose).sorted().join(", ")
    (boxed + [loose]).filter(part => not part.is_empty()).join("; ")
  })
}

fn Pretend.names(self, lots: [Lot]) -> List<Text> { lots.map(lot => @order.items[lot.item].name) }
