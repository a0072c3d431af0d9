// What goes into one load, and the queue of goods at the road end that it's packed from.
import ./order { BoxId, Item, ItemId, Order }
import ./rules
import ./units { Kg }

// Some packages of one item.
pub data Lot { item: ItemId, count: Size }
pub data PackedBox { kind: BoxId, lots: List<Lot> }
pub data Cargo { boxes: List<PackedBox> = [], loose: List<Lot> = [] }

// Goods queue in turn. Within a turn, heavy packages come first, since they're the hardest to fit.
pub fn Lot.place_in_queue(self, order: Order) -> ((Int, Bool), Kg, ItemId) {
  item = order.items[@item]
  (item.turn(), -item.weight, @item)
}

pub fn weight_of(order: Order, lots: [Lot]) -> Kg {
  claim result.units == rules.grams_of(order, lots)

  lots.sum(lot => order.items[lot.item].weight * lot.count)
}

// This includes the boxes themselves.
pub fn Cargo.weight(self, order: Order) -> Kg {
  claim result.units == rules.cargo_grams(order, self)

  boxed = @boxes.sum(box => order.boxes[box.kind].empty_weight + weight_of(order, box.lots))
  boxed + weight_of(order, @loose)
}

pub fn Cargo.lots(self) -> List<Lot> { @boxes.flat_map(box => box.lots) + @loose }

pub fn Cargo.package_count(self) -> Int {
  claim result == rules.package_count(self)

  @boxes.sum(box => box.lots.sum(lot => lot.count)) + @loose.sum(lot => lot.count)
}

// A chilled package counts with its box.
pub fn Cargo.heaviest_package(self, order: Order) -> Kg {
  boxed = @boxes.flat_map(box => {
    box.lots.map(lot => order.items[lot.item].weight + order.boxes[box.kind].empty_weight)
  })

  (boxed + @loose.map(lot => Kg(order.items[lot.item].weight))).max() else 0
}

// What's left once the goods whose turn comes after this item's are taken out.
pub fn Cargo.up_to(self, order: Order, item: Item) -> Cargo {
  boxes = @boxes.map(box => PackedBox { ..box, lots: lots_up_to(order, box.lots, item) })
  Cargo {
    boxes: boxes.filter(box => not box.lots.is_empty()),
    loose: lots_up_to(order, @loose, item),
  }
}

fn lots_up_to(order: Order, lots: [Lot], item: Item) -> List<Lot> {
  lots.filter(lot => order.items[lot.item].turn() <= item.turn())
}

// How much more could go in a load with this much room. A box that's empty doesn't go, so its own
// weight only counts from its first package.
pub fn Cargo.spare_room(self, order: Order, room: Kg) -> Kg {
  empty =
    @boxes.sum(box => if box.lots.is_empty() { Kg(order.boxes[box.kind].empty_weight) } else { 0 })
  room - @weight(order) + empty
}

// The part of a lot that fits in `room`.
pub fn part_that_fits(order: Order, lot: Lot, room: Kg) -> Lot {
  Lot { ..lot, count: min(lot.count, room.units / order.items[lot.item].weight.units) }
}

// These three add what fits of a lot in a load's `spare_room`, and take its weight off that. They
// return how many packages went in.
pub fn Cargo.add_loose(edit self, order: Order, lot: Lot, edit spare_room: Kg) -> Size {
  part = part_that_fits(order, lot, spare_room)
  add_lot(edit @loose, part)
  spare_room -= weight_of(order, [part])
  part.count
}

pub fn PackedBox.add(edit self, order: Order, lot: Lot, edit spare_room: Kg) -> Size {
  box = order.boxes[@kind]
  room = if @lots.is_empty() { spare_room - box.empty_weight } else { spare_room }
  if room <= 0 { return 0 }
  part = part_that_fits(order, lot, min(room, box.holds - weight_of(order, @lots)))
  if part.count == 0 { return 0 }
  add_lot(edit @lots, part)
  spare_room = room - weight_of(order, [part])
  part.count
}

pub fn Cargo.add_to_each_box(edit self, order: Order, lot: Lot, edit spare_room: Kg) -> Size {
  var rest = lot
  for edit box in @boxes { rest.count -= box.add(order, rest, edit spare_room) }
  lot.count - rest.count
}

// How many boxes of each kind are in no load.
pub type SpareBoxes = SideTable<BoxId, Size>

pub type Queue { pub readonly waiting: List<Lot> }

pub fn Queue.of(order: Order) -> Queue {
  var waiting = List<Lot>()
  for id: ItemId, item in order.items {
    if item.count > 0 { waiting.push(Lot { item: id, count: item.count }) }
  }

  waiting.sort_by(lot => lot.place_in_queue(order))
  Queue { waiting }
}

pub fn Queue.remove(edit self, cargo: Cargo) {
  for lot in cargo.lots() { remove_lot(edit @waiting, lot) }
}

// Takes a lot out of the queue, when there's no way to send it.
pub fn Queue.set_aside(edit self, lot: Lot) { remove_lot(edit @waiting, lot) }

pub fn add_lot(edit lots: List<Lot>, added: Lot) {
  if added.count == 0 { return }
  at = lots.find_where(lot => lot.item == added.item) else return lots.push(added)
  lots[at].count += added.count
}

pub fn remove_lot(edit lots: List<Lot>, removed: Lot) {
  at = lots.find_where(lot => lot.item == removed.item) else panic("only what's there is removed")
  lots[at].count -= removed.count
  if lots[at].count == 0 { _ = lots.remove(at) }
}

// Packs as much as fits in `room`, in the order of the queue, for a journey on which a box would
// have to stay cold for `hours`. It adds to `begun`, which is no longer in the queue. The queue
// isn't changed, so that several loads can be compared.
pub fn Queue.pack(
  self,
  order: Order,
  room: Kg,
  hours: Int,
  spare_boxes: SpareBoxes,
  begun: Cargo = Cargo {},
) -> Cargo {
  chilled = @waiting.filter(lot => order.items[lot.item].is_chilled)
  var packer = Packer {
    cargo: begun,
    spare_room: begun.spare_room(order, room),
    hours,
    spare_boxes,
    chilled_left: weight_of(order, chilled),
  }

  var may_open_boxes = true
  for lot in @waiting {
    if not order.items[lot.item].is_chilled {
      _ = packer.cargo.add_loose(order, lot, edit packer.spare_room)
      continue
    }

    // Once a chilled package has to wait, the remaining boxes are kept for it.
    if packer.add_chilled(order, lot, may_open_boxes) < lot.count { may_open_boxes = false }
  }

  packer.cargo
}

// Returns a cargo with more packed into it, and takes those goods out of the queue.
pub fn Queue.fill_up(
  edit self,
  order: Order,
  cargo: Cargo,
  room: Kg,
  hours: Int,
  spare_boxes: SpareBoxes,
) -> Cargo {
  filled = @pack(order, room, hours, spare_boxes, begun: cargo)
  var added = List<Lot>()
  for lot in filled.lots() { add_lot(edit added, lot) }
  for lot in cargo.lots() { remove_lot(edit added, lot) }
  for lot in added { remove_lot(edit @waiting, lot) }
  filled
}

type Packer { cargo: Cargo, spare_room: Kg, hours: Int, spare_boxes: SpareBoxes, chilled_left: Kg }

// Returns how many packages went in.
fn Packer.add_chilled(edit self, order: Order, lot: Lot, may_open_boxes: Bool) -> Size {
  var rest = lot, added = @cargo.add_to_each_box(order, lot, edit @spare_room)
  loop {
    rest.count -= added
    @chilled_left -= weight_of(order, [Lot { ..lot, count: added }])
    if rest.count == 0 or not may_open_boxes { break }

    var box = PackedBox { kind: @box_to_open(order, lot.item) else break, lots: [] }
    added = box.add(order, rest, edit @spare_room)
    @spare_boxes[box.kind] -= 1
    @cargo.boxes.push(box)
  }

  lot.count - rest.count
}

// Chooses the box that takes the most chilled goods, and then the lightest. A box is used only
// once, so one isn't squeezed half empty into what's left of a load.
fn Packer.box_to_open(self, order: Order, item: ItemId) -> BoxId? {
  is_first = @cargo == Cargo {}
  var choices = List<(Kg, Kg, Int, BoxId)>()
  for kind: BoxId, box in order.boxes {
    if @spare_boxes[kind] == 0 or box.cold_hours < @hours { continue }
    wanted = min(box.holds, @chilled_left)
    taken = min(wanted, @spare_room - box.empty_weight)
    if taken >= order.items[item].weight and (is_first or taken == wanted) {
      choices.push((-taken, box.empty_weight, box.cold_hours, kind))
    }
  }

  (try choices.min()).3
}
