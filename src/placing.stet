// The four ways to find a place for goods that have no relay of their own, in the loads that are
// going anyway. Goods that give way are left out of the draft, for the caller to queue again.
//
//   add_chilled_to_spare_room   Nothing gives way.
//   unpack_for_chilled          All goods whose turn comes later give way, in every load.
//   displace_for_chilled        Less urgent chilled goods give way, as far as they have to.
//   displace_for_unchilled      Less urgent loose goods give way, as far as they have to.
import ./cargo { Cargo, Lot, PackedBox, add_lot, remove_lot }
import ./draft { Draft, DraftLoad, by_arrival }
import ./order { BoxId, Order, Urgency, goods_urgencies }
import ./units { Kg }

// Puts what fits of a lot in the loads' own boxes, starting with the one that arrives soonest, and
// then in spare ones. Returns how many packages went in.
pub fn add_chilled_to_spare_room(order: Order, edit draft: Draft, lot: Lot) -> Size {
  var rest = lot
  for at in by_arrival(draft.loads, has_boxes) {
    var spare_room = draft.loads[at].spare_room(order)
    rest.count -= draft.loads[at].cargo.add_to_each_box(order, rest, edit spare_room)
  }

  while place_for_spare_box(order, draft, rest) is some((at, kind)) {
    var box = PackedBox { kind, lots: [] }, spare_room = draft.loads[at].spare_room(order)
    rest.count -= box.add(order, rest, edit spare_room)
    draft.add_box(at, box)
  }

  lot.count - rest.count
}

fn has_boxes(load: DraftLoad) -> Bool { not load.cargo.boxes.is_empty() }

// Chooses the load and the box that take the most of a lot, then the soonest, then the lightest.
fn place_for_spare_box(order: Order, draft: Draft, lot: Lot) -> (Size, BoxId)? {
  var choices = List<(Int, Int, Kg, Size, BoxId)>()
  for kind: BoxId, box in order.boxes {
    if draft.spare_boxes[kind] == 0 { continue }
    for at, load in draft.loads {
      if load.cold_hours > box.cold_hours { continue }
      space = min(box.holds, load.spare_room(order) - box.empty_weight)
      taken = min(lot.count, space.units / order.items[lot.item].weight.units)
      if taken > 0 {
        choices.push((-taken, load.arrival, box.empty_weight, at, kind))
      }
    }
  }

  (_, _, _, at, kind) = try choices.min()
  (at, kind)
}

// Returns whether any of the lot went in, and otherwise changes nothing. The caller has to fill the
// loads again.
pub fn unpack_for_chilled(order: Order, edit draft: Draft, lot: Lot) -> Bool {
  var unpacked = copy draft
  for at, load in draft.loads {
    unpacked.replace_cargo(at, load.cargo.up_to(order, order.items[lot.item]))
  }

  if add_chilled_to_spare_room(order, edit unpacked, lot) == 0 { return false }
  draft = unpacked
  true
}

// Finds places for all the chilled goods that are listed as not sent, and returns whether any went
// in. A load can be too full for a package at its turn, take smaller ones that come after it, and
// then be traded down until it could have carried it.
pub fn displace_for_chilled(order: Order, edit draft: Draft) -> Bool {
  var has_changed = false
  for at in 0..draft.unsent.size {
    item = order.items[draft.unsent[at].lot.item]
    if not item.is_chilled or item.urgency == :routine { continue }
    while draft.unsent[at].lot.count > 0 {
      lot = draft.unsent[at].lot
      spares = empty_spare_boxes(order, draft)
      added = displace(order, edit draft, lot, has_boxes, (load, kept) => {
        with_lot_in_a_box(order, load, spares, lot, kept)
      })

      if added == 0 { break }
      draft.unsent[at].lot.count -= added
      has_changed = true
    }
  }

  draft.unsent.retain(left => left.lot.count > 0)
  has_changed
}

// Puts some of a lot in one load, and returns whether any went in. Trades often leave a load with
// room for goods that the calendar leaves no relay for, or with goods that should give way to them.
pub fn displace_for_unchilled(order: Order, edit draft: Draft, lot: Lot) -> Bool {
  added = displace(
    order,
    edit draft,
    lot,
    _ => true,
    (load, kept) => {
      with_lot(order, load, load.cargo, Stowed { box: none, lot }, kept)
    },
  )

  added > 0
}

// What a load would have once it took `added` packages of a lot.
type Repacked { cargo: Cargo, added: Size }

// Spare room is used first, then the place of routine goods and then that of soon ones, each in the
// load that arrives first. `repack` is given a load, and the least urgent goods that it has to
// keep. Returns how many packages went in.
fn displace(
  order: Order,
  edit draft: Draft,
  lot: Lot,
  may_take: fn(DraftLoad) -> Bool,
  repack: fn(DraftLoad, Urgency) -> Repacked?,
) -> Size {
  in_turn = by_arrival(draft.loads, may_take)
  for kept in reverse goods_urgencies[Int(order.items[lot.item].urgency)..] {
    for at in in_turn {
      repacked = repack(draft.loads[at], kept) else continue
      draft.replace_cargo(at, take repacked.cargo)
      return repacked.added
    }
  }

  0
}

// One of each kind, lightest first.
fn empty_spare_boxes(order: Order, draft: Draft) -> List<PackedBox> {
  var boxes = List<PackedBox>()
  for kind: BoxId, _ in order.boxes {
    if draft.spare_boxes[kind] > 0 { boxes.push(PackedBox { kind, lots: [] }) }
  }

  boxes.sorted_by(box => order.boxes[box.kind].empty_weight)
}

// A load's own boxes are tried before the spare ones.
fn with_lot_in_a_box(
  order: Order,
  load: DraftLoad,
  spares: [PackedBox],
  lot: Lot,
  kept: Urgency,
) -> Repacked? {
  var offered = copy load.cargo
  offered.boxes.append(spares.filter(box => order.boxes[box.kind].cold_hours >= load.cold_hours))
  for box in 0..offered.boxes.size {
    return with_lot(order, load, copy offered, Stowed { box, lot }, kept) else continue
  }

  none
}

// Some packages, and the position of their box in a load, or none if they're loose.
type Stowed { box: Size?, lot: Lot }

fn Stowed.with_count(self, count: Size) -> Stowed { Stowed { ..self, lot: Lot { ..@lot, count } } }

// Packs what fits of a lot ahead of the goods that are less urgent than `kept`: the loose ones if
// it's loose, and otherwise those in every box. They then go back where they were, as far as they
// fit, and a box that's left empty stays behind. Returns none if none of the lot fits.
fn with_lot(
  order: Order,
  load: DraftLoad,
  take cargo: Cargo,
  new: Stowed,
  kept: Urgency,
) -> Repacked? {
  var others = List<Stowed>()
  if new.box is none {
    take_out(order, edit cargo.loose, none, kept, edit others)
  } else {
    for at, edit box in cargo.boxes { take_out(order, edit box.lots, at, kept, edit others) }
  }

  var packing = Packing { spare_room: cargo.spare_room(order, load.room), cargo }
  if packing.add(order, new.with_count(1)) == 0 { return none }
  if not packing.keep_heavy_package(order, load.rests_moved_above, edit others) { return none }

  // Among loose goods, the plan lists a package that was kept ahead of the new ones.
  if new.box is none {
    remove_lot(edit packing.cargo.loose, new.with_count(1).lot)
    add_lot(edit packing.cargo.loose, new.with_count(1).lot)
  }

  added = 1 + packing.add(order, new.with_count(new.lot.count - 1))
  for other in others.sorted_by(other => other.lot.place_in_queue(order)) {
    _ = packing.add(order, other)
  }

  packing.cargo.boxes.retain(box => not box.lots.is_empty())
  Repacked { cargo: take packing.cargo, added }
}

// Moves the lots that are less urgent than `kept` to `others`.
fn take_out(
  order: Order,
  edit lots: List<Lot>,
  box: Size?,
  kept: Urgency,
  edit others: List<Stowed>,
) {
  lots.retain(lot => {
    stays = Int(order.items[lot.item].urgency) <= Int(kept)
    if not stays { others.push(Stowed { box, lot }) }
    stays
  })
}

type Packing { cargo: Cargo, spare_room: Kg }

// Returns how many packages went in.
fn Packing.add(edit self, order: Order, stowed: Stowed) -> Size {
  match stowed.box {
    some(at) => @cargo.boxes[at].add(order, stowed.lot, edit @spare_room)
    none => @cargo.add_loose(order, stowed.lot, edit @spare_room)
  }
}

// Rule 9: a load keeps one package that needs its moved rests. If all such packages are among the
// `others` that were taken out, the lightest that still fits goes back. Returns false if none does.
fn Packing.keep_heavy_package(
  edit self,
  order: Order,
  rests_moved_above: Kg,
  edit others: List<Stowed>,
) -> Bool {
  if @cargo.heaviest_package(order) > rests_moved_above { return true }

  var heavy = List<(Kg, Size)>()
  for at, other in others {
    box_weight = other.box.map(box => Kg(order.boxes[@cargo.boxes[box].kind].empty_weight)) else 0
    weight = order.items[other.lot.item].weight + box_weight
    if weight > rests_moved_above { heavy.push((weight, at)) }
  }

  for (_, at) in heavy.sorted() {
    if @add(order, others[at].with_count(1)) == 0 { continue }
    others[at].lot.count -= 1
    return true
  }

  heavy.is_empty()
}
