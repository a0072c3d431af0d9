import ./cargo { Lot, PackedBox }
import ./order { BoxId, ItemId }
import ./plan { Unsent }
import ./pretend { load_on }
import ./valley { valley_order }

fn lot(item: Size, count: Size) -> Lot { Lot { item: ItemId(item), count } }

test "no load is left empty when the less urgent goods are placed afresh" {
  // The drops go in the flask in the late load, which then trades its soap away. Evening out also
  // makes room in the chest, for the serum and the drops alike.
  order = valley_order(
    "Ang | Road | 30 | 4",
    "Soap | 24 | 1 | routine | no; Vaccine | 1 | 1 | urgent | yes; "
      + "Serum | 1 | 6 | soon | yes; Drops | 1 | 5 | routine | yes",
    boxes: "Chest | 1 | 5 | 20 | 96; Flask | 1 | 4 | 5 | 96",
  )
  chest = PackedBox { kind: BoxId(0), lots: [lot(1, 1)] }
  var draft = Draft(order)
  draft.add_load(load_on(2, 10, Cargo { loose: [lot(0, 1)] }))
  draft.add_load(load_on(1, 30, Cargo { boxes: [chest], loose: [lot(0, 20)] }))
  for _ in 0..3 { draft.add_load(load_on(1, 8, Cargo { loose: [lot(0, 1)] })) }
  draft.unsent = [2, 3].map(item => Unsent { lot: lot(item, 1), reason: :too_slow })

  top_up_boxes(order, edit draft)
  expect draft.unsent.is_empty() and draft.loads.all(load => load.cargo.package_count() > 0)
}
