// Every weight that can be made up from some of a load's packages.
import ./cargo { Lot, add_lot, weight_of }
import ./order { Order }
import ./units { Kg }

// One way to make a weight: `last`, and the selection for what's left without it.
pub data Selection { weight: Kg, last: Lot? }

// The lightest comes first, and has nothing in it. There's at most one for each gram of the load.
pub type Selections { pub readonly all: List<Selection> }

pub fn Selections.of(order: Order, lots: [Lot]) -> Selections {
  with_lots(order, [Selection { weight: 0, last: none }], lots, first_base: 0)
}

// Adds the weights that these lots make together with at least one of the packages already here.
pub fn Selections.along_with(self, order: Order, lots: [Lot]) -> Selections {
  require @all.size > 1

  with_lots(order, @all, lots, first_base: 1)
}

fn with_lots(order: Order, take all: List<Selection>, lots: [Lot], first_base: Size) -> Selections {
  for lot in lots {
    // Parts of 1, 2, 4… packages and the remainder can make up any count.
    var left = lot.count, size = 1
    while left > 0 {
      part = Lot { ..lot, count: min(size, left) }
      all = with_part(all, part, weight_of(order, [part]), first_base)
      left -= part.count
      size *= 2
    }
  }

  Selections { all }
}

// Merges in the weights that the part adds to the selections from `first_base` on. A weight that's
// already there keeps its selection, so no selection has a part twice.
fn with_part(known: [Selection], part: Lot, part_weight: Kg, first_base: Size) -> List<Selection> {
  var merged = List<Selection>(), next = 0
  for base in known[first_base..] {
    weight = base.weight + part_weight
    while known.get(next) is some(kept) and kept.weight <= weight {
      merged.push(kept)
      next += 1
    }

    if merged[merged.size - 1].weight < weight { merged.push(Selection { weight, last: part }) }
  }

  merged
}

// The position of the first selection that weighs this much or more.
pub fn Selections.first_from(self, weight: Kg) -> Size {
  @all.partition_point(selection => selection.weight < weight)
}

pub fn Selections.lots_of(self, order: Order, selection: Selection) -> List<Lot> {
  var lots = List<Lot>(), rest = selection
  while rest.last is some(part) {
    add_lot(edit lots, part)
    rest = @all[@first_from(rest.weight - weight_of(order, [part]))]
  }

  lots
}
