// A plan while it's being made. Its loads know what the planner needs to repack them, which the
// finished plan leaves out, so that the audit has to work everything out for itself.
import ./cargo { Cargo, PackedBox, SpareBoxes }
import ./order { Order }
import ./plan { Load, Plan, Trip, Unsent }
import ./units { Kg }

// Once a load is booked, only its cargo changes.
pub data DraftLoad {
  cargo: Cargo,
  trips: List<Trip>,
  arrival: Int,
  cold_hours: Int,        // how long a box has to last, to go in this load
  room: Kg,               // the most that all of its porters can take
  rests_moved_above: Kg,  // Its rests were moved for packages above this weight, or else it's 0.
}

pub fn DraftLoad.spare_room(self, order: Order) -> Kg { @cargo.spare_room(order, @room) }

// Only the methods here put a box in a load or take one out, since they count the spare ones.
pub type Draft {
  pub loads: List<DraftLoad> = [],
  pub unsent: List<Unsent> = [],
  pub readonly spare_boxes: SpareBoxes,
}

pub fn Draft.new(order: Order) -> Draft {
  Draft { spare_boxes: SideTable.filled_by(order.boxes, box => box.count) }
}

pub fn Draft.add_load(edit self, take load: DraftLoad) {
  for box in load.cargo.boxes { @spare_boxes[box.kind] -= 1 }
  @loads.push(load)
}

pub fn Draft.add_box(edit self, at: Size, take box: PackedBox) {
  @spare_boxes[box.kind] -= 1
  @loads[at].cargo.boxes.push(box)
}

pub fn Draft.replace_cargo(edit self, at: Size, take cargo: Cargo) {
  for box in @loads[at].cargo.boxes { @spare_boxes[box.kind] += 1 }
  for box in cargo.boxes { @spare_boxes[box.kind] -= 1 }
  @loads[at].cargo = cargo
}

// The positions of the loads that are wanted, with the first to arrive first, or the
// lowest-numbered one on a tie.
pub fn by_arrival(loads: [DraftLoad], is_wanted: fn(DraftLoad) -> Bool) -> List<Size> {
  var positions = List<Size>()
  for at, load in loads {
    if is_wanted(load) { positions.push(at) }
  }

  positions.sort_by(at => loads[at].arrival)
  positions
}

pub fn Draft.to_plan(self) -> Plan {
  claim result.unsent == @unsent and result.loads.size == @loads.size
  claim every at, load in result.loads {
    load.cargo == @loads[at].cargo and load.trips == @loads[at].trips
  }

  Plan { loads: @loads.map(load => Load { cargo: load.cargo, trips: load.trips }), unsent: @unsent }
}
