// A finished plan, and what can be read from it. Days count from 1, and night n follows day n.
import ./cargo { Cargo, Lot }
import ./itinerary { Day }
import ./order { Order, PorterId }
import ./trail { PlaceId }
import ./units { Kg }

pub data Trip { porter: PorterId, first_day: Int, days: List<Day> }

// A load stays packed from the road end to the hospital. Its trips are in the order of the relay.
pub data Load { cargo: Cargo, trips: List<Trip> }

pub type Reason =
  | no_relay             // The porters can't cover every stage between them.
  | too_heavy(most: Kg)  // This is the heaviest load that can go the whole way.
  | no_box
  | boxes_used_up
  | too_slow
  | out_of_time  // A relay could take it, if it weren't for the calendar.
  | no_room      // It's an extra, and no load has room for it.

pub data Unsent { lot: Lot, reason: Reason }
pub data Plan { loads: List<Load> = [], unsent: List<Unsent> = [] }

pub fn Plan.unsent_count(self) -> Int { @unsent.sum(left => left.lot.count) }

pub fn Trip.last_day(self) -> Int { @first_day + @days.size - 1 }

// The positions in `days` of the first and last days with the load.
fn Trip.pick_up(self) -> Size {
  @days.find_where(day => day.has_load) else panic("it has a load")
}

fn Trip.put_down(self) -> Size {
  @days.find_last_where(day => day.has_load) else panic("it has a load")
}

pub fn Trip.pick_up_day(self) -> Int { @first_day + @pick_up() }
pub fn Trip.put_down_day(self) -> Int { @first_day + @put_down() }
pub fn Trip.pick_up_place(self) -> PlaceId { @days[@pick_up()].from }
pub fn Trip.put_down_place(self) -> PlaceId { @days[@put_down()].to }

pub fn Load.departure(self) -> Int { @trips[0].pick_up_day() }
pub fn Load.arrival(self) -> Int { @trips[@trips.size - 1].put_down_day() }

// The morning on which a box's cold life starts.
pub fn packing_day(order: Order, departure: Int) -> Int {
  if order.terms.has_fridge { departure } else { 1 }
}

// How much of a box's cold life a journey uses. The day of arrival counts in full.
pub fn cold_hours_used(order: Order, departure: Int, arrival: Int) -> Int {
  // A box is never counted as colder than it is, and without a fridge, waiting counts too.
  claim if departure >= 1 { result >= 24 * (arrival - departure + 1) }
  claim if not order.terms.has_fridge { result == 24 * arrival }

  24 * (arrival - packing_day(order, departure) + 1)
}

pub fn Load.cold_hours(self, order: Order) -> Int {
  cold_hours_used(order, @departure(), @arrival())
}

// The lodge where a porter needs a bed after this day, if any.
pub fn lodge_for_night(order: Order, porter: PorterId, day: Day) -> PlaceId? {
  if day.to != order.porters[porter].home and order.trail.has_lodge(day.to) { day.to } else { none }
}
