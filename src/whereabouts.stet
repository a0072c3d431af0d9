// Where the packages are each night. Night n follows day n.
import ./audit { Approved }
import ./order { Order, PorterId }
import ./plan { Load, Trip }
import ./rules { pick_up_date, put_down_date }
import ./trail { PlaceId }

pub type Whereabouts =
  | at_road_end
  | with_porter(PorterId, PlaceId)
  | with_lodge_keeper(PlaceId)
  | delivered

// What each case means, going only by the porters' days.
pub spec fn is_at(order: Order, load: Load, night: Int, spot: Whereabouts) -> Bool {
  trips = load.trips
  is_in = every trip in trips { put_down_date(trip) <= night }
  match spot {
    :at_road_end => every trip in trips { night < pick_up_date(trip) }
    :with_porter(porter, place) => not is_in and any trip in trips {
      trip.porter == porter and sleeps_with_load(trip, night, place)
    }
    :with_lodge_keeper(place) => rules.lodge_at(order, place) is not none
      and any at in 1..trips.size {
        rules.puts_down_at(trips[at - 1], place)
          and put_down_date(trips[at - 1]) < night < pick_up_date(trips[at])
      }
    :delivered => is_in
  }
}

pub spec fn sleeps_with_load(trip: Trip, night: Int, place: PlaceId) -> Bool {
  trip.days.get(night - trip.first_day) is some(day) and day.has_load and day.to == place
}

// Rule 4: on any night, each load is in exactly one place. An approved plan also has each package
// in exactly one load, or else lists it as staying at the road end.
pub proof fn is_in_exactly_one_place(approved: Approved, load: Load, night: Int) {
  require approved.plan.loads.has(load)
  claim any spot: Whereabouts { is_at(approved.order, load, night, spot) }
  claim every one: Whereabouts {
    every other: Whereabouts {
      if is_at(approved.order, load, night, one) and is_at(approved.order, load, night, other) {
        one == other
      }
    }
  }

  is_somewhere(approved.order, load, night)
  rules.trips_are_in_order(approved.order, load)
}

proof fn is_somewhere(order: Order, load: Load, night: Int) {
  require rules.reaches_hospital(order, load)
  claim any spot: Whereabouts { is_at(order, load, night, spot) }

  rules.trips_are_in_order(order, load)
  prove is_at(order, load, night, :at_road_end)
    or any trip in load.trips { pick_up_date(trip) <= night }
  if load.trips.find_last_where(trip => pick_up_date(trip) <= night) is some(at) {
    trip = load.trips[at]
    if night <= put_down_date(trip) {
      prove is_at(order, load, night, :delivered)
        or is_at(
          order,
          load,
          night,
          :with_porter(trip.porter, trip.days[night - trip.first_day].to),
        )
    } else if at + 1 < load.trips.size {
      prove is_at(order, load, night, :with_lodge_keeper(trip.days[rules.last_loaded(trip)].to))
    }
  }
}

pub fn whereabouts(order: Order, load: Load, night: Int) -> Whereabouts {
  proved require rules.reaches_hospital(order, load)
  claim is_at(order, load, night, result)

  proof rules.trips_are_in_order(order, load)
  if night >= load.arrival() { return :delivered }
  at = load.trips.find_last_where(trip => trip.pick_up_day() <= night) else return :at_road_end
  trip = load.trips[at]
  if night > trip.put_down_day() {
    prove at + 1 < load.trips.size and night < pick_up_date(load.trips[at + 1])
    return :with_lodge_keeper(trip.put_down_place())
  }

  :with_porter(trip.porter, trip.days[night - trip.first_day].to)
}

// Where each load is on one night, and how many packages that leaves at each end and between them.
pub data Night { spots: List<Whereabouts>, at_road_end: Int, on_trail: Int, delivered: Int }

spec fn packages_at(order: Order, loads: [Load], night: Int, spot: Whereabouts) -> Int {
  loads.sum(load => if is_at(order, load, night, spot) {
    rules.package_count(load.cargo)
  } else {
    0
  })
}

pub fn Night.of(approved: Approved, night: Int) -> Night {
  spec loads = approved.plan.loads
  claim result.spots.size == loads.size
  claim every at, load in loads { is_at(approved.order, load, night, result.spots[at]) }
  claim result.at_road_end
    == packages_at(approved.order, loads, night, :at_road_end)
      + approved.plan.unsent.sum(left => left.lot.count)
  claim result.delivered == packages_at(approved.order, loads, night, :delivered)

  // No package is missing, or counted twice.
  claim result.at_road_end + result.on_trail + result.delivered
    == approved.order.items.sum(item => item.count)

  order = approved.order
  var spots = List<Whereabouts>()
  var at_road_end = approved.plan.unsent_count()
  var on_trail = 0
  var delivered = 0
  for at, load in approved.plan.loads {
    invariant spots.size == at
    invariant every done in 0..at { is_at(order, loads[done], night, spots[done]) }
    invariant at_road_end
      == packages_at(order, loads[..at], night, :at_road_end)
        + approved.plan.unsent.sum(left => left.lot.count)
    invariant delivered == packages_at(order, loads[..at], night, :delivered)
    invariant at_road_end + on_trail + delivered
      == loads[..at].sum(done => rules.package_count(done.cargo))
        + approved.plan.unsent.sum(left => left.lot.count)

    spot = whereabouts(order, load, night)
    proof is_in_exactly_one_place(approved, load, night)
    prove is_at(order, load, night, :at_road_end) == (spot is :at_road_end)
    prove is_at(order, load, night, :delivered) == (spot is :delivered)
    count = load.cargo.package_count()
    match spot {
      :at_road_end => at_road_end += count
      :with_porter(_, _) | :with_lodge_keeper(_) => on_trail += count
      :delivered => delivered += count
    }

    spots.push(spot)
  }

  Night { spots, at_road_end, on_trail, delivered }
}
