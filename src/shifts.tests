// Turns the program's trips into the relay model's shifts. It's kept out of that model, which
// shares nothing with the program.
import ./plan { Trip }
import ./relay_model { Shift }

pub fn shifts_of(trips: [Trip]) -> List<Shift> {
  trips.flat_map(trip => {
    List.filled_by(trip.days.size, at => {
      (from, to) = (Int(trip.days[at].from), Int(trip.days[at].to))
      Shift { porter: Int(trip.porter), day: trip.first_day + at, from, to }
    })
  })
}
