// Judges whether loads are even, by trying every other way to share the loose packages of any two.
// It shares nothing with the program.

// `loose` has each package's grams, and whether it may be delayed.
pub data Pile { grams: Int, room: Int, arrival: Int, loose: List<(Int, Bool)> }

// The weight of every set of packages that could go from one load to another.
fn movable_weights(from: Pile, to: Pile) -> Set<Int> {
  var weights = Set.of([0])
  for (grams, may_wait) in from.loose {
    if may_wait or to.arrival <= from.arrival {
      weights.extend(weights.map(weight => weight + grams))
    }
  }

  weights
}

// How far apart two shares would be, times both rooms, with some grams moved from `a` to `b`.
fn apart(a: Pile, b: Pile, moved: Int) -> Int {
  ((a.grams - moved) * b.room - (b.grams + moved) * a.room).abs()
}

// Any two loads are within 2 points, or else are as close as their packages allow.
pub fn check_evenness(piles: [Pile]) {
  for at, a in piles {
    for b in piles[..at] {
      if 100 * apart(a, b, 0) <= 2 * a.room * b.room { continue }
      returnable = movable_weights(b, a)
      for given in movable_weights(a, b) {
        for returned in returnable {
          moved = given - returned
          if 0 < a.grams - moved <= a.room and 0 < b.grams + moved <= b.room {
            expect apart(a, b, moved) >= apart(a, b, 0)
          }
        }
      }
    }
  }
}
