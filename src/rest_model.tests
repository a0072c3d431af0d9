// Judges where a trip's rests fall, by trying every other placing. It shares nothing with the
// program.

// One day of a trip. `in_camp` is about the night that follows it.
pub data Entry { is_rest: Bool, has_load: Bool, in_camp: Bool }

// Each rest on the way is named by the number of walking days before it.
data Placing { rests: List<Int> = [], in_camp: Int = 0, with_load: Int = 0 }

fn Placing.with_rest(self, walks: [Entry], done: Int) -> Placing {
  is_holding = walks[done - 1].has_load and walks[done].has_load
  Placing {
    rests: @rests + [done],
    in_camp: @in_camp + if walks[done - 1].in_camp { 1 } else { 0 },
    with_load: @with_load + if is_holding { 1 } else { 0 },
  }
}

fn Placing.put_down_day(self, walks: [Entry]) -> Int {
  last = walks.find_last_where(walk => walk.has_load) else panic("a trip has a load")
  last + 1 + @rests.count(done => done <= last)
}

// Every way to finish `begun` that has no more rests in a camp or with the load than `taken`.
fn rivals(walks: [Entry], limit: Int, taken: Placing, begun: Placing) -> List<Placing> {
  if begun.in_camp > taken.in_camp or begun.with_load > taken.with_load { return [] }
  start = begun.rests.last() else 0
  var found = List<Placing>()
  if walks.size - start <= limit { found.push(begun) }
  for done in start + 1..min(start + limit + 1, walks.size) {
    found.append(rivals(walks, limit, taken, begun.with_rest(walks, done)))
  }

  found
}

// The placing that a trip has to match or better: rest before a load that can't be carried in one
// go, at the last roof before a camp that would need a rest, and otherwise at the limit.
fn cautious(walks: [Entry], limit: Int) -> Placing {
  var placing = Placing {}
  for done in 1..walks.size {
    left = limit - (done - (placing.rests.last() else 0))
    reachable = walks[done..].first_items(left)
    is_picking_up = walks[done].has_load and not walks[done - 1].has_load
    if left == 0
        or (is_picking_up and walks.count(walk => walk.has_load) > left)
        or (not walks[done - 1].in_camp and reachable.all(walk => walk.in_camp)) {
      placing = placing.with_rest(walks, done)
    }
  }

  placing
}

fn placing_of(days: [Entry]) -> Placing {
  walks = days.filter(day => not day.is_rest)
  var taken = Placing {}
  for at, day in days[..days.size - 1] {
    if day.is_rest { taken = taken.with_rest(walks, at - taken.rests.size) }
  }

  taken
}

// Here and below, `days` runs from leaving home to the rest day there.
pub fn rests_of(days: [Entry]) -> List<Int> { placing_of(days).rests }

pub fn check_rests(days: [Entry], limit: Int) {
  walks = days.filter(day => not day.is_rest)
  taken = placing_of(days)
  for rival in rivals(walks, limit, taken, Placing {}) {
    // The trip doesn't lose a day.
    expect taken.put_down_day(walks) <= rival.put_down_day(walks)

    // If it's only as good as the rival, none of its rests is earlier.
    if rival.put_down_day(walks) == taken.put_down_day(walks) {
      expect (rival.in_camp, rival.with_load) == (taken.in_camp, taken.with_load)
      expect taken.rests.size <= rival.rests.size
      expect every at, done in taken.rests { done >= rival.rests[at] }
    }
  }

  // The early rests that do some good are kept.
  benchmark = cautious(walks, limit)
  expect taken.with_load <= benchmark.with_load and taken.in_camp <= benchmark.in_camp
  expect taken.put_down_day(walks) <= benchmark.put_down_day(walks)
}

// The lowest is the one to choose.
fn Placing.rank(self, walks: [Entry]) -> (Int, Int, Int, Int, Int) {
  (@in_camp, @with_load, @put_down_day(walks), @rests.size, -@rests.sum())
}

fn usual(walks: [Entry], limit: Int) -> Placing {
  rivals(walks, limit, cautious(walks, limit), Placing {}).min_by(placing => placing.rank(walks))
    else panic("the cautious placing is one of them")
}

// Where NOTES.md puts the rests of a trip with these walking days.
pub fn best_rests(walks: [Entry], limit: Int) -> List<Int> { usual(walks, limit).rests }

// Every placing that they may be moved to for a heavy package, with the best first.
pub fn allowed_rests(walks: [Entry], limit: Int) -> List<List<Int>> {
  most = Placing { in_camp: usual(walks, limit).in_camp, with_load: walks.size }
  rivals(walks, limit, most, Placing {})
    .sorted_by(placing => placing.rank(walks))
    .map(placing => placing.rests)
}
