// Chooses where a trip's rest days fall, by dividing its walking days into stints.
import ./order { PositiveCount }

// A trip's walking days. A rest "at" a position comes just before that day's walk.
pub data Route {
  starts_in_camp: List<Bool>,
  pick_up: Size,  // the positions of the first and last days with the load
  put_down: Size,
}

// Whether food is sold on a walking day's morning, and how many rations the porter could carry that
// day on top of those for walking.
pub data Pack { can_buy: Bool, spare_rations: Size }

// What counts against some rests, gravest first.
data Cost { in_camp: Int = 0, with_load: Int = 0, before_put_down: Int = 0 }

Cost is Ordered

// The best way to finish a trip after a rest, and the length of its first stint.
data Finish { cost: Cost, stint: Int }

spec fn is_within(finish: Finish?, limit: Int) -> Bool {
  if finish is some(found) { found.stint <= limit } else { true }
}

// 1 if a rest at this position is one with the load, and otherwise 0.
fn Route.rests_with_load(self, at: Int) -> Int {
  if @pick_up < at <= @put_down { 1 } else { 0 }
}

fn Route.plus_rest(self, cost: Cost, at: Int) -> Cost {
  Cost {
    in_camp: cost.in_camp + if @starts_in_camp[at] { 1 } else { 0 },
    with_load: cost.with_load + @rests_with_load(at),
    before_put_down: cost.before_put_down + if at <= @put_down { 1 } else { 0 },
  }
}

// How many days the porter walks before each rest. It's the cheapest placing that stays within the
// allowance of rests with the load.
pub fn Route.stints(self, limit: PositiveCount) -> List<Int> {
  claim every stint in result { stint <= limit }

  @cheapest(limit, @allowance(limit), (_, at, left) => left - @rests_with_load(at))
    else panic("the allowance is enough for some placing")
}

// The cheapest placing whose rests need no more rations than there's room for, with a pack for each
// walking day. Returns none if there's no such placing, or it has more rests in a camp than usual.
pub fn Route.stints_within(self, limit: PositiveCount, packs: [Pack]) -> List<Int>? {
  claim if result is some(stints) {
    every stint in stints { stint <= limit }
  }

  // Nobody rests twice on one morning.
  most = packs.split_where(pack => pack.can_buy).map(bare => bare.size).max() else 0
  stints = try @cheapest(limit, most, (from, at, left) => rations_left(packs, from, at, left, most))
  if @rests_in_camp(stints) <= @rests_in_camp(@stints(limit)) { stints } else { none }
}

// How many more rests could have a ration before the next shop, after walking from `from` and
// resting at `at`. Each of those rations is carried on every day since the last shop.
fn rations_left(packs: [Pack], from: Size, at: Size, before: Int, most: Int) -> Int {
  var left = before
  for pack in packs[from..at] {
    left = min(if pack.can_buy { most } else { left }, pack.spare_rations)
  }

  if packs[at].can_buy { left } else { left - 1 }
}

fn Route.rests_in_camp(self, stints: [Int]) -> Int {
  var at = 0, count = 0
  for stint in stints {
    if @starts_in_camp[at] { count += 1 }
    at += stint
  }

  count
}

// The cheapest placing that stays within a budget, and among equals, the one whose rests fall
// latest. `spend(from, at, left)` is what's left after a stint and its rest, and is at most
// `budget`.
fn Route.cheapest(
  self,
  limit: PositiveCount,
  budget: Size,
  spend: fn(Size, Size, Int) -> Int,
) -> List<Int>? {
  claim if result is some(stints) {
    every stint in stints { stint <= limit }
  }

  // finishes[from][n] sets out rested at `from`, with n of the budget left.
  size = @starts_in_camp.size
  var finishes = List.filled(size, List<Finish?>())
  for from in reverse 0..size {
    invariant every row in finishes {
      every entry in row { is_within(entry, limit) }
    }

    finishes[from] = List.filled_by(budget + 1, n => {
      @best_finish(finishes, from, limit, at => spend(from, at, n))
    })
  }

  var stints = List<Int>(), from = 0, left: Int = budget
  while from < size {
    stint = (try finishes[from][left]).stint
    stints.push(stint)
    if from + stint < size { left = spend(from, from + stint, left) }
    from += stint
  }

  stints
}

fn Route.best_finish(
  self,
  finishes: [List<Finish?>],
  from: Size,
  limit: PositiveCount,
  left_after_rest: fn(Size) -> Int,
) -> Finish? {
  claim is_within(result, limit)

  to_go = @starts_in_camp.size - from
  if to_go <= limit { return Finish { cost: Cost {}, stint: to_go } }

  var best: Finish? = none
  for stint in reverse 1..=limit {
    at = from + stint
    left = left_after_rest(at)
    if left < 0 { continue }
    later = finishes[at][left] else continue
    cost = @plus_rest(later.cost, at)
    if best is some(rival) and rival.cost <= cost { continue }
    best = Finish { cost, stint }
  }

  best
}

// The most rests that a trip may take with the load, which uses up cold life. A cautious porter
// takes this many: one who rests before a load that they can't carry in one go, and at the last
// roof before a camp that they'd have to rest in. It only binds where the road end is a camp, since
// the cheapest placing could otherwise trade the rest there for one more with the load.
fn Route.allowance(self, limit: PositiveCount) -> Size {
  var with_load = 0, walked = 0
  for at, in_camp in @starts_in_camp {
    to_put_down = if at == @pick_up { @put_down - at + 1 } else { 1 }
    to_next_roof = if in_camp { 1 } else { @days_to_next_roof(at) }
    if walked + max(to_put_down, to_next_roof) > limit {
      with_load += @rests_with_load(at)
      walked = 0
    }

    walked += 1
  }

  with_load
}

// The last day ends at home, which has a roof.
fn Route.days_to_next_roof(self, at: Size) -> Int {
  (@starts_in_camp[at + 1..].find(false) else @starts_in_camp.size - at - 1) + 1
}
