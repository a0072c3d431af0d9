// Works out where each extra should ride, from the printed plan for the same order without them. It
// shares nothing with the program.
import ./play_out { play_out }
import ./printout { Bundle, table_rows }
import ./worlds { Ware, World }

// Puts each package of an extra in the first load to arrive whose porters can all take it, going by
// their printed journeys. Returns how many are left over.
fn model_extra(edit loads: List<Bundle>, item: Int, ware: Ware) -> Int {
  var taken = List.filled(loads.size, 0)
  for _ in 0..ware.count {
    with_room = List
      .filled_by(loads.size, at => at)
      .filter(at => loads[at].grams + (taken[at] + 1) * ware.weight <= loads[at].room())
    first = with_room.min_by(at => (loads[at].arrival(), at)) else break
    taken[first] += 1
  }

  for at, edit load in loads {
    if taken[at] == 0 { continue }
    load.spare = load.room() - load.grams - taken[at] * ware.weight
    load.grams += taken[at] * ware.weight
    load.wares.push((item, taken[at]))
  }

  ware.count - taken.sum()
}

// The rows of ARRIVALS for one extra.
fn extra_arrivals(loads: [Bundle], item: Int, ware: Ware) -> List<Text> {
  var days = Map<Int, (Int, List<Text>)>()
  for at, load in loads {
    (_, count) = load.wares.first_where(((other, _)) => other == item) else continue
    edit day = days.get_or_insert(load.arrival(), (0, []))
    day.0 += count
    day.1.push("{at + 1}")
  }

  days.keys().sorted().map(day => {
    "I{item} extra {days[day].0} of {ware.count} {day} {days[day].1.join(", ")}"
  })
}

// The plan with extras is the one without, down to each porter's days, with just them added.
// `world` is `plain` with the extras, and each is followed by its printed plan.
pub fn check_extras(plain: World, before: Str, world: World, printed: Str) {
  var loads = play_out(plain, before)
  var unsent = table_rows(before, "NOT SENT"), arrivals = table_rows(before, "ARRIVALS")
  for item in plain.wares.size..world.wares.size {
    left = model_extra(edit loads, item, world.wares[item])
    if left > 0 { unsent.push("I{item} extra {left} no load can take it") }
    arrivals.append(extra_arrivals(loads, item, world.wares[item]))
  }

  expect play_out(world, printed) == loads
  expect table_rows(printed, "NOT SENT") == unsent
  expect table_rows(printed, "ARRIVALS") == arrivals
}
