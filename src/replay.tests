// Plans random orders, and holds the printed text to SPEC.md and NOTES.md. printout.tests reads it,
// play_out.tests follows each porter and load through it, and judge.tests judges the choices.
import ./audit
import ./extras_model { check_extras }
import ./judge { has_moved_rests, judge }
import ./order { Order }
import ./planner
import ./play_out { play_out }
import ./printout { section }
import ./report { report }
import ./worlds { World, closing_world, dated_world, heavy_world }

fn printed_plan(world: World) -> Text {
  order = Order.read(world.order_text())
  report(audit.approve(order, planner.propose(order)))
}

// Returns the number of loads.
fn replay(world: World) -> Int {
  printed = printed_plan(world)
  loads = play_out(world, printed)
  judge(world, printed, loads)
  loads.size
}

test "the printed plan keeps every rule" (seed: u64) { _ = replay(World.of(seed)) }

// These run every time, however few seeds the test above is given.
test "the first 2,000 random orders keep every rule" { _ = replay(World.of(u64(each(0..2000)))) }

test "a plan for packages that need rests moved keeps every rule" (seed: u64) {
  _ = replay(heavy_world(seed))
}

test "the first 500 orders that need rests moved keep every rule" {
  _ = replay(heavy_world(u64(each(0..500))))
}

test "a plan keeps every rule where moved rests make a later load quick enough for a box" {
  _ = replay(heavy_world(46_517))
}

test "a plan in which chilled goods compete for the boxes keeps every rule" (seed: u64) {
  _ = replay(World.of(seed).with_few_boxes(seed))
  _ = replay(World.of(seed).with_few_boxes(seed).with_calendar(seed))
}

test "the first 1,000 orders with few boxes keep every rule" {
  seed = u64(each(0..1000))
  _ = replay(World.of(seed).with_few_boxes(seed))
}

test "a plan around a calendar keeps every rule" (seed: u64) { _ = replay(dated_world(seed)) }

test "the first 1,000 orders with a calendar keep every rule" {
  _ = replay(dated_world(u64(each(0..1000))))
}

test "the first 1,000 orders whose trail shuts for good keep every rule" {
  _ = replay(closing_world(u64(each(0..1000))))
}

test "plans keep every rule where trades make room for goods that the calendar left behind" {
  _ = replay(dated_world(each(1320, 5897, 8340, 9436, 19_811)))
}

test "a plan with both a calendar and moved rests keeps every rule" (seed: u64) {
  _ = replay(heavy_world(seed).with_calendar(seed))
}

test "a calendar that starts long after the work is done changes nothing" (seed: u64) {
  var world = dated_world(seed)
  for edit row in world.calendar {
    row.first += 9000
    row.last = row.last.map(day => day + 9000)
  }

  expect printed_plan(world) == printed_plan(World.of(seed))
}

test "random calendars often change the plan, and often leave goods behind" {
  plans = List.filled_by(200, seed => printed_plan(dated_world(u64(seed))))
  expect plans.count(printed => printed.contains("the calendar leaves")) > 30
  expect List
      .filled_by(200, seed => plans[seed] != printed_plan(World.of(u64(seed))))
      .count(differs => differs)
    > 100
}

fn replay_with_extras(plain: World, seed: u64) {
  world = plain.with_extras(seed)
  check_extras(plain, printed_plan(plain), world, printed_plan(world))
}

fn plain_worlds(seed: u64) -> List<World> { [World.of(seed), dated_world(seed), heavy_world(seed)] }

test "extras take the first room there is, and change nothing else" (seed: u64) {
  for world in plain_worlds(seed) { replay_with_extras(world, seed) }
}

test "extras take the first room there is in the first 200 orders of each kind" {
  seed = u64(each(0..200))
  for world in plain_worlds(seed) { replay_with_extras(world, seed) }
}

test "random extras often go, often need a later load, and often find loads with no room" {
  plans = List.filled_by(200, seed => printed_plan(World.of(u64(seed)).with_extras(u64(seed))))
  sent = plans.map(printed => section(printed, "ARRIVALS").filter(row => row[1] == "extra"))
  expect sent.count(rows => not rows.is_empty()) > 100
  expect sent.count(rows => rows.any(row => row[5] != rows[0][5])) > 30
  expect plans.count(printed => printed.contains("no load can take") and printed.contains("LOADS"))
    > 30
}

test "most random orders have something to replay" {
  var busy = 0
  for seed in 0..200 {
    if replay(World.of(u64(seed))) > 1 { busy += 1 }
  }

  expect busy > 100
}

test "most of the heavy orders have a rest moved" {
  var moved = 0
  for seed in 0..100 {
    world = heavy_world(u64(seed))
    loads = play_out(world, printed_plan(world))
    if loads.any(load => has_moved_rests(world, load)) { moved += 1 }
  }

  expect moved > 50
}

test "random orders meet every reason for staying behind, and often send chilled goods" {
  plans = List.filled_by(200, seed => printed_plan(World.of(u64(seed))))
  for reason in [
    "can't cover", "heavy:", "its box:", "is big enough", "is in use", "quick enough",
  ] {
    expect plans.any(printed => printed.contains(reason))
  }

  expect plans.count(printed => printed.contains("cold hours")) > 40
}
