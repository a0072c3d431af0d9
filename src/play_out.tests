// Plays out a printed plan day by day, and checks that it's safe and that its sums are right. It
// uses none of the program's own rules or sums.
import ./printout {
  Bundle, Leg, boxes_used, kg_text, number, number_or_zero, read_loads, section, thousandths,
}
import ./relay_model { Shift }
import ./rest_model { Entry }
import ./trip_model { agreed }
import ./worlds { World }

// Follows the porters and checks the printed sums. Returns the loads as they were carried.
pub fn play_out(world: World, printed: Str) -> List<Bundle> {
  var loads = read_loads(world, printed)
  travelers = walk_journeys(world, printed, edit loads)
  check_payroll(world, printed, travelers)
  check_overview(world, printed, loads)
  check_nights(world, printed, loads)
  check_packages(world, printed, loads)
  loads
}

// One porter, partway through their journey. Pay is in thousandths.
data Traveler {
  porter: Int,
  place: Int,
  day: Int = 0,
  walked: Int = 0,
  rations: Int = 0,
  trips: Int = 0,
  days: Int = 0,
  carrying: Int = 0,
  food: Int = 0,
  beds: Int = 0,
  trip: List<Entry> = [],  // the days so far of the trip that they're on
  shifts: List<Shift> = [],
  load: Int = 0,
}

fn Traveler.live_day(
  edit self,
  world: World,
  row: [Str],
  edit loads: List<Bundle>,
  edit guests: Map<(Int, Int), Int>,
) {
  [day, first, _, last, load, load_kg, bought, rations, total, limit, night] =
    row else panic("a day's row")
  walker = world.walkers[@porter]
  is_rest = first == "Rest"
  to = number(last)
  expect number(day) == @day + 1 or (number(day) > @day and @place == walker.home and @walked == 0)
  expect @place == if is_rest { to } else { number(first) }
  @day = number(day)
  expect world.allows(@porter, @place, to, @day)
  @walked = if is_rest { 0 } else { @walked + 1 }
  expect @walked <= world.max_walking_days

  has_shop = @place == walker.home or world.villages[@place].inn?.sells_food == true
  expect has_shop or bought == "-"
  @rations += number_or_zero(bought)
  @days += 1
  @food += world.ration_price * number_or_zero(bought) * 1000
  expect @rations == number_or_zero(rations)

  stage = max(@place, to)
  if not is_rest {
    expect world.villages[stage].joins == min(@place, to)
    grams = if load == "-" { 0 } else { loads[number(load) - 1].grams }
    carried = walker.gear + @rations * world.ration + grams
    expect carried <= agreed(world, @porter, stage) and agreed(world, @porter, stage) > 0
    expect carried == thousandths(total) and agreed(world, @porter, stage) == thousandths(limit)
    if load != "-" {
      edit bundle = loads[number(load) - 1]
      spare = agreed(world, @porter, stage) - carried
      bundle.spare = min(bundle.spare else spare, spare)
    }

    @carrying += (grams * world.villages[stage].per_kg).round_up(10)
  }

  if not (if is_rest { has_shop } else { world.villages[stage].stage_has_food }) { @rations -= 1 }
  expect @rations >= 0

  if load != "-" {
    expect thousandths(load_kg) == loads[number(load) - 1].grams
    expect not loads[number(load) - 1].nights.has(@day)
    loads[number(load) - 1].nights[@day] = (@porter, @place, to)
    @load = number(load)
  }

  @shifts.push(Shift { porter: @porter, day: @day, from: @place, to })
  @place = to
  if to != walker.home and world.villages[to].inn is some(inn) {
    guests.increment((to, @day))
    expect guests[(to, @day)] <= inn.beds - world.beds_booked(to, @day)
    @beds += inn.price * 1000
  }

  in_camp = to != walker.home and world.villages[to].inn is none
  expect night == if to == walker.home { "home" } else if in_camp { "camp" } else { "lodge" }
  @trip.push(Entry { is_rest, has_load: load != "-", in_camp })
  if is_rest and to == walker.home and load == "-" and @trip.any(entry => entry.has_load) {
    loads[@load - 1].legs.push(@leg(loads[@load - 1]))
    @trips += 1
    @trip.clear()
    loads[@load - 1].shifts.extend(@shifts)
    @shifts.clear()
  }
}

// The trip that the porter has just finished.
fn Traveler.leg(self, load: Bundle) -> Leg {
  carried = @shifts.filter_map(shift => load.nights.get(shift.day)).filter(day => day.0 == @porter)
  Leg {
    porter: @porter,
    from: carried[0].1,
    to: carried[carried.size - 1].2,
    days: @trip,
    shifts: @shifts,
  }
}

// The numbers in a row of the payroll, all in thousandths.
fn Traveler.payroll(self, world: World) -> List<Int> {
  pay: List<Int> = [world.wage * @days * 1000, @carrying, @food, @beds]
  [@trips * 1000, @days * 1000] + pay + [pay.sum()]
}

fn walk_journeys(world: World, printed: Str, edit loads: List<Bundle>) -> List<Traveler> {
  var guests = Map<(Int, Int), Int>(), travelers = List<Traveler>()
  for row in section(printed, "JOURNEYS") {
    if row is [name, "of", ..] {
      travelers.push(Traveler { porter: number(name), place: world.walkers[number(name)].home })
      continue
    }

    edit traveler = travelers.last() else panic("a journey starts with its porter")
    match row {
      ["Day", ..] => {}
      ["Pay:", pay, _, days, _] => {
        expect traveler.place == world.walkers[traveler.porter].home and traveler.walked == 0
        expect traveler.rations == 0 and traveler.payroll(world).last() == thousandths(pay)
        expect traveler.trip.is_empty() and traveler.days == number(days)
      }
      else => traveler.live_day(world, row, edit loads, edit guests)
    }
  }

  travelers
}

fn check_payroll(world: World, printed: Str, travelers: [Traveler]) {
  expect travelers.map(traveler => traveler.porter) == List.filled_by(world.walkers.size, at => at)
  due = travelers.map(traveler => traveler.payroll(world))
  everyone = List.filled_by(7, column => due.sum(row => row[column]))
  rows = section(printed, "PAY")[1..]
  expect rows.map(row => Text(row[0])) == travelers.map(each => "P{each.porter}") + ["Everyone"]
  expect rows.map(row => row[1..].map(thousandths)) == due + [everyone]
}

// Follows a load from the road end, and returns its line for each night on the trail.
fn follow(world: World, load: Bundle, load_number: Int) -> List<(Int, Text)> {
  departure = load.departure()
  count = load.wares.sum(((_, count)) => count).with_noun("package")
  var lines = List<(Int, Text)>(), place = 0, holder = "the road end"
  for day in departure..=load.arrival() {
    var keeper = "the lodge keeper"
    var next_place = place
    if load.nights.get(day) is some((porter, from, to)) {
      expect from == place
      (keeper, next_place) = ("P{porter}", to)
    }

    if day > departure and keeper != holder { expect world.villages[place].inn is not none }
    (holder, place) = (keeper, next_place)
    if day < load.arrival() {
      lines.push((day, "Load {load_number} ({count}) is at V{place} with {holder}."))
    }
  }

  expect place == world.hospital
  expect load.grams > 0
  for box in load.boxes {
    expect load.keeps_cold(world, world.coolers[box.kind])
    expect 0 < box.grams <= world.coolers[box.kind].holds
  }

  lines
}

fn check_nights(world: World, printed: Str, loads: [Bundle]) {
  on_trail = List.filled_by(loads.size, at => follow(world, loads[at], at + 1))
  total = world.wares.sum(ware => ware.count)
  var expected = List<Text>()
  for night in 1..=(loads.map(load => load.arrival()).max() else 0) {
    var lines = List<Text>(), moving = 0, delivered = 0
    for at, load in loads {
      count = load.wares.sum(((_, count)) => count)
      if night >= load.arrival() { delivered += count }
      (_, line) = on_trail[at].first_where(((day, _)) => day == night) else continue
      lines.push(line)
      moving += count
    }

    waiting = "{total - moving - delivered} at V0"
    expected.push(
      "Night {night}: {waiting}, {moving} on the trail, {delivered} at V{world.hospital}"
    )
    expected.append(lines)
  }

  expect section(printed, "NIGHTS")
      .map(row => row.join(" "))
      .filter(line => not line.starts_with("Each"))
    == expected
}

// What's said of a load beside its goods: its weight and arrival, its boxes and its legs.
fn describe(world: World, load: Bundle, load_number: Int) -> List<Text> {
  var lines: List<Text> = [
    "Load {load_number}: {kg_text(load.grams)} kg, arrives on day {load.arrival()}",
  ]
  packed = if world.has_fridge { load.departure() } else { 1 }
  for box in load.boxes {
    hours = "{(load.arrival() - packed + 1) * 24} of {world.coolers[box.kind].hours} cold hours"
    lines.push("B{box.kind}, packed on day {packed}, uses {hours}:")
  }

  // A porter rests at home between two legs, so a leg is a run of days with one porter.
  var first = load.departure()
  for day in load.nights.keys().sorted() {
    (porter, _, to) = load.nights[day]
    if load.nights.get(day - 1)?.0 != porter { first = day }
    if load.nights.get(day + 1)?.0 == porter { continue }
    lines.push(
      "P{porter} takes it from V{load.nights[first].1} on day {first} to V{to} on day {day}."
    )
  }

  lines
}

fn check_overview(world: World, printed: Str, loads: [Bundle]) {
  expect section(printed, "LOADS").filter(row => row[1] != "x").map(row => row.join(" "))
    == List.filled_by(loads.size, at => describe(world, loads[at], at + 1)).flat_map(lines => lines)

  wares = loads.flat_map(load => load.wares)
  sent = wares.sum(((_, count)) => count)
  unsent = world.wares.sum(ware => ware.count) - sent
  var summary: List<Text> = ["From V0 to V{world.hospital} is {world.hospital.with_noun("stage")}."]
  if loads.map(load => load.arrival()).max() is some(arrival)
      and loads.flat_map(load => load.shifts).map(shift => shift.day).max() is some(last_day) {
    kg = kg_text(wares.sum(((item, count)) => world.wares[item].weight * count))
    summary.push("Sent: {sent.with_noun("package")}, {kg} kg, in {loads.size.with_noun("load")}.")
    summary.push(
      "The last load arrives on day {arrival}. Everyone is home and rested after day {last_day}."
    )
  } else {
    summary.push("Nothing can be sent.")
  }

  if unsent > 0 { summary.push("Not sent: {unsent.with_noun("package")}.") }
  expect section(printed, "SUMMARY").map(row => row.join(" ")) == summary
}

fn check_packages(world: World, printed: Str, loads: [Bundle]) {
  var counts = List.filled(world.wares.size, 0), arrivals = Map<(Int, Int), Int>()
  for load in loads {
    for (item, count) in load.wares {
      counts[item] += count
      arrivals.get_or_insert((item, load.arrival()), 0) += count
    }
  }

  rows = section(printed, "ARRIVALS").filter(row => row[0] != "Item")
  expect rows.size == arrivals.size
  expect Map.of(rows, row => ((number(row[0]), number(row[5])), number(row[2]))) == arrivals

  for row in section(printed, "NOT SENT").filter(row => row[0] != "Item") {
    counts[number(row[0])] += number(row[2])
  }

  expect counts == world.wares.map(ware => ware.count)
  for kind, box in world.coolers { expect boxes_used(loads, kind) <= box.count }
}
