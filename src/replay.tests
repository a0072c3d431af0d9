// Plays out the printed plan for a random order, as its readers would, and holds it to SPEC.md.
// It reads only the text, and uses none of the program's own rules or sums.
import ./audit
import ./fair_model { Pile, check_evenness }
import ./order { Order }
import ./planner
import ./relay_model { Shift, has_cold_relay, has_place_for, has_relay }
import ./report { report }
import ./rest_model { Entry, best_rests, check_rests, rests_of }
import ./trip_model { agreed, heaviest_load, heavy_world, model_trip }
import ./worlds { Cooler, Ware, World, closing_world, dated_world }

const decoration = ascii_set("VPBI:,")

// Reads a number such as "1,050", or the one in a name such as "V3,".
fn number(word: Str) -> Int {
  word.trim_chars(decoration).replace(",", "").to_int() else panic("a number")
}

expect number("1,050") == 1050 and number("V3,") == 3

fn number_or_zero(word: Str) -> Int {
  if word == "-" { 0 } else { number(word) }
}

// Reads kilograms as grams, or money as thousandths.
fn thousandths(word: Str) -> Int {
  (whole, fraction) = word.cut('.')
  number(whole) * 1000 + number((fraction else "").pad_end(3, '0'))
}

fn kg_text(grams: Int) -> Text {
  "{grams / 1000}.{(grams % 1000).zero_pad(3)}".without_trailing_zeros()
}

// The words of each line under a heading.
fn section(printed: Str, heading: Str) -> List<List<Str>> {
  var lines = List<List<Str>>(), is_inside = false
  for line in printed.lines() {
    if line.is_empty() { continue }
    if not line.starts_with(" ") {
      is_inside = line == heading
    } else if is_inside {
      lines.push(line.words().list())
    }
  }

  lines
}

// `rank` is that of its most urgent goods.
data Case { kind: Int, grams: Int = 0, rank: Int = 2, packages: List<Ware> = [] }

// One porter's trip with a load.
data Leg { porter: Int, from: Int, to: Int, days: List<Entry>, shifts: List<Shift> }

data Bundle {
  grams: Int = 0,
  spare: Int? = none,            // how many more grams all of its porters could take
  wares: List<(Int, Int)> = [],  // each item and its count
  boxes: List<Case> = [],
  nights: Map<Int, (Int, Int, Int)> = Map(),  // for each day that it's carried: porter, from and to
  shifts: List<Shift> = [],                   // every day of its porters' trips
  legs: List<Leg> = [],
}

fn Bundle.room(self) -> Int { @grams + (@spare else panic("a load is carried")) }

// Each package that isn't in a box.
fn Bundle.loose(self, world: World) -> List<Ware> {
  @wares
    .flat_map(((item, count)) => List.filled(count, world.wares[item]))
    .filter(ware => not ware.is_chilled)
}

fn read_loads(world: World, printed: Str) -> List<Bundle> {
  var loads = List<Bundle>()
  for line in printed.cut_text("\nJOURNEYS").0.lines() {
    if line.starts_with("  Load ") { loads.push(Bundle {}) }
    edit load = loads.last() else continue
    match line.words().list() {
      [box, "packed", ..] => {
        load.boxes.push(Case { kind: number(box) })
        load.grams += world.coolers[number(box)].empty
      }
      [count, "x", item] => {
        ware = world.wares[number(item)]
        is_in_box = line.starts_with("      ")
        expect is_in_box == ware.is_chilled
        if is_in_box {
          edit box = load.boxes.last() else panic("a box comes before what's in it")
          box.grams += ware.weight * number(count)
          box.packages.append(List.filled(number(count), ware))
          box.rank = min(box.rank, ware.rank())
        }

        load.wares.push((number(item), number(count)))
        load.grams += ware.weight * number(count)
      }
      else => {}
    }
  }

  loads
}

// One porter, partway through their journey. Pay is in thousandths.
data Traveler {
  porter: Int,
  place: Int,
  day: Int = 0,
  walked: Int = 0,
  rations: Int = 0,
  trips: Int = 0,
  days: Int = 0,
  carrying: Int = 0,
  food: Int = 0,
  beds: Int = 0,
  trip: List<Entry> = [],  // the days so far of the trip that they're on
  shifts: List<Shift> = [],
  load: Int = 0,
}

fn Traveler.live_day(
  edit self,
  world: World,
  row: [Str],
  edit loads: List<Bundle>,
  edit guests: Map<(Int, Int), Int>,
) {
  [day, first, _, last, load, load_kg, bought, rations, total, limit, night] =
    row else panic("a day's row")
  walker = world.walkers[@porter]
  is_rest = first == "Rest"
  to = number(last)
  expect number(day) == @day + 1 or (number(day) > @day and @place == walker.home and @walked == 0)
  expect @place == if is_rest { to } else { number(first) }
  @day = number(day)
  expect world.allows(@porter, @place, to, @day)
  @walked = if is_rest { 0 } else { @walked + 1 }
  expect @walked <= world.max_walking_days

  has_shop = @place == walker.home or world.villages[@place].inn?.sells_food == true
  expect has_shop or bought == "-"
  @rations += number_or_zero(bought)
  @days += 1
  @food += world.ration_price * number_or_zero(bought) * 1000
  expect @rations == number_or_zero(rations)

  stage = max(@place, to)
  if not is_rest {
    expect world.villages[stage].joins == min(@place, to)
    grams = if load == "-" { 0 } else { loads[number(load) - 1].grams }
    carried = walker.gear + @rations * world.ration + grams
    expect carried <= agreed(world, @porter, stage) and agreed(world, @porter, stage) > 0
    expect carried == thousandths(total) and agreed(world, @porter, stage) == thousandths(limit)
    if load != "-" {
      edit bundle = loads[number(load) - 1]
      spare = agreed(world, @porter, stage) - carried
      bundle.spare = min(bundle.spare else spare, spare)
    }

    @carrying += (grams * world.villages[stage].per_kg).round_up(10)
  }

  if not (if is_rest { has_shop } else { world.villages[stage].stage_has_food }) { @rations -= 1 }
  expect @rations >= 0

  if load != "-" {
    expect thousandths(load_kg) == loads[number(load) - 1].grams
    expect not loads[number(load) - 1].nights.has(@day)
    loads[number(load) - 1].nights[@day] = (@porter, @place, to)
    @load = number(load)
  }

  @shifts.push(Shift { porter: @porter, day: @day, from: @place, to })
  @place = to
  if to != walker.home and world.villages[to].inn is some(inn) {
    guests.increment((to, @day))
    expect guests[(to, @day)] <= inn.beds - world.beds_booked(to, @day)
    @beds += inn.price * 1000
  }

  in_camp = to != walker.home and world.villages[to].inn is none
  expect night == if to == walker.home { "home" } else if in_camp { "camp" } else { "lodge" }
  @trip.push(Entry { is_rest, has_load: load != "-", in_camp })
  if is_rest and to == walker.home and load == "-" and @trip.any(entry => entry.has_load) {
    loads[@load - 1].legs.push(@leg(loads[@load - 1]))
    @trips += 1
    @trip.clear()
    loads[@load - 1].shifts.extend(@shifts)
    @shifts.clear()
  }
}

// The trip that the porter has just finished.
fn Traveler.leg(self, load: Bundle) -> Leg {
  carried = @shifts.filter_map(shift => load.nights.get(shift.day)).filter(day => day.0 == @porter)
  Leg {
    porter: @porter,
    from: carried[0].1,
    to: carried[carried.size - 1].2,
    days: @trip,
    shifts: @shifts,
  }
}

// The numbers in a row of the payroll, all in thousandths.
fn Traveler.payroll(self, world: World) -> List<Int> {
  pay: List<Int> = [world.wage * @days * 1000, @carrying, @food, @beds]
  [@trips * 1000, @days * 1000] + pay + [pay.sum()]
}

fn walk_journeys(world: World, printed: Str, edit loads: List<Bundle>) -> List<Traveler> {
  var guests = Map<(Int, Int), Int>(), travelers = List<Traveler>()
  for row in section(printed, "JOURNEYS") {
    if row is [name, "of", ..] {
      travelers.push(Traveler { porter: number(name), place: world.walkers[number(name)].home })
      continue
    }

    edit traveler = travelers.last() else panic("a journey starts with its porter")
    match row {
      ["Day", ..] => {}
      ["Pay:", pay, _, days, _] => {
        expect traveler.place == world.walkers[traveler.porter].home and traveler.walked == 0
        expect traveler.rations == 0 and traveler.payroll(world).last() == thousandths(pay)
        expect traveler.trip.is_empty() and traveler.days == number(days)
      }
      else => traveler.live_day(world, row, edit loads, edit guests)
    }
  }

  travelers
}

fn check_payroll(world: World, printed: Str, travelers: [Traveler]) {
  expect travelers.map(traveler => traveler.porter) == List.filled_by(world.walkers.size, at => at)
  due = travelers.map(traveler => traveler.payroll(world))
  everyone = List.filled_by(7, column => due.sum(row => row[column]))
  rows = section(printed, "PAY")[1..]
  expect rows.map(row => Text(row[0])) == travelers.map(each => "P{each.porter}") + ["Everyone"]
  expect rows.map(row => row[1..].map(thousandths)) == due + [everyone]
}

fn Bundle.departure(self) -> Int { @nights.keys().min() else panic("a load is carried") }
fn Bundle.arrival(self) -> Int { @nights.keys().max() else panic("a load is carried") }

// Follows a load from the road end, and returns its line for each night on the trail.
fn follow(world: World, load: Bundle, load_number: Int) -> List<(Int, Text)> {
  departure = load.departure()
  count = load.wares.sum(((_, count)) => count).with_noun("package")
  var lines = List<(Int, Text)>(), place = 0, holder = "the road end"
  for day in departure..=load.arrival() {
    var keeper = "the lodge keeper"
    var next_place = place
    if load.nights.get(day) is some((porter, from, to)) {
      expect from == place
      (keeper, next_place) = ("P{porter}", to)
    }

    if day > departure and keeper != holder { expect world.villages[place].inn is not none }
    (holder, place) = (keeper, next_place)
    if day < load.arrival() {
      lines.push((day, "Load {load_number} ({count}) is at V{place} with {holder}."))
    }
  }

  expect place == world.hospital
  expect load.grams > 0
  for box in load.boxes {
    expect load.keeps_cold(world, world.coolers[box.kind])
    expect 0 < box.grams <= world.coolers[box.kind].holds
  }

  lines
}

fn check_nights(world: World, printed: Str, loads: [Bundle]) {
  on_trail = List.filled_by(loads.size, at => follow(world, loads[at], at + 1))
  total = world.wares.sum(ware => ware.count)
  var expected = List<Text>()
  for night in 1..=(loads.map(load => load.arrival()).max() else 0) {
    var lines = List<Text>(), moving = 0, delivered = 0
    for at, load in loads {
      count = load.wares.sum(((_, count)) => count)
      if night >= load.arrival() { delivered += count }
      (_, line) = on_trail[at].first_where(((day, _)) => day == night) else continue
      lines.push(line)
      moving += count
    }

    waiting = "{total - moving - delivered} at V0"
    expected.push(
      "Night {night}: {waiting}, {moving} on the trail, {delivered} at V{world.hospital}"
    )
    expected.append(lines)
  }

  expect section(printed, "NIGHTS")
      .map(row => row.join(" "))
      .filter(line => not line.starts_with("Each"))
    == expected
}

// What's said of a load beside its goods: its weight and arrival, its boxes and its legs.
fn describe(world: World, load: Bundle, load_number: Int) -> List<Text> {
  var lines: List<Text> = [
    "Load {load_number}: {kg_text(load.grams)} kg, arrives on day {load.arrival()}",
  ]
  packed = if world.has_fridge { load.departure() } else { 1 }
  for box in load.boxes {
    hours = "{(load.arrival() - packed + 1) * 24} of {world.coolers[box.kind].hours} cold hours"
    lines.push("B{box.kind}, packed on day {packed}, uses {hours}:")
  }

  // A porter rests at home between two legs, so a leg is a run of days with one porter.
  var first = load.departure()
  for day in load.nights.keys().sorted() {
    (porter, _, to) = load.nights[day]
    if load.nights.get(day - 1)?.0 != porter { first = day }
    if load.nights.get(day + 1)?.0 == porter { continue }
    lines.push(
      "P{porter} takes it from V{load.nights[first].1} on day {first} to V{to} on day {day}."
    )
  }

  lines
}

fn check_overview(world: World, printed: Str, loads: [Bundle]) {
  expect section(printed, "LOADS").filter(row => row[1] != "x").map(row => row.join(" "))
    == List.filled_by(loads.size, at => describe(world, loads[at], at + 1)).flat_map(lines => lines)

  wares = loads.flat_map(load => load.wares)
  sent = wares.sum(((_, count)) => count)
  unsent = world.wares.sum(ware => ware.count) - sent
  var summary: List<Text> = ["From V0 to V{world.hospital} is {world.hospital.with_noun("stage")}."]
  if loads.map(load => load.arrival()).max() is some(arrival)
      and loads.flat_map(load => load.shifts).map(shift => shift.day).max() is some(last_day) {
    kg = kg_text(wares.sum(((item, count)) => world.wares[item].weight * count))
    summary.push("Sent: {sent.with_noun("package")}, {kg} kg, in {loads.size.with_noun("load")}.")
    summary.push(
      "The last load arrives on day {arrival}. Everyone is home and rested after day {last_day}."
    )
  } else {
    summary.push("Nothing can be sent.")
  }

  if unsent > 0 { summary.push("Not sent: {unsent.with_noun("package")}.") }
  expect section(printed, "SUMMARY").map(row => row.join(" ")) == summary
}

fn Bundle.has_room_for(self, world: World, grams: Int) -> Bool {
  @grams + grams <= @room()
    and @boxes.any(box => box.grams + grams <= world.coolers[box.kind].holds)
}

// The room that a chilled package could have had. Loose goods come after it unless they're more
// urgent. Trades can change those goods' places, so only a load's spare room counts if there are
// any. It's the same where rests were moved, since that may have been for the loose goods alone.
fn Bundle.room_for(self, world: World, ware: Ware) -> Int {
  is_first = world.wares.all(other => other.is_chilled or other.rank() >= ware.rank())
    and @legs.all(leg => leg.has_usual_rests(world))
  @room() - @grams + if is_first { @loose(world).sum(other => other.weight) } else { 0 }
}

// The room that an unchilled package could have in place of less urgent loose goods. By rule 9, one
// of those stays if nothing else in the load would need its moved rests.
fn Bundle.room_in_place_of_others(self, world: World, ware: Ware) -> Int {
  others = @loose(world).filter(other => other.rank() > ware.rank()).map(other => other.weight)
  room = @room() - @grams + others.sum()
  if room < ware.weight or @legs.all(leg => leg.has_usual_rests(world)) { return room }

  kept = @loose(world).filter(other => other.rank() <= ware.rank()).map(other => other.weight)
  if (kept + @boxed(world) + [ware.weight]).any(grams => @has_rests_for(world, grams)) {
    return room
  }

  room - (others.filter(grams => @has_rests_for(world, grams)).min() else 0)
}

// Whether a chilled package would fit in one of the load's boxes or in a spare one, in place of
// less urgent chilled goods. One of those stays if nothing else would need the load's moved rests.
fn Bundle.has_place_for(self, world: World, ware: Ware, spare_kinds: [Int]) -> Bool {
  kinds = @boxes.map(box => box.kind) + spare_kinds
  var kept = List<(Int, Ware)>(), others = List<(Int, Ware)>()
  for at, box in @boxes {
    for other in box.packages {
      if other.rank() > ware.rank() { others.push((at, other)) } else { kept.push((at, other)) }
    }
  }

  any at in 0..kinds.size {
    packed = kept + [(at, ware)]
    @could_hold(world, kinds, packed) and {
      heavy = others.filter(other => @needs_rests(world, kinds, other))
      heavy.is_empty()
        or @loose(world).any(other => @has_rests_for(world, other.weight))
        or packed.any(other => @needs_rests(world, kinds, other))
        or heavy.any(other => @could_hold(world, kinds, packed + [other]))
    }
  }
}

// Each package is given with its box's position in `kinds`. A box that has none isn't carried.
fn Bundle.could_hold(self, world: World, kinds: [Int], packed: [(Int, Ware)]) -> Bool {
  var grams = @loose(world).sum(ware => ware.weight)
  for at, kind in kinds {
    box = world.coolers[kind]
    inside = packed.sum(((place, ware)) => if place == at { ware.weight } else { 0 })
    if inside == 0 { continue }
    if inside > box.holds or not @keeps_cold(world, box) { return false }
    grams += box.empty + inside
  }

  grams <= @room()
}

fn Bundle.needs_rests(self, world: World, kinds: [Int], package: (Int, Ware)) -> Bool {
  not @legs.all(leg => leg.has_usual_rests(world))
    and @has_rests_for(world, package.1.weight + world.coolers[kinds[package.0]].empty)
}

fn Bundle.keeps_cold(self, world: World, box: Cooler) -> Bool {
  days = if world.has_fridge { @arrival() - @departure() + 1 } else { @arrival() }
  days * 24 <= box.hours
}

fn check_packages(world: World, printed: Str, loads: [Bundle]) {
  var counts = List.filled(world.wares.size, 0), arrivals = Map<(Int, Int), Int>()
  for load in loads {
    for (item, count) in load.wares {
      counts[item] += count
      arrivals.get_or_insert((item, load.arrival()), 0) += count
    }
  }

  rows = section(printed, "ARRIVALS").filter(row => row[0] != "Item")
  expect rows.size == arrivals.size
  expect Map.of(rows, row => ((number(row[0]), number(row[5])), number(row[2]))) == arrivals

  for row in section(printed, "NOT SENT").filter(row => row[0] != "Item") {
    counts[number(row[0])] += number(row[2])
  }

  expect counts == world.wares.map(ware => ware.count)
  for kind, box in world.coolers { expect boxes_used(loads, kind) <= box.count }
}

fn boxes_used(loads: [Bundle], kind: Int) -> Int {
  loads.sum(load => load.boxes.count(box => box.kind == kind))
}

// The boxes that are big enough for a package, and that these loads leave over.
fn spare_boxes(world: World, loads: [Bundle], ware: Ware) -> List<Cooler> {
  var spare = List<Cooler>()
  for kind, box in world.coolers {
    if box.holds >= ware.weight and boxes_used(loads, kind) < box.count { spare.push(box) }
  }

  spare
}

// The loads that may have had porters and boxes before this chilled package had its turn. They're
// listed in that order. Packages are traded and spare boxes added afterward, so any load may have
// been packed for loose goods that are more urgent.
fn loads_ahead_of(world: World, loads: [Bundle], ware: Ware) -> [Bundle] {
  has_more_urgent = loads.any(load => load.loose(world).any(other => other.rank() < ware.rank()))
  first_behind = loads.find_where(load => {
    not has_more_urgent and load.boxes.all(box => box.rank > ware.rank())
  })

  loads[..first_behind else loads.size]
}

// Whether some relay could take a package in this box, and change no trip of these loads.
fn could_go(world: World, loads: [Bundle], ware: Ware, box: Cooler) -> Bool {
  has_cold_relay(world, loads.flat_map(load => load.shifts), ware.weight + box.empty, box.hours)
}

// Nothing stays behind that could plainly have gone, and the reason that's given is true.
fn check_unsent(world: World, printed: Str, loads: [Bundle]) {
  rows = section(printed, "NOT SENT").filter(row => row[0] != "Item")
  if rows.is_empty() { return }
  most = heaviest_load(world, may_move_rests: true)
  shifts = loads.flat_map(load => load.shifts)
  for row in rows {
    ware = world.wares[number(row[0])]
    big_enough = spare_boxes(world, [], ware)
    spare = spare_boxes(world, loads, ware)
    if ware.is_chilled {
      expect not loads.any(load => load.has_room_for(world, ware.weight))
      for load in loads {
        room = load.room_for(world, ware)
        expect not spare.any(box => load.keeps_cold(world, box) and box.empty + ware.weight <= room)
      }

      spare_kinds = List
        .filled_by(world.coolers.size, kind => kind)
        .filter(kind => boxes_used(loads, kind) < world.coolers[kind].count)
      expect not loads.any(load => load.has_place_for(world, ware, spare_kinds))

      ahead = loads_ahead_of(world, loads, ware)
      expect not spare_boxes(world, ahead, ware).any(box => could_go(world, ahead, ware, box))
    } else {
      expect ware.weight > most or not has_relay(world, shifts, ware.weight)
      expect loads.all(load => load.room_in_place_of_others(world, ware) < ware.weight)
    }

    // A box that was spare when the reason was given may have gone to other goods since.
    is_light = big_enough.any(box => ware.weight + box.empty <= most)
    is_heavy = ware.weight > most
      or (big_enough.any(box => ware.weight + box.empty > most)
        and spare.all(box => ware.weight + box.empty > most))

    // Relays are only ever used up, so these are the most and the fewest that it had at its turn.
    had_relay = big_enough.any(box => has_relay(world, [], ware.weight + box.empty))
    is_late = if ware.is_chilled {
      is_light and not spare.any(box => has_relay(world, shifts, ware.weight + box.empty))
    } else {
      ware.weight <= most
    }

    limit = "no load over {kg_text(most)} kg can go the whole way"
    reasons: List<(Text, Bool)> = [
      ("the porters can't cover every stage between them", most == 0),
      ("too heavy: {limit}", not ware.is_chilled and ware.weight > most > 0),
      ("too heavy with its box: {limit}", ware.is_chilled and most > 0 and is_heavy),
      ("no cold box is big enough", ware.is_chilled and big_enough.is_empty()),
      (
        "every cold box that's big enough is in use",
        ware.is_chilled and not big_enough.is_empty() and spare.is_empty(),
      ),
      (
        "no relay was found that's quick enough for a spare cold box",
        ware.is_chilled and is_light and had_relay,
      ),
      ("the calendar leaves no relay for it", is_late),
    ]
    expect reasons
      .filter(((_, is_true)) => is_true)
      .map(((reason, _)) => reason)
      .has(row[3..].join(" "))
  }
}

// No trip could start sooner, with the others as they are. Only a box in the fridge may wait.
fn check_starts(world: World, loads: [Bundle]) {
  shifts = loads.flat_map(load => load.shifts)
  for load in loads {
    for leg in load.legs {
      if leg.from == 0 and world.has_fridge and not load.boxes.is_empty() { continue }
      came = if leg.from == 0 { 0 } else { load.put_down_at(leg.from) }
      start = leg.shifts[0].day
      pick_up = leg.days.find_where(day => day.has_load) else panic("it has a load")
      others = shifts.filter(shift => not leg.shifts.has(shift))
      for sooner in 1..=min(start - 1, start + pick_up - came - 1) {
        expect not leg.shifts.all(shift => has_place_for(world, others, Shift {
          ..shift,
          day: shift.day - sooner,
        }))
      }
    }
  }
}

fn Bundle.put_down_at(self, place: Int) -> Int {
  @nights.keys().filter(day => @nights[day].2 == place).min() else panic("it comes there")
}

fn Leg.has_usual_rests(self, world: World) -> Bool {
  rests_of(@days) == best_rests(@days.filter(day => not day.is_rest), world.max_walking_days)
}

// Rests are moved only for a package that no relay could lift otherwise, and then each of its trips
// has just the rests that it needs. A loose one may since have been traded to another such load.
fn check_rest_days(world: World, loads: [Bundle]) {
  for load in loads {
    usual = load.legs.filter(leg => leg.has_usual_rests(world))
    for leg in usual { check_rests(leg.days, world.max_walking_days) }
    if usual.size == load.legs.size { continue }

    loose = loads.flat_map(other => other.loose(world)).map(ware => ware.weight)
    expect (loose + load.boxed(world)).any(grams => load.has_rests_for(world, grams))
  }
}

// The grams of each chilled package with its box.
fn Bundle.boxed(self, world: World) -> List<Int> {
  @boxes.flat_map(box => box.packages.map(ware => ware.weight + world.coolers[box.kind].empty))
}

// Whether a package of this weight needs rests moved, and just as this load's are.
fn Bundle.has_rests_for(self, world: World, grams: Int) -> Bool {
  heaviest_load(world, may_move_rests: false) < grams <= @room() and @legs.all(leg => {
    trip = model_trip(world, leg.porter, leg.from, leg.to, grams, may_move_rests: true)
    trip?.rests == rests_of(leg.days)
  })
}

// An urgent or soon package only waits if the first loads had no room for it. So what arrives
// before it, leaving out loose goods that are less urgent, is enough to fill each of those to
// within its weight. Trades bring such goods forward, or put more urgent ones in their place.
fn check_urgency(world: World, loads: [Bundle]) {
  for load in loads {
    day = load.arrival()
    first_loads = loads[..loads.find_where(other => other.arrival() >= day) else loads.size]
    if first_loads.is_empty() { continue }
    earlier = loads.filter(other => other.arrival() < day)
    for ware in load.loose(world).filter(ware => ware.urgency != "routine") {
      less_urgent =
        earlier.flat_map(other => other.loose(world)).filter(other => other.rank() > ware.rank())
      expect earlier.sum(other => other.grams) - less_urgent.sum(other => other.weight)
        > first_loads.sum(other => other.room() - ware.weight)
    }
  }
}

// The weight of every set of these packages, including the empty one.
fn subset_weights(wares: [Ware]) -> Set<Int> {
  var weights = Set.of([0])
  for ware in wares { weights.extend(weights.map(weight => weight + ware.weight)) }
  weights
}

// However loose urgent or soon packages moved to an earlier load, for nothing or for less urgent
// ones, someone would be overloaded or a load would be empty.
fn check_nothing_waits(world: World, loads: [Bundle]) {
  for late in loads {
    for early in loads.filter(other => other.arrival() < late.arrival()) {
      for rank in [0, 1] {
        returnable = subset_weights(early.loose(world).filter(ware => ware.rank() > rank))
        for given in subset_weights(late.loose(world).filter(ware => ware.rank() <= rank)) {
          expect given == 0 or not returnable.any(returned => {
            moved = given - returned
            early.grams + moved <= early.room() and 0 < late.grams - moved <= late.room()
          })
        }
      }
    }
  }
}

fn check_shares(world: World, loads: [Bundle]) {
  // Nothing is delayed to make up for goods that fill a box afterward, and the plan doesn't show
  // which those are.
  may_delay = loads.all(load => load.boxes.is_empty())
  check_evenness(loads.map(load => Pile {
    grams: load.grams,
    room: load.room(),
    arrival: load.arrival(),
    loose: load.loose(world).map(ware => (ware.weight, may_delay and ware.urgency == "routine")),
  }))
}

fn printed_plan(world: World) -> Text {
  order = Order.read(world.order_text())
  report(audit.approve(order, planner.propose(order)))
}

// Follows the porters and checks the printed sums. Returns the loads as they were carried.
fn play_out(world: World, printed: Str) -> List<Bundle> {
  var loads = read_loads(world, printed)
  travelers = walk_journeys(world, printed, edit loads)
  check_payroll(world, printed, travelers)
  check_overview(world, printed, loads)
  check_nights(world, printed, loads)
  check_packages(world, printed, loads)
  loads
}

// Returns the number of loads.
fn replay(world: World) -> Int {
  printed = printed_plan(world)
  loads = play_out(world, printed)
  check_unsent(world, printed, loads)
  check_starts(world, loads)
  check_rest_days(world, loads)
  check_urgency(world, loads)
  check_nothing_waits(world, loads)
  check_shares(world, loads)
  loads.size
}

test "the printed plan keeps every rule" (seed: u64) { _ = replay(World.of(seed)) }

// These run every time, however few seeds the test above is given.
test "the first 2,000 random orders keep every rule" { _ = replay(World.of(u64(each(0..2000)))) }

test "so does the plan for packages that only go if rests are moved" (seed: u64) {
  _ = replay(heavy_world(seed))
}

test "the first 500 such orders keep every rule" { _ = replay(heavy_world(u64(each(0..500)))) }

test "so does one where moved rests make a later load quick enough for a box" {
  _ = replay(heavy_world(46_517))
}

test "so does a plan in which chilled goods compete for the boxes" (seed: u64) {
  _ = replay(World.of(seed).with_few_boxes(seed))
  _ = replay(World.of(seed).with_few_boxes(seed).with_calendar(seed))
}

test "the first 1,000 orders with few boxes keep every rule" {
  seed = u64(each(0..1000))
  _ = replay(World.of(seed).with_few_boxes(seed))
}

test "so does a plan around a calendar" (seed: u64) { _ = replay(dated_world(seed)) }

test "the first 1,000 orders with a calendar keep every rule" {
  _ = replay(dated_world(u64(each(0..1000))))
}

test "so do the first 1,000 whose trail shuts for good" {
  _ = replay(closing_world(u64(each(0..1000))))
}

test "so do some in which trades make room for goods that the calendar left behind" {
  _ = replay(dated_world(each(1320, 5897, 8340, 9436, 19_811)))
}

test "so does one with a calendar, and packages that only go if rests are moved" (seed: u64) {
  _ = replay(heavy_world(seed).with_calendar(seed))
}

test "a calendar that starts long after the work is done changes nothing" (seed: u64) {
  var world = dated_world(seed)
  for edit row in world.calendar {
    row.first += 9000
    row.last = row.last.map(day => day + 9000)
  }

  expect printed_plan(world) == printed_plan(World.of(seed))
}

test "random calendars often change the plan, and often leave goods behind" {
  plans = List.filled_by(200, seed => printed_plan(dated_world(u64(seed))))
  expect plans.count(printed => printed.contains("the calendar leaves")) > 30
  expect List
      .filled_by(200, seed => plans[seed] != printed_plan(World.of(u64(seed))))
      .count(differs => differs)
    > 100
}

// Puts each package of an extra in the first load to arrive whose porters can all take it, going by
// their printed journeys. Returns how many are left over.
fn model_extra(edit loads: List<Bundle>, item: Int, ware: Ware) -> Int {
  var taken = List.filled(loads.size, 0)
  for _ in 0..ware.count {
    with_room = List
      .filled_by(loads.size, at => at)
      .filter(at => loads[at].grams + (taken[at] + 1) * ware.weight <= loads[at].room())
    first = with_room.min_by(at => (loads[at].arrival(), at)) else break
    taken[first] += 1
  }

  for at, edit load in loads {
    if taken[at] == 0 { continue }
    load.spare = load.room() - load.grams - taken[at] * ware.weight
    load.grams += taken[at] * ware.weight
    load.wares.push((item, taken[at]))
  }

  ware.count - taken.sum()
}

fn table_rows(printed: Str, heading: Str) -> List<Text> {
  section(printed, heading).filter(row => row[0] != "Item").map(row => row.join(" "))
}

// The rows of ARRIVALS for one extra.
fn extra_arrivals(loads: [Bundle], item: Int, ware: Ware) -> List<Text> {
  var days = Map<Int, (Int, List<Text>)>()
  for at, load in loads {
    (_, count) = load.wares.first_where(((other, _)) => other == item) else continue
    edit day = days.get_or_insert(load.arrival(), (0, []))
    day.0 += count
    day.1.push("{at + 1}")
  }

  days.keys().sorted().map(day => {
    "I{item} extra {days[day].0} of {ware.count} {day} {days[day].1.join(", ")}"
  })
}

// The plan with extras is the one without, down to each porter's days, with just them added.
fn replay_with_extras(plain: World, seed: u64) {
  before = printed_plan(plain)
  var loads = play_out(plain, before)
  var unsent = table_rows(before, "NOT SENT"), arrivals = table_rows(before, "ARRIVALS")
  world = plain.with_extras(seed)
  for item in plain.wares.size..world.wares.size {
    left = model_extra(edit loads, item, world.wares[item])
    if left > 0 { unsent.push("I{item} extra {left} no load can take it") }
    arrivals.append(extra_arrivals(loads, item, world.wares[item]))
  }

  printed = printed_plan(world)
  expect play_out(world, printed) == loads
  expect table_rows(printed, "NOT SENT") == unsent
  expect table_rows(printed, "ARRIVALS") == arrivals
}

fn plain_worlds(seed: u64) -> List<World> { [World.of(seed), dated_world(seed), heavy_world(seed)] }

test "extras take the first room there is, and change nothing else" (seed: u64) {
  for world in plain_worlds(seed) { replay_with_extras(world, seed) }
}

test "so they do in the first 200 orders of each kind" {
  seed = u64(each(0..200))
  for world in plain_worlds(seed) { replay_with_extras(world, seed) }
}

test "random extras often go, often need a later load, and often find loads with no room" {
  plans = List.filled_by(200, seed => printed_plan(World.of(u64(seed)).with_extras(u64(seed))))
  sent = plans.map(printed => section(printed, "ARRIVALS").filter(row => row[1] == "extra"))
  expect sent.count(rows => not rows.is_empty()) > 100
  expect sent.count(rows => rows.any(row => row[5] != rows[0][5])) > 30
  expect plans.count(printed => printed.contains("no load can take") and printed.contains("LOADS"))
    > 30
}

test "most random orders have something to replay" {
  var busy = 0
  for seed in 0..200 {
    if replay(World.of(u64(seed))) > 1 { busy += 1 }
  }

  expect busy > 100
}

test "most of the heavy orders have a rest moved" {
  var moved = 0
  for seed in 0..100 {
    world = heavy_world(u64(seed))
    printed = printed_plan(world)
    var loads = read_loads(world, printed)
    _ = walk_journeys(world, printed, edit loads)
    if loads.any(load => load.legs.any(leg => not leg.has_usual_rests(world))) { moved += 1 }
  }

  expect moved > 50
}

test "random orders meet every reason for staying behind, and often send chilled goods" {
  plans = List.filled_by(200, seed => printed_plan(World.of(u64(seed))))
  for reason in [
    "can't cover", "heavy:", "its box:", "is big enough", "is in use", "quick enough",
  ] {
    expect plans.any(printed => printed.contains(reason))
  }

  expect plans.count(printed => printed.contains("cold hours")) > 40
}
