// Plays out the printed plan for a random order, as its readers would, and holds it to SPEC.md.
// It reads only the text, and uses none of the program's own rules or sums.
import ./audit
import ./order { Order }
import ./planner
import ./report { report }
import ./rest_model { Entry, check_rests }
import ./worlds { World }

const decoration = ascii_set("VPBI:,")

// Reads a number, or the one in a name such as "V3,".
fn number(word: Str) -> Int { word.trim_chars(decoration).to_int() else panic("a number") }

fn number_or_zero(word: Str) -> Int {
  if word == "-" { 0 } else { number(word) }
}

// Reads kilograms as grams, or money as thousandths.
fn thousandths(word: Str) -> Int {
  (whole, fraction) = word.cut('.')
  number(whole.replace(",", "")) * 1000 + number((fraction else "").pad_end(3, '0'))
}

// The words of each line under a heading.
fn section(printed: Str, heading: Str) -> List<List<Str>> {
  var lines = List<List<Str>>(), is_inside = false
  for line in printed.lines() {
    if line.is_empty() { continue }
    if not line.starts_with(" ") {
      is_inside = line == heading
    } else if is_inside {
      lines.push(line.words().list())
    }
  }

  lines
}

data Bundle {
  grams: Int = 0,
  spare: Int? = none,                         // how many more grams all of its porters could take
  wares: List<(Int, Int)> = [],               // each item and its count
  boxes: List<(Int, Int)> = [],               // each kind of box and the grams in it
  nights: Map<Int, (Int, Int, Int)> = Map(),  // for each day that it's carried: porter, from and to
}

fn read_loads(world: World, printed: Str) -> List<Bundle> {
  var loads = List<Bundle>()
  for line in printed.cut_text("\nJOURNEYS").0.lines() {
    if line.starts_with("  Load ") { loads.push(Bundle {}) }
    edit load = loads.last() else continue
    match line.words().list() {
      [box, "packed", ..] => {
        load.boxes.push((number(box), 0))
        load.grams += world.coolers[number(box)].empty
      }
      [count, "x", item] => {
        ware = world.wares[number(item)]
        is_in_box = line.starts_with("      ")
        expect is_in_box == ware.is_chilled
        if is_in_box {
          load.boxes[load.boxes.size - 1].1 += ware.weight * number(count)
        }

        load.wares.push((number(item), number(count)))
        load.grams += ware.weight * number(count)
      }
      else => {}
    }
  }

  loads
}

fn agreed(world: World, porter: Int, stage: Int) -> Int {
  own = world.walkers[porter].agreements.get(stage) else world.walkers[porter].usual
  min(own, world.villages[stage].stage_limit else own)
}

// One porter, partway through their journey. Pay is in thousandths.
data Traveler {
  porter: Int,
  place: Int,
  day: Int = 0,
  walked: Int = 0,
  rations: Int = 0,
  pay: Int = 0,
  trip: List<Entry> = [],  // the days so far of the trip that they're on
}

fn Traveler.live_day(
  edit self,
  world: World,
  row: [Str],
  edit loads: List<Bundle>,
  edit guests: Map<(Int, Int), Int>,
) {
  [day, first, _, last, load, _, bought, rations, total, _, _] = row else panic("a day's row")
  walker = world.walkers[@porter]
  is_rest = first == "Rest"
  to = number(last)
  expect number(day) == @day + 1 or (number(day) > @day and @place == walker.home and @walked == 0)
  expect @place == if is_rest { to } else { number(first) }
  @day = number(day)
  @walked = if is_rest { 0 } else { @walked + 1 }
  expect @walked <= world.max_walking_days

  has_shop = @place == walker.home or world.villages[@place].inn?.sells_food == true
  expect has_shop or bought == "-"
  @rations += number_or_zero(bought)
  @pay += (world.wage + world.ration_price * number_or_zero(bought)) * 1000
  expect @rations == number_or_zero(rations)

  stage = max(@place, to)
  if not is_rest {
    expect world.villages[stage].joins == min(@place, to)
    grams = if load == "-" { 0 } else { loads[number(load) - 1].grams }
    carried = walker.gear + @rations * world.ration + grams
    expect carried <= agreed(world, @porter, stage) and agreed(world, @porter, stage) > 0
    expect carried == thousandths(total)
    if load != "-" {
      edit bundle = loads[number(load) - 1]
      spare = agreed(world, @porter, stage) - carried
      bundle.spare = min(bundle.spare else spare, spare)
    }

    @pay += (grams * world.villages[stage].per_kg).round_up(10)
  }

  if not (if is_rest { has_shop } else { world.villages[stage].stage_has_food }) { @rations -= 1 }
  expect @rations >= 0

  if load != "-" {
    expect not loads[number(load) - 1].nights.has(@day)
    loads[number(load) - 1].nights[@day] = (@porter, @place, to)
  }

  @place = to
  if to != walker.home and world.villages[to].inn is some(inn) {
    guests.increment((to, @day))
    expect guests[(to, @day)] <= inn.beds
    @pay += inn.price * 1000
  }

  in_camp = to != walker.home and world.villages[to].inn is none
  @trip.push(Entry { is_rest, has_load: load != "-", in_camp })
  if is_rest and to == walker.home and load == "-" and @trip.any(entry => entry.has_load) {
    check_rests(@trip, world.max_walking_days)
    @trip.clear()
  }
}

fn walk_journeys(world: World, printed: Str, edit loads: List<Bundle>) {
  var guests = Map<(Int, Int), Int>(), traveler = Traveler { porter: 0, place: 0 }
  for row in section(printed, "JOURNEYS") {
    match row {
      [name, "of", ..] => {
        traveler = Traveler { porter: number(name), place: world.walkers[number(name)].home }
      }
      ["Day", ..] => {}
      ["Pay:", pay, ..] => {
        expect traveler.place == world.walkers[traveler.porter].home and traveler.walked == 0
        expect traveler.rations == 0 and traveler.pay == thousandths(pay)
        expect traveler.trip.is_empty()
      }
      else => traveler.live_day(world, row, edit loads, edit guests)
    }
  }
}

fn Bundle.arrival(self) -> Int { @nights.keys().max() else panic("a load is carried") }

// Follows a load from the road end, and returns its line for each night on the trail.
fn follow(world: World, load: Bundle, load_number: Int) -> List<(Int, Text)> {
  departure = load.nights.keys().min() else panic("a load is carried")
  count = load.wares.sum(((_, count)) => count).with_noun("package")
  var lines = List<(Int, Text)>(), place = 0, holder = "the road end"
  for day in departure..=load.arrival() {
    var keeper = "the lodge keeper"
    var next_place = place
    if load.nights.get(day) is some((porter, from, to)) {
      expect from == place
      (keeper, next_place) = ("P{porter}", to)
    }

    if day > departure and keeper != holder { expect world.villages[place].inn is not none }
    (holder, place) = (keeper, next_place)
    if day < load.arrival() {
      lines.push((day, "Load {load_number} ({count}) is at V{place} with {holder}."))
    }
  }

  expect place == world.hospital
  days = if world.has_fridge { load.arrival() - departure + 1 } else { load.arrival() }
  for (kind, grams) in load.boxes {
    expect days * 24 <= world.coolers[kind].hours and grams <= world.coolers[kind].holds
  }

  lines
}

fn check_nights(world: World, printed: Str, loads: [Bundle]) {
  on_trail = List.filled_by(loads.size, at => follow(world, loads[at], at + 1))
  total = world.wares.sum(ware => ware.count)
  var expected = List<Text>()
  for night in 1..=(loads.map(load => load.arrival()).max() else 0) {
    var lines = List<Text>(), moving = 0, delivered = 0
    for at, load in loads {
      count = load.wares.sum(((_, count)) => count)
      if night >= load.arrival() { delivered += count }
      (_, line) = on_trail[at].first_where(((day, _)) => day == night) else continue
      lines.push(line)
      moving += count
    }

    waiting = "{total - moving - delivered} at V0"
    expected.push(
      "Night {night}: {waiting}, {moving} on the trail, {delivered} at V{world.hospital}"
    )
    expected.append(lines)
  }

  expect section(printed, "NIGHTS")
      .map(row => row.join(" "))
      .filter(line => not line.starts_with("Each"))
    == expected
}

// Whether some porter could plainly take this weight alone, with food for the longest possible
// trip.
fn is_easy(world: World, grams: Int) -> Bool {
  food = world.ration * 4 * world.villages.size
  for porter, walker in world.walkers {
    if every stage in 1..world.villages.size {
      walker.gear + food + grams <= agreed(world, porter, stage)
    } {
      return true
    }
  }

  false
}

fn Bundle.has_room_for(self, world: World, grams: Int) -> Bool {
  spare = @spare else panic("a load is carried")
  grams <= spare and @boxes.any(((kind, packed)) => packed + grams <= world.coolers[kind].holds)
}

fn check_packages(world: World, printed: Str, loads: [Bundle]) {
  var counts = List.filled(world.wares.size, 0), arrivals = Map<(Int, Int), Int>()
  for load in loads {
    for (item, count) in load.wares {
      counts[item] += count
      arrivals.get_or_insert((item, load.arrival()), 0) += count
    }
  }

  rows = section(printed, "ARRIVALS").filter(row => row[0] != "Item")
  expect rows.size == arrivals.size
  expect Map.of(rows, row => ((number(row[0]), number(row[5])), number(row[2]))) == arrivals

  for row in section(printed, "NOT SENT").filter(row => row[0] != "Item") {
    ware = world.wares[number(row[0])]
    expect ware.is_chilled or not is_easy(world, ware.weight)
    expect not (ware.is_chilled and loads.any(load => load.has_room_for(world, ware.weight)))
    counts[number(row[0])] += number(row[2])
  }

  expect counts == world.wares.map(ware => ware.count)
  for kind, box in world.coolers {
    expect loads.sum(load => load.boxes.count(((used, _)) => used == kind)) <= box.count
  }
}

// Returns the number of loads.
fn replay(world: World) -> Int {
  order = Order.read(world.order_text())
  printed = report(audit.approve(order, planner.propose(order)))
  var loads = read_loads(world, printed)
  walk_journeys(world, printed, edit loads)
  check_nights(world, printed, loads)
  check_packages(world, printed, loads)
  loads.size
}

test "the printed plan keeps every rule" (seed: u64) { _ = replay(World.of(seed)) }

test "most random orders have something to replay" {
  var busy = 0
  for seed in 0..200 {
    if replay(World.of(u64(seed))) > 1 { busy += 1 }
  }

  expect busy > 100
}
