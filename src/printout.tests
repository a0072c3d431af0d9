// Reads the printed plan for a random order. It has only the text to go by, as the plan's readers
// do.
import ./relay_model { Shift }
import ./rest_model { Entry }
import ./worlds { Cooler, Ware, World }

const decoration = ascii_set("VPBI:,")

// Reads a number such as "1,050", or the one in a name such as "V3,".
pub fn number(word: Str) -> Int {
  word.trim_chars(decoration).replace(",", "").to_int() else panic("a number")
}

expect number("1,050") == 1050 and number("V3,") == 3

pub fn number_or_zero(word: Str) -> Int {
  if word == "-" { 0 } else { number(word) }
}

// Reads kilograms as grams, or money as thousandths.
pub fn thousandths(word: Str) -> Int {
  (whole, fraction) = word.cut('.')
  number(whole) * 1000 + number((fraction else "").pad_end(3, '0'))
}

pub fn kg_text(grams: Int) -> Text {
  "{grams / 1000}.{(grams % 1000).zero_pad(3)}".without_trailing_zeros()
}

// The words of each line under a heading.
pub fn section(printed: Str, heading: Str) -> List<List<Str>> {
  var lines = List<List<Str>>(), is_inside = false
  for line in printed.lines() {
    if line.is_empty() { continue }
    if not line.starts_with(" ") {
      is_inside = line == heading
    } else if is_inside {
      lines.push(line.words().list())
    }
  }

  lines
}

pub fn table_rows(printed: Str, heading: Str) -> List<Text> {
  section(printed, heading).filter(row => row[0] != "Item").map(row => row.join(" "))
}

// `rank` is that of its most urgent goods.
pub data Case { kind: Int, grams: Int = 0, rank: Int = 2, packages: List<Ware> = [] }

// One porter's trip with a load.
pub data Leg { porter: Int, from: Int, to: Int, days: List<Entry>, shifts: List<Shift> }

// One load. `read_loads` gives its contents, and playing out the journeys fills in the rest.
pub data Bundle {
  grams: Int = 0,
  spare: Int? = none,            // how many more grams all of its porters could take
  wares: List<(Int, Int)> = [],  // each item and its count
  boxes: List<Case> = [],
  nights: Map<Int, (Int, Int, Int)> = Map(),  // for each day that it's carried: porter, from and to
  shifts: List<Shift> = [],                   // every day of its porters' trips
  legs: List<Leg> = [],
}

pub fn Bundle.room(self) -> Int { @grams + (@spare else panic("a load is carried")) }

pub fn Bundle.departure(self) -> Int { @nights.keys().min() else panic("a load is carried") }
pub fn Bundle.arrival(self) -> Int { @nights.keys().max() else panic("a load is carried") }

// Each package that isn't in a box.
pub fn Bundle.loose(self, world: World) -> List<Ware> {
  @wares
    .flat_map(((item, count)) => List.filled(count, world.wares[item]))
    .filter(ware => not ware.is_chilled)
}

pub fn Bundle.keeps_cold(self, world: World, box: Cooler) -> Bool {
  days = if world.has_fridge { @arrival() - @departure() + 1 } else { @arrival() }
  days * 24 <= box.hours
}

pub fn boxes_used(loads: [Bundle], kind: Int) -> Int {
  loads.sum(load => load.boxes.count(box => box.kind == kind))
}

pub fn read_loads(world: World, printed: Str) -> List<Bundle> {
  var loads = List<Bundle>()
  for line in printed.cut_text("\nJOURNEYS").0.lines() {
    if line.starts_with("  Load ") { loads.push(Bundle {}) }
    edit load = loads.last() else continue
    match line.words().list() {
      [box, "packed", ..] => {
        load.boxes.push(Case { kind: number(box) })
        load.grams += world.coolers[number(box)].empty
      }
      [count, "x", item] => {
        ware = world.wares[number(item)]
        is_in_box = line.starts_with("      ")
        expect is_in_box == ware.is_chilled
        if is_in_box {
          edit box = load.boxes.last() else panic("a box comes before what's in it")
          box.grams += ware.weight * number(count)
          box.packages.append(List.filled(number(count), ware))
          box.rank = min(box.rank, ware.rank())
        }

        load.wares.push((number(item), number(count)))
        load.grams += ware.weight * number(count)
      }
      else => {}
    }
  }

  loads
}
