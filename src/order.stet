// All that the storekeeper lists: the terms of hire, the trail, the porters, the cold boxes, the
// goods, the extras and the calendar.
import unicode
import ./sheet { Mistake, Row, Sheet }
import ./trail { PlaceId, StageId, Trail, is_same_name }
import ./units { Count, Kg, Price, Weight, kg }

pub type PorterId = index of Order.porters
pub type BoxId = index of Order.boxes
pub type ItemId = index of Order.items

pub type PositiveCount = Count where it >= 1
pub type PositiveWeight = Weight where it > 0

pub data Terms {
  daily_wage: Price,
  ration_weight: PositiveWeight,
  ration_price: Price,
  max_walking_days: PositiveCount,
  has_fridge: Bool,  // Whether chilled goods can wait at the road end without using up cold life.
}

pub data Porter {
  name: Text,
  home: PlaceId,
  gear: Weight,
  usual_weight: Weight,
  agreements: Map<StageId, Weight> = Map(),  // These replace the usual weight on their stages.
}

// A kind of cold box. The empty weight includes its ice.
pub data ColdBox {
  name: Text,
  count: Count,
  empty_weight: Weight,
  holds: Weight,
  cold_hours: Count,
}

// The most pressing comes first. Extras only ride along in a plan that's made for the other goods.
pub type Urgency = urgent | soon | routine | extra

pub const goods_urgencies: List<Urgency> = [:urgent, :soon, :routine]

// A number of packages that are all alike. A package is never opened or split.
pub data Item {
  name: Text,
  count: Count,
  weight: PositiveWeight,
  urgency: Urgency,
  is_chilled: Bool,
}

// Goods with a lower turn get porters first: the most urgent, and among those, the chilled ones.
pub fn Item.turn(self) -> (Int, Bool) { (Int(@urgency), not @is_chilled) }

const max_day = 10_000

pub type Date = Int where 1 <= it <= max_day

// Both days are included. A period with no last day goes on for good.
pub data Period { first: Date, last: Date? }

pub fn Period.has(self, day: Int) -> Bool { @first <= day <= (@last else day) }

// The calendar's rows, which may overlap.
pub data Away { porter: PorterId?, period: Period }  // With no porter, it's for everyone.
pub data Shut { stage: StageId, period: Period }
pub data Booked { place: PlaceId, beds: PositiveCount, period: Period }

pub data Order {
  terms: Terms,
  trail: Trail,
  porters: List<Porter>,
  boxes: List<ColdBox>,
  items: List<Item>,  // the goods, and then the extras
  away: List<Away>,
  shut: List<Shut>,
  booked: List<Booked>,
}

// Extras are listed last, so the goods keep their ids.
pub fn Order.without_extras(self) -> Order {
  Order { ..self, items: @items.filter(item => item.urgency != :extra) }
}

// Their rows stay, with no packages, so that the other goods keep their ids.
pub fn Order.without_goods(self, urgency: Urgency) -> Order {
  Order {
    ..self,
    items: @items.map(item => Item {
      ..item,
      count: if item.urgency == urgency { 0 } else { item.count },
    }),
  }
}

pub fn Order.least_urgency(self) -> Urgency {
  urgencies = @items.filter(item => item.count > 0).map(item => item.urgency)
  urgencies.max_by(urgency => Int(urgency)) else panic("an order has goods")
}

// The most that a porter carries on a stage, all told. Zero means that they don't walk it at all.
pub fn Order.agreed_weight(self, porter: PorterId, stage: StageId) -> Kg {
  spec own = @porters[porter].agreements.get(stage) else @porters[porter].usual_weight
  claim result <= own
  claim if @trail.stages[stage].max_weight is some(limit) { result <= limit }
  claim result == own or @trail.stages[stage].max_weight == result

  agreed = @porters[porter].agreements.get(stage) else @porters[porter].usual_weight
  if @trail.stages[stage].max_weight is some(limit) { min(agreed, limit) } else { agreed }
}

const headings: List<Str> = [
  "terms", "stages", "lodges", "porters", "agreements", "boxes", "goods", "extras", "away", "shut",
  "booked",
]

const term_names: List<Str> = [
  "road end",
  "hospital",
  "daily wage",
  "ration kg",
  "ration price",
  "walking days before rest",
  "fridge at road end",
]

pub fn Order.read(text: Str) -> Order {
  sheet = Sheet.read(text, headings)
  term_row = sheet.settings("terms", term_names)
  terms = read_terms(term_row)
  trail = Trail.read(sheet, term_row)
  porters = read_porters(sheet, trail)
  boxes = read_boxes(sheet)
  items = read_items(sheet)
  if porters.is_empty() {
    fail Mistake { line: none, message: "no [porters] are listed" }
  }

  if items.all(item => item.urgency == :extra) {
    fail Mistake { line: none, message: "no [goods] are listed" }
  }

  away = sheet.rows("away", ["porter", "first day", "last day"]).map(row => read_away(row, porters))
  shut =
    sheet.rows("shut", ["from", "to", "first day", "last day"]).map(row => read_shut(row, trail))
  booked = sheet.rows("booked", ["place", "beds", "first day", "last day"])
    .map(row => read_booked(row, trail))
  Order { terms, trail, porters, boxes, items, away, shut, booked }
}

fn positive_weight(row: Row, column: Str) -> PositiveWeight {
  PositiveWeight.of(row.weight(column)) else fail row.mistake(column, "expected more than 0")
}

fn read_terms(row: Row) -> Terms {
  Terms {
    daily_wage: row.price("daily wage"),
    ration_weight: positive_weight(row, "ration kg"),
    ration_price: if row.has("ration price") { row.price("ration price") } else { 0 },
    max_walking_days: row.count("walking days before rest", at_least: 1),
    has_fridge: row.has("fridge at road end") and row.yes_or_no("fridge at road end"),
  }
}

fn read_porters(sheet: Sheet, trail: Trail) -> List<Porter> {
  var porters = List<Porter>()
  for row in sheet.rows("porters", ["name", "home", "agreed kg", "gear kg"]) {
    name = row.text("name")
    if porters.any(porter => is_same_name(porter.name, name)) {
      fail row.mistake("name", "another porter has that name")
    }

    porters.push(Porter {
      name,
      home: trail.read_place(row, "home"),
      gear: row.weight("gear kg"),
      usual_weight: row.weight("agreed kg"),
    })
  }

  for row in sheet.rows("agreements", ["porter", "from", "to", "agreed kg"]) {
    name = row.text("porter")
    edit porter = porters.first_where(listed => is_same_name(listed.name, name))
      else fail row.mistake("porter", "no porter has that name")
    stage = read_stage(row, trail)
    if porter.agreements.has(stage) {
      fail row.mistake("porter", "they already have an agreement for this stage")
    }

    porter.agreements[stage] = row.weight("agreed kg")
  }

  porters
}

fn read_stage(row: Row, trail: Trail) -> StageId {
  from = trail.read_place(row, "from")
  to = trail.read_place(row, "to")
  at = trail.stages.find_where(stage => stage.joins(from, to))
    else fail row.mistake("to", "that isn't one stage from {trail.name(from)}")
  StageId(at)
}

// The plan only shows names. So where rows share one but differ in their details, each row's name
// gets its details added. Another row may be written with just that name, and is then refused.
fn told_apart(rows: [Row], column: Str, details: [Text]) -> List<Text> {
  var names = rows.map(row => row.text(column))
  for at in with_shared_names(names, details) { names[at] = "{names[at]} ({details[at]})" }

  as_written = with_shared_names(names, details).filter(at => names[at] == rows[at].text(column))
  if as_written.min_by(at => rows[at].line) is some(at) {
    fail rows[at].mistake(
      column,
      "a row that differs from this one would print under this name too, so please rename it",
    )
  }

  names
}

// The positions of the names that go with more than one set of details.
fn with_shared_names(names: [Text], details: [Text]) -> List<Int> {
  var meanings = Map<Text, Set<Text>>()
  for at, name in names {
    meanings.get_or_insert(unicode.name_key(name), Set()).add(details[at])
  }

  List.filled_by(names.size, at => at).filter(at => meanings[unicode.name_key(names[at])].size > 1)
}

fn read_boxes(sheet: Sheet) -> List<ColdBox> {
  rows = sheet.rows("boxes", ["name", "count", "empty kg", "holds kg", "cold hours"])
  var boxes = rows.map(read_box)
  details = boxes.map(box => {
    "{kg(box.empty_weight)} kg, holds {kg(box.holds)} kg, {box.cold_hours} hours"
  })

  for at, name in told_apart(rows, "name", details) { boxes[at].name = name }
  boxes
}

fn read_box(row: Row) -> ColdBox {
  ColdBox {
    name: row.text("name"),
    count: row.count("count", at_least: 1),
    empty_weight: row.weight("empty kg"),
    holds: positive_weight(row, "holds kg"),
    cold_hours: row.count("cold hours", at_least: 1),
  }
}

fn read_items(sheet: Sheet) -> List<Item> {
  goods = sheet.rows("goods", ["item", "count", "kg each", "urgency", "chilled"])
  var items = goods.map(read_goods)
  chilled = Set.of(items.filter(item => item.is_chilled).map(item => unicode.name_key(item.name)))
  extras = sheet.rows("extras", ["item", "count", "kg each"])
  items.append(extras.map(row => read_extra(row, chilled)))
  details = items.map(item => "{kg(item.weight)} kg")
  for at, name in told_apart(goods + extras, "item", details) { items[at].name = name }
  items
}

fn read_goods(row: Row) -> Item {
  written = row.text("urgency").lower_ascii()
  urgency = goods_urgencies.first_where(known => known.name == written)
    else fail row.mistake("urgency", "expected urgent, soon or routine")
  Item { ..read_packages(row, urgency), is_chilled: row.yes_or_no("chilled") }
}

// Extras ride loose, so one that's named like chilled goods would spoil. `chilled` has the keys of
// those goods' names as they're written.
fn read_extra(row: Row, chilled: Set<Text>) -> Item {
  extra = read_packages(row, :extra)
  if chilled.has(unicode.name_key(extra.name)) {
    fail row.mistake("item", "that's chilled, and chilled goods belong in [goods]")
  }

  extra
}

// The columns that goods and extras share.
fn read_packages(row: Row, urgency: Urgency) -> Item {
  Item {
    name: row.text("item"),
    count: row.count("count", at_least: 1),
    weight: positive_weight(row, "kg each"),
    urgency,
    is_chilled: false,
  }
}

fn read_away(row: Row, porters: [Porter]) -> Away {
  name = row.text("porter")
  at = porters.find_where(porter => is_same_name(porter.name, name))
  if at is none and not is_same_name(name, "everyone") {
    fail row.mistake("porter", "no porter has that name")
  }

  Away { porter: at.map(found => PorterId(found)), period: read_period(row) }
}

fn read_shut(row: Row, trail: Trail) -> Shut {
  Shut { stage: read_stage(row, trail), period: read_period(row) }
}

fn read_booked(row: Row, trail: Trail) -> Booked {
  place = trail.read_place(row, "place")
  if not trail.has_lodge(place) { fail row.mistake("place", "there's no lodge there") }
  Booked { place, beds: row.count("beds", at_least: 1), period: read_period(row) }
}

fn read_period(row: Row) -> Period {
  first = parse_date(row.text("first day"))
    else fail row.mistake("first day", "expected a day from 1 to {max_day}")
  if row.text("last day").lower_ascii() == "onward" { return Period { first, last: none } }

  last = parse_date(row.text("last day"))
    else fail row.mistake("last day", "expected a day from 1 to {max_day}, or onward")
  if last < first { fail row.mistake("last day", "that's before the first day") }
  Period { first, last }
}

fn parse_date(text: Str) -> Date? { Date.of(try text.to_int()) }
