// The places and the stages between them. They form a tree, so there's one way from any place to
// any other: the main route runs from the road end to the hospital, and side paths lead to
// villages.
import unicode
import ./sheet { Mistake, Row, Sheet }
import ./units { Count, Price, Weight }

pub type PlaceId = index of Trail.places
pub type StageId = index of Trail.stages

pub data Lodge { beds: Count, sells_food: Bool, price: Price }

// Porters camp at a place with no lodge, unless they live there.
pub data Place { name: Text, lodge: Lodge? = none, toward_hospital: Step? = none }

// One day's walk, in either direction.
pub data Stage {
  from: PlaceId,
  to: PlaceId,
  has_food: Bool,
  max_weight: Weight?,
  pay_per_kg: Price,
}

pub data Step { stage: StageId, to: PlaceId }

pub data Trail { places: List<Place>, stages: List<Stage>, road_end: PlaceId, hospital: PlaceId }

pub fn Stage.joins(self, a: PlaceId, b: PlaceId) -> Bool {
  (@from == a and @to == b) or (@from == b and @to == a)
}

pub fn Trail.name(self, place: PlaceId) -> Str { @places[place].name }

pub fn Trail.has_lodge(self, place: PlaceId) -> Bool { @places[place].lodge is not none }

pub fn Trail.sells_food(self, place: PlaceId) -> Bool {
  @places[place].lodge is some(lodge) and lodge.sells_food
}

// Climbs from `from` toward the hospital until it meets the way from `to`, and goes back down that.
pub fn Trail.path(self, from: PlaceId, to: PlaceId) -> List<Step> {
  var up = @path_to_hospital(from), down = @path_to_hospital(to)
  while up.last() is some(last) and down.last() == last {
    _ = up.pop()
    _ = down.pop()
  }

  for at, step in reverse down {
    up.push(Step { stage: step.stage, to: if at == 0 { to } else { down[at - 1].to } })
  }

  up
}

fn Trail.path_to_hospital(self, from: PlaceId) -> List<Step> {
  var steps = List<Step>(), place = from
  while @places[place].toward_hospital is some(step) {
    steps.push(step)
    place = step.to
  }

  steps
}

pub fn is_same_name(a: Str, b: Str) -> Bool { unicode.name_key(a) == unicode.name_key(b) }

fn find_place(places: [Place], name: Str) -> PlaceId? {
  PlaceId(try places.find_where(place => is_same_name(place.name, name)))
}

fn read_place(places: [Place], row: Row, column: Str) -> PlaceId {
  find_place(places, row.text(column)) else fail row.mistake(column, "no stage leads there")
}

pub fn Trail.read_place(self, row: Row, column: Str) -> PlaceId { read_place(@places, row, column) }

fn find_or_add_place(edit places: List<Place>, name: Str) -> PlaceId {
  if find_place(places, name) is some(place) { return place }
  places.push(Place { name })
  PlaceId(places.size - 1)
}

pub fn Trail.read(sheet: Sheet, terms: Row) -> Trail {
  rows = sheet.rows("stages", ["from", "to", "food", "max kg", "pay per kg"])
  var places = List<Place>(), stages = List<Stage>()
  for row in rows {
    stages.push(Stage {
      from: find_or_add_place(edit places, row.text("from")),
      to: find_or_add_place(edit places, row.text("to")),
      has_food: row.yes_or_no("food"),
      max_weight: if row.has("max kg") { row.weight("max kg") } else { none },
      pay_per_kg: if row.has("pay per kg") { row.price("pay per kg") } else { 0 },
    })
  }

  road_end = read_place(places, terms, "road end")
  hospital = read_place(places, terms, "hospital")
  if hospital == road_end { fail terms.mistake("hospital", "that's the road end") }

  var trail = Trail { places, stages, road_end, hospital }
  trail.link_to_hospital(rows)
  for row in sheet.rows("lodges", ["place", "beds", "food", "price"]) { trail.add_lodge(row) }
  trail
}

// Points each place at the hospital. `rows` has the row that each stage came from.
fn Trail.link_to_hospital(edit self, rows: [Row]) {
  var is_linked = SideTable<StageId, Bool>.filled(@stages, false), reached = Set.of([@hospital])
  var waiting: List<PlaceId> = [@hospital]
  while waiting.pop() is some(place) {
    for id: StageId, stage in @stages {
      if is_linked[id] or (stage.from != place and stage.to != place) { continue }
      other = if stage.from == place { stage.to } else { stage.from }
      if reached.has(other) {
        fail Mistake { line: rows[Int(id)].line, message: "this stage makes a loop in the trail" }
      }

      is_linked[id] = true
      @places[other].toward_hospital = Step { stage: id, to: place }
      reached.add(other)
      waiting.push(other)
    }
  }

  if is_linked.items.find(false) is some(at) {
    fail Mistake { line: rows[at].line, message: "there's no way from this stage to the hospital" }
  }
}

fn Trail.add_lodge(edit self, row: Row) {
  place = @read_place(row, "place")
  if @has_lodge(place) {
    fail row.mistake("place", "it's listed twice, so add up its beds")
  }

  @places[place].lodge = Lodge {
    beds: row.count("beds", at_least: 1),
    sells_food: row.yes_or_no("food"),
    price: if row.has("price") { row.price("price") } else { 0 },
  }
}
