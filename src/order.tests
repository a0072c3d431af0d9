import ./valley { calendar_text, extras_text, place, valley_order, valley_text }

const ang = "Ang | Farm | 30 | 4"
const rice = "Rice | 3 | 10 | routine | no"

test "an order is read with its porters, boxes and goods" {
  order = valley_order(ang, "Insulin | 12 | 0.25 | Urgent | yes", boxes: "Blue | 2 | 6 | 3 | 96")
  expect order.porters
    == [Porter { name: "Ang", home: place(order, "Farm"), gear: 4, usual_weight: 30 }]
  expect order.boxes
    == [ColdBox { name: "Blue", count: 2, empty_weight: 6, holds: 3, cold_hours: 96 }]
  expect order.items
    == [Item { name: "Insulin", count: 12, weight: 0.25, urgency: :urgent, is_chilled: true }]
  expect order.terms.max_walking_days == 4 and not order.terms.has_fridge
}

test "an agreement replaces the usual weight, but never lifts a stage's own limit" {
  agreements = "ang | Camp | Bridge | 0; Ang | Camp | Pass | 35; Ang | Pass | Hospital | 35"
  order = valley_order(ang, rice, agreements: agreements)
  expect [0, 1, 2, 3].map(stage => order.agreed_weight(PorterId(0), StageId(stage)))
    == [30, 0, 28, 35]
}

fn complaint(text: Str) -> Text {
  _ = Order.read(text) catch mistake { return mistake.message }
  "accepted"
}

test "porters need names of their own, and homes on the trail" {
  expect complaint(valley_text("{ang}; ANG | Road | 25 | 3", rice))
    == `name "ANG": another porter has that name`
  expect complaint(valley_text("Ang | Mill | 25 | 3", rice)) == `home "Mill": no stage leads there`
  expect complaint(valley_text("Ang | Road | 25 |", rice)) == "gear kg: this is missing"
  expect complaint(valley_text("", rice)) == "no [porters] are listed"
}

test "an agreement names one porter and one stage, once" {
  expect complaint(valley_text(ang, rice, agreements: "Dawa | Road | Bridge | 20"))
    == `porter "Dawa": no porter has that name`
  expect complaint(valley_text(ang, rice, agreements: "Ang | Road | Camp | 20"))
    == `to "Camp": that isn't one stage from Road`
  twice = "Ang | Road | Bridge | 20; Ang | Bridge | Road | 25"
  expect complaint(valley_text(ang, rice, agreements: twice))
    == `porter "Ang": they already have an agreement for this stage`
}

test "goods need a weight and an urgency, and have to say whether they're chilled" {
  expect complaint(valley_text(ang, "Rice | 1 | 0 | soon | no"))
    == `kg each "0": expected more than 0`
  expect complaint(valley_text(ang, "Rice | 1 | 5 | now | no"))
    == `urgency "now": expected urgent, soon or routine`
  expect complaint(valley_text(ang, "Insulin | 1 | 5 | soon |")) == "chilled: this is missing"
  expect complaint(valley_text(ang, "")) == "no [goods] are listed"
}

// With so few values, rows often share a name, and are often alike in other ways.
type Name = rice | shouted | salt
type Small = Int where 1 <= it <= 2

fn Name.written(self) -> Str {
  if self == :shouted { "RICE" } else { @name }
}

test "goods that are given one name in the plan weigh the same" (rows: List<(Name, Small)>) {
  goods = rows.map(((name, kg)) => "{name.written()} | 1 | {kg} | soon | no")
  items = valley_order(ang, "{rice}; {goods.join(";")}").items
  for a in items {
    expect items.all(b => not is_same_name(a.name, b.name) or a.weight == b.weight)
  }
}

test "boxes that are given one name in the plan are alike" (
  rows: List<(Name, Small, Small, Small)>,
) {
  lines =
    rows.map(((name, empty, holds, hours)) => "{name.written()} | 1 | {empty} | {holds} | {hours}")
  boxes = valley_order(ang, rice, boxes: lines.join(";")).boxes
  for a in boxes {
    expect boxes.all(b => not is_same_name(a.name, b.name) or ColdBox { ..b, name: a.name } == a)
  }
}

test "rows that share a name and a weight keep that name" {
  order = valley_order(ang, "{rice}; Rice | 1 | 10.0 | urgent | no")
  expect order.items.map(item => item.name) == ["Rice", "Rice"]
}

test "extras are read after the goods, wherever their table is" {
  order = Order.read("{extras_text("Post | 3 | 0.5")}\n{valley_text(ang, rice)}")
  expect order.items[1..]
    == [Item { name: "Post", count: 3, weight: 0.5, urgency: :extra, is_chilled: false }]
  expect order.without_extras() == valley_order(ang, rice)
  expect Order.read(valley_text(ang, rice) + extras_text("")) == valley_order(ang, rice)
}

test "extras have the same mistakes as goods, and no urgency or chill of their own" {
  order = valley_text(ang, rice)
  row = each(" | 1 | 1", "Post | 0 | 1", "Post | 1000001 | 1", "Post | 1 |", "Post | 1 | 0.0001")
  as_goods = complaint(valley_text(ang, "{row} | soon | no"))
  expect as_goods != "accepted" and complaint(order + extras_text(row)) == as_goods
  expect complaint("{order}\n[extras]\nitem | count | kg each | chilled")
    == `unknown column "chilled" (expected one of: item, count, kg each)`
}

test "extras don't stand in for goods, and goods can't be called extra" {
  expect complaint(valley_text(ang, "") + extras_text("Post | 1 | 1")) == "no [goods] are listed"
  expect complaint(valley_text(ang, "Post | 1 | 1 | extra | no"))
    == `urgency "extra": expected urgent, soon or routine`
}

test "extras are told apart from each other, and from goods of the same name" {
  extras = extras_text("Post | 1 | 1; RICE | 1 | 2; Post | 1 | 0.5; Pens | 1 | 1; Pens | 2 | 1")
  expect Order.read(valley_text(ang, rice) + extras).items.map(item => item.name)
    == ["Rice (10 kg)", "Post (1 kg)", "RICE (2 kg)", "Post (0.5 kg)", "Pens", "Pens"]
}

// The line that an order is refused for, as it's written.
fn refused_line(text: Str) -> Text? {
  _ = Order.read(text) catch mistake {
    return text.lines()[(mistake.line else panic("it has a line")) - 1].trim()
  }

  none
}

test "an extra is refused exactly if some chilled goods have its name" (
  goods: List<(Name, Small, Bool)>,
  extras: List<(Name, Small)>,
  are_extras_first: Bool,
) {
  rows = goods.map(((name, kg, is_chilled)) => {
    "{name.written()} | 1 | {kg} | soon | {if is_chilled { "yes" } else { "no" }}"
  })

  order = valley_text(ang, "{rice}; {rows.join(";")}")
  lines = extras.map(((name, kg)) => "{name.written()} | 1 | {kg}")
  added = extras_text(lines.join(";"))
  warm = extras.find_where(((name, _)) => {
    goods.any(((other, _, is_chilled)) => is_chilled and (name == :salt) == (other == :salt))
  })

  expect refused_line(if are_extras_first { "{added}\n{order}" } else { order + added })
    == warm.map(at => lines[at])
}

// A row whose name may end in some size's details, which needn't be its own.
data Label { name: Name, ends_with: Small?, size: Small }

fn Label.written(self, details: fn(Int) -> Text) -> Text {
  "{@name.written()}{@ends_with.map(size => " ({details(size)})") else ""}"
}

fn Label.is_written_like(self, other: Label) -> Bool {
  (@name == :salt) == (other.name == :salt) and @ends_with == other.ends_with
}

// Whether the row has its details added, since another size is written with its name.
fn Label.is_told_apart(self, labels: [Label]) -> Bool {
  labels.any(other => other.is_written_like(self) and other.size != @size)
}

// The first row that prints as it's written, under a name that another size is given.
fn first_clash(labels: [Label]) -> Size? {
  labels.find_where(
    label => not label.is_told_apart(labels) and labels.any(other => {
      other.ends_with is none
        and other.is_told_apart(labels)
        and label.is_written_like(Label { ..other, ends_with: other.size })
        and other.size != label.size
    })
  )
}

// Longer lists would nearly always have both sizes of every name.
type Labels = List<Label> where it.size <= 6

test "one name means one weight, or else the first line with that name is refused" (
  goods: Labels,
  extras: Labels,
  are_extras_first: Bool,
) {
  labels = if are_extras_first { extras + goods } else { goods + extras }
  rows = List.filled_by(labels.size, at => {
    is_extra = if are_extras_first { at < extras.size } else { at >= goods.size }
    row = "{labels[at].written(kg => "{kg} kg")} | {at + 1} | {labels[at].size}"
    (is_extra, if is_extra { row } else { "{row} | soon | no" })
  })

  added = extras_text(rows.filter(row => row.0).map(row => row.1).join(";"))
  listed = rows.filter(row => not row.0).map(row => row.1).join(";")
  order = valley_text(ang, "Soap | 1 | 1 | soon | no; {listed}")
  text = if are_extras_first { "{added}\n{order}" } else { order + added }
  expect refused_line(text) == first_clash(labels).map(at => rows[at].1)

  items = Order.read(text).items catch _ { return }
  for a in items {
    expect items.all(b => not is_same_name(a.name, b.name) or a.weight == b.weight)
  }
}

test "one name means one kind of box, or else the first line with that name is refused" (
  labels: Labels,
) {
  rows = List.filled_by(labels.size, at => {
    name = labels[at].written(hours => "4 kg, holds 3 kg, {hours} hours")
    "{name} | {at + 1} | 4 | 3 | {labels[at].size}"
  })

  text = valley_text(ang, rice, boxes: rows.join(";"))
  expect refused_line(text) == first_clash(labels).map(at => rows[at])

  boxes = Order.read(text).boxes catch _ { return }
  for a in boxes {
    expect boxes.all(b => not is_same_name(a.name, b.name) or a.cold_hours == b.cold_hours)
  }
}

test "a calendar is read with its days away, shut stages and booked beds" {
  calendar = calendar_text(
    away: "ANG | 3 | 3; Everyone | 10000 | Onward",
    shut: "Camp | Bridge | 1 | 10000",
    booked: "Pass | 99 | 2 | onward",
  )
  order = Order.read(valley_text(ang, rice) + calendar)
  expect order.away == [
    Away { porter: PorterId(0), period: Period { first: 3, last: 3 } },
    Away { porter: none, period: Period { first: 10_000, last: none } },
  ]
  expect order.shut == [Shut { stage: StageId(1), period: Period { first: 1, last: 10_000 } }]
  expect order.booked
    == [Booked { place: place(order, "Pass"), beds: 99, period: Period { first: 2, last: none } }]
}

test "a porter who's called Everyone is away alone" {
  porters = "{ang}; Everyone | Road | 30 | 4"
  order = Order.read(valley_text(porters, rice) + calendar_text(away: "everyone | 1 | 2"))
  expect order.away[0].porter == PorterId(1)
}

fn calendar_complaint(away: Str = "", shut: Str = "", booked: Str = "") -> Text {
  complaint(valley_text(ang, rice) + calendar_text(away, shut, booked))
}

test "a calendar names porters, stages and lodges that there are" {
  expect calendar_complaint(away: "Dawa | 1 | 2") == `porter "Dawa": no porter has that name`
  expect calendar_complaint(shut: "Mill | Road | 1 | 2") == `from "Mill": no stage leads there`
  expect calendar_complaint(shut: "Road | Camp | 1 | 2")
    == `to "Camp": that isn't one stage from Road`
  expect calendar_complaint(shut: "Road | Road | 1 | 2")
    == `to "Road": that isn't one stage from Road`
  expect calendar_complaint(booked: "Mill | 1 | 1 | 2") == `place "Mill": no stage leads there`
  expect calendar_complaint(booked: "Camp | 1 | 1 | 2") == `place "Camp": there's no lodge there`
  expect calendar_complaint(booked: "Pass | 0 | 1 | 2")
    == `beds "0": expected a whole number from 1 to 1000000`
}

test "a row of the calendar needs both of its days, in order" {
  expect calendar_complaint(away: "Ang | | 2") == "first day: this is missing"
  expect calendar_complaint(away: "Ang | 1 |") == "last day: this is missing"
  expect calendar_complaint(away: "Ang | 7 | 6") == `last day "6": that's before the first day`

  bad = each("0", "-1", "10001", "1.5", "Monday")
  expect calendar_complaint(away: "Ang | {bad} | onward")
    == "first day \"{bad}\": expected a day from 1 to 10000"
  expect calendar_complaint(away: "Ang | 1 | {bad}")
    == "last day \"{bad}\": expected a day from 1 to 10000, or onward"
  expect calendar_complaint(away: "Ang | onward | onward")
    == `first day "onward": expected a day from 1 to 10000`
}
