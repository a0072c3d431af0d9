// Writes an approved plan out for the storekeeper.
part journeys, nights

import unicode { Align }
import ./audit { Approved }
import ./cargo { Lot, weight_of }
import ./itinerary { Day, own_weight }
import ./order { ItemId, Order, PorterId }
import ./pay { Pay, trip_pay }
import ./plan { Load, Plan, Reason, Trip, lodge_for_night, packing_day }
import ./units { Kg, Money, kg }
import ./whereabouts { Night }

pub fn report(approved: Approved) -> Text {
  order = approved.order
  plan = approved.plan
  rosters = rosters_of(order, plan)
  sections = [
    ("SUMMARY", summary(order, plan)),
    ("NOT SENT", not_sent(order, plan)),
    ("ARRIVALS", arrivals(order, plan)),
    ("LOADS", loads(order, plan)),
    ("JOURNEYS", rosters.map(roster => journey(order, roster)).join("\n")),
    ("PAY", payroll(order, rosters)),
    ("NIGHTS", nights(approved)),
  ]
  sections
    .filter(((_, body)) => not body.is_empty())
    .map(((title, body)) => "{title}\n{body}")
    .join("\n")
}

fn packages(count: Int) -> Text { count.with_noun("package") }

fn lot_text(order: Order, lot: Lot) -> Text { "{lot.count} x {order.items[lot.item].name}" }

// A table with no rows is left out, along with its headings.
fn table_text(columns: [(Str, Align)], rows: [List<Text>]) -> Text {
  if rows.is_empty() { return "" }
  var lines: List<List<Text>> = [columns.map(((heading, _)) => Text(heading))]
  lines.extend(rows)
  indented(unicode.format_table(lines, columns.map(((_, align)) => align)))
}

fn indented(text: Str) -> Text { text.lines().map(line => "  {line}\n").join("") }

fn summary(order: Order, plan: Plan) -> Text {
  trail = order.trail
  stage_count = trail.path(trail.road_end, trail.hospital).size
  var text = "From {trail.name(trail.road_end)} to {trail.name(trail.hospital)}"
  text.add(" is {stage_count.with_noun("stage")}.\n")

  trips = plan.loads.flat_map(load => load.trips)
  if plan.loads.map(load => load.arrival()).max() is some(last_arrival)
      and trips.map(trip => trip.last_day()).max() is some(last_day) {
    lots = plan.loads.flat_map(load => load.cargo.lots())
    text.add("Sent: {packages(lots.sum(lot => lot.count))}, {kg(weight_of(order, lots))} kg,")
    text.add(" in {plan.loads.size.with_noun("load")}.\n")
    text.add("The last load arrives on day {last_arrival}.")
    text.add(" Everyone is home and rested after day {last_day}.\n")
  } else {
    text.add("Nothing can be sent.\n")
  }

  if not plan.unsent.is_empty() { text.add("Not sent: {packages(plan.unsent_count())}.\n") }

  indented(text)
}

fn not_sent(order: Order, plan: Plan) -> Text {
  rows = plan.unsent.map(unsent => {
    item = order.items[unsent.lot.item]
    reason = reason_text(unsent.reason, item.is_chilled)
    row: List<Text> = [item.name, item.urgency.name, "{unsent.lot.count}", reason]
    row
  })

  table_text([("Item", :left), ("Urgency", :left), ("Packages", :right), ("Why", :left)], rows)
}

fn reason_text(reason: Reason, is_chilled: Bool) -> Text {
  match reason {
    :no_relay => "the porters can't cover every stage between them"
    :too_heavy(most) => {
      with_box = if is_chilled { " with its box" } else { "" }
      "too heavy{with_box}: no load over {kg(most)} kg can go the whole way"
    }
    :no_box => "no cold box is big enough"
    :boxes_used_up => "every cold box that's big enough is in use"
    :too_slow => "no relay was found that's quick enough for a spare cold box"
    :out_of_time => "the calendar leaves no relay for it"
    :no_room => "no load can take it"
  }
}

// Each item has a row for every day on which some of it arrives.
fn arrivals(order: Order, plan: Plan) -> Text {
  var deliveries = Map<(ItemId, Int), (Int, List<Int>)>()
  for at, load in plan.loads {
    for lot in load.cargo.lots() {
      edit delivery = deliveries.get_or_insert((lot.item, load.arrival()), (0, []))
      delivery.0 += lot.count
      delivery.1.push_unique(at + 1)
    }
  }

  rows = deliveries.keys().sorted().map(((id, day)) => {
    item = order.items[id]
    (count, numbers) = deliveries[(id, day)]
    load_list = numbers.map(number => "{number}").join(", ")
    row: List<Text> = [item.name, item.urgency.name, "{count} of {item.count}", "{day}", load_list]
    row
  })

  table_text(
    [("Item", :left), ("Urgency", :left), ("Packages", :right), ("Day", :right), ("Loads", :left)],
    rows,
  )
}

fn loads(order: Order, plan: Plan) -> Text {
  var text = ""
  for at, load in plan.loads {
    if at > 0 { text.add("\n") }
    text.add(
      "  Load {at + 1}: {kg(load.cargo.weight(order))} kg, arrives on day {load.arrival()}\n"
    )
    text.add(indented(indented(contents(order, load) + legs(order, load))))
  }

  text
}

fn contents(order: Order, load: Load) -> Text {
  var text = ""
  hours = load.cold_hours(order)
  day = packing_day(order, load.departure())
  for packed in load.cargo.boxes {
    box = order.boxes[packed.kind]
    text.add("{box.name}, packed on day {day}, uses {hours} of {box.cold_hours} cold hours:\n")
    for lot in packed.lots { text.add("  {lot_text(order, lot)}\n") }
  }

  for lot in load.cargo.loose { text.add("{lot_text(order, lot)}\n") }
  text
}

fn legs(order: Order, load: Load) -> Text {
  lines = load.trips.map(trip => {
    from = "{order.trail.name(trip.pick_up_place())} on day {trip.pick_up_day()}"
    to = "{order.trail.name(trip.put_down_place())} on day {trip.put_down_day()}"
    "{order.porters[trip.porter].name} takes it from {from} to {to}.\n"
  })

  lines.join("")
}
