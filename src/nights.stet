// Where every package is each night, until the last load is in.
part of report

fn nights(order: Order, plan: Plan) -> Text {
  last_night = plan.loads.map(load => load.arrival()).max() else return ""
  counts = plan.loads.map(load => load.cargo.package_count())
  unsent = plan.unsent_count()
  total = packages(order.items.sum(item => item.count))
  var text = "  Each night accounts for all {total}."
  if unsent > 0 {
    text.add(" The count at the road end includes {unsent} not sent.")
  }

  text.add("\n")
  for night in 1..=last_night { text.add(night_text(order, plan, counts, unsent, night)) }
  text
}

// `counts` has the number of packages in each load.
fn night_text(order: Order, plan: Plan, counts: [Int], unsent: Int, night: Int) -> Text {
  trail = order.trail
  var waiting = unsent, on_trail = 0, delivered = 0, lines = ""
  for at, load in plan.loads {
    (keeper, place) = match load.whereabouts(night) {
      :at_road_end => {
        waiting += counts[at]
        continue
      }
      :delivered => {
        delivered += counts[at]
        continue
      }
      :with_porter(porter, place) => (order.porters[porter].name, place)
      :with_lodge_keeper(place) => (Text("the lodge keeper"), place)
    }

    on_trail += counts[at]
    lines.add(
      "    Load {at + 1} ({packages(counts[at])}) is at {trail.name(place)} with {keeper}.\n"
    )
  }

  ends = (trail.name(trail.road_end), trail.name(trail.hospital))
  "  Night {night}: {waiting} at {ends.0}, {on_trail} on the trail, {delivered} at {ends.1}\n{lines}"
}
