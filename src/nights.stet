// Where every package is each night, until the last load is in.
part of report

fn nights(approved: Approved) -> Text {
  plan = approved.plan
  last_night = plan.loads.map(load => load.arrival()).max() else return ""
  unsent = plan.unsent_count()
  total = packages(approved.order.items.sum(item => item.count))
  var text = "  Each night accounts for all {total}."
  if unsent > 0 {
    text.add(" The count at the road end includes {unsent} not sent.")
  }

  text.add("\n")
  for number in 1..=last_night { text.add(night_text(approved, number)) }
  text
}

fn night_text(approved: Approved, number: Int) -> Text {
  order = approved.order
  trail = order.trail
  night = Night.of(approved, number)
  var text = "  Night {number}: {night.at_road_end} at {trail.name(trail.road_end)},"
  text.add(" {night.on_trail} on the trail, {night.delivered} at {trail.name(trail.hospital)}\n")
  for at, spot in night.spots {
    (keeper, place) = match spot {
      :at_road_end | :delivered => continue
      :with_porter(porter, place) => (order.porters[porter].name, place)
      :with_lodge_keeper(place) => (Text("the lodge keeper"), place)
    }

    count = packages(approved.plan.loads[at].cargo.package_count())
    text.add("    Load {at + 1} ({count}) is at {trail.name(place)} with {keeper}.\n")
  }

  text
}
