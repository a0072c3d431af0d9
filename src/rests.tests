import random
import ./rest_model { Entry, check_rests }

fn days_of(route: Route, limit: PositiveCount) -> List<Entry> {
  var days = List<Entry>(), done = 0
  for stint in route.stints(limit) {
    for at in done..done + stint {
      has_load = route.pick_up <= at <= route.put_down
      in_camp = route.starts_in_camp.get(at + 1) == true
      days.push(Entry { is_rest: false, has_load, in_camp })
    }

    done += stint
    days.push(Entry { is_rest: true, has_load: false, in_camp: false })
  }

  days
}

test "no trip of up to 20 days' walk loses a day" (seed: u64) {
  var rng = random.new(seed)
  for _ in 0..50 {
    size = rng.between(2, 20)
    pick_up = rng.below(size)
    route = Route {
      starts_in_camp: List.filled_by(size, at => at > 0 and rng.chance(0.5)),
      pick_up,
      put_down: rng.between(pick_up, size - 1),
    }

    limit = rng.between(1, 8)
    check_rests(days_of(route, limit), limit)
  }
}
