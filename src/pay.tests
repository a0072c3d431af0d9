import ./itinerary { Itinerary }
import ./order { PorterId }
import ./valley { place, valley_order }

fn pay_for(home: Str, to: Str, load: Kg) -> Pay {
  order = valley_order("Ang | {home} | 30 | 4", "Rice | 1 | 10 | routine | no")
  itinerary = Itinerary.of(order, PorterId(0), place(order, "Road"), place(order, to))
    else panic("it can be walked")
  trip_pay(order, Trip { porter: PorterId(0), first_day: 1, days: itinerary.days }, load)
}

test "rest days and the walk home earn the wage, and food and beds are extra" {
  // Three days up, a rest, three days down and a rest, with two nights at each of two lodges.
  expect pay_for("Road", "Pass", 20)
    == Pay { wages: 8000, carrying: 800, rations: 1500, lodges: 600 }
}

test "a night at home isn't charged, even in a village with a lodge" {
  expect pay_for("Bridge", "Bridge", 20) == Pay { wages: 3000, carrying: 200, lodges: 200 }
}

test "a part of a coin goes to the porter" { expect carrying_pay(2.5, 10.001) == 25.01 }
