// What a porter is owed. Rations and lodges are paid for on top of the wage, not out of it.
import ./itinerary { Day }
import ./order { Order, PorterId }
import ./plan { Trip, lodge_for_night }
import ./rules
import ./units { Kg, Money, Price }

pub data Pay { wages: Money = 0, carrying: Money = 0, rations: Money = 0, lodges: Money = 0 }

pub fn Pay.total(self) -> Money {
  claim result.units == @wages.units + @carrying.units + @rations.units + @lodges.units

  @wages + @carrying + @rations + @lodges
}

pub fn Pay.add(edit self, other: Pay) {
  claim @wages == old @wages + other.wages and @carrying == old @carrying + other.carrying
  claim @rations == old @rations + other.rations and @lodges == old @lodges + other.lodges
  claim @total() == (old self).total() + other.total()

  @wages += other.wages
  @carrying += other.carrying
  @rations += other.rations
  @lodges += other.lodges
}

// Rule 7, in hundredths: a stage's rate for each kilogram of the load, rounded up.
spec fn carrying_due(order: Order, day: Day, load: Kg) -> Int {
  id = day.stage else return 0
  stage = order.trail.stages.get(Int(id)) else return 0
  if day.has_load { (stage.pay_per_kg.units * load.units + 999) / 1000 } else { 0 }
}

spec fn lodging_due(order: Order, porter: PorterId, day: Day) -> Int {
  lodge = rules.lodge_at(order, day.to) else return 0
  if rules.is_home(order, porter, day.to) { 0 } else { lodge.price.units }
}

pub fn trip_pay(order: Order, trip: Trip, load: Kg) -> Pay {
  require load >= 0

  // Every day earns the wage, including rest and the walk home, and nothing is taken off it.
  claim result.wages == order.terms.daily_wage * trip.days.size
  claim result.total() >= result.wages
  claim result.rations == trip.days.sum(day => order.terms.ration_price * day.food.bought)
  claim result.carrying.units == trip.days.sum(day => carrying_due(order, day, load))
  claim result.lodges.units == trip.days.sum(day => lodging_due(order, trip.porter, day))

  var pay = Pay {}
  for day in trip.days {
    pay.wages += order.terms.daily_wage
    pay.rations += order.terms.ration_price * day.food.bought
    if day.has_load and day.stage is some(stage) {
      pay.carrying += carrying_pay(order.trail.stages[stage].pay_per_kg, load)
    }

    place = lodge_for_night(order, trip.porter, day) else continue
    if order.trail.places[place].lodge is some(lodge) { pay.lodges += lodge.price }
  }

  pay
}

fn carrying_pay(per_kg: Price, load: Kg) -> Money {
  require load >= 0

  // It's rounded in the porter's favor, by less than the smallest coin.
  claim 0 <= result.units * 1000 - per_kg.units * load.units < 1000

  Money.units((per_kg.units * load.units).ceil_div(1000))
}
