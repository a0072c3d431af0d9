// What a porter is owed. Rations and lodges are paid for on top of the wage, not out of it.
import ./order { Order }
import ./plan { Trip, lodge_for_night }
import ./units { Kg, Money, Price }

pub data Pay { wages: Money = 0, carrying: Money = 0, rations: Money = 0, lodges: Money = 0 }

pub fn Pay.total(self) -> Money { @wages + @carrying + @rations + @lodges }

pub fn Pay.add(edit self, other: Pay) {
  claim @total() == (old self).total() + other.total()

  @wages += other.wages
  @carrying += other.carrying
  @rations += other.rations
  @lodges += other.lodges
}

pub fn trip_pay(order: Order, trip: Trip, load: Kg) -> Pay {
  require load >= 0

  // Every day earns the wage, including rest and the walk home, and nothing is taken off it.
  claim result.wages == order.terms.daily_wage * trip.days.size
  claim result.total() >= result.wages
  claim result.rations == trip.days.sum(day => order.terms.ration_price * day.food.bought)

  var pay = Pay {}
  for day in trip.days {
    pay.wages += order.terms.daily_wage
    pay.rations += order.terms.ration_price * day.food.bought
    if day.has_load and day.stage is some(stage) {
      pay.carrying += carrying_pay(order.trail.stages[stage].pay_per_kg, load)
    }

    place = lodge_for_night(order, trip.porter, day) else continue
    if order.trail.places[place].lodge is some(lodge) { pay.lodges += lodge.price }
  }

  pay
}

fn carrying_pay(per_kg: Price, load: Kg) -> Money {
  require load >= 0

  // It's rounded in the porter's favor, by less than the smallest coin.
  claim 0 <= result.units * 1000 - per_kg.units * load.units < 1000

  Money.units((per_kg.units * load.units).ceil_div(1000))
}
