// Each porter's days and pay.
part of report

data Job { load_number: Int, load_weight: Kg, trip: Trip }

// A porter's jobs, in the order that they're done.
data Roster { porter: PorterId, jobs: List<Job> = [] }

fn rosters_of(order: Order, plan: Plan) -> List<Roster> {
  var rosters = List.filled_by(order.porters.size, at => Roster { porter: PorterId(at) })
  for at, load in plan.loads {
    load_weight = load.cargo.weight(order)
    for trip in load.trips {
      rosters[Int(trip.porter)].jobs.push(Job { load_number: at + 1, load_weight, trip })
    }
  }

  for edit roster in rosters { roster.jobs.sort_by(job => job.trip.first_day) }
  rosters
}

fn Roster.day_count(self) -> Int { @jobs.sum(job => job.trip.days.size) }

fn Roster.pay(self, order: Order) -> Pay {
  var pay = Pay {}
  for job in @jobs { pay.add(trip_pay(order, job.trip, job.load_weight)) }
  pay
}

fn money(amount: Money) -> Text { amount.text().with_commas() }

const journey_columns: List<(Str, Align)> = [
  ("Day", :right),
  ("Journey", :left),
  ("Load", :right),
  ("Load kg", :right),
  ("Buy", :right),
  ("Rations", :right),
  ("Total kg", :right),
  ("Agreed kg", :right),
  ("Night", :left),
]

fn journey(order: Order, roster: Roster) -> Text {
  porter = order.porters[roster.porter]
  title = "  {porter.name} of {order.trail.name(porter.home)}"
  if roster.jobs.is_empty() { return "{title} has no trips.\n" }

  var rows = List<List<Text>>()
  for job in roster.jobs {
    for at, day in job.trip.days { rows.push(day_row(order, job, job.trip.first_day + at, day)) }
  }

  pay = "Pay: {money(roster.pay(order).total())} for {roster.day_count().with_noun("day")}"
  days = indented(table_text(journey_columns, rows))
  "{title}, with {kg(porter.gear)} kg of gear\n{days}    {pay}\n"
}

fn day_row(order: Order, job: Job, number: Int, day: Day) -> List<Text> {
  porter = job.trip.porter
  to = order.trail.name(day.to)
  load = if day.has_load { job.load_weight } else { 0 }
  night = if day.to == order.porters[porter].home {
    "home"
  } else if lodge_for_night(order, porter, day) is not none {
    "lodge"
  } else {
    "camp"
  }

  [
    "{number}",
    if day.stage is none { "Rest at {to}" } else { "{order.trail.name(day.from)} to {to}" },
    if day.has_load { "{job.load_number}" } else { "-" },
    if day.has_load { kg(load) } else { "-" },
    if day.food.bought > 0 { "{day.food.bought}" } else { "-" },
    if day.food.carried > 0 { "{day.food.carried}" } else { "-" },
    if day.stage is none { "-" } else { kg(own_weight(order, porter, day) + load) },
    if day.stage is some(stage) { kg(order.agreed_weight(porter, stage)) } else { "-" },
    night,
  ]
}

const pay_columns: List<(Str, Align)> = [
  ("Porter", :left),
  ("Trips", :right),
  ("Days", :right),
  ("Wages", :right),
  ("Carrying", :right),
  ("Rations", :right),
  ("Lodges", :right),
  ("Total", :right),
]

fn payroll(order: Order, rosters: [Roster]) -> Text {
  var rows = List<List<Text>>(), total = Pay {}
  for roster in rosters {
    pay = roster.pay(order)
    rows.push(pay_row(order.porters[roster.porter].name, roster.jobs.size, roster.day_count(), pay))
    total.add(pay)
  }

  trips = rosters.sum(roster => roster.jobs.size)
  rows.push(pay_row("Everyone", trips, rosters.sum(roster => roster.day_count()), total))
  table_text(pay_columns, rows)
}

fn pay_row(name: Str, trips: Int, days: Int, pay: Pay) -> List<Text> {
  var row: List<Text> = [name, "{trips}", "{days}"]
  row.append([pay.wages, pay.carrying, pay.rations, pay.lodges, pay.total()].map(money))
  row
}
