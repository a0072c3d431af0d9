// Random orders of every kind that the tests draw, as plain numbers that share nothing with the
// program. Weights are in grams and prices are whole. Places are V0, V1…, porters P0…, boxes B0…
// and items I0….
import random { Rng }
import ./trip_model { heaviest_load }

// Place n has the stage that joins it to an earlier one, apart from V0, which is the road end.
pub data Village { joins: Int, stage_has_food: Bool, stage_limit: Int?, per_kg: Int, inn: Inn? }
pub data Inn { beds: Int, sells_food: Bool, price: Int }

// `agreements` is keyed by the place that has the stage.
pub data Walker { home: Int, gear: Int, usual: Int, agreements: Map<Int, Int> }
pub data Cooler { count: Int, empty: Int, holds: Int, hours: Int }
pub data Ware { count: Int, weight: Int, urgency: Text, is_chilled: Bool }

// 0 is the most urgent.
pub fn Ware.rank(self) -> Int {
  ["urgent", "soon", "routine"].find(@urgency) else panic("an urgency")
}

// A row of the calendar. With no porter it's for everyone, and with no last day it's for good.
pub type Closed = porter(Int?) | stage(Int) | beds(place: Int, count: Int)
pub data Closure { closed: Closed, first: Int, last: Int? }

pub data World {
  hospital: Int,
  wage: Int,
  ration: Int,
  ration_price: Int,
  max_walking_days: Int,
  has_fridge: Bool,
  villages: List<Village>,
  walkers: List<Walker>,
  coolers: List<Cooler>,
  wares: List<Ware>,
  calendar: List<Closure> = [],
}

pub fn World.of(seed: u64) -> World {
  var rng = random.new(seed)
  hospital = rng.between(1, 6)
  size = hospital + rng.between(1, 3)
  World {
    hospital,
    wage: rng.between(0, 2000),
    ration: rng.between(1, 1500),
    ration_price: rng.between(0, 500),
    max_walking_days: rng.between(1, 6),
    has_fridge: rng.chance(0.5),
    villages: List.filled_by(size, at => {
      village(edit rng, if at <= hospital { at - 1 } else { rng.below(at) })
    }),
    walkers: List.filled_by(rng.between(1, 6), _ => walker(edit rng, size)),
    coolers: List.filled_by(rng.below(4), _ => cooler(edit rng)),
    wares: List.filled_by(rng.between(1, 7), _ => ware(edit rng)),
  }
}

// Adds some rows that start early enough to matter.
pub fn World.with_calendar(take self, seed: u64) -> World {
  var rng = random.new(~seed)
  for _ in 0..rng.between(1, 6) {
    place = rng.below(@villages.size)
    closed: Closed = match rng.below(3) {
      0 if place > 0 => :stage(place)
      1 if @villages[place].inn is not none => :beds(place, rng.between(1, 3))
      else => :porter(if rng.chance(0.15) { none } else { rng.below(@walkers.size) })
    }

    first = rng.between(1, 40)
    @calendar.push(Closure {
      closed,
      first,
      last: if rng.chance(0.35) { none } else { first + rng.below(12) },
    })
  }

  self
}

pub fn dated_world(seed: u64) -> World { World.of(seed).with_calendar(seed) }

// The last stage shuts for good, often before all the goods are in.
pub fn closing_world(seed: u64) -> World {
  var world = World.of(seed)
  first = world.hospital * (2 + Int(seed % 7))
  world.calendar.push(Closure { closed: :stage(world.hospital), first, last: none })
  world
}

// A random world's packages seldom come within a ration of the limit. So this draws a valley where
// moving rests raises it, and gives it some packages that only that lets go, or that just fail to.
pub fn heavy_world(seed: u64) -> World {
  var rng = random.new(seed)
  loop {
    var world = World.of(u64(rng.below(1 << 60)))
    for edit village in world.villages {
      if edit village.inn is some(inn) and rng.chance(0.4) { inn.sells_food = false }
    }

    usual = heaviest_load(world, may_move_rests: false)
    most = heaviest_load(world, may_move_rests: true)
    if most == usual { continue }
    for at, edit ware in world.wares {
      if at > 0 and rng.chance(0.7) { continue }
      ware.count = rng.between(1, 3)
      ware.weight = [usual + 1, most, most + 1, rng.between(usual + 1, most)][rng.below(4)]
      if not ware.is_chilled or world.coolers.is_empty() { continue }
      edit box = world.coolers[rng.below(world.coolers.size)]
      ware.weight = max(ware.weight - box.empty, 1)
      box.holds = max(box.holds, ware.weight)
    }

    return world
  }
}

// One package and one box on a long trail, with a hard stage near the top and two or three porters.
// The quickest way up often takes a porter who's needed later, so the search has much to try.
pub fn long_world(seed: u64) -> World {
  var rng = random.new(seed)
  hospital = rng.between(10, 13)
  hard = hospital - rng.between(1, 4)
  villages = List.filled_by(hospital + 2, at => {
    has_inn = 0 < at <= hard and (at >= hard - 1 or rng.chance(0.8))
    Village {
      joins: if at <= hospital { at - 1 } else { hard - rng.between(1, 4) },
      stage_has_food: at != hard,
      stage_limit: if at == hard { 22_000 } else { none },
      per_kg: 0,
      inn: if has_inn { Inn { beds: 10, sells_food: at != hard, price: 0 } } else { none },
    }
  })

  homes = [0, hospital + 1, rng.below(hospital)].first_items(if rng.chance(0.3) { 3 } else { 2 })
  world = World {
    hospital,
    wage: 1000,
    ration: 800,
    ration_price: 0,
    max_walking_days: rng.between(3, 5),
    has_fridge: rng.chance(0.5),
    villages,
    walkers: homes.map(home => {
      Walker { home, gear: 3000, usual: rng.between(29, 32) * 1000, agreements: Map() }
    }),
    coolers: [Cooler { count: 1, empty: 9000, holds: 8000, hours: 480 }],
    wares: [Ware { count: 1, weight: 8000, urgency: "urgent", is_chilled: true }],
  }

  if rng.chance(0.4) { world.with_calendar(seed) } else { world }
}

// Replaces the boxes and the goods. Urgent loose goods fill the first loads until they're traded,
// and the chilled goods are more than the boxes hold. Each porter has a twin, since urgent goods
// are only traded to a load that's no later.
pub fn World.with_few_boxes(take self, seed: u64) -> World {
  var rng = random.new(seed +% 2)
  @walkers = @walkers.first_items(3) + @walkers.first_items(3)
  for edit village in @villages {
    if edit village.inn is some(inn) { inn.beds *= 2 }
  }

  @coolers = List.filled_by([1, 1, 2, 3][rng.below(4)], _ => Cooler {
    count: 1,
    empty: rng.between(1, 5) * 1000,
    holds: rng.between(4, 9) * 1000,
    hours: rng.between(6, 12) * 24,
  })

  @wares = [
    Ware { count: rng.between(1, 2), weight: 1000, urgency: "urgent", is_chilled: true },
    Ware {
      count: rng.between(1, 4),
      weight: rng.between(4, 14) * 1000,
      urgency: "urgent",
      is_chilled: false,
    },
  ]
  for at in 0..rng.between(2, 5) {
    urgency = if at < 2 {
      ["soon", "routine"][at]
    } else {
      ["urgent", "soon", "routine"][rng.below(3)]
    }

    @wares.push(Ware {
      count: rng.between(1, if urgency == "routine" { 9 } else { 2 }),
      weight: if urgency == "routine" { rng.between(1, 3) * 500 } else { rng.between(2, 6) * 1000 },
      urgency,
      is_chilled: at < 2 or rng.chance(0.7),
    })
  }

  self
}

// Adds some extras after the goods. Most are small, and some would fill a load.
pub fn World.with_extras(take self, seed: u64) -> World {
  var rng = random.new(seed +% 1)
  for _ in 0..rng.between(1, 5) {
    @wares.push(Ware {
      count: rng.between(1, 9),
      weight: rng.between(1, if rng.chance(0.8) { 2000 } else { 20_000 }),
      urgency: "extra",
      is_chilled: false,
    })
  }

  self
}

// Whether the calendar lets a porter spend a day going from one place to another, or resting in
// one.
pub fn World.allows(self, porter: Int, from: Int, to: Int, day: Int) -> Bool {
  @calendar.all(
    row => not row.is_on(day) or match row.closed {
      :porter(who) => who is some(other) and other != porter
      :stage(stage) => from == to or max(from, to) != stage
      :beds(_, _) => true
    }
  )
}

pub fn World.beds_booked(self, place: Int, night: Int) -> Int {
  @calendar.sum(row => if row.closed is :beds(at, count) and at == place and row.is_on(night) {
    count
  } else {
    0
  })
}

fn Closure.is_on(self, day: Int) -> Bool {
  day >= @first and not (@last is some(last) and day > last)
}

fn village(edit rng: Rng, joins: Int) -> Village {
  inn = Inn { beds: rng.between(1, 3), sells_food: rng.chance(0.7), price: rng.below(900) }
  Village {
    joins,
    stage_has_food: rng.chance(0.6),
    stage_limit: if rng.chance(0.3) { rng.between(15, 30) * 1000 } else { none },
    per_kg: rng.below(40),
    inn: if rng.chance(0.7) { inn } else { none },
  }
}

fn walker(edit rng: Rng, size: Int) -> Walker {
  var agreements = Map<Int, Int>()
  for stage in 1..size {
    if rng.chance(0.2) { agreements[stage] = rng.below(5) * 9000 }
  }

  Walker {
    home: rng.below(size),
    gear: rng.below(12) * 500,
    usual: rng.between(15, 40) * 1000,
    agreements,
  }
}

fn cooler(edit rng: Rng) -> Cooler {
  Cooler {
    count: rng.between(1, 3),
    empty: rng.below(10) * 1000,
    holds: rng.between(1, 8) * 1000,
    hours: rng.between(2, 24) * 12,
  }
}

fn ware(edit rng: Rng) -> Ware {
  is_chilled = rng.chance(0.35)
  Ware {
    count: rng.between(1, 9),
    weight: rng.between(1, if is_chilled or rng.chance(0.4) { 3000 } else { 24_000 }),
    urgency: ["urgent", "soon", "routine"][rng.below(3)],
    is_chilled,
  }
}

fn kg(grams: Int) -> Text { "{grams / 1000}.{(grams % 1000).zero_pad(3)}" }

fn yes_or_no(answer: Bool) -> Str {
  if answer { "yes" } else { "no" }
}

pub fn World.order_text(self) -> Text {
  var text = "[terms]\nroad end | V0\nhospital | V{@hospital}\ndaily wage | {@wage}\n"
  text.add("ration kg | {kg(@ration)}\nration price | {@ration_price}\n")
  text.add("walking days before rest | {@max_walking_days}\n")
  text.add("fridge at road end | {yes_or_no(@has_fridge)}\n")

  text.add("[stages]\nfrom | to | food | max kg | pay per kg\n")
  for at in 1..@villages.size {
    place = @villages[at]
    limit = place.stage_limit.map(kg) else ""
    text.add(
      "V{place.joins} | V{at} | {yes_or_no(place.stage_has_food)} | {limit} | {place.per_kg}\n"
    )
  }

  text.add("[lodges]\nplace | beds | food | price\n")
  for at, place in @villages {
    inn = place.inn else continue
    text.add("V{at} | {inn.beds} | {yes_or_no(inn.sells_food)} | {inn.price}\n")
  }

  text.add("[porters]\nname | home | agreed kg | gear kg\n")
  for at, porter in @walkers {
    text.add("P{at} | V{porter.home} | {kg(porter.usual)} | {kg(porter.gear)}\n")
  }

  text.add("[agreements]\nporter | from | to | agreed kg\n")
  for at, porter in @walkers {
    for stage, grams in porter.agreements {
      text.add("P{at} | V{stage} | V{@villages[stage].joins} | {kg(grams)}\n")
    }
  }

  text.add("[boxes]\nname | count | empty kg | holds kg | cold hours\n")
  for at, box in @coolers {
    text.add("B{at} | {box.count} | {kg(box.empty)} | {kg(box.holds)} | {box.hours}\n")
  }

  text.add("[goods]\nitem | count | kg each | urgency | chilled\n")
  var extras = ""
  for at, item in @wares {
    row = "I{at} | {item.count} | {kg(item.weight)}"
    if item.urgency == "extra" {
      extras.add("{row}\n")
    } else {
      text.add("{row} | {item.urgency} | {yes_or_no(item.is_chilled)}\n")
    }
  }

  if not extras.is_empty() { text.add("[extras]\nitem | count | kg each\n{extras}") }
  text + @calendar_text()
}

fn World.calendar_text(self) -> Text {
  var away = "[away]\nporter | first day | last day\n"
  var shut = "[shut]\nfrom | to | first day | last day\n"
  var booked = "[booked]\nplace | beds | first day | last day\n"
  for row in @calendar {
    days = "{row.first} | {row.last.map(day => "{day}") else "onward"}\n"
    match row.closed {
      :porter(some(porter)) => away.add("P{porter} | {days}")
      :porter(none) => away.add("everyone | {days}")
      :stage(stage) => shut.add("V{stage} | V{@villages[stage].joins} | {days}")
      :beds(place, count) => booked.add("V{place} | {count} | {days}")
    }
  }

  away + shut + booked
}
