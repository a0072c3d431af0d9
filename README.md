# Porter loads to the hospital

This command is for the storekeeper of a mountain hospital whose supplies come on foot from the end
of the road. You list the trail, the porters and the goods in a text file, which is called the
order. It packs fair loads, decides who carries each one and where it changes hands, and adds food
for the stages that have none. Then it prints each porter's journey and pay, and the day on which
every item arrives.

## A small order
In [examples/small.txt](examples/small.txt), Maya has insulin and rice to take to a hospital that's
two days away.

    [terms]
    road end                 | Bensi
    hospital                 | Thang
    daily wage               | 1500
    ration kg                | 0.8
    walking days before rest | 4

    [stages]
    from  | to    | food
    Bensi | Phedi | yes
    Phedi | Thang | no

    [porters]
    name | home  | agreed kg | gear kg
    Maya | Bensi | 26        | 3

    [boxes]
    name    | count | empty kg | holds kg | cold hours
    Carrier | 1     | 4        | 1.5      | 48

    [goods]
    item    | count | kg each | urgency | chilled
    Insulin | 4     | 0.3     | urgent  | yes
    Rice    | 1     | 15      | routine | no

Build the program once, and then give it the order.

    stet build
    tmp/main examples/small.txt

It prints this plan.

    SUMMARY
      From Bensi to Thang is 2 stages.
      Sent: 5 packages, 16.2 kg, in 1 load.
      The last load arrives on day 2. Everyone is home and rested after day 5.

    ARRIVALS
      Item     Urgency  Packages  Day  Loads
      Insulin  urgent     4 of 4    2  1
      Rice     routine    1 of 1    2  1

    LOADS
      Load 1: 20.2 kg, arrives on day 2
        Carrier, packed on day 1, uses 48 of 48 cold hours:
          4 x Insulin
        1 x Rice
        Maya takes it from Bensi on day 1 to Thang on day 2.

    JOURNEYS
      Maya of Bensi, with 3 kg of gear
        Day  Journey         Load  Load kg  Buy  Rations  Total kg  Agreed kg  Night
          1  Bensi to Phedi     1     20.2    2        2      24.8         26  camp
          2  Phedi to Thang     1     20.2    -        2      24.8         26  camp
          3  Thang to Phedi     -        -    -        1       3.8         26  camp
          4  Phedi to Bensi     -        -    -        -         3         26  home
          5  Rest at Bensi      -        -    -        -         -          -  home
        Pay: 7,500.00 for 5 days

    PAY
      Porter    Trips  Days     Wages  Carrying  Rations  Lodges     Total
      Maya          1     5  7,500.00      0.00     0.00    0.00  7,500.00
      Everyone      1     5  7,500.00      0.00     0.00    0.00  7,500.00

    NIGHTS
      Each night accounts for all 5 packages.
      Night 1: 0 at Bensi, 5 on the trail, 0 at Thang
        Load 1 (5 packages) is at Phedi with Maya.
      Night 2: 0 at Bensi, 0 on the trail, 5 at Thang

There's no food between Phedi and Thang, so Maya takes two rations from home, for the way up and the
way back. In a journey, `Buy` is the rations to get that morning, and `Rations` is how many are then
in the pack. If any goods stay behind, a section called `NOT SENT` lists them and says why. Read
[the limits](#limits) before you rely on a plan.

Give `-` in place of the file to read the order from standard input. The exit code says how it went.

| Exit code | Meaning |
|-|-|
| 0 | Everything is sent. |
| 1 | The plan is printed, but some goods aren't sent. |
| 2 | The order can't be read, or has a mistake. The message says where. |
| 3 | The plan couldn't be written. |

## Writing an order
Start from a copy of [examples/spring.txt](examples/spring.txt), which has six porters and several
lodges. Its plan is [examples/spring-plan.txt](examples/spring-plan.txt).

An order has tables under `[headings]`, with `|` between the cells. Apart from `[terms]`, each
table's first line names its columns, in any order. A line that starts with `#` and a space is a
comment. Anything marked ? below may be left out, and a table that's marked so may have no rows.

| Table | Columns | Notes |
|-|-|-|
| `[terms]` | road end, hospital, daily wage, ration kg, ration price?, walking days before rest, fridge at road end? | One `name \| value` on each line. A ration is a day's food. |
| `[stages]` | from, to, food, max kg?, pay per kg? | A stage is a day's walk. `food` says whether that day's meals can be had on the way. Side paths to porters' villages go here too. |
| `[lodges]`? | place, beds, food, price? | Loads change hands only at lodges. `food` says whether it sells meals and rations, and `price` is for a night. |
| `[porters]` | name, home, agreed kg, gear kg | The agreed weight is the total of load, food and gear. |
| `[agreements]`? | porter, from, to, agreed kg | Another weight for one stage. 0 means that they don't walk it. |
| `[boxes]`? | name, count, empty kg, holds kg, cold hours | Cold boxes. The empty weight includes the ice. |
| `[goods]` | item, count, kg each, urgency, chilled | `count` packages, which are never split. Urgency is urgent, soon or routine. |
| `[extras]`? | item, count, kg each | Last-minute parcels, which ride along and change nobody's days. They're never chilled. |
| `[away]`? | porter, first day, last day | No day of their trips falls then, not even the closing rest. `everyone` means all porters, unless one has that name. |
| `[shut]`? | from, to, first day, last day | Nobody walks that stage then, in either direction. |
| `[booked]`? | place, beds, first day, last day | Others have that many of the lodge's beds on those nights. Rows add up. The keeper still holds loads and sells food. |

On the morning of day 1, all the goods are at the road end and all the porters are at home.

Names match whatever their case. Rows of goods or extras that share a name but differ in weight are
told apart in the plan, as in `Rice (20 kg)`, and so are boxes that differ in weight, size or cold
life. If a row of another weight is itself called `Rice (20 kg)`, the order is refused until it's
renamed.

These words are used below, and [NOTES.md](NOTES.md) has the finer rules.

- A *trip* is one porter's days from leaving home to the rest day after they get back.
- A *relay* is the chain of trips that takes one load from the road end to the hospital.
- A load's *room* is the most that all of its porters can take, on top of their food and gear.
- Chilled goods travel in a cold box, and all other goods travel *loose*, outside any box.
- A box's *cold life* is its `cold hours`. It starts on day 1, or on the day that the box leaves if
  the road end has a fridge.
- Rests are *moved* when a package is too heavy for every relay. Resting on another day can mean
  fewer rations to carry, and so a little more room.

### Last-minute extras
Adding to `[goods]` plans everything afresh. Once the porters know their days, list small things
such as the post under `[extras]` instead. This is [examples/extras.txt](examples/extras.txt):

    [extras]
    item       | count | kg each
    Spectacles | 2     | 0.1
    Post       | 1     | 1
    Stove      | 1     | 9

The plan is made as if they weren't there, and then they're added in the table's order. Each package
rides loose in the first load to arrive that has room for it, or the lowest-numbered one on a tie.
No trip is added, no other package moves, and evenness and urgency are judged without them.

    cat examples/spring.txt examples/extras.txt | tmp/main -

Here the spectacles fill load 1, which arrives on day 5. Load 2 is too full for the post as well, so
that comes in load 3 on day 7. No load has room for the stove, so it's listed with `no load can take
it`, which is enough for exit code 1. Move it to `[goods]` to have it planned for.

Extras count like any other package in the summary, the weights, the pay and the nights. They're
listed after the other goods, with the urgency `extra`.

Chilled goods belong in `[goods]`. An extra with the name of a chilled row there is refused,
whatever its case or weight.

### The calendar
The tables `[away]`, `[shut]` and `[booked]` are the calendar. A row includes both its first and its
last day. A `last day` of `onward` means for good, and rows may overlap. This is
[examples/calendar.txt](examples/calendar.txt):

    [away]
    porter      | first day | last day
    Dawa Sherpa | 1         | 3
    everyone    | 14        | 15

    [shut]
    from      | to     | first day | last day
    High Camp | Kharka | 20        | onward

    [booked]
    place  | beds | first day | last day
    Kharka | 3    | 4         | 8

Add it to the spring order, and the last load comes in on day 21 and not day 15. The pass then shuts
too soon for two sacks of rice, which are listed with `the calendar leaves no relay for it`.

    cat examples/spring.txt examples/calendar.txt | tmp/main -

Each trip starts on the first day that all of it fits. A load may wait with a lodge keeper while any
box's cold life runs on, and with a fridge, a box leaves later if that gets it in cold. No load sets
out unless it arrives and all its porters get home and rested.

## Limits

### Slips that aren't caught
- A row such as `# 11 blades | …` is a comment, so it's neither sent nor listed. Write `#11 blades`,
  without the space.
- A dot is always a decimal point, so a wage of `1.500` is 1.50.
- An extra is only refused as chilled if it has the very name of a chilled row. `Insulin pens`
  beside a chilled `Insulin` would travel warm, and so would anything that's only listed as an
  extra.
- A weight may be up to 10,000 kg, a price up to 10,000,000 and a count up to 1,000,000, and days
  run from 1 to 10,000. Larger numbers are refused, but a slip within those bounds isn't noticed.

### Reasons that can mislead
- More urgent unchilled goods keep their room in a load. A chilled package may then stay behind as
  `every cold box that's big enough is in use`, though a box has space.
- `too heavy with its box` can mean that the lighter boxes ran out.

### Goods that may come late or stay behind
The planner looks for a good plan. It doesn't promise the quickest, the cheapest or the one that
sends the most chilled goods.

- A rest under a roof comes before cold life. So chilled goods can stay behind that would have been
  in time if the porter had walked on, and rested in a camp.
- Each load takes the box that holds the most, and long-lived boxes aren't kept back for later
  trips. Without a fridge, that can leave even urgent goods behind, where sending a smaller,
  short-lived box first would have brought them all in.
- A cold box is used once, and bringing it back isn't planned. Goods in a box stay in it, so they
  may arrive after less urgent ones.
- Loads trade packages in pairs, never three or more at once. So a wider reshuffle could sometimes
  make them more even, or bring an urgent package in sooner. Loads can also stay uneven where
  chilled goods were added to a box late in the planning.
- Relays are booked one at a time, starting with the most urgent goods. So when time runs out, other
  relays might have got more through between them.
- An order does at least as well for its urgent goods as it would with all the routine goods taken
  off, or all the soon and routine ones. Taking off only some of them can, rarely, do better still.
- Nobody waits on the trail, and no rest is moved or added for the calendar's sake. So goods can
  come late or stay behind where a day's wait at a lodge, or a rest on another day, would have let
  them through.
- A weekly day off for everyone holds back any trip that's longer than six days, counting the walk
  home and the rest there. Such a trip only starts once the days off have stopped.
- A load whose rests were moved for a heavy package keeps one package that needs them. So when the
  calendar leaves no other relay, urgent goods can stay behind while a routine package goes.
- The search for a relay gives up after trying 2,000 legs, where a leg is one porter's part of a
  relay. So goods can stay behind that some chain of porters could take. Any order with chilled
  goods or an `onward` row may meet that limit, and no other can. It's likeliest with many porters
  and few beds, or on a long trail with many lodges, where two porters with ample beds are enough.
  Before a chilled package is left behind for that, its boxes are tried with shorter cold lives,
  which leave fewer chains to try.

### How long it takes
- Four tonnes and 40 porters take a tenth of a second, 20 tonnes and 150 porters take 5 seconds, and
  67 tonnes and 400 porters take 45 seconds. The time grows with the square of the number of loads,
  so a count that's far too large can look like a hang.
- A calendar can double or triple those times, and costs more where boxes wait in a fridge for a
  large crew that shares very few beds.
- If beds are few, a calendar can take far longer even with only 40 porters. One such order of 2
  tonnes, with a fridge and lodges of 2 to 4 beds, took over 30 seconds, and still 21 with twice the
  beds. Another, with 1 or 2 beds and no chilled goods, took 24 seconds. That's rare: of 21,000 such
  orders, 17 took over 10 seconds, and two more were stopped after about a minute.
- An order that leaves urgent or soon goods behind is planned up to three times, and takes longer
  again if the search for a box's relay has met its limit.

## What is proved, and what is only tested
A proof covers every order, while a test covers only the orders that were tried. The proofs start
once the order has been read, and stop at the numbers that are handed over for printing. So reading
the order and printing the plan are only tested. No proof rules out a crash.

### Checked on every run
Before a plan is printed, an audit checks these rules, and the program stops if one is broken. It's
proved that the audit passes exactly the plans that keep them all, and that only a plan that passed
is handed over for printing.

- Nobody carries more than their agreed weight or the stage's limit, counting food, gear and boxes.
- Chilled goods travel in a box that holds them, and arrive within its cold life. No box is used
  twice.
- No chilled package stays behind while a load leaves with room to spare for it, in one of its own
  boxes or in a spare one that would last. Room that extras or less urgent goods have taken doesn't
  count as spare here.
- Every trip follows the trail from home to home, has no more walking days in a row than the terms
  allow, and ends with a rest day. Nobody has two trips at once.
- No day of a trip falls while its porter is away, and nobody walks a stage that's shut.
- Nobody goes hungry, and no lodge has more porters than the beds that others have left.
- Every package, extras included, is in one load or listed as not sent, and each load passes from
  hand to hand, or through a lodge keeper, all the way to the hospital.

That the planner always comes up with such a plan is only tested. The rules alone would let it send
nothing.

### Proved
- Each night, every load is in exactly one place: at the road end, with one porter, with one lodge
  keeper or delivered. The plan gives that place. Its counts of packages at the road end and at the
  hospital are right, and with those on the trail they add up to the whole order.
- A trip's pay is the wage for every day, each stage's rate on the load, rounded up, and the price
  of every ration and lodge bed. That each porter is paid for their own trips, at the weights of
  their own loads, is only tested.
- Adding the extras to a plan adds no load, changes nobody's days, moves no other package and
  changes no other package's reason for staying behind. That the plan was first made as if they
  weren't there, and which load each one takes, are only tested.

A few steps of the planning are also proved, each by itself. They place rests within the terms, buy
enough rations for the days that need them, keep a load's room within its porter's limits, and say
how much weight may move between two loads without overloading or emptying either. The rest is
left to the audit and the tests: working out which days need a ration, finding all the room there
is, choosing which packages to move, and putting the steps together.

### Only tested
The tests plan thousands of random orders, and follow each printed plan day by day. They compare it
with slow, plain models that share no code with the planner. Within the limits above, they check
these things:

- The days, weights, counts and pay that are printed are right, and so is each reason for staying
  behind.
- A package is sent if some relay could take it with no other trip changed, or if a load has room
  for it in place of less urgent goods of its own kind, chilled or loose.
- No trip could start sooner, unless its box is waiting in the fridge. No trip loses a day to its
  rests, unless they were moved for a heavy package.
- No trade between two loads could bring loose urgent or soon goods in earlier, or make two clearly
  uneven loads more equal. In a printed plan with boxes, evenness is only checked against trades
  that delay nothing.
- An order sends at least as many urgent packages as it would without its routine goods, or without
  its soon and routine ones. A longer cold life never loses an order's only package.

## For programmers
`stet prove --thorough` checks the proofs, and `stet test --thorough --scripts` runs the tests.

[src/planner.stet](src/planner.stet) has the steps of planning in order, and is the place to start
reading. [src/audit.stet](src/audit.stet) checks the plan that it proposes, and
[src/rules.stet](src/rules.stet) states the rules that the audit is proved against.
[src/replay.tests](src/replay.tests) runs the random orders. The rules, the audit and the models in
`src/*_model.tests` look like copies of the code that they check. Keep them separate from it, so
that one slip can't change both.
