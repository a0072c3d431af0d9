# Porter loads to the hospital

Divides a mountain hospital's supplies into fair porter loads, and plans the relays that carry them
from the end of the road, with food for the stages that have none.

    stet build
    tmp/main examples/spring.txt

That prints [examples/spring-plan.txt](examples/spring-plan.txt): what isn't sent and why, the
arrival day of every item, each load, each porter's journey and pay, and where the packages are each
night. Give `-` for the file to read standard input.

| Exit code | Meaning |
|-|-|
| 0 | Everything is sent. |
| 1 | The plan is printed, but some goods aren't sent, as in the example. |
| 2 | The order can't be read, or has a mistake. The message says where. |
| 3 | The plan couldn't be written. |

## The order
Start from a copy of [examples/spring.txt](examples/spring.txt). It has tables under `[headings]`,
with `|` between the cells. Apart from `[terms]`, each table's first line names its columns, in any
order. A line that starts with `#` and a space is a comment. Anything marked ? may be left out.

| Table | Has | |
|-|-|-|
| `[terms]` | road end, hospital, daily wage, ration kg, ration price?, walking days before rest, fridge at road end? | One `name \| value` on each line. A ration is a day's food. |
| `[stages]` | from, to, food, max kg?, pay per kg? | A stage is a day's walk. `food` says whether that day's meals can be had on the way. Side paths to porters' villages go here too. |
| `[lodges]`? | place, beds, food, price? | Loads change hands only at lodges. `food` says whether it sells meals and rations, and `price` is for a night. |
| `[porters]` | name, home, agreed kg, gear kg | The agreed weight is the total of load, food and gear. |
| `[agreements]`? | porter, from, to, agreed kg | Another weight for one stage. 0 means that they don't walk it. |
| `[boxes]`? | name, count, empty kg, holds kg, cold hours | Cold boxes. The empty weight includes the ice. |
| `[goods]` | item, count, kg each, urgency, chilled | `count` packages, which are never split. Urgency is urgent, soon or routine. |
| `[extras]`? | item, count, kg each | Last-minute parcels, which ride along and change nobody's days. They're never chilled. |
| `[away]`? | porter, first day, last day | No day of their trips falls then, not even the closing rest. `everyone` means all porters, unless one has that name. |
| `[shut]`? | from, to, first day, last day | Nobody walks that stage then, in either direction. |
| `[booked]`? | place, beds, first day, last day | Others have that many of the lodge's beds on those nights. Rows add up. The keeper still holds loads and sells food. |

Rows that share a name but differ in weight are told apart in the plan, as in `Rice (20 kg)`, and so
are boxes that differ. If a row of another weight is itself called `Rice (20 kg)`, the order is
refused until it's renamed.

In a journey, `Buy` is the rations to get that morning, and `Rations` is how many are then in the
pack. [NOTES.md](NOTES.md) has the finer rules.

## Extras
Adding to `[goods]` plans everything afresh. Once the porters know their days, list small things
such as the post under `[extras]` instead. This is [examples/extras.txt](examples/extras.txt):

    [extras]
    item       | count | kg each
    Spectacles | 2     | 0.1
    Post       | 1     | 1
    Stove      | 1     | 9

The plan is made as if they weren't there, and then they're added in the table's order. Each package
rides loose in the first load to arrive that has room for it, or the lowest-numbered one on a tie.
No trip is added, no other package moves, and evenness and urgency are judged without them.

    cat examples/spring.txt examples/extras.txt | tmp/main -

Here the spectacles fill load 1, which arrives on day 5. Load 2 is too full for the post as well, so
that comes in load 3 on day 7. No load has room for the stove, so it's listed with `no load can take
it`, which is enough for exit code 1. Move it to `[goods]` to have it planned for.

Extras count like any other package in the summary, the weights, the pay and the nights. They're
listed after the other goods, with the urgency `extra`.

Chilled goods belong in `[goods]`. An extra with the name of a chilled row there is refused,
whatever its case or weight. Only the same name is caught: `Insulin pens` beside a chilled `Insulin`
would travel warm, and so would anything that's only listed as an extra.

## The calendar
The last three tables are the calendar. Days run from 1 to 10,000, and both ends are included. A
`last day` of `onward` means for good, and rows may overlap. This is
[examples/calendar.txt](examples/calendar.txt):

    [away]
    porter      | first day | last day
    Dawa Sherpa | 1         | 3
    everyone    | 14        | 15

    [shut]
    from      | to     | first day | last day
    High Camp | Kharka | 20        | onward

    [booked]
    place  | beds | first day | last day
    Kharka | 3    | 4         | 8

Add it to the spring order, and the last load comes in on day 21 and not day 15. The pass then shuts
too soon for two sacks of rice, which are listed with `the calendar leaves no relay for it`.

    cat examples/spring.txt examples/calendar.txt | tmp/main -

Each trip starts on the first day that all of it fits. A load may wait with a lodge keeper while any
box's cold life runs on, and with a fridge, a box leaves later if that gets it in cold. No load sets
out unless it arrives and all its porters get home and rested.

Nobody waits on the trail, and no rest is moved or added for the calendar's sake. So goods can come
late or stay behind where a day's wait at a lodge, or a rest on another day, would have let them
through.

A load whose rests were moved for a heavy package keeps one package that needs them. So when the
calendar leaves no other relay, urgent goods can stay behind while a routine package goes.

## How far to trust it
The proofs start from the order once it's been read, and stop at the numbers that are handed over
for printing. So reading the order and printing the plan, with its names, are only tested. No proof
rules out a crash.

**Checked on every run, by an audit that's proved right.** The program stops rather than print a
plan that breaks one of the rules below. It's proved that the audit passes exactly the plans that
keep them all, and that only a plan that passed is handed over for printing.
[src/rules.stet](src/rules.stet) states them without using any of the program's code.

- Nobody carries more than their agreed weight or the stage's limit, counting food, gear and boxes.
- Chilled goods travel in a box that holds them, and arrive within its cold life. No box is used
  twice.
- No chilled package stays behind while a load leaves with room to spare for it, in one of its own
  boxes or in a spare one that would last. Room that extras or less urgent goods have taken doesn't
  count as spare here.
- Every trip follows the trail from home to home, has no more walking days in a row than the terms
  allow, and ends with a rest day. Nobody has two trips at once.
- No day of a trip falls while its porter is away, and nobody walks a stage that's shut.
- Nobody goes hungry, and no lodge has more porters than the beds that others have left.
- Every package, extras included, is in one load or listed as not sent, and each load passes from
  hand to hand, or through a lodge keeper, all the way to the hospital.

That the planner always comes up with such a plan is only tested. So are the reasons given for goods
that aren't sent. The rules alone would let it send nothing.

**Proved for every input.**

- Each night, every load is in exactly one place: at the road end, with one porter, with one lodge
  keeper or delivered. The plan gives that place. Its counts of packages at the road end and at the
  hospital are right, and with those on the trail they add up to the whole order.
- A trip's pay is the wage for every day, each stage's rate on the load, rounded up, and the price
  of every ration and lodge bed. That each porter is paid for their own trips, at the weights of
  their own loads, is only tested.
- Adding the extras to a plan adds no load, changes nobody's days, moves no other package and
  changes no other package's reason for staying behind. That the plan was first made as if they
  weren't there, and which load each one takes, are only tested.

These steps of the planning are proved too, each by itself. Putting them together is left to the
audit and the tests.

- Rest days are placed so that nobody walks more days in a row than the terms allow, and the trip
  ends with one.
- Given which days need a ration and which places sell food, enough rations are bought, and none is
  carried past such a place.
- The room that's worked out for a load keeps its porter within their agreed weight and the stage's
  limit on every walking day. That it's all the room there is, is only tested.
- Moving weight between two loads only counts as fairer if it leaves them more equally full,
  overloads neither and empties neither.
- Moving weight to an earlier load is allowed exactly if it overloads neither load and leaves
  something in the later one. For both kinds of move, choosing the packages and moving them is only
  tested, so it isn't proved that loads end up even, or that urgent goods come first.

**Only tested.** Reading the order has its own examples. For the rest, the printed plans for over
3,500 random valleys, and 2,000 with a calendar, are played out against separate models, which check
these as well as the rules:

- The days, weights, counts and pay that are printed are right.
- A package is sent if any chain of porters could take it with no other trip changed, and in a spare
  box that lasts if it's chilled. That counts the moves of rests that NOTES.md allows. For a chilled
  package, or where something closes for good, it holds only up to the search's limit, below.
- No unchilled package stays behind while a load has room for it, even in place of less urgent loose
  goods. The one exception is the place of a package that the load's rests were moved for.
- Nor does a chilled package, while a load has room for it in place of less urgent chilled goods, in
  one of its own boxes or a spare one. That has the same exception.
- No trip could start sooner with the others as they are, unless its box is waiting in the fridge.
- Each reason for staying behind is true, with its weight limit. Nothing is called too heavy if an
  allowed placing of rests would let it go.
- No loose urgent or soon packages could move to a load that arrives earlier, into its spare room or
  in exchange for less urgent loose ones, without overloading a porter or emptying a load. Goods in
  a box stay in it, and may arrive after less urgent ones.
- Any two loads are within 2 points, or else no other way to share their loose packages is closer,
  short of delaying goods that may not wait. In a plan with boxes, only trades that delay nothing
  are tried at this point, and trades among three or more loads never are.
- No trip loses a day to its rests, unless they were moved for a heavy package. That's also tried
  for every trip on a six-stage trail. Moved rests are the best placing that gives the room, and add
  no rest in a camp.

Those orders have no extras. Another 600 are planned both with and without some. The days, weights,
counts and pay are checked again, and the two plans have to differ only by the extras, each in the
first load to arrive that has room for it, or else listed as not sent.

Another 2,000 are planned again without their routine goods, and without the soon ones too. The
whole order has to send as many urgent packages as either, and if it sends no more than without its
routine goods, as many soon ones.

Other random tests check that, as the loads are first packed, no chilled package stays behind for
want of a box, a porter or room in a load that went to goods which come after it, apart from a load
whose rests were moved for those goods. They also check that evening out delays only routine goods,
and as many as it takes, that filling the boxes delays nothing, that bringing goods forward changes
no trip, moves no box and leaves nothing more behind, and that goods with one name in the plan have
one weight. A calendar that starts long after the work is done is checked to change nothing. On
100 long trails with one package and one box, a longer cold life is checked never to lose it.

The planner looks for a good plan. It doesn't promise the quickest, the cheapest or the one that
sends the most chilled goods. In particular:

- A rest under a roof comes before cold life. So chilled goods can stay behind that would have been
  in time if the porter had walked on, and rested in a camp.
- Each load takes the box that holds the most, and long-lived boxes aren't kept back for later
  trips. Without a fridge, that can leave even urgent goods behind, where sending a smaller,
  short-lived box first would have brought them all in.
- Loads trade in pairs, never three or more at once. So a wider reshuffle could sometimes make them
  more even, or bring an urgent package in sooner.
- Relays are booked one at a time, in the goods' turn. So when time runs out, other relays might
  have got more through between them.
- An order does at least as well for its urgent goods as it would with all the routine goods taken
  off, or all the soon and routine ones. Taking off only some of them can, rarely, do better still.
- The search for a relay gives up after 2,000 legs, so goods can stay behind that some chain of
  porters could take. Any order with chilled goods or an `onward` row may meet that limit, and no
  other can. It's likeliest with many porters and few beds, or on a long trail with many lodges,
  where two porters with ample beds are enough. Before a chilled package is left behind for that,
  its boxes are tried with shorter cold lives, which leave fewer chains to try.

Four tonnes and 40 porters take a tenth of a second, 20 tonnes and 150 porters 5 seconds, and 67
tonnes and 400 porters 45 seconds. The time grows with the square of the number of loads, so a count
that's far too large can look like a hang. A calendar can double or triple those times. It costs
more where boxes wait in a fridge for a large crew that shares very few beds. An order that leaves
urgent or soon goods behind is planned up to three times, and takes longer again if the search for a
box's relay has met its limit.
