# Porter loads to the hospital

Divides a mountain hospital's supplies into fair porter loads, and plans the relays that carry them
from the end of the road, with food for the stages that have none.

    stet build
    tmp/main examples/spring.txt

That prints [examples/spring-plan.txt](examples/spring-plan.txt): what isn't sent and why, the
arrival day of every item, each load, each porter's journey and pay, and where the packages are each
night. Give `-` for the file to read standard input.

| Exit code | Meaning |
|-|-|
| 0 | Everything is sent. |
| 1 | The plan is printed, but some goods aren't sent, as in the example. |
| 2 | The order can't be read, or has a mistake. The message says where. |
| 3 | The plan couldn't be written. |

## The order
Start from a copy of [examples/spring.txt](examples/spring.txt). It has tables under `[headings]`,
with `|` between the cells. Apart from `[terms]`, each table's first line names its columns, in any
order. A line that starts with `#` and a space is a comment. Anything marked ? may be left out.

| Table | Has | |
|-|-|-|
| `[terms]` | road end, hospital, daily wage, ration kg, ration price?, walking days before rest, fridge at road end? | One `name \| value` on each line. A ration is a day's food. |
| `[stages]` | from, to, food, max kg?, pay per kg? | A stage is a day's walk. `food` says whether that day's meals can be had on the way. Side paths to porters' villages go here too. |
| `[lodges]`? | place, beds, food, price? | Loads change hands only at lodges. `food` says whether it sells meals and rations, and `price` is for a night. |
| `[porters]` | name, home, agreed kg, gear kg | The agreed weight is the total of load, food and gear. |
| `[agreements]`? | porter, from, to, agreed kg | Another weight for one stage. 0 means that they don't walk it. |
| `[boxes]`? | name, count, empty kg, holds kg, cold hours | Cold boxes. The empty weight includes the ice. |
| `[goods]` | item, count, kg each, urgency, chilled | `count` packages, which are never split. Urgency is urgent, soon or routine. |

In a journey, `Buy` is the rations to get that morning, and `Rations` is how many are then in the
pack. [NOTES.md](NOTES.md) has the finer rules.

## How far to trust it
**Checked on every run.** A plan is audited day by day, and the program stops rather than print one
that breaks a rule. It's proved that the report can only be given a plan that passed.

- Nobody carries more than their agreed weight for the stage, counting food and gear.
- Chilled goods travel in a box, and arrive within its cold life. None stays behind while a box and
  its load both leave with room for it.
- Every trip runs from home to home with its rest days, and nobody has two trips at once.
- Nobody goes hungry, and no lodge has more porters than beds.
- Every package is in one load or listed as not sent, and each load passes from hand to hand, or
  through a lodge keeper, all the way to the hospital.

**Proved for every input.** These cover the sums, and not the printing of them.

- A trip never has more walking days in a row than the terms allow, and ends with a rest day.
- The rations that are bought cover every day that needs one, and none is carried past a place that
  sells food. Which days and places those are is only tested.
- The room that's worked out for a load keeps the porter within the agreed weight on every day of
  the trip. That weight is the lower of the porter's and the stage's.
- Every day of a trip earns the wage, every ration is paid for, and nothing is taken off the wage.

**Only tested:** reading the order, the audit's own checks, the printed text, the rest of the pay,
that loads are even, that urgent goods go first, that filling the boxes delays nothing, that no trip
loses a day to its rests, and that other goods which can be sent are. One test plays out the printed
plan for random valleys against a separate model. Another tries the other ways to place the rests,
for every trip on a six-stage trail and for random longer ones.

The planner looks for a good plan, and doesn't promise the quickest or the cheapest. Four tonnes and
40 porters take a tenth of a second, 20 tonnes and 150 porters 5 seconds, and 67 tonnes and 400
porters 45 seconds.
