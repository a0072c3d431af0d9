# Reviews

## 2027-01-09, at 289ce00
One bug, which is rare but leaves urgent chilled goods behind. Nothing crashed. The clash of
printed names in the review below is still there.

### What I tried
I looked mostly where the review below didn't: rests, trades of several packages, and long trails.

- 107,000 random orders, read back by a checker of my own that tries every placing of rests (rules
  8 and 15), every set of packages in a trade (rules 12 and 14), and chains of porters for what's
  left behind. 24,000 of them were on trails where moving a rest makes room. It found no rule
  broken, but doesn't judge rule 15 or ties between rests where the road end is a camp.
- 330,000 orders on trails of 6 to 14 stages. Where something stayed behind, I compared the plan
  with that of a scratch copy of the program that searches 1,000 times as long. Four sent less.
- 300,000 small orders, planned again without the less urgent goods where others stayed behind.
- 70,000 orders of up to 40 porters, for time, with weights to the gram and long calendars.
- Numbers such as `1e1`, `-0` and `1.500`, Nepali digits and joiners, and `[extras]` given twice,
  with no column names or with a `chilled` column.

### Bug: a vaccine that would arrive in time isn't sent, though it is in a shorter-lived box
    [terms]
    road end | V0
    hospital | V12
    daily wage | 1000
    ration kg | 0.8
    walking days before rest | 4
    [stages]
    from | to | food | max kg
    V0 | V1 | yes |
    V1 | V2 | yes |
    V2 | V3 | yes |
    V3 | V4 | yes |
    V4 | V5 | yes |
    V5 | V6 | yes |
    V6 | V7 | yes |
    V7 | V8 | yes |
    V8 | V9 | no | 22
    V9 | V10 | yes |
    V10 | V11 | yes |
    V11 | V12 | yes |
    V7 | Farm | yes |
    [lodges]
    place | beds | food
    V1 | 10 | yes
    V4 | 10 | yes
    V5 | 10 | yes
    V6 | 10 | yes
    V7 | 10 | yes
    V8 | 10 | yes
    V9 | 10 | no
    [porters]
    name | home | agreed kg | gear kg
    Maya | V0 | 32 | 3
    Dawa | Farm | 29 | 3
    [boxes]
    name | count | empty kg | holds kg | cold hours
    Chest | 1 | 9 | 8 | 480
    [goods]
    item | count | kg each | urgency | chilled
    Vaccine | 1 | 8 | urgent | yes

**Right answer:** Maya takes the chest from V0 on day 1 to V9 on day 11, and Dawa takes it on to V12
by day 14. That uses 336 of its 480 hours. The program prints just that plan if the chest is worse,
with 336 to 432 cold hours. README.md says that a package is sent if any chain of porters could take
it, up to the search's limit, and NOTES.md that reaching the limit "takes a large crew and few
beds". Here there are two porters, one package, and ten beds in every lodge.

**What it did:** `Nothing can be sent.`, with exit code 1 and `no relay was found that's quick
enough for a spare cold box`. It's the same for 456 and 504 hours. From 528 the vaccine goes again,
but comes in on day 22.

I also saw chilled goods stay behind like this with a fridge, five porters and ten beds in every
lodge, but only on trails of 12 stages or more. I couldn't make it happen to unchilled goods.

### For the owner to decide
README.md or NOTES.md allows each of these, so I don't count them as bugs. I saw each one happen.

1. **One small, less urgent package can leave an urgent one behind.** A trail has four stages with
   food, and one lodge, halfway, with 3 beds and no food. Its last stage shuts for good on day 28.
   One porter lives at the road end and one at the lodge. Each carries 25 kg with 2 kg of gear, and
   rests after 3 days, and a ration is 1 kg. Five urgent 20 kg cylinders all go. Add one 2 kg parcel
   that's wanted soon, and it goes while a cylinder stays. Less urgent goods kept more urgent ones
   back in about 1 small order in 700, chilled ones among them.
2. **A weekly day off can stop everything for months.** Add `everyone | 7 | 7`, `everyone | 14 | 14`
   and so on up to day 182 to the spring order's `[away]`. The urgent measles vaccine then arrives
   on day 187 and not day 5, with no warning, since nobody can take a day off on the trail.
3. **A reason can be out of date.** In about 1 small order in 500, a chilled package is put down to
   a slow relay or the calendar, when in the printed plan every box that's big enough is in use. A
   storekeeper who finds a quicker porter may then still have no box for it.
4. **A calendar can cost far more time than README.md's figures.** It warns of a fridge, a large
   crew and very few beds, but gives a tenth of a second for 40 porters. With 40 porters, a fridge,
   lodges of 2 to 4 beds and 2 tonnes, it took over 30 seconds to send two loads, and still 21 with
   twice the beds. One order with 1 or 2 beds took 24 seconds with no chilled goods at all. Of
   21,000 such orders, 17 took over 10 seconds, and I stopped two more after about a minute.
5. **A wage of `1.500` is read as 1.50,** with no warning, though a price may have only 2 decimal
   places. Someone who writes thousands that way sees 121.50 for the spring order's wages.

## 2027-01-09, at b99646e
One small bug. No plan overloaded a porter, spoiled a box or lost a package, and nothing crashed.

### What I tried
- 260,000 random orders, with round weights and ties, heavy rations, calendars that close for good,
  and extras. A checker of my own read each printed plan for weights, food, rest, beds, the
  calendar, cold life, pay and counts, for single packages that should have moved under rules 12, 14
  and 18, and for where each extra rides.
- 40,000 orders of one package. If it was sent, it still was with another porter, more beds, a
  fridge, a longer-lived box, one calendar row fewer, or the porters listed backwards. Rations
  weighed a gram there, so this says little about moved rests.
- 1,660 larger orders, with up to 150 porters and 600 rows of goods. None took over 15 seconds.
- The largest counts, days and cold lives, and a million packages of one gram.
- Nepali and Tibetan names, CR LF, a byte order mark, UTF-16, commas in numbers, a file that's
  empty, cut short, doubled or linked, the plan fed back in, and a full disk.

The examples below add to this order, in which each porter has room for 23 kg:

    [terms]
    road end | A
    hospital | B
    daily wage | 1000
    ration kg | 1
    walking days before rest | 4
    [stages]
    from | to | food
    A | B | yes
    [porters]
    name | home | agreed kg | gear kg
    Maya | A | 25 | 2
    Dawa | A | 25 | 2

### Bug: packages of different weights can print under one name
It's rare, since one row's own name has to end in the weight of another. Here that row is a carton
of twelve 1 kg tins:

    [goods]
    item               | count | kg each | urgency | chilled
    Milk powder        | 1     | 20      | routine | no
    Milk powder (1 kg) | 1     | 12      | routine | no
    [extras]
    item        | count | kg each
    Milk powder | 1     | 1

**Right answer:** the 12 kg carton and the 1 kg extra have different names in the plan. README.md
says that goods with one name in the plan have one weight, and NOTES.md that the plan says which row
it means.

**What it did:** both print as `Milk powder (1 kg)`, with exit code 0. Whoever packs load 1 from
this list can pick the carton, and Maya then carries 34 kg where she agreed to 25. The names clash
in the same way if all three rows are in `[goods]`.

    Load 1: 21 kg, arrives on day 1
      1 x Milk powder (20 kg)
      1 x Milk powder (1 kg)
    Load 2: 12 kg, arrives on day 1
      1 x Milk powder (1 kg)

### For the owner to decide
README.md or NOTES.md allows each of these, so I don't count them as bugs. I saw each one happen.

1. **Blood stays behind while its box goes nearly empty and a porter has no work.** There's one box
   (5 kg, holds 7 kg, 48 hours), 1 kg of urgent chilled insulin, 14 kg of urgent oxygen, 1 kg of
   routine soap, and 5 kg of chilled blood that's wanted soon. Maya takes all but the blood, which
   gets `every cold box that's big enough is in use`. It would go if Dawa took the oxygen.
2. **Routine goods can keep the place of more urgent ones.** Add three 1 kg routine chilled reagents
   to that order. Dawa now takes the oxygen, but the reagents keep their place in the box, and the
   blood stays behind though it would fit without them. In 2 random orders, routine chilled goods
   likewise kept their place while the calendar left soon, unchilled ones behind.
3. **A medicine that's chilled in `[goods]` travels warm if it's also listed in `[extras]`.** With
   `Insulin | 2 | 1` there, the plan has insulin both in the box and loose, no warning, and exit
   code 0. Extras are never chilled, but the matching name could be refused as a likely slip.
4. **A row that starts with `#` and a space vanishes.** `# 11 blades | 5 | 0.1 | urgent | no` is a
   comment, so it's neither sent nor listed, and the exit code is 0. The other way round, a row
   that's meant to be left out as `#Soap | …` is sent.
5. **`too heavy with its box` can hide that the light boxes ran out.** There are two 5 kg packs of
   blood, one 2 kg flask that holds 5 kg, and one 20 kg chest. One pack goes, and its twin is called
   too heavy, though a second flask is all that it needs.
6. **The limits that README.md lists can each leave urgent goods behind.** The owner has settled
   these before.
   - With Maya alone, 15 kg of insulin and two 12 kg boxes (10 kg for 240 hours, 5 kg for 24), 5 kg
     stays behind. Sending the small box first would bring it all in.
   - In test/cases/no-camp-for-a-box.txt, insulin stays behind to spare a rest in a camp.
   - Add `Road | A | 6 | onward` to test/cases/shut-on-the-way-home.txt, and nothing is sent. One
     day's wait at the hospital on the way home would do.
   - Under rule 19, a routine 27 kg generator goes while 20 kg of urgent oxygen stays.
7. **A slip in a count looks like a hang,** as README.md warns. 20,000 sacks of 20 kg took 15
   seconds, and I stopped 100,000 after two minutes.
