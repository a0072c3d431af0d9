# Reviews

## 2027-01-09, at b99646e
One small bug. No plan overloaded a porter, spoiled a box or lost a package, and nothing crashed.

### What I tried
- 260,000 random orders, with round weights and ties, heavy rations, calendars that close for good,
  and extras. A checker of my own read each printed plan for weights, food, rest, beds, the
  calendar, cold life, pay and counts, for single packages that should have moved under rules 12, 14
  and 18, and for where each extra rides.
- 40,000 orders of one package. If it was sent, it still was with another porter, more beds, a
  fridge, a longer-lived box, one calendar row fewer, or the porters listed backwards. Rations
  weighed a gram there, so this says little about moved rests.
- 1,660 larger orders, with up to 150 porters and 600 rows of goods. None took over 15 seconds.
- The largest counts, days and cold lives, and a million packages of one gram.
- Nepali and Tibetan names, CR LF, a byte order mark, UTF-16, commas in numbers, a file that's
  empty, cut short, doubled or linked, the plan fed back in, and a full disk.

The examples below add to this order, in which each porter has room for 23 kg:

    [terms]
    road end | A
    hospital | B
    daily wage | 1000
    ration kg | 1
    walking days before rest | 4
    [stages]
    from | to | food
    A | B | yes
    [porters]
    name | home | agreed kg | gear kg
    Maya | A | 25 | 2
    Dawa | A | 25 | 2

### Bug: packages of different weights can print under one name
It's rare, since one row's own name has to end in the weight of another. Here that row is a carton
of twelve 1 kg tins:

    [goods]
    item               | count | kg each | urgency | chilled
    Milk powder        | 1     | 20      | routine | no
    Milk powder (1 kg) | 1     | 12      | routine | no
    [extras]
    item        | count | kg each
    Milk powder | 1     | 1

**Right answer:** the 12 kg carton and the 1 kg extra have different names in the plan. README.md
says that goods with one name in the plan have one weight, and NOTES.md that the plan says which row
it means.

**What it did:** both print as `Milk powder (1 kg)`, with exit code 0. Whoever packs load 1 from
this list can pick the carton, and Maya then carries 34 kg where she agreed to 25. The names clash
in the same way if all three rows are in `[goods]`.

    Load 1: 21 kg, arrives on day 1
      1 x Milk powder (20 kg)
      1 x Milk powder (1 kg)
    Load 2: 12 kg, arrives on day 1
      1 x Milk powder (1 kg)

### For the owner to decide
README.md or NOTES.md allows each of these, so I don't count them as bugs. I saw each one happen.

1. **Blood stays behind while its box goes nearly empty and a porter has no work.** There's one box
   (5 kg, holds 7 kg, 48 hours), 1 kg of urgent chilled insulin, 14 kg of urgent oxygen, 1 kg of
   routine soap, and 5 kg of chilled blood that's wanted soon. Maya takes all but the blood, which
   gets `every cold box that's big enough is in use`. It would go if Dawa took the oxygen.
2. **Routine goods can keep the place of more urgent ones.** Add three 1 kg routine chilled reagents
   to that order. Dawa now takes the oxygen, but the reagents keep their place in the box, and the
   blood stays behind though it would fit without them. In 2 random orders, routine chilled goods
   likewise kept their place while the calendar left soon, unchilled ones behind.
3. **A medicine that's chilled in `[goods]` travels warm if it's also listed in `[extras]`.** With
   `Insulin | 2 | 1` there, the plan has insulin both in the box and loose, no warning, and exit
   code 0. Extras are never chilled, but the matching name could be refused as a likely slip.
4. **A row that starts with `#` and a space vanishes.** `# 11 blades | 5 | 0.1 | urgent | no` is a
   comment, so it's neither sent nor listed, and the exit code is 0. The other way round, a row
   that's meant to be left out as `#Soap | …` is sent.
5. **`too heavy with its box` can hide that the light boxes ran out.** There are two 5 kg packs of
   blood, one 2 kg flask that holds 5 kg, and one 20 kg chest. One pack goes, and its twin is called
   too heavy, though a second flask is all that it needs.
6. **The limits that README.md lists can each leave urgent goods behind.** The owner has settled
   these before.
   - With Maya alone, 15 kg of insulin and two 12 kg boxes (10 kg for 240 hours, 5 kg for 24), 5 kg
     stays behind. Sending the small box first would bring it all in.
   - In test/cases/no-camp-for-a-box.txt, insulin stays behind to spare a rest in a camp.
   - Add `Road | A | 6 | onward` to test/cases/shut-on-the-way-home.txt, and nothing is sent. One
     day's wait at the hospital on the way home would do.
   - Under rule 19, a routine 27 kg generator goes while 20 kg of urgent oxygen stays.
7. **A slip in a count looks like a hang,** as README.md warns. 20,000 sacks of 20 kg took 15
   seconds, and I stopped 100,000 after two minutes.
