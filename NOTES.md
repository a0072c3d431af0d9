# Notes

## Rules that must always hold
1. Nobody carries more than their agreed weight for that stage, counting food and personal gear.
2. Chilled goods arrive within their box's cold life, or aren't sent. That life starts on the
   morning of day 1, or on the morning that the box leaves if the road end has a fridge. The day of
   arrival counts as a whole 24 hours, since nobody knows at what hour the porter gets in.
3. Nobody walks more days in a row than the order allows, or is needed in two places at once. Every
   trip ends with the walk home and a rest day there.
4. Every package is accounted for each night, and either arrives or is listed as not sent. An extra
   counts like any other package, in the weights and the pay too.
5. Nobody goes hungry: food for a day without any is bought beforehand, where it's sold.
6. No lodge is sent more porters than it has beds, less those that others have booked that night.
7. Porters are paid for every day of a trip, including rest, walking unloaded and the way home, plus
   a rate for each kilogram on each stage. Rations and lodges are paid for on top of that.
8. No rest day holds up a load unless it's needed, or spares a rest in a camp or with the load. That
   is, no other placing of a trip's rests puts the load down sooner, with no more rests in a camp
   and no more with the load, both counted over the whole trip. Rule 9 is the one exception.
9. Rests are moved only for a heavy package. That's one that no relay can lift (with its box, if
   chilled) with the rests placed as usual. They may then be moved or added to so that one can.
   - Only a trip that needs the room changes, and it never gets more rest days in a camp. Its rests
     go where they give that room with the fewest in a camp, then the fewest with the load, then the
     load put down soonest, and then each as late as it can fall.
   - The package takes its usual turn for porters, and other goods may fill the rest of its load. If
     it's loose, it's traded like any other, and the trips that it leaves keep their rests.
   - Rests are moved for a chilled package only if it can't go in a lighter spare box or in a load
     that's already booked. Its load then takes no box so light that the moves would be needless.
   - No rest is moved or added for the calendar's sake, or just so that a box is in time. If a later
     load is quick enough because of its moved rests, chilled goods that were left behind get only
     the room that's spare in it, or that rule 11 gives them.
   - So when goods give way, a load keeps one package that needs its moved rests. A package that was
     left behind can't take that one's place, however urgent it is, unless it needs the same rests.
10. A package is only called too heavy if no placing of rests that rule 9 allows would let it go.
    The weight in that reason is the most that could go with rests moved. Both are judged as if
    there were no calendar, and so is whether the porters can cover every stage.
11. No chilled package stays behind while a load leaves with room for it, in one of its own boxes or
    in a spare one that would hold it and last. In the plan as printed, extras aside, that includes
    room in place of less urgent chilled goods, apart from the package that rule 9 keeps.
12. A fair load fills the same share of what its porters agreed to carry as the other loads do, as
    nearly as whole packages allow. Only routine goods are delayed to get there. Loads trade in
    pairs, never three or more at once.
13. No loose urgent or soon packages could move to a load that arrives earlier, into its spare room
    or in exchange for loose packages that are less urgent than all of them, in any numbers. A trade
    that would overload anyone or empty a load doesn't count. This comes ahead of rule 12, and may
    delay soon goods for urgent ones.
14. No day of a trip falls while its porter is away, not even the closing rest. Nobody walks a shut
    stage, in either direction, loaded or empty.
15. Whatever shuts, no load sets out unless it arrives and all its porters get home and rested.
    Nobody waits on the trail.
16. An unchilled package only stays behind for the calendar if, in the plan as printed, no relay
    could take it with no other trip changed, up to the search's limit, and no load has room for it,
    even in place of less urgent loose goods. The package that rule 9 keeps is the one exception.
17. Extras never change anyone's days, or the load that another package is in. The plan is made as
    if they weren't there, so rules 12, 13 and 16 are judged without them, and other goods that
    aren't sent keep their reasons.
18. Each package of an extra takes the first load to arrive that has room for it, so a row may be
    spread over several loads. It's only listed as not sent if no load has room.
19. An extra never has the written name of a chilled row in `[goods]`, whatever its case or weight.
    Such an order is refused.
20. One name in the plan means one weight of goods or extras, or one kind of box, whatever its case.
    An order that would break this is refused, at the first line that's written with that name.
21. With one package and one box, a longer cold life never leaves the package behind where a shorter
    one sends it.
22. An order sends at least as many urgent packages as it would with its soon and routine goods
    taken off. It does at least as well as with just its routine goods taken off, counting urgent
    packages first and then soon ones.

## Other rules
README.md has the rules for writing an order, and the planner's limits.

- The trail has no loops. Porters camp where there's no lodge, and a camp has room for everyone.
- A load stays packed all the way, so it weighs no more than its weakest leg allows. The next porter
  takes it on a later day than it came, and the lodge keeper holds it in between.
- Porters go home after each load. Days at home between trips aren't paid, apart from the rest day.
- A porter rests early if that spares a rest in a camp, or one with the load. Where several placings
  serve equally well, each rest falls as late as it can.
- Sparing a camp comes before sparing a rest with the load, with one exception: a porter who can't
  carry the load in one go may rest in a camp at the road end, rather than rest once more with it.
- Rations come from home or from a lodge that sells food, and are paid for either way. A rest day
  anywhere else uses one. Other meals are covered by the wage or the lodge's price.
- A porter needs no lodge bed in their own village.
- Pay per kilogram is on the load with its boxes, and is rounded up to 0.01 for each stage.
- Urgent goods get porters first, then soon, then routine. Within each, chilled goods go first. So
  without a fridge, routine chilled goods can be left behind because urgent goods took the porters.
- Where rule 22 would be broken, the plan is the one for the order without its least urgent goods,
  and those are then added: in its loads' spare room, and then by relays of their own. Its trips
  stay as they are, and the loads are evened out afresh.
- Chilled goods that have no relay of their own take the place of goods that come after them, in
  loads that are already booked, with a part-full box if need be. Those goods go later, or may stay
  behind if they're chilled too.
- Chilled goods that would still stay behind take any room that's left in the boxes once the loads
  are evened out: the more urgent first, in the box that arrives soonest. Then spare boxes are
  added, wherever they take the most. Nothing is unpacked or delayed for that, and those that don't
  fit keep their reason. The loads are then evened out again, but only by trades that delay nothing,
  not even routine goods.
- Urgent and soon goods are brought forward after that, so no chilled package loses its room to
  them. Those trades change no porter's days and no load's number, and move no box. If any are made,
  the loads are evened out and the boxes filled again from the start, until there are no more. So
  routine goods may then wait to make up for a fuller box.
- Where those trades compete, urgent goods have first call, and then the earliest load is filled
  first, from the latest. A trade brings forward as much weight as it can and sends back as little,
  and routine goods give way before soon ones.
- An unchilled package that has no relay takes spare room if any load has it, then the place of
  routine goods, and then of soon ones, each in the load that arrives first. Goods that give way
  have their own turn again. All that's left behind has another turn whenever trades make room,
  and if that sends more unchilled goods, the loads are evened out afresh as above.
- Chilled goods give way under rule 11 last of all: routine before soon, each in the load that
  arrives first. A spare box may replace a box of less urgent goods, and a box that's left empty
  stays behind. What gave way goes back in any room there is, or by a relay of its own, or is listed
  with the reason that holds then. It moves no loose goods aside. If a box came free, all chilled
  goods that are left behind have that turn too. The loads are then evened out afresh.
- A chilled package stays behind for the calendar, and not for want of a quick relay, if at its turn
  no relay was left that could lift it in a spare box, however slowly. The other reasons come first.
- Where the search for a relay gives up, the reason given is the same as if there were no relay. A
  box that waits in the fridge for a gap in the calendar is then tried a whole cold life later, and
  twice as much later each time. Shorter cold lives are tried a day less at a time, and the package
  takes the relay of the longest one that has any.
- Between equally good relays, the work goes to the porters who've had fewer days of it.
- Loads whose shares of their room are within 2 points count as even. Any two that are further apart
  trade loose packages, in any numbers, until no trade would bring them closer. Boxes are never
  traded, and no load is emptied.
- An extra that no load has room for doesn't hold up the lighter ones that are listed after it.
