SUMMARY
  From A to B is 1 stage.
  Sent: 5 packages, 45 kg, in 2 loads.
  The last load arrives on day 4. Everyone is home and rested after day 6.
  Not sent: 1 package.

NOT SENT
  Item  Urgency  Packages  Why
  Post  extra           1  no load can take it

ARRIVALS
  Item  Urgency  Packages  Day  Loads
  Rice  routine    1 of 2    1  1
  Rice  routine    1 of 2    4  2
  Post  extra      1 of 3    1  1
  Post  extra      1 of 3    4  2
  Pens  extra      1 of 1    1  1

LOADS
  Load 1: 23 kg, arrives on day 1
    1 x Rice
    1 x Post
    1 x Pens
    Maya takes it from A on day 1 to B on day 1.

  Load 2: 22 kg, arrives on day 4
    1 x Rice
    1 x Post
    Maya takes it from A on day 4 to B on day 4.

JOURNEYS
  Maya of A, with 2 kg of gear
    Day  Journey    Load  Load kg  Buy  Rations  Total kg  Agreed kg  Night
      1  A to B        1       23    -        -        25         25  camp
      2  B to A        -        -    -        -         2         25  home
      3  Rest at A     -        -    -        -         -          -  home
      4  A to B        2       22    -        -        24         25  camp
      5  B to A        -        -    -        -         2         25  home
      6  Rest at A     -        -    -        -         -          -  home
    Pay: 6,000.00 for 6 days

PAY
  Porter    Trips  Days     Wages  Carrying  Rations  Lodges     Total
  Maya          2     6  6,000.00      0.00     0.00    0.00  6,000.00
  Everyone      2     6  6,000.00      0.00     0.00    0.00  6,000.00

NIGHTS
  Each night accounts for all 6 packages. The count at the road end includes 1 not sent.
  Night 1: 3 at A, 0 on the trail, 3 at B
  Night 2: 3 at A, 0 on the trail, 3 at B
  Night 3: 3 at A, 0 on the trail, 3 at B
  Night 4: 1 at A, 0 on the trail, 5 at B
