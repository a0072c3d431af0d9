SUMMARY
  From A to B is 1 stage.
  Sent: 24 packages, 24 kg, in 2 loads.
  The last load arrives on day 4. Everyone is home and rested after day 6.
  Not sent: 5 packages.

NOT SENT
  Item     Urgency  Packages  Why
  Insulin  urgent          5  every cold box that's big enough is in use

ARRIVALS
  Item     Urgency  Packages  Day  Loads
  Insulin  urgent   15 of 20    1  1
  Soap     routine    9 of 9    4  2

LOADS
  Load 1: 23 kg, arrives on day 1
    Box, packed on day 1, uses 24 of 24 cold hours:
      10 x Insulin
    Box, packed on day 1, uses 24 of 24 cold hours:
      5 x Insulin
    Maya takes it from A on day 1 to B on day 1.

  Load 2: 9 kg, arrives on day 4
    9 x Soap
    Maya takes it from A on day 4 to B on day 4.

JOURNEYS
  Maya of A, with 2 kg of gear
    Day  Journey    Load  Load kg  Buy  Rations  Total kg  Agreed kg  Night
      1  A to B        1       23    -        -        25         25  camp
      2  B to A        -        -    -        -         2         25  home
      3  Rest at A     -        -    -        -         -          -  home
      4  A to B        2        9    -        -        11         25  camp
      5  B to A        -        -    -        -         2         25  home
      6  Rest at A     -        -    -        -         -          -  home
    Pay: 6,000.00 for 6 days

PAY
  Porter    Trips  Days     Wages  Carrying  Rations  Lodges     Total
  Maya          2     6  6,000.00      0.00     0.00    0.00  6,000.00
  Everyone      2     6  6,000.00      0.00     0.00    0.00  6,000.00

NIGHTS
  Each night accounts for all 29 packages. The count at the road end includes 5 not sent.
  Night 1: 14 at A, 0 on the trail, 15 at B
  Night 2: 14 at A, 0 on the trail, 15 at B
  Night 3: 14 at A, 0 on the trail, 15 at B
  Night 4: 5 at A, 0 on the trail, 24 at B
