SUMMARY
  From A to B is 1 stage.
  Sent: 5 packages, 22 kg, in 2 loads.
  The last load arrives on day 1. Everyone is home and rested after day 3.
  Not sent: 2 packages.

NOT SENT
  Item     Urgency  Packages  Why
  Reagent  routine         2  every cold box that's big enough is in use

ARRIVALS
  Item     Urgency  Packages  Day  Loads
  Insulin  urgent     1 of 1    1  1
  Oxygen   urgent     1 of 1    1  2
  Blood    soon       1 of 1    1  1
  Reagent  routine    1 of 3    1  1
  Soap     routine    1 of 1    1  1

LOADS
  Load 1: 13 kg, arrives on day 1
    Box, packed on day 1, uses 24 of 48 cold hours:
      1 x Insulin
      1 x Blood
      1 x Reagent
    1 x Soap
    Maya takes it from A on day 1 to B on day 1.

  Load 2: 14 kg, arrives on day 1
    1 x Oxygen
    Dawa takes it from A on day 1 to B on day 1.

JOURNEYS
  Maya of A, with 2 kg of gear
    Day  Journey    Load  Load kg  Buy  Rations  Total kg  Agreed kg  Night
      1  A to B        1       13    -        -        15         25  camp
      2  B to A        -        -    -        -         2         25  home
      3  Rest at A     -        -    -        -         -          -  home
    Pay: 3,000.00 for 3 days

  Dawa of A, with 2 kg of gear
    Day  Journey    Load  Load kg  Buy  Rations  Total kg  Agreed kg  Night
      1  A to B        2       14    -        -        16         25  camp
      2  B to A        -        -    -        -         2         25  home
      3  Rest at A     -        -    -        -         -          -  home
    Pay: 3,000.00 for 3 days

PAY
  Porter    Trips  Days     Wages  Carrying  Rations  Lodges     Total
  Maya          1     3  3,000.00      0.00     0.00    0.00  3,000.00
  Dawa          1     3  3,000.00      0.00     0.00    0.00  3,000.00
  Everyone      2     6  6,000.00      0.00     0.00    0.00  6,000.00

NIGHTS
  Each night accounts for all 7 packages. The count at the road end includes 2 not sent.
  Night 1: 2 at A, 0 on the trail, 5 at B
