SUMMARY
  From A to B is 1 stage.
  Sent: 1 package, 1 kg, in 1 load.
  The last load arrives on day 1. Everyone is home and rested after day 3.
  Not sent: 2 packages.

NOT SENT
  Item    Urgency  Packages  Why
  Plasma  urgent          1  no cold box is big enough
  Blood   soon            1  too heavy with its box: no load over 23 kg can go the whole way

ARRIVALS
  Item  Urgency  Packages  Day  Loads
  Soap  routine    1 of 1    1  1

LOADS
  Load 1: 1 kg, arrives on day 1
    1 x Soap
    Maya takes it from A on day 1 to B on day 1.

JOURNEYS
  Maya of A, with 2 kg of gear
    Day  Journey    Load  Load kg  Buy  Rations  Total kg  Agreed kg  Night
      1  A to B        1        1    -        -         3         25  camp
      2  B to A        -        -    -        -         2         25  home
      3  Rest at A     -        -    -        -         -          -  home
    Pay: 3,000.00 for 3 days

PAY
  Porter    Trips  Days     Wages  Carrying  Rations  Lodges     Total
  Maya          1     3  3,000.00      0.00     0.00    0.00  3,000.00
  Everyone      1     3  3,000.00      0.00     0.00    0.00  3,000.00

NIGHTS
  Each night accounts for all 3 packages. The count at the road end includes 2 not sent.
  Night 1: 2 at A, 0 on the trail, 1 at B
