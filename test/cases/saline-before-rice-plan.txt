SUMMARY
  From A to B is 1 stage.
  Sent: 5 packages, 39 kg, in 2 loads.
  The last load arrives on day 1. Everyone is home and rested after day 3.
  Not sent: 1 package.

NOT SENT
  Item  Urgency  Packages  Why
  Rice  routine         1  the calendar leaves no relay for it

ARRIVALS
  Item    Urgency  Packages  Day  Loads
  Oxygen  urgent     2 of 2    1  2
  Saline  urgent     3 of 3    1  1

LOADS
  Load 1: 21 kg, arrives on day 1
    3 x Saline
    Maya takes it from A on day 1 to B on day 1.

  Load 2: 18 kg, arrives on day 1
    2 x Oxygen
    Dawa takes it from A on day 1 to B on day 1.

JOURNEYS
  Maya of A, with 2 kg of gear
    Day  Journey    Load  Load kg  Buy  Rations  Total kg  Agreed kg  Night
      1  A to B        1       21    -        -        23         25  camp
      2  B to A        -        -    -        -         2         25  home
      3  Rest at A     -        -    -        -         -          -  home
    Pay: 3,000.00 for 3 days

  Dawa of A, with 2 kg of gear
    Day  Journey    Load  Load kg  Buy  Rations  Total kg  Agreed kg  Night
      1  A to B        2       18    -        -        20         20  camp
      2  B to A        -        -    -        -         2         20  home
      3  Rest at A     -        -    -        -         -          -  home
    Pay: 3,000.00 for 3 days

PAY
  Porter    Trips  Days     Wages  Carrying  Rations  Lodges     Total
  Maya          1     3  3,000.00      0.00     0.00    0.00  3,000.00
  Dawa          1     3  3,000.00      0.00     0.00    0.00  3,000.00
  Everyone      2     6  6,000.00      0.00     0.00    0.00  6,000.00

NIGHTS
  Each night accounts for all 6 packages. The count at the road end includes 1 not sent.
  Night 1: 1 at A, 0 on the trail, 5 at B
