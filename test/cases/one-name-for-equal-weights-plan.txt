SUMMARY
  From A to B is 1 stage.
  Sent: 4 packages, 23 kg, in 1 load.
  The last load arrives on day 1. Everyone is home and rested after day 3.

ARRIVALS
  Item                 Urgency  Packages  Day  Loads
  Milk powder (20 kg)  routine    1 of 1    1  1
  Milk powder (1 kg)   routine    2 of 2    1  1
  Milk powder (1 kg)   extra      1 of 1    1  1

LOADS
  Load 1: 23 kg, arrives on day 1
    1 x Milk powder (20 kg)
    2 x Milk powder (1 kg)
    1 x Milk powder (1 kg)
    Maya takes it from A on day 1 to B on day 1.

JOURNEYS
  Maya of A, with 2 kg of gear
    Day  Journey    Load  Load kg  Buy  Rations  Total kg  Agreed kg  Night
      1  A to B        1       23    -        -        25         25  camp
      2  B to A        -        -    -        -         2         25  home
      3  Rest at A     -        -    -        -         -          -  home
    Pay: 3,000.00 for 3 days

  Dawa of A has no trips.

PAY
  Porter    Trips  Days     Wages  Carrying  Rations  Lodges     Total
  Maya          1     3  3,000.00      0.00     0.00    0.00  3,000.00
  Dawa          0     0      0.00      0.00     0.00    0.00      0.00
  Everyone      1     3  3,000.00      0.00     0.00    0.00  3,000.00

NIGHTS
  Each night accounts for all 4 packages.
  Night 1: 0 at A, 0 on the trail, 4 at B
