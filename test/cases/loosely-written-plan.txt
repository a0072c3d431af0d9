SUMMARY
  From A to B is 1 stage.
  Sent: 2 packages, 0.2 kg, in 1 load.
  The last load arrives on day 1. Everyone is home and rested after day 3.

ARRIVALS
  Item        Urgency  Packages  Day  Loads
  #10 blades  soon       2 of 2    1  1

LOADS
  Load 1: 0.2 kg, arrives on day 1
    2 x #10 blades
    Maya takes it from A on day 1 to B on day 1.

JOURNEYS
  Maya of A, with 2 kg of gear
    Day  Journey    Load  Load kg  Buy  Rations  Total kg  Agreed kg  Night
      1  A to B        1      0.2    -        -       2.2         25  camp
      2  B to A        -        -    -        -         2         25  home
      3  Rest at A     -        -    -        -         -          -  home
    Pay: 3,000.00 for 3 days

PAY
  Porter    Trips  Days     Wages  Carrying  Rations  Lodges     Total
  Maya          1     3  3,000.00      0.00     0.00    0.00  3,000.00
  Everyone      1     3  3,000.00      0.00     0.00    0.00  3,000.00

NIGHTS
  Each night accounts for all 2 packages.
  Night 1: 0 at A, 0 on the trail, 2 at B
