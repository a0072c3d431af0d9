SUMMARY
  From Road to Hospital is 1 stage.
  Sent: 2 packages, 22 kg, in 1 load.
  The last load arrives on day 1. Everyone is home and rested after day 3.

ARRIVALS
  Item  Urgency  Packages  Day  Loads
  Rice  routine    1 of 1    1  1
  Post  extra      1 of 1    1  1

LOADS
  Load 1: 22 kg, arrives on day 1
    1 x Rice
    1 x Post
    Ang takes it from Road on day 1 to Hospital on day 1.

JOURNEYS
  Ang of Road, with 3 kg of gear
    Day  Journey           Load  Load kg  Buy  Rations  Total kg  Agreed kg  Night
      1  Road to Hospital     1       22    -        -        25         30  lodge
      2  Hospital to Road     -        -    -        -         3         30  home
      3  Rest at Road         -        -    -        -         -          -  home
    Pay: 4,775.00 for 3 days

PAY
  Porter    Trips  Days     Wages  Carrying  Rations  Lodges     Total
  Ang           1     3  4,500.00    275.00     0.00    0.00  4,775.00
  Everyone      1     3  4,500.00    275.00     0.00    0.00  4,775.00

NIGHTS
  Each night accounts for all 2 packages.
  Night 1: 0 at Road, 0 on the trail, 2 at Hospital
