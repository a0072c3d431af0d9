SUMMARY
  From Road to Hospital is 1 stage.
  Sent: 4 packages, 42 kg, in 2 loads.
  The last load arrives on day 1. Everyone is home and rested after day 3.

ARRIVALS
  Item  Urgency  Packages  Day  Loads
  Rice  routine    2 of 2    1  1, 2
  Post  extra      2 of 2    1  1

LOADS
  Load 1: 22 kg, arrives on day 1
    1 x Rice
    2 x Post
    Ang takes it from Road on day 1 to Hospital on day 1.

  Load 2: 20 kg, arrives on day 1
    1 x Rice
    Bina takes it from Road on day 1 to Hospital on day 1.

JOURNEYS
  Ang of Road, with 3 kg of gear
    Day  Journey           Load  Load kg  Buy  Rations  Total kg  Agreed kg  Night
      1  Road to Hospital     1       22    -        -        25         30  lodge
      2  Hospital to Road     -        -    -        -         3         30  home
      3  Rest at Road         -        -    -        -         -          -  home
    Pay: 4,500.00 for 3 days

  Bina of Road, with 3 kg of gear
    Day  Journey           Load  Load kg  Buy  Rations  Total kg  Agreed kg  Night
      1  Road to Hospital     2       20    -        -        23         30  lodge
      2  Hospital to Road     -        -    -        -         3         30  home
      3  Rest at Road         -        -    -        -         -          -  home
    Pay: 4,500.00 for 3 days

PAY
  Porter    Trips  Days     Wages  Carrying  Rations  Lodges     Total
  Ang           1     3  4,500.00      0.00     0.00    0.00  4,500.00
  Bina          1     3  4,500.00      0.00     0.00    0.00  4,500.00
  Everyone      2     6  9,000.00      0.00     0.00    0.00  9,000.00

NIGHTS
  Each night accounts for all 4 packages.
  Night 1: 0 at Road, 0 on the trail, 4 at Hospital
