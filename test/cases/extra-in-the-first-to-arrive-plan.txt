SUMMARY
  From Road to Hospital is 1 stage.
  Sent: 3 packages, 34 kg, in 2 loads.
  The last load arrives on day 2. Everyone is home and rested after day 3.

ARRIVALS
  Item     Urgency  Packages  Day  Loads
  Oxygen   urgent     1 of 1    2  1
  Lentils  routine    1 of 1    1  2
  Post     extra      1 of 1    1  2

LOADS
  Load 1: 24 kg, arrives on day 2
    1 x Oxygen
    Ang takes it from Road on day 2 to Hospital on day 2.

  Load 2: 10 kg, arrives on day 1
    1 x Lentils
    1 x Post
    Bina takes it from Road on day 1 to Hospital on day 1.

JOURNEYS
  Ang of Hospital, with 3 kg of gear
    Day  Journey           Load  Load kg  Buy  Rations  Total kg  Agreed kg  Night
      1  Hospital to Road     -        -    -        -         3         30  lodge
      2  Road to Hospital     1       24    -        -        27         30  home
      3  Rest at Hospital     -        -    -        -         -          -  home
    Pay: 4,500.00 for 3 days

  Bina of Road, with 3 kg of gear
    Day  Journey           Load  Load kg  Buy  Rations  Total kg  Agreed kg  Night
      1  Road to Hospital     2       10    -        -        13         15  lodge
      2  Hospital to Road     -        -    -        -         3         15  home
      3  Rest at Road         -        -    -        -         -          -  home
    Pay: 4,500.00 for 3 days

PAY
  Porter    Trips  Days     Wages  Carrying  Rations  Lodges     Total
  Ang           1     3  4,500.00      0.00     0.00    0.00  4,500.00
  Bina          1     3  4,500.00      0.00     0.00    0.00  4,500.00
  Everyone      2     6  9,000.00      0.00     0.00    0.00  9,000.00

NIGHTS
  Each night accounts for all 3 packages.
  Night 1: 1 at Road, 0 on the trail, 2 at Hospital
  Night 2: 0 at Road, 0 on the trail, 3 at Hospital
