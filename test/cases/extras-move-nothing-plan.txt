SUMMARY
  From Road to Hospital is 1 stage.
  Sent: 8 packages, 41 kg, in 2 loads.
  The last load arrives on day 4. Everyone is home and rested after day 6.

ARRIVALS
  Item   Urgency  Packages  Day  Loads
  Rice   routine    1 of 2    1  1
  Rice   routine    1 of 2    4  2
  Soap   routine    1 of 2    1  1
  Soap   routine    1 of 2    4  2
  Valve  extra      1 of 1    1  1
  Post   extra      3 of 3    1  1

LOADS
  Load 1: 22 kg, arrives on day 1
    1 x Rice
    1 x Soap
    1 x Valve
    3 x Post
    Ang takes it from Road on day 1 to Hospital on day 1.

  Load 2: 19 kg, arrives on day 4
    1 x Rice
    1 x Soap
    Ang takes it from Road on day 4 to Hospital on day 4.

JOURNEYS
  Ang of Road, with 3 kg of gear
    Day  Journey           Load  Load kg  Buy  Rations  Total kg  Agreed kg  Night
      1  Road to Hospital     1       22    -        -        25         30  lodge
      2  Hospital to Road     -        -    -        -         3         30  home
      3  Rest at Road         -        -    -        -         -          -  home
      4  Road to Hospital     2       19    -        -        22         30  lodge
      5  Hospital to Road     -        -    -        -         3         30  home
      6  Rest at Road         -        -    -        -         -          -  home
    Pay: 9,000.00 for 6 days

PAY
  Porter    Trips  Days     Wages  Carrying  Rations  Lodges     Total
  Ang           2     6  9,000.00      0.00     0.00    0.00  9,000.00
  Everyone      2     6  9,000.00      0.00     0.00    0.00  9,000.00

NIGHTS
  Each night accounts for all 8 packages.
  Night 1: 2 at Road, 0 on the trail, 6 at Hospital
  Night 2: 2 at Road, 0 on the trail, 6 at Hospital
  Night 3: 2 at Road, 0 on the trail, 6 at Hospital
  Night 4: 0 at Road, 0 on the trail, 8 at Hospital
