SUMMARY
  From Road to Hospital is 1 stage.
  Sent: 2 packages, 40 kg, in 2 loads.
  The last load arrives on day 8. Everyone is home and rested after day 10.

ARRIVALS
  Item  Urgency  Packages  Day  Loads
  Rice  routine    1 of 2    1  1
  Rice  routine    1 of 2    8  2

LOADS
  Load 1: 20 kg, arrives on day 1
    1 x Rice
    Ang takes it from Road on day 1 to Hospital on day 1.

  Load 2: 20 kg, arrives on day 8
    1 x Rice
    Ang takes it from Road on day 8 to Hospital on day 8.

JOURNEYS
  Ang of Road, with 3 kg of gear
    Day  Journey           Load  Load kg  Buy  Rations  Total kg  Agreed kg  Night
      1  Road to Hospital     1       20    -        -        23         30  lodge
      2  Hospital to Road     -        -    -        -         3         30  home
      3  Rest at Road         -        -    -        -         -          -  home
      8  Road to Hospital     2       20    -        -        23         30  lodge
      9  Hospital to Road     -        -    -        -         3         30  home
     10  Rest at Road         -        -    -        -         -          -  home
    Pay: 9,000.00 for 6 days

PAY
  Porter    Trips  Days     Wages  Carrying  Rations  Lodges     Total
  Ang           2     6  9,000.00      0.00     0.00    0.00  9,000.00
  Everyone      2     6  9,000.00      0.00     0.00    0.00  9,000.00

NIGHTS
  Each night accounts for all 2 packages.
  Night 1: 1 at Road, 0 on the trail, 1 at Hospital
  Night 2: 1 at Road, 0 on the trail, 1 at Hospital
  Night 3: 1 at Road, 0 on the trail, 1 at Hospital
  Night 4: 1 at Road, 0 on the trail, 1 at Hospital
  Night 5: 1 at Road, 0 on the trail, 1 at Hospital
  Night 6: 1 at Road, 0 on the trail, 1 at Hospital
  Night 7: 1 at Road, 0 on the trail, 1 at Hospital
  Night 8: 0 at Road, 0 on the trail, 2 at Hospital
