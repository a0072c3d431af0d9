SUMMARY
  From Road to Hospital is 2 stages.
  Sent: 1 package, 20 kg, in 1 load.
  The last load arrives on day 4. Everyone is home and rested after day 7.

ARRIVALS
  Item  Urgency  Packages  Day  Loads
  Rice  routine    1 of 1    4  1

LOADS
  Load 1: 20 kg, arrives on day 4
    1 x Rice
    Ang takes it from Road on day 3 to Hospital on day 4.

JOURNEYS
  Ang of Road, with 3 kg of gear
    Day  Journey        Load  Load kg  Buy  Rations  Total kg  Agreed kg  Night
      3  Road to A         1       20    -        -        23         30  lodge
      4  A to Hospital     1       20    -        -        23         30  lodge
      5  Hospital to A     -        -    -        -         3         30  lodge
      6  A to Road         -        -    -        -         3         30  home
      7  Rest at Road      -        -    -        -         -          -  home
    Pay: 7,500.00 for 5 days

PAY
  Porter    Trips  Days     Wages  Carrying  Rations  Lodges     Total
  Ang           1     5  7,500.00      0.00     0.00    0.00  7,500.00
  Everyone      1     5  7,500.00      0.00     0.00    0.00  7,500.00

NIGHTS
  Each night accounts for all 1 package.
  Night 1: 1 at Road, 0 on the trail, 0 at Hospital
  Night 2: 1 at Road, 0 on the trail, 0 at Hospital
  Night 3: 0 at Road, 1 on the trail, 0 at Hospital
    Load 1 (1 package) is at A with Ang.
  Night 4: 0 at Road, 0 on the trail, 1 at Hospital
