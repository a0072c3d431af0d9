SUMMARY
  From Road to Hospital is 2 stages.
  Sent: 1 package, 27 kg, in 1 load.
  The last load arrives on day 4. Everyone is home and rested after day 6.

ARRIVALS
  Item       Urgency  Packages  Day  Loads
  Generator  routine    1 of 1    4  1

LOADS
  Load 1: 27 kg, arrives on day 4
    1 x Generator
    Ang takes it from Road on day 2 to Hospital on day 4.

JOURNEYS
  Ang of A, with 3 kg of gear
    Day  Journey        Load  Load kg  Buy  Rations  Total kg  Agreed kg  Night
      1  A to Road         -        -    -        -         3         30  lodge
      2  Road to A         1       27    -        -        30         30  home
      3  Rest at A         1       27    -        -         -          -  home
      4  A to Hospital     1       27    -        -        30         30  lodge
      5  Hospital to A     -        -    -        -         3         30  home
      6  Rest at A         -        -    -        -         -          -  home
    Pay: 9,000.00 for 6 days

PAY
  Porter    Trips  Days     Wages  Carrying  Rations  Lodges     Total
  Ang           1     6  9,000.00      0.00     0.00    0.00  9,000.00
  Everyone      1     6  9,000.00      0.00     0.00    0.00  9,000.00

NIGHTS
  Each night accounts for all 1 package.
  Night 1: 1 at Road, 0 on the trail, 0 at Hospital
  Night 2: 0 at Road, 1 on the trail, 0 at Hospital
    Load 1 (1 package) is at A with Ang.
  Night 3: 0 at Road, 1 on the trail, 0 at Hospital
    Load 1 (1 package) is at A with Ang.
  Night 4: 0 at Road, 0 on the trail, 1 at Hospital
