SUMMARY
  From Road to Hospital is 2 stages.
  Sent: 1 package, 26 kg, in 1 load.
  The last load arrives on day 3. Everyone is home and rested after day 6.
  Not sent: 1 package.

NOT SENT
  Item       Urgency  Packages  Why
  Generator  routine         1  too heavy: no load over 27 kg can go the whole way

ARRIVALS
  Item  Urgency  Packages  Day  Loads
  Rice  routine    1 of 1    3  1

LOADS
  Load 1: 26 kg, arrives on day 3
    1 x Rice
    Ang takes it from Road on day 2 to Hospital on day 3.

JOURNEYS
  Ang of A, with 3 kg of gear
    Day  Journey           Load  Load kg  Buy  Rations  Total kg  Agreed kg  Night
      1  A to Road            -        -    -        -         3         30  lodge
      2  Road to A            1       26    -        -        29         30  home
      3  A to Hospital        1       26    1        1      29.8         30  lodge
      4  Rest at Hospital     -        -    -        1         -          -  lodge
      5  Hospital to A        -        -    -        -         3         30  home
      6  Rest at A            -        -    -        -         -          -  home
    Pay: 9,000.00 for 6 days

PAY
  Porter    Trips  Days     Wages  Carrying  Rations  Lodges     Total
  Ang           1     6  9,000.00      0.00     0.00    0.00  9,000.00
  Everyone      1     6  9,000.00      0.00     0.00    0.00  9,000.00

NIGHTS
  Each night accounts for all 2 packages. The count at the road end includes 1 not sent.
  Night 1: 2 at Road, 0 on the trail, 0 at Hospital
  Night 2: 1 at Road, 1 on the trail, 0 at Hospital
    Load 1 (1 package) is at A with Ang.
  Night 3: 1 at Road, 0 on the trail, 1 at Hospital
