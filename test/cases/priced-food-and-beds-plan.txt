SUMMARY
  From A to D is 3 stages.
  Sent: 1 package, 16.333 kg, in 1 load.
  The last load arrives on day 3. Everyone is home and rested after day 8.
  Not sent: 1 package.

NOT SENT
  Item       Urgency  Packages  Why
  Generator  urgent          1  too heavy: no load over 17 kg can go the whole way

ARRIVALS
  Item   Urgency  Packages  Day  Loads
  Stove  routine    1 of 1    3  1

LOADS
  Load 1: 16.333 kg, arrives on day 3
    1 x Stove
    Maya takes it from A on day 1 to D on day 3.

JOURNEYS
  Maya of A, with 3 kg of gear
    Day  Journey    Load  Load kg  Buy  Rations  Total kg  Agreed kg  Night
      1  A to B        1   16.333    -        -    19.333         30  lodge
      2  B to C        1   16.333    5        5    23.333         24  camp
      3  C to D        1   16.333    -        4    22.533         30  lodge
      4  Rest at D     -        -    -        3         -          -  lodge
      5  D to C        -        -    -        2       4.6         30  camp
      6  C to B        -        -    -        1       3.8         24  lodge
      7  B to A        -        -    -        -         3         30  home
      8  Rest at A     -        -    -        -         -          -  home
    Pay: 12,480.88 for 8 days

PAY
  Porter    Trips  Days     Wages  Carrying   Rations    Lodges      Total
  Maya          1     8  8,000.00    528.38  2,252.50  1,700.00  12,480.88
  Everyone      1     8  8,000.00    528.38  2,252.50  1,700.00  12,480.88

NIGHTS
  Each night accounts for all 2 packages. The count at the road end includes 1 not sent.
  Night 1: 1 at A, 1 on the trail, 0 at D
    Load 1 (1 package) is at B with Maya.
  Night 2: 1 at A, 1 on the trail, 0 at D
    Load 1 (1 package) is at C with Maya.
  Night 3: 1 at A, 0 on the trail, 1 at D
