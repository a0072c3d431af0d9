SUMMARY
  From Road to Hospital is 4 stages.
  Sent: 2 packages, 20 kg, in 1 load.
  The last load arrives on day 6. Everyone is home and rested after day 14.

ARRIVALS
  Item  Urgency  Packages  Day  Loads
  Rice  routine    2 of 2    6  1

LOADS
  Load 1: 20 kg, arrives on day 6
    2 x Rice
    Ang takes it from Road on day 3 to Hospital on day 6.

JOURNEYS
  Ang of Farm, with 3 kg of gear
    Day  Journey           Load  Load kg  Buy  Rations  Total kg  Agreed kg  Night
      1  Farm to Road         -        -    -        -         3         30  lodge
      2  Rest at Road         -        -    -        -         -          -  lodge
      3  Road to A            1       20    -        -        23         30  lodge
      4  A to B               1       20    -        -        23         30  lodge
      5  B to C               1       20    -        -        23         30  lodge
      6  C to Hospital        1       20    -        -        23         30  lodge
      7  Rest at Hospital     -        -    -        -         -          -  lodge
      8  Hospital to C        -        -    -        -         3         30  lodge
      9  C to B               -        -    -        -         3         30  lodge
     10  B to A               -        -    -        -         3         30  lodge
     11  A to Road            -        -    -        -         3         30  lodge
     12  Rest at Road         -        -    -        -         -          -  lodge
     13  Road to Farm         -        -    -        -         3         30  home
     14  Rest at Farm         -        -    -        -         -          -  home
    Pay: 21,000.00 for 14 days

PAY
  Porter    Trips  Days      Wages  Carrying  Rations  Lodges      Total
  Ang           1    14  21,000.00      0.00     0.00    0.00  21,000.00
  Everyone      1    14  21,000.00      0.00     0.00    0.00  21,000.00

NIGHTS
  Each night accounts for all 2 packages.
  Night 1: 2 at Road, 0 on the trail, 0 at Hospital
  Night 2: 2 at Road, 0 on the trail, 0 at Hospital
  Night 3: 0 at Road, 2 on the trail, 0 at Hospital
    Load 1 (2 packages) is at A with Ang.
  Night 4: 0 at Road, 2 on the trail, 0 at Hospital
    Load 1 (2 packages) is at B with Ang.
  Night 5: 0 at Road, 2 on the trail, 0 at Hospital
    Load 1 (2 packages) is at C with Ang.
  Night 6: 0 at Road, 0 on the trail, 2 at Hospital
