SUMMARY
  From Road to Hospital is 4 stages.
  Sent: 2 packages, 20 kg, in 1 load.
  The last load arrives on day 5. Everyone is home and rested after day 12.

ARRIVALS
  Item  Urgency  Packages  Day  Loads
  Rice  routine    2 of 2    5  1

LOADS
  Load 1: 20 kg, arrives on day 5
    2 x Rice
    Ang takes it from Road on day 1 to Hospital on day 5.

JOURNEYS
  Ang of Road, with 3 kg of gear
    Day  Journey           Load  Load kg  Buy  Rations  Total kg  Agreed kg  Night
      1  Road to A            1       20    -        -        23         30  lodge
      2  A to B               1       20    1        1      23.8         30  camp
      3  Rest at B            1       20    -        1         -          -  camp
      4  B to C               1       20    -        -        23         30  camp
      5  C to Hospital        1       20    -        -        23         30  lodge
      6  Rest at Hospital     -        -    -        -         -          -  lodge
      7  Hospital to C        -        -    1        1       3.8         30  camp
      8  C to B               -        -    -        1       3.8         30  camp
      9  Rest at B            -        -    -        1         -          -  camp
     10  B to A               -        -    -        -         3         30  lodge
     11  A to Road            -        -    -        -         3         30  home
     12  Rest at Road         -        -    -        -         -          -  home
    Pay: 18,000.00 for 12 days

PAY
  Porter    Trips  Days      Wages  Carrying  Rations  Lodges      Total
  Ang           1    12  18,000.00      0.00     0.00    0.00  18,000.00
  Everyone      1    12  18,000.00      0.00     0.00    0.00  18,000.00

NIGHTS
  Each night accounts for all 2 packages.
  Night 1: 0 at Road, 2 on the trail, 0 at Hospital
    Load 1 (2 packages) is at A with Ang.
  Night 2: 0 at Road, 2 on the trail, 0 at Hospital
    Load 1 (2 packages) is at B with Ang.
  Night 3: 0 at Road, 2 on the trail, 0 at Hospital
    Load 1 (2 packages) is at B with Ang.
  Night 4: 0 at Road, 2 on the trail, 0 at Hospital
    Load 1 (2 packages) is at C with Ang.
  Night 5: 0 at Road, 0 on the trail, 2 at Hospital
