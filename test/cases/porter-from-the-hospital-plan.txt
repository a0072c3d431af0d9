SUMMARY
  From Road to Hospital is 5 stages.
  Sent: 2 packages, 20 kg, in 1 load.
  The last load arrives on day 12. Everyone is home and rested after day 13.

ARRIVALS
  Item  Urgency  Packages  Day  Loads
  Rice  routine    2 of 2   12  1

LOADS
  Load 1: 20 kg, arrives on day 12
    2 x Rice
    Dawa takes it from Road on day 7 to Hospital on day 12.

JOURNEYS
  Dawa of Hospital, with 3 kg of gear
    Day  Journey           Load  Load kg  Buy  Rations  Total kg  Agreed kg  Night
      1  Hospital to D        -        -    -        -         3         30  lodge
      2  D to C               -        -    -        -         3         30  lodge
      3  C to B               -        -    -        -         3         30  lodge
      4  B to A               -        -    -        -         3         30  lodge
      5  Rest at A            -        -    -        -         -          -  lodge
      6  A to Road            -        -    -        -         3         30  lodge
      7  Road to A            1       20    -        -        23         30  lodge
      8  A to B               1       20    -        -        23         30  lodge
      9  B to C               1       20    -        -        23         30  lodge
     10  Rest at C            1       20    -        -         -          -  lodge
     11  C to D               1       20    -        -        23         30  lodge
     12  D to Hospital        1       20    -        -        23         30  home
     13  Rest at Hospital     -        -    -        -         -          -  home
    Pay: 19,500.00 for 13 days

PAY
  Porter    Trips  Days      Wages  Carrying  Rations  Lodges      Total
  Dawa          1    13  19,500.00      0.00     0.00    0.00  19,500.00
  Everyone      1    13  19,500.00      0.00     0.00    0.00  19,500.00

NIGHTS
  Each night accounts for all 2 packages.
  Night 1: 2 at Road, 0 on the trail, 0 at Hospital
  Night 2: 2 at Road, 0 on the trail, 0 at Hospital
  Night 3: 2 at Road, 0 on the trail, 0 at Hospital
  Night 4: 2 at Road, 0 on the trail, 0 at Hospital
  Night 5: 2 at Road, 0 on the trail, 0 at Hospital
  Night 6: 2 at Road, 0 on the trail, 0 at Hospital
  Night 7: 0 at Road, 2 on the trail, 0 at Hospital
    Load 1 (2 packages) is at A with Dawa.
  Night 8: 0 at Road, 2 on the trail, 0 at Hospital
    Load 1 (2 packages) is at B with Dawa.
  Night 9: 0 at Road, 2 on the trail, 0 at Hospital
    Load 1 (2 packages) is at C with Dawa.
  Night 10: 0 at Road, 2 on the trail, 0 at Hospital
    Load 1 (2 packages) is at C with Dawa.
  Night 11: 0 at Road, 2 on the trail, 0 at Hospital
    Load 1 (2 packages) is at D with Dawa.
  Night 12: 0 at Road, 0 on the trail, 2 at Hospital
