SUMMARY
  From Road to Hospital is 5 stages.
  Sent: 4 packages, 1.2 kg, in 1 load.
  The last load arrives on day 7. Everyone is home and rested after day 15.

ARRIVALS
  Item     Urgency  Packages  Day  Loads
  Insulin  urgent     4 of 4    7  1

LOADS
  Load 1: 10.2 kg, arrives on day 7
    Chest, packed on day 1, uses 168 of 168 cold hours:
      4 x Insulin
    Ang takes it from Road on day 2 to Hospital on day 7.

JOURNEYS
  Ang of Farm, with 3 kg of gear
    Day  Journey        Load  Load kg  Buy  Rations  Total kg  Agreed kg  Night
      1  Farm to Road      -        -    -        -         3         30  lodge
      2  Road to A         1     10.2    -        -      13.2         30  lodge
      3  A to B            1     10.2    -        -      13.2         30  lodge
      4  B to C            1     10.2    -        -      13.2         30  lodge
      5  Rest at C         1     10.2    -        -         -          -  lodge
      6  C to D            1     10.2    -        -      13.2         30  lodge
      7  D to Hospital     1     10.2    -        -      13.2         30  lodge
      8  Hospital to D     -        -    -        -         3         30  lodge
      9  D to C            -        -    -        -         3         30  lodge
     10  Rest at C         -        -    -        -         -          -  lodge
     11  C to B            -        -    -        -         3         30  lodge
     12  B to A            -        -    -        -         3         30  lodge
     13  A to Road         -        -    -        -         3         30  lodge
     14  Road to Farm      -        -    -        -         3         30  home
     15  Rest at Farm      -        -    -        -         -          -  home
    Pay: 22,500.00 for 15 days

PAY
  Porter    Trips  Days      Wages  Carrying  Rations  Lodges      Total
  Ang           1    15  22,500.00      0.00     0.00    0.00  22,500.00
  Everyone      1    15  22,500.00      0.00     0.00    0.00  22,500.00

NIGHTS
  Each night accounts for all 4 packages.
  Night 1: 4 at Road, 0 on the trail, 0 at Hospital
  Night 2: 0 at Road, 4 on the trail, 0 at Hospital
    Load 1 (4 packages) is at A with Ang.
  Night 3: 0 at Road, 4 on the trail, 0 at Hospital
    Load 1 (4 packages) is at B with Ang.
  Night 4: 0 at Road, 4 on the trail, 0 at Hospital
    Load 1 (4 packages) is at C with Ang.
  Night 5: 0 at Road, 4 on the trail, 0 at Hospital
    Load 1 (4 packages) is at C with Ang.
  Night 6: 0 at Road, 4 on the trail, 0 at Hospital
    Load 1 (4 packages) is at D with Ang.
  Night 7: 0 at Road, 0 on the trail, 4 at Hospital
