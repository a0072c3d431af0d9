SUMMARY
  From Road to Hospital is 5 stages.
  Sent: 2 packages, 20 kg, in 1 load.
  The last load arrives on day 8. Everyone is home and rested after day 17.

ARRIVALS
  Item  Urgency  Packages  Day  Loads
  Rice  routine    2 of 2    8  1

LOADS
  Load 1: 20 kg, arrives on day 8
    2 x Rice
    Ang takes it from Road on day 3 to Hospital on day 8.

JOURNEYS
  Ang of Farm, with 3 kg of gear
    Day  Journey        Load  Load kg  Buy  Rations  Total kg  Agreed kg  Night
      1  Farm to Road      -        -    -        -         3         30  lodge
      2  Rest at Road      -        -    -        -         -          -  lodge
      3  Road to A         1       20    -        -        23         30  camp
      4  A to B            1       20    -        -        23         30  camp
      5  B to C            1       20    -        -        23         30  camp
      6  C to D            1       20    -        -        23         30  lodge
      7  Rest at D         1       20    -        -         -          -  lodge
      8  D to Hospital     1       20    -        -        23         30  lodge
      9  Hospital to D     -        -    -        -         3         30  lodge
     10  Rest at D         -        -    -        -         -          -  lodge
     11  D to C            -        -    -        -         3         30  camp
     12  C to B            -        -    -        -         3         30  camp
     13  B to A            -        -    -        -         3         30  camp
     14  A to Road         -        -    -        -         3         30  lodge
     15  Rest at Road      -        -    -        -         -          -  lodge
     16  Road to Farm      -        -    -        -         3         30  home
     17  Rest at Farm      -        -    -        -         -          -  home
    Pay: 25,500.00 for 17 days

PAY
  Porter    Trips  Days      Wages  Carrying  Rations  Lodges      Total
  Ang           1    17  25,500.00      0.00     0.00    0.00  25,500.00
  Everyone      1    17  25,500.00      0.00     0.00    0.00  25,500.00

NIGHTS
  Each night accounts for all 2 packages.
  Night 1: 2 at Road, 0 on the trail, 0 at Hospital
  Night 2: 2 at Road, 0 on the trail, 0 at Hospital
  Night 3: 0 at Road, 2 on the trail, 0 at Hospital
    Load 1 (2 packages) is at A with Ang.
  Night 4: 0 at Road, 2 on the trail, 0 at Hospital
    Load 1 (2 packages) is at B with Ang.
  Night 5: 0 at Road, 2 on the trail, 0 at Hospital
    Load 1 (2 packages) is at C with Ang.
  Night 6: 0 at Road, 2 on the trail, 0 at Hospital
    Load 1 (2 packages) is at D with Ang.
  Night 7: 0 at Road, 2 on the trail, 0 at Hospital
    Load 1 (2 packages) is at D with Ang.
  Night 8: 0 at Road, 0 on the trail, 2 at Hospital
