SUMMARY
  From V0 to V12 is 12 stages.
  Sent: 1 package, 8 kg, in 1 load.
  The last load arrives on day 14. Everyone is home and rested after day 23.

ARRIVALS
  Item     Urgency  Packages  Day  Loads
  Vaccine  urgent     1 of 1   14  1

LOADS
  Load 1: 17 kg, arrives on day 14
    Chest, packed on day 1, uses 336 of 480 cold hours:
      1 x Vaccine
    Maya takes it from V0 on day 1 to V9 on day 11.
    Dawa takes it from V9 on day 12 to V12 on day 14.

JOURNEYS
  Maya of V0, with 3 kg of gear
    Day  Journey     Load  Load kg  Buy  Rations  Total kg  Agreed kg  Night
      1  V0 to V1       1       17    -        -        20         32  lodge
      2  V1 to V2       1       17    -        -        20         32  camp
      3  V2 to V3       1       17    -        -        20         32  camp
      4  V3 to V4       1       17    -        -        20         32  lodge
      5  Rest at V4     1       17    -        -         -          -  lodge
      6  V4 to V5       1       17    -        -        20         32  lodge
      7  V5 to V6       1       17    -        -        20         32  lodge
      8  V6 to V7       1       17    -        -        20         32  lodge
      9  V7 to V8       1       17    -        -        20         32  lodge
     10  Rest at V8     1       17    -        -         -          -  lodge
     11  V8 to V9       1       17    2        2      21.6         22  lodge
     12  V9 to V8       -        -    -        1       3.8         22  lodge
     13  V8 to V7       -        -    -        -         3         32  lodge
     14  V7 to V6       -        -    -        -         3         32  lodge
     15  Rest at V6     -        -    -        -         -          -  lodge
     16  V6 to V5       -        -    -        -         3         32  lodge
     17  V5 to V4       -        -    -        -         3         32  lodge
     18  Rest at V4     -        -    -        -         -          -  lodge
     19  V4 to V3       -        -    -        -         3         32  camp
     20  V3 to V2       -        -    -        -         3         32  camp
     21  V2 to V1       -        -    -        -         3         32  lodge
     22  V1 to V0       -        -    -        -         3         32  home
     23  Rest at V0     -        -    -        -         -          -  home
    Pay: 23,000.00 for 23 days

  Dawa of Farm, with 3 kg of gear
    Day  Journey       Load  Load kg  Buy  Rations  Total kg  Agreed kg  Night
      8  Farm to V7       -        -    -        -         3         29  lodge
      9  V7 to V8         -        -    -        -         3         29  lodge
     10  V8 to V9         -        -    4        4       6.2         22  lodge
     11  Rest at V9       -        -    -        3         -          -  lodge
     12  V9 to V10        1       17    -        2      21.6         29  camp
     13  V10 to V11       1       17    -        2      21.6         29  camp
     14  V11 to V12       1       17    -        2      21.6         29  camp
     15  V12 to V11       -        -    -        2       4.6         29  camp
     16  Rest at V11      -        -    -        2         -          -  camp
     17  V11 to V10       -        -    -        1       3.8         29  camp
     18  V10 to V9        -        -    -        1       3.8         29  lodge
     19  V9 to V8         -        -    -        1       3.8         22  lodge
     20  V8 to V7         -        -    -        -         3         29  lodge
     21  Rest at V7       -        -    -        -         -          -  lodge
     22  V7 to Farm       -        -    -        -         3         29  home
     23  Rest at Farm     -        -    -        -         -          -  home
    Pay: 16,000.00 for 16 days

PAY
  Porter    Trips  Days      Wages  Carrying  Rations  Lodges      Total
  Maya          1    23  23,000.00      0.00     0.00    0.00  23,000.00
  Dawa          1    16  16,000.00      0.00     0.00    0.00  16,000.00
  Everyone      2    39  39,000.00      0.00     0.00    0.00  39,000.00

NIGHTS
  Each night accounts for all 1 package.
  Night 1: 0 at V0, 1 on the trail, 0 at V12
    Load 1 (1 package) is at V1 with Maya.
  Night 2: 0 at V0, 1 on the trail, 0 at V12
    Load 1 (1 package) is at V2 with Maya.
  Night 3: 0 at V0, 1 on the trail, 0 at V12
    Load 1 (1 package) is at V3 with Maya.
  Night 4: 0 at V0, 1 on the trail, 0 at V12
    Load 1 (1 package) is at V4 with Maya.
  Night 5: 0 at V0, 1 on the trail, 0 at V12
    Load 1 (1 package) is at V4 with Maya.
  Night 6: 0 at V0, 1 on the trail, 0 at V12
    Load 1 (1 package) is at V5 with Maya.
  Night 7: 0 at V0, 1 on the trail, 0 at V12
    Load 1 (1 package) is at V6 with Maya.
  Night 8: 0 at V0, 1 on the trail, 0 at V12
    Load 1 (1 package) is at V7 with Maya.
  Night 9: 0 at V0, 1 on the trail, 0 at V12
    Load 1 (1 package) is at V8 with Maya.
  Night 10: 0 at V0, 1 on the trail, 0 at V12
    Load 1 (1 package) is at V8 with Maya.
  Night 11: 0 at V0, 1 on the trail, 0 at V12
    Load 1 (1 package) is at V9 with Maya.
  Night 12: 0 at V0, 1 on the trail, 0 at V12
    Load 1 (1 package) is at V10 with Dawa.
  Night 13: 0 at V0, 1 on the trail, 0 at V12
    Load 1 (1 package) is at V11 with Dawa.
  Night 14: 0 at V0, 0 on the trail, 1 at V12
