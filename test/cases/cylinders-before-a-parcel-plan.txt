SUMMARY
  From A to E is 4 stages.
  Sent: 6 packages, 102 kg, in 5 loads.
  The last load arrives on day 26. Everyone is home and rested after day 30.

ARRIVALS
  Item      Urgency  Packages  Day  Loads
  Cylinder  urgent     1 of 5    5  1
  Cylinder  urgent     1 of 5    7  2
  Cylinder  urgent     1 of 5   16  3
  Cylinder  urgent     1 of 5   18  4
  Cylinder  urgent     1 of 5   26  5
  Parcel    soon       1 of 1    7  2

LOADS
  Load 1: 20 kg, arrives on day 5
    1 x Cylinder
    Maya takes it from A on day 1 to E on day 5.

  Load 2: 22 kg, arrives on day 7
    1 x Cylinder
    1 x Parcel
    Dawa takes it from A on day 3 to E on day 7.

  Load 3: 20 kg, arrives on day 16
    1 x Cylinder
    Maya takes it from A on day 12 to E on day 16.

  Load 4: 20 kg, arrives on day 18
    1 x Cylinder
    Dawa takes it from A on day 14 to E on day 18.

  Load 5: 20 kg, arrives on day 26
    1 x Cylinder
    Maya takes it from A on day 23 to C on day 24.
    Dawa takes it from C on day 25 to E on day 26.

JOURNEYS
  Maya of A, with 2 kg of gear
    Day  Journey    Load  Load kg  Buy  Rations  Total kg  Agreed kg  Night
      1  A to B        1       20    2        2        24         25  camp
      2  B to C        1       20    -        2        24         25  lodge
      3  C to D        1       20    -        2        24         25  camp
      4  Rest at D     1       20    -        2         -          -  camp
      5  D to E        1       20    -        1        23         25  camp
      6  E to D        -        -    -        1         3         25  camp
      7  D to C        -        -    -        1         3         25  lodge
      8  Rest at C     -        -    -        1         -          -  lodge
      9  C to B        -        -    -        -         2         25  camp
     10  B to A        -        -    -        -         2         25  home
     11  Rest at A     -        -    -        -         -          -  home
     12  A to B        3       20    2        2        24         25  camp
     13  B to C        3       20    -        2        24         25  lodge
     14  C to D        3       20    -        2        24         25  camp
     15  Rest at D     3       20    -        2         -          -  camp
     16  D to E        3       20    -        1        23         25  camp
     17  E to D        -        -    -        1         3         25  camp
     18  D to C        -        -    -        1         3         25  lodge
     19  Rest at C     -        -    -        1         -          -  lodge
     20  C to B        -        -    -        -         2         25  camp
     21  B to A        -        -    -        -         2         25  home
     22  Rest at A     -        -    -        -         -          -  home
     23  A to B        5       20    1        1        23         25  camp
     24  B to C        5       20    -        1        23         25  lodge
     25  Rest at C     -        -    -        1         -          -  lodge
     26  C to B        -        -    -        -         2         25  camp
     27  B to A        -        -    -        -         2         25  home
     28  Rest at A     -        -    -        -         -          -  home
    Pay: 28,000.00 for 28 days

  Dawa of C, with 2 kg of gear
    Day  Journey    Load  Load kg  Buy  Rations  Total kg  Agreed kg  Night
      1  C to B        -        -    1        1         3         25  camp
      2  B to A        -        -    -        1         3         25  camp
      3  A to B        2       22    -        1        25         25  camp
      4  Rest at B     2       22    -        1         -          -  camp
      5  B to C        2       22    -        -        24         25  home
      6  C to D        2       22    1        1        25         25  camp
      7  D to E        2       22    -        1        25         25  camp
      8  Rest at E     -        -    -        1         -          -  camp
      9  E to D        -        -    -        -         2         25  camp
     10  D to C        -        -    -        -         2         25  home
     11  Rest at C     -        -    -        -         -          -  home
     12  C to B        -        -    1        1         3         25  camp
     13  B to A        -        -    -        1         3         25  camp
     14  A to B        4       20    -        1        23         25  camp
     15  Rest at B     4       20    -        1         -          -  camp
     16  B to C        4       20    -        -        22         25  home
     17  C to D        4       20    1        1        23         25  camp
     18  D to E        4       20    -        1        23         25  camp
     19  Rest at E     -        -    -        1         -          -  camp
     20  E to D        -        -    -        -         2         25  camp
     21  D to C        -        -    -        -         2         25  home
     22  Rest at C     -        -    -        -         -          -  home
     25  C to D        5       20    1        1        23         25  camp
     26  D to E        5       20    -        1        23         25  camp
     27  E to D        -        -    -        1         3         25  camp
     28  Rest at D     -        -    -        1         -          -  camp
     29  D to C        -        -    -        -         2         25  home
     30  Rest at C     -        -    -        -         -          -  home
    Pay: 28,000.00 for 28 days

PAY
  Porter    Trips  Days      Wages  Carrying  Rations  Lodges      Total
  Maya          3    28  28,000.00      0.00     0.00    0.00  28,000.00
  Dawa          3    28  28,000.00      0.00     0.00    0.00  28,000.00
  Everyone      6    56  56,000.00      0.00     0.00    0.00  56,000.00

NIGHTS
  Each night accounts for all 6 packages.
  Night 1: 5 at A, 1 on the trail, 0 at E
    Load 1 (1 package) is at B with Maya.
  Night 2: 5 at A, 1 on the trail, 0 at E
    Load 1 (1 package) is at C with Maya.
  Night 3: 3 at A, 3 on the trail, 0 at E
    Load 1 (1 package) is at D with Maya.
    Load 2 (2 packages) is at B with Dawa.
  Night 4: 3 at A, 3 on the trail, 0 at E
    Load 1 (1 package) is at D with Maya.
    Load 2 (2 packages) is at B with Dawa.
  Night 5: 3 at A, 2 on the trail, 1 at E
    Load 2 (2 packages) is at C with Dawa.
  Night 6: 3 at A, 2 on the trail, 1 at E
    Load 2 (2 packages) is at D with Dawa.
  Night 7: 3 at A, 0 on the trail, 3 at E
  Night 8: 3 at A, 0 on the trail, 3 at E
  Night 9: 3 at A, 0 on the trail, 3 at E
  Night 10: 3 at A, 0 on the trail, 3 at E
  Night 11: 3 at A, 0 on the trail, 3 at E
  Night 12: 2 at A, 1 on the trail, 3 at E
    Load 3 (1 package) is at B with Maya.
  Night 13: 2 at A, 1 on the trail, 3 at E
    Load 3 (1 package) is at C with Maya.
  Night 14: 1 at A, 2 on the trail, 3 at E
    Load 3 (1 package) is at D with Maya.
    Load 4 (1 package) is at B with Dawa.
  Night 15: 1 at A, 2 on the trail, 3 at E
    Load 3 (1 package) is at D with Maya.
    Load 4 (1 package) is at B with Dawa.
  Night 16: 1 at A, 1 on the trail, 4 at E
    Load 4 (1 package) is at C with Dawa.
  Night 17: 1 at A, 1 on the trail, 4 at E
    Load 4 (1 package) is at D with Dawa.
  Night 18: 1 at A, 0 on the trail, 5 at E
  Night 19: 1 at A, 0 on the trail, 5 at E
  Night 20: 1 at A, 0 on the trail, 5 at E
  Night 21: 1 at A, 0 on the trail, 5 at E
  Night 22: 1 at A, 0 on the trail, 5 at E
  Night 23: 0 at A, 1 on the trail, 5 at E
    Load 5 (1 package) is at B with Maya.
  Night 24: 0 at A, 1 on the trail, 5 at E
    Load 5 (1 package) is at C with Maya.
  Night 25: 0 at A, 1 on the trail, 5 at E
    Load 5 (1 package) is at D with Dawa.
  Night 26: 0 at A, 0 on the trail, 6 at E
