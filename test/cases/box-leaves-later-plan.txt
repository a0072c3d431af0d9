SUMMARY
  From Road to Hospital is 2 stages.
  Sent: 4 packages, 1.2 kg, in 1 load.
  The last load arrives on day 5. Everyone is home and rested after day 7.

ARRIVALS
  Item     Urgency  Packages  Day  Loads
  Insulin  urgent     4 of 4    5  1

LOADS
  Load 1: 5.2 kg, arrives on day 5
    Flask, packed on day 4, uses 48 of 48 cold hours:
      4 x Insulin
    Ang takes it from Road on day 4 to A on day 4.
    Bina takes it from A on day 5 to Hospital on day 5.

JOURNEYS
  Ang of Road, with 3 kg of gear
    Day  Journey       Load  Load kg  Buy  Rations  Total kg  Agreed kg  Night
      4  Road to A        1      5.2    -        -       8.2         30  lodge
      5  A to Road        -        -    -        -         3         30  home
      6  Rest at Road     -        -    -        -         -          -  home
    Pay: 4,500.00 for 3 days

  Bina of A, with 3 kg of gear
    Day  Journey        Load  Load kg  Buy  Rations  Total kg  Agreed kg  Night
      5  A to Hospital     1      5.2    -        -       8.2         30  lodge
      6  Hospital to A     -        -    -        -         3         30  home
      7  Rest at A         -        -    -        -         -          -  home
    Pay: 4,500.00 for 3 days

PAY
  Porter    Trips  Days     Wages  Carrying  Rations  Lodges     Total
  Ang           1     3  4,500.00      0.00     0.00    0.00  4,500.00
  Bina          1     3  4,500.00      0.00     0.00    0.00  4,500.00
  Everyone      2     6  9,000.00      0.00     0.00    0.00  9,000.00

NIGHTS
  Each night accounts for all 4 packages.
  Night 1: 4 at Road, 0 on the trail, 0 at Hospital
  Night 2: 4 at Road, 0 on the trail, 0 at Hospital
  Night 3: 4 at Road, 0 on the trail, 0 at Hospital
  Night 4: 0 at Road, 4 on the trail, 0 at Hospital
    Load 1 (4 packages) is at A with Ang.
  Night 5: 0 at Road, 0 on the trail, 4 at Hospital
