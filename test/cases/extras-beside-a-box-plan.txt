SUMMARY
  From Road to Hospital is 2 stages.
  Sent: 6 packages, 1.4 kg, in 1 load.
  The last load arrives on day 2. Everyone is home and rested after day 4.

ARRIVALS
  Item        Urgency  Packages  Day  Loads
  Insulin     urgent     4 of 4    2  1
  Spectacles  extra      2 of 2    2  1

LOADS
  Load 1: 5.4 kg, arrives on day 2
    Flask, packed on day 1, uses 48 of 48 cold hours:
      4 x Insulin
    2 x Spectacles
    Ang takes it from Road on day 1 to A on day 1.
    Bina takes it from A on day 2 to Hospital on day 2.

JOURNEYS
  Ang of Road, with 3 kg of gear
    Day  Journey       Load  Load kg  Buy  Rations  Total kg  Agreed kg  Night
      1  Road to A        1      5.4    -        -       8.4         30  lodge
      2  A to Road        -        -    -        -         3         30  home
      3  Rest at Road     -        -    -        -         -          -  home
    Pay: 4,500.00 for 3 days

  Bina of A, with 3 kg of gear
    Day  Journey        Load  Load kg  Buy  Rations  Total kg  Agreed kg  Night
      2  A to Hospital     1      5.4    -        -       8.4         30  lodge
      3  Hospital to A     -        -    -        -         3         30  home
      4  Rest at A         -        -    -        -         -          -  home
    Pay: 4,500.00 for 3 days

PAY
  Porter    Trips  Days     Wages  Carrying  Rations  Lodges     Total
  Ang           1     3  4,500.00      0.00     0.00    0.00  4,500.00
  Bina          1     3  4,500.00      0.00     0.00    0.00  4,500.00
  Everyone      2     6  9,000.00      0.00     0.00    0.00  9,000.00

NIGHTS
  Each night accounts for all 6 packages.
  Night 1: 0 at Road, 6 on the trail, 0 at Hospital
    Load 1 (6 packages) is at A with Ang.
  Night 2: 0 at Road, 0 on the trail, 6 at Hospital
