SUMMARY
  From Road to Hospital is 2 stages.
  Sent: 1 package, 20 kg, in 1 load.
  The last load arrives on day 5. Everyone is home and rested after day 7.
  Not sent: 4 packages.

NOT SENT
  Item     Urgency  Packages  Why
  Insulin  urgent          4  no relay was found that's quick enough for a spare cold box

ARRIVALS
  Item  Urgency  Packages  Day  Loads
  Rice  routine    1 of 1    5  1

LOADS
  Load 1: 20 kg, arrives on day 5
    1 x Rice
    Ang takes it from Road on day 1 to A on day 1.
    Bina takes it from A on day 5 to Hospital on day 5.

JOURNEYS
  Ang of Road, with 3 kg of gear
    Day  Journey       Load  Load kg  Buy  Rations  Total kg  Agreed kg  Night
      1  Road to A        1       20    -        -        23         30  lodge
      2  A to Road        -        -    -        -         3         30  home
      3  Rest at Road     -        -    -        -         -          -  home
    Pay: 4,500.00 for 3 days

  Bina of A, with 3 kg of gear
    Day  Journey        Load  Load kg  Buy  Rations  Total kg  Agreed kg  Night
      5  A to Hospital     1       20    -        -        23         30  lodge
      6  Hospital to A     -        -    -        -         3         30  home
      7  Rest at A         -        -    -        -         -          -  home
    Pay: 4,500.00 for 3 days

PAY
  Porter    Trips  Days     Wages  Carrying  Rations  Lodges     Total
  Ang           1     3  4,500.00      0.00     0.00    0.00  4,500.00
  Bina          1     3  4,500.00      0.00     0.00    0.00  4,500.00
  Everyone      2     6  9,000.00      0.00     0.00    0.00  9,000.00

NIGHTS
  Each night accounts for all 5 packages. The count at the road end includes 4 not sent.
  Night 1: 4 at Road, 1 on the trail, 0 at Hospital
    Load 1 (1 package) is at A with Ang.
  Night 2: 4 at Road, 1 on the trail, 0 at Hospital
    Load 1 (1 package) is at A with the lodge keeper.
  Night 3: 4 at Road, 1 on the trail, 0 at Hospital
    Load 1 (1 package) is at A with the lodge keeper.
  Night 4: 4 at Road, 1 on the trail, 0 at Hospital
    Load 1 (1 package) is at A with the lodge keeper.
  Night 5: 4 at Road, 0 on the trail, 1 at Hospital
