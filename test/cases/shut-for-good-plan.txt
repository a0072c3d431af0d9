SUMMARY
  From Road to Hospital is 1 stage.
  Sent: 2 packages, 27 kg, in 1 load.
  The last load arrives on day 1. Everyone is home and rested after day 3.
  Not sent: 2 packages.

NOT SENT
  Item    Urgency  Packages  Why
  Oxygen  urgent          1  the calendar leaves no relay for it
  Rice    routine         1  the calendar leaves no relay for it

ARRIVALS
  Item    Urgency  Packages  Day  Loads
  Oxygen  urgent     1 of 2    1  1
  Rice    routine    1 of 2    1  1

LOADS
  Load 1: 27 kg, arrives on day 1
    1 x Oxygen
    1 x Rice
    Ang takes it from Road on day 1 to Hospital on day 1.

JOURNEYS
  Ang of Road, with 3 kg of gear
    Day  Journey           Load  Load kg  Buy  Rations  Total kg  Agreed kg  Night
      1  Road to Hospital     1       27    -        -        30         30  lodge
      2  Hospital to Road     -        -    -        -         3         30  home
      3  Rest at Road         -        -    -        -         -          -  home
    Pay: 4,500.00 for 3 days

PAY
  Porter    Trips  Days     Wages  Carrying  Rations  Lodges     Total
  Ang           1     3  4,500.00      0.00     0.00    0.00  4,500.00
  Everyone      1     3  4,500.00      0.00     0.00    0.00  4,500.00

NIGHTS
  Each night accounts for all 4 packages. The count at the road end includes 2 not sent.
  Night 1: 2 at Road, 0 on the trail, 2 at Hospital
