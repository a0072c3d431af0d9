SUMMARY
  From Road to Hospital is 1 stage.
  Nothing can be sent.
  Not sent: 2 packages.

NOT SENT
  Item       Urgency  Packages  Why
  Generator  routine         1  too heavy: no load over 27 kg can go the whole way
  Post       extra           1  no load can take it

JOURNEYS
  Ang of Road has no trips.

PAY
  Porter    Trips  Days  Wages  Carrying  Rations  Lodges  Total
  Ang           0     0   0.00      0.00     0.00    0.00   0.00
  Everyone      0     0   0.00      0.00     0.00    0.00   0.00
