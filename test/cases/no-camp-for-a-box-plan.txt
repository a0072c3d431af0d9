SUMMARY
  From Road to Hospital is 3 stages.
  Nothing can be sent.
  Not sent: 4 packages.

NOT SENT
  Item     Urgency  Packages  Why
  Insulin  urgent          4  no relay was found that's quick enough for a spare cold box

JOURNEYS
  Ang of Road has no trips.

PAY
  Porter    Trips  Days  Wages  Carrying  Rations  Lodges  Total
  Ang           0     0   0.00      0.00     0.00    0.00   0.00
  Everyone      0     0   0.00      0.00     0.00    0.00   0.00
