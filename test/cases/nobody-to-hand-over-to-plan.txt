SUMMARY
  From A to C is 2 stages.
  Nothing can be sent.
  Not sent: 2 packages.

NOT SENT
  Item  Urgency  Packages  Why
  Rice  routine         2  the porters can't cover every stage between them

JOURNEYS
  Maya of A has no trips.

  Dawa of C has no trips.

PAY
  Porter    Trips  Days  Wages  Carrying  Rations  Lodges  Total
  Maya          0     0   0.00      0.00     0.00    0.00   0.00
  Dawa          0     0   0.00      0.00     0.00    0.00   0.00
  Everyone      0     0   0.00      0.00     0.00    0.00   0.00
