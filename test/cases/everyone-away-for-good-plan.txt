SUMMARY
  From Road to Hospital is 2 stages.
  Nothing can be sent.
  Not sent: 6 packages.

NOT SENT
  Item       Urgency  Packages  Why
  Insulin    urgent          4  the calendar leaves no relay for it
  Generator  soon            1  too heavy: no load over 27 kg can go the whole way
  Rice       routine         1  the calendar leaves no relay for it

JOURNEYS
  Ang of Road has no trips.

  Bina of A has no trips.

PAY
  Porter    Trips  Days  Wages  Carrying  Rations  Lodges  Total
  Ang           0     0   0.00      0.00     0.00    0.00   0.00
  Bina          0     0   0.00      0.00     0.00    0.00   0.00
  Everyone      0     0   0.00      0.00     0.00    0.00   0.00
